// Gets a job's block into memory, from whichever direction works.
import tasks
import ./blocks { Verified }
import ./board { Board }
import ./copies { CopyId }
import ./damage { Damage, Recipe, Step }
import ./grid { Cell }
import ./health { Health }
import ./jobs { Job }
import ./storage { Storage, Trouble }
import ./survey

// This direction was canceled, or doesn't work. If it doesn't, the board has been told why, so it
// won't be offered again.
data DeadEnd {}

// One try at a job's block. `blocked` is woken every `stall` while a read of it is stalled, and
// both keys are if it fails.
data Attempt {
  store: read Storage,
  job: read Job,
  stall: Duration,
  blocked: tasks.Notify,
  failed: tasks.Notify,
}

// A block that a recipe reads, and the copy of it.
type Source = (Cell, CopyId)

// A read that stalls carries on, since the other direction may be no better. If it's still stalled
// when it's canceled, it might never have come, so the next run has to read that copy.
fn Attempt.fetch(self, cell: Cell) -> Verified {
  // The board is told of every read that failed, even if this direction is no longer needed.
  claim after Storage.fetch(_, _, _, _) failed trouble {
    trouble is :canceled | :out_of_connections or board.note(_, cell, _, _) called
  }

  source = @job.observation.blocks[cell].copies.sound()[0].id()
  progress = tasks.Notify.new()
  var is_stalled = false
  tasks.cancel_when_with(
    edit is_stalled,
    () => @store.fetch(source.place.server, @job.observation.record(cell), progress),
    stalled => loop {
      match progress.wait(@stall) {
        :woke => stalled = false
        :timed_out => {
          stalled = true
          _ = Health.worsen(source.place.server, :stalls)
          @blocked.wake_all()
        }
        :canceled | :malformed => break
      }
    },
  ) catch trouble {
    if trouble != :canceled {
      board.note(@job, cell, source, survey.status_after_read(trouble))
    } else if is_stalled {
      Board.doubt(@job.id, cell, source, Clock.now())
    }

    fail DeadEnd {}
  }
}

// Reads the rest of the stripe, all at once. `unlocked` has the missing blocks that it needs.
fn Attempt.take_step(self, step: Step, unlocked: Map<Cell, Verified>) -> Verified {
  // It has been checked against the catalog's record of this very block.
  claim if succeeds { result.record == @job.observation.record(step.cell) }

  others = @job.observation.grid.cells_of(step.stripe).filter(cell => cell != step.cell)
  sources = tasks.map(others, cell => {
    if unlocked.get(cell) is some(block) { copy block } else { @fetch(cell) }
  })

  blocks.rebuild(@job.observation.record(step.cell), sources) else {
    Board.distrust(@job.id, step.stripe)
    fail DeadEnd {}
  }
}

fn Attempt.follow(self, recipe: Recipe) -> Verified {
  var unlocked = Map<Cell, Verified>()
  for step in recipe.unlocking { unlocked[step.cell] = @take_step(step, unlocked) }
  @take_step(recipe.last, unlocked)
}

fn sources_of(job: Job, recipe: Recipe) -> List<Source> {
  (recipe.unlocking + [recipe.last])
    .flat_map(step => job.observation.grid.cells_of(step.stripe))
    .filter_map(cell => (cell, (try job.observation.blocks[cell].copies.sound().first()).id()))
}

// How many of a recipe's reads are likely to stall, and how many there are in all.
fn cost(job: Job, recipe: Recipe) -> (Int, Int) {
  sources = sources_of(job, recipe)
  (sources.count(((_, id)) => Health.condition(id.place.server) != :fine), sources.size)
}

// One for each direction that can work, the cheaper first.
fn recipes(job: Job) -> List<Recipe> {
  // A block that's being moved isn't missing, but no recipe may read it.
  damage = job.observation.damage()
  Damage { ..damage, missing: damage.missing.union(Set.of([job.cell])) }.recipes(job.cell)
    .sorted_by(recipe => cost(job, recipe))
}

// The job, with all that any slot has found or stored since it began.
fn up_to_date(job: Job) -> Job { Job { ..job, observation: Board.observation(job.id) } }

// While this attempt is stalled, tries each recipe that there is by then, but for those `begun`.
// One that fails isn't offered again, though its direction may be, with other sources.
fn Attempt.work_around(self, failure: tasks.Watch, begun: [Set<Source>]) -> Verified?
    fails Trouble {
  while not failure.was_woken() and @blocked.wait() is :woke {
    while not failure.was_woken() and not tasks.is_canceled() {
      job = up_to_date(@job)
      recipe = recipes(job).first_where(it => not begun.has(Set.of(sources_of(job, it)))) else break
      if pursue(@store, job, @stall, recipe, begun) is some(block) { return block }
    }
  }

  none
}

// Follows the recipe, or with none, reads the block itself. If that stalls, it races the other ways
// to get the block. `earlier` has the sources of the attempts that this one is racing.
fn pursue(
  store: Storage,
  job: Job,
  stall: Duration,
  recipe: Recipe?,
  earlier: [Set<Source>] = [],
) -> Verified? fails Trouble {
  attempt = Attempt { store, job, stall, blocked: tasks.Notify.new(), failed: tasks.Notify.new() }
  var begun = copy earlier
  if recipe is some(chosen) { begun.push(Set.of(sources_of(job, chosen))) }

  (other, own) = attempt.failed.watch(
    failure => tasks.all(
      () => win(try attempt.work_around(failure, begun)),
      () => {
        block = (if recipe is some(chosen) {
          attempt.follow(chosen)
        } else {
          attempt.fetch(job.cell)
        }) catch DeadEnd(_) {
          attempt.failed.wake_all()
          attempt.blocked.wake_all()
          return none
        }

        win(block)
      },
    )
  )
  (take own) else other
}

// The first to get the block cancels the other.
fn win(take block: Verified) -> Verified? {
  tasks.cancel_siblings()
  block
}

// Begins with the cheaper direction. Returns none if neither works.
pub fn run(store: Storage, job: Job, stall: Duration) -> Verified? fails Trouble {
  first = try recipes(job).first()
  if pursue(store, job, stall, first) is some(block) { return block }

  latest = up_to_date(job)
  second = try recipes(latest).first_where(recipe => recipe.last.stripe != first.last.stripe)
  pursue(store, latest, stall, second)
}

// Reads a block that's being moved, and rebuilds it as well if that stalls or fails.
pub fn fetch_or_run(store: Storage, job: Job, stall: Duration) -> Verified? fails Trouble {
  pursue(store, job, stall, recipe: none) else run(store, up_to_date(job), stall)
}

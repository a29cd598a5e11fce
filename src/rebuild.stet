// Gets a job's block into memory, from whichever direction works.
import tasks
import ./blocks { Verified }
import ./board { Board }
import ./copies { CopyId }
import ./damage { Damage, Recipe, Step }
import ./grid { Cell }
import ./health { Health }
import ./jobs { Job }
import ./storage { Storage, Trouble }
import ./survey

// How to get a job's block: read it from a server that has it, or work it out.
type Way = read_itself | follow(Recipe)

// An attempt was canceled, or didn't work. If it didn't, the board has been told why, so the same
// sources won't be offered again. Its direction may be, with others.
data DeadEnd {}

// One try at a job's block.
data Attempt {
  store: read Storage,
  job: read Job,
  stall: Duration,
  stalled: tasks.Notify,  // It's woken every `stall` while one of the attempt's reads is stalled.
  failed: tasks.Notify,   // It's woken once, if the attempt comes to a dead end.
}

// A block that a recipe reads, and the copy of it.
type Source = (Cell, CopyId)

// A read that stalls carries on, since the other direction may be no better. If it's still stalled
// when it's canceled, it might never have come, so the next run has to read that copy.
fn Attempt.fetch(self, cell: Cell) -> Verified {
  // The board is told of every read that failed, even if this direction is no longer needed.
  claim after Storage.fetch(_, _, _, _) failed trouble {
    trouble is :canceled | :out_of_connections or board.note_and_wake(_, cell, _, _) called
  }

  source = @job.observation.blocks[cell].copies.sound()[0].id()
  progress = tasks.Notify.new()
  var is_stalled = false
  tasks.cancel_when_with(
    edit is_stalled,
    () => @store.fetch(source.place.server, @job.observation.record(cell), progress),
    has_stalled => loop {
      match progress.wait(@stall) {
        :woke => has_stalled = false
        :timed_out => {
          has_stalled = true
          _ = Health.worsen(source.place.server, :stalls)
          @stalled.wake_all()
        }
        :canceled | :malformed => break
      }
    },
  ) catch trouble {
    if trouble != :canceled {
      board.note_and_wake(@job, cell, source, survey.status_after_read(trouble))
    } else if is_stalled {
      Board.doubt(@job.id, cell, source, Clock.now())
    }

    fail DeadEnd {}
  }
}

// Reads the rest of the stripe, all at once. `unlocked` has the missing blocks that it needs.
fn Attempt.take_step(self, step: Step, unlocked: Map<Cell, Verified>) -> Verified {
  // It has been checked against the catalog's record of this very block.
  claim if succeeds { result.record == @job.observation.record(step.cell) }

  others = @job.observation.grid.cells_of(step.stripe).filter(cell => cell != step.cell)
  sources = tasks.map(others, cell => {
    if unlocked.get(cell) is some(block) { copy block } else { @fetch(cell) }
  })

  blocks.rebuild(@job.observation.record(step.cell), sources) else {
    Board.distrust(@job.id, step.stripe)
    fail DeadEnd {}
  }
}

fn Attempt.get(self, way: Way) -> Verified {
  :follow(recipe) = way else return @fetch(@job.cell)

  var unlocked = Map<Cell, Verified>()
  for step in recipe.unlocking { unlocked[step.cell] = @take_step(step, unlocked) }
  @take_step(recipe.last, unlocked)
}

fn sources_of(job: Job, recipe: Recipe) -> List<Source> {
  (recipe.unlocking + [recipe.last])
    .flat_map(step => job.observation.grid.cells_of(step.stripe))
    .filter_map(cell => (cell, (try job.observation.blocks[cell].copies.sound().first()).id()))
}

// How many of a recipe's reads are likely to stall, and how many there are in all.
fn cost(job: Job, recipe: Recipe) -> (Int, Int) {
  sources = sources_of(job, recipe)
  (sources.count(((_, id)) => Health.condition(id.place.server) != :fine), sources.size)
}

// One for each direction that can work, the cheaper first.
fn recipes(job: Job) -> List<Recipe> {
  // A block that's being moved isn't missing, but no recipe may read it.
  damage = job.observation.damage()
  Damage { ..damage, missing: damage.missing.union(Set.of([job.cell])) }.recipes(job.cell)
    .sorted_by(recipe => cost(job, recipe))
}

// The job, with all that any slot has found or stored since it began.
fn up_to_date(job: Job) -> Job { Job { ..job, observation: Board.observation(job.id) } }

// Returns false once the attempt has failed or is canceled. `failure` watches `failed`.
fn Attempt.wait_for_stall(self, failure: tasks.Watch) -> Bool {
  not failure.was_woken() and tasks.cancel_on_wake(@failed, () => @stalled.wait()) is :woke
}

// The cheapest recipe, by all that's known now, whose sources aren't among those `begun`. No detour
// begins once the attempt has failed, though one that's under way may still win.
fn Attempt.find_detour(self, failure: tasks.Watch, begun: [Set<Source>]) -> (Job, Recipe)? {
  if failure.was_woken() or tasks.is_canceled() { return none }

  latest = up_to_date(@job)
  recipe = try recipes(latest).first_where(it => not begun.has(Set.of(sources_of(latest, it))))
  (latest, recipe)
}

// Tries to get the block in this way, and races a detour against it while it's stalled. A detour
// may stall too, so it gets a race of its own, and `outer` has the sources of the attempts that
// this one is a detour from.
fn race(store: Storage, job: Job, stall: Duration, way: Way, outer: [Set<Source>] = []) -> Verified?
    fails Trouble {
  attempt = Attempt { store, job, stall, stalled: tasks.Notify.new(), failed: tasks.Notify.new() }
  var begun = copy outer
  if way is :follow(recipe) { begun.push(Set.of(sources_of(job, recipe))) }

  (by_detour, by_attempt) = attempt.failed.watch(
    failure => tasks.all(
      () => {
        while attempt.wait_for_stall(failure) {
          while attempt.find_detour(failure, begun) is some((latest, recipe)) {
            block = race(store, latest, stall, :follow(recipe), begun) else continue
            return win(block)
          }
        }

        none
      },
      () => win(attempt.get(way)) catch DeadEnd(_) {
        attempt.failed.wake_all()
        none
      },
    )
  )
  (take by_attempt) else by_detour
}

// The first to get the block cancels the other.
fn win(take block: Verified) -> Verified? {
  tasks.cancel_siblings()
  block
}

// Begins with the cheaper direction. Returns none if neither works.
pub fn run(store: Storage, job: Job, stall: Duration) -> Verified? fails Trouble {
  first = try recipes(job).first()
  if race(store, job, stall, :follow(first)) is some(block) { return block }

  latest = up_to_date(job)
  second = try recipes(latest).first_where(recipe => recipe.last.stripe != first.last.stripe)
  race(store, latest, stall, :follow(second))
}

// Reads a block that's being moved, and rebuilds it as well if that stalls or fails.
pub fn fetch_or_run(store: Storage, job: Job, stall: Duration) -> Verified? fails Trouble {
  race(store, job, stall, :read_itself) else run(store, up_to_date(job), stall)
}

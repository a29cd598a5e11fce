// Gets a job's block into memory, from whichever direction works.
import tasks
import ./blocks { Verified }
import ./board { Board }
import ./damage { Damage, Recipe, Step }
import ./grid { Cell }
import ./health { Health }
import ./schedule { Job }
import ./storage { Storage, Trouble }
import ./survey

// This direction was canceled, or doesn't work. If it doesn't, the board has been told why, so it
// won't be offered again.
data DeadEnd {}

// What the directions of one job share. `blocked` is woken when a read stalls or a direction fails.
data Attempt { store: read Storage, job: read Job, stall: Duration, blocked: tasks.Notify }

// A read that stalls carries on, since the other direction may be no better. If it's still stalled
// when it's canceled, it might never have come, so the next run has to read that copy.
fn Attempt.fetch(self, cell: Cell) -> Verified {
  // The board is told of every read that failed, even if this direction is no longer needed.
  claim after Storage.fetch(_, _, _, _) failed trouble {
    trouble is :canceled | :out_of_connections or board.note(_, cell, _, _) called
  }

  source = @job.observation.blocks[cell].copies.sound()[0]
  progress = tasks.Notify.new()
  var is_stalled = false
  tasks.cancel_when_with(
    edit is_stalled,
    () => @store.fetch(source.place.server, @job.observation.record(cell), progress),
    stalled => loop {
      match progress.wait(@stall) {
        :woke => stalled = false
        :timed_out => {
          stalled = true
          _ = Health.worsen(source.place.server, :stalls)
          @blocked.wake_all()
        }
        :canceled | :malformed => break
      }
    },
  ) catch trouble {
    if trouble != :canceled {
      board.note(@job, cell, source, survey.status_after_read(trouble))
    } else if is_stalled {
      Board.doubt(@job.id, cell, source, Clock.now())
    }

    fail DeadEnd {}
  }
}

// Reads the rest of the stripe, all at once. `unlocked` has the missing blocks that it needs.
fn Attempt.take_step(self, step: Step, unlocked: Map<Cell, Verified>) -> Verified {
  // It has been checked against the catalog's record of this very block.
  claim if succeeds { result.record == @job.observation.record(step.cell) }

  others = @job.observation.grid.cells_of(step.stripe).filter(cell => cell != step.cell)
  sources = tasks.map(others, cell => {
    if unlocked.get(cell) is some(block) { copy block } else { @fetch(cell) }
  })

  blocks.rebuild(@job.observation.record(step.cell), sources) else {
    Board.distrust(@job.id, step.stripe)
    fail DeadEnd {}
  }
}

fn Attempt.follow(self, recipe: Recipe) -> Verified {
  var unlocked = Map<Cell, Verified>()
  for step in recipe.unlocking { unlocked[step.cell] = @take_step(step, unlocked) }
  @take_step(recipe.last, unlocked)
}

// The first direction to finish cancels the other.
fn Attempt.race(self, direction: fn() -> Verified fails DeadEnd | Trouble) -> Verified? {
  block = direction() catch DeadEnd(_) {
    @blocked.wake_all()
    return none
  }

  tasks.cancel_siblings()
  block
}

// How many of a recipe's reads are likely to stall, and how many there are in all.
fn cost(job: Job, recipe: Recipe) -> (Int, Int) {
  sources = (recipe.unlocking + [recipe.last])
    .flat_map(step => job.observation.grid.cells_of(step.stripe))
    .filter_map(cell => job.observation.blocks[cell].copies.sound().first()?.place.server)
  (sources.count(server => Health.condition(server) != :fine), sources.size)
}

// Begins with the cheaper direction. Returns none if neither works.
pub fn run(store: Storage, job: Job, stall: Duration) -> Verified? fails Trouble {
  // A block that's being moved isn't missing, but no recipe may read it.
  damage = job.observation.damage()
  recipes = Damage { ..damage, missing: damage.missing.union(Set.of([job.cell])) }.recipes(job.cell)
    .sorted_by(recipe => cost(job, recipe))
  if recipes.is_empty() { return none }

  attempt = Attempt { store, job, stall, blocked: tasks.Notify.new() }

  // The watch begins before the first direction does, so the second can't miss its cue.
  (second, first) = attempt.blocked.watch(
    watch => tasks.all(
      () => if recipes.size > 1 and watch.wait() is :woke {
        attempt.race(() => attempt.follow(recipes[1]))
      } else {
        none
      },
      () => attempt.race(() => attempt.follow(recipes[0])),
    )
  )
  (take first) else second
}

// Reads a block that's being moved, and rebuilds it as well if that stalls or fails.
pub fn fetch_or_run(store: Storage, job: Job, stall: Duration) -> Verified? fails Trouble {
  attempt = Attempt { store, job, stall, blocked: tasks.Notify.new() }
  (rebuilt, fetched) = attempt.blocked.watch(
    watch => tasks.all(
      () => if watch.wait() is :woke {
        attempt.race(() => run(store, job, stall) else fail DeadEnd {})
      } else {
        none
      },
      () => attempt.race(() => attempt.fetch(job.cell)),
    )
  )
  (take fetched) else rebuilt
}

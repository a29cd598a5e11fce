// Rebuilds a job's block in memory, from whichever direction works.
import tasks
import ./blocks { Verified }
import ./board { Board }
import ./damage { Recipe, Step }
import ./grid { Cell }
import ./schedule { Job }
import ./storage { Storage, Trouble }
import ./survey

// This direction doesn't work. The board has been told why, so it won't be offered again.
data DeadEnd {}

fn fetch(store: Storage, job: Job, cell: Cell) -> Verified {
  source = job.observation.blocks[cell].copies.sound()[0]
  store.fetch(source.place.server, job.observation.record(cell)) catch trouble {
    board.note(job, cell, source, survey.status_after(trouble))
    fail DeadEnd {}
  }
}

// Reads the rest of the stripe, all at once. `unlocked` has the missing blocks that it needs.
fn take_step(store: Storage, job: Job, step: Step, unlocked: Map<Cell, Verified>) -> Verified {
  others = job.observation.grid.cells_of(step.stripe).filter(cell => cell != step.cell)
  sources = tasks.map(others, cell => {
    if unlocked.get(cell) is some(block) { copy block } else { fetch(store, job, cell) }
  })

  blocks.rebuild(job.observation.record(step.cell), sources) else {
    Board.distrust(job.id, step.stripe)
    fail DeadEnd {}
  }
}

fn follow(store: Storage, job: Job, recipe: Recipe) -> Verified {
  var unlocked = Map<Cell, Verified>()
  for step in recipe.unlocking { unlocked[step.cell] = take_step(store, job, step, unlocked) }
  take_step(store, job, recipe.last, unlocked)
}

fn blocks_read(job: Job, recipe: Recipe) -> Int {
  (recipe.unlocking + [recipe.last]).sum(step => job.observation.grid.cells_of(step.stripe).size)
}

// Returns none if neither direction works.
pub fn run(store: Storage, job: Job) -> Verified? fails Trouble {
  recipes = job.observation.damage().recipes(job.cell).sorted_by(recipe => blocks_read(job, recipe))
  for recipe in recipes {
    return follow(store, job, recipe) catch DeadEnd(_) { continue }
  }

  none
}

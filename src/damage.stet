// Works out which missing blocks can be rebuilt, and which repairs unlock others.
import ./grid { Cell, Grid, Stripe }

part proofs/damage

// `bad_stripes` can't be used: their blocks were read, and didn't XOR to the recorded checksum.
pub data Damage { grid: Grid, missing: Set<Cell>, bad_stripes: Set<Stripe> = Set() }

// Rebuilds `cell` as the XOR of the other blocks of `stripe`.
pub data Step { cell: Cell, stripe: Stripe }

// One way to rebuild a block. `unlocking` rebuilds, in order, the missing blocks that `last` needs.
pub data Recipe { unlocking: List<Step>, last: Step }

pub spec fn Damage.covers(self, stripe: Stripe, cell: Cell) -> Bool {
  opaque
  @grid.holds(stripe, cell) and not @bad_stripes.has(stripe)
}

pub spec fn rebuilds(steps: [Step], cell: Cell) -> Bool {
  any step in steps { step.cell == cell }
}

// This is a usable stripe of this block, which is still missing after the steps that are `done`.
pub spec fn Damage.lacks(self, done: [Step], stripe: Stripe, cell: Cell) -> Bool {
  @missing.has(cell) and @covers(stripe, cell) and not rebuilds(done, cell)
}

// A block can be rebuilt from a stripe that lacks nothing else.
pub spec fn Damage.allows(self, done: [Step], step: Step) -> Bool {
  @lacks(done, step.stripe, step.cell) and every cell in @missing {
    if @lacks(done, step.stripe, cell) { cell == step.cell }
  }
}

pub spec fn Damage.is_workable(self, steps: [Step]) -> Bool {
  every at, step in steps { @allows(steps[..at], step) }
}

pub spec data Repairs { steps: List<Step> }

// Some sequence of repairs, from rows and columns in any order, brings this block back.
pub spec fn Damage.can_rebuild(self, cell: Cell) -> Bool {
  any repairs: Repairs {
    @is_workable(repairs.steps) and rebuilds(repairs.steps, cell)
  }
}

pub spec fn Damage.can_rebuild_without(self, busy: Set<Cell>, cell: Cell) -> Bool {
  any repairs: Repairs {
    @is_workable(repairs.steps)
      and rebuilds(repairs.steps, cell)
      and every step in repairs.steps { not busy.has(step.cell) }
  }
}

pub fn Damage.usable_stripes(self, cell: Cell) -> List<Stripe> {
  claim every stripe: Stripe { result.has(stripe) == @covers(stripe, cell) }

  @grid.stripes_of(cell).filter(stripe => not @bad_stripes.has(stripe))
}

// The other missing blocks of a step's stripe, which have to be rebuilt before it.
pub fn Damage.needs(self, step: Step) -> List<Cell> {
  claim if @covers(step.stripe, step.cell) {
    every cell: Cell {
      if cell < @grid.exact_size() {
        result.has(cell) == (cell != step.cell and @lacks([], step.stripe, cell))
      }
    }
  }

  claim every cell in result { @missing.has(cell) }

  @grid.cells_of(step.stripe).filter(cell => cell != step.cell and @missing.has(cell))
}

spec fn has_hole(holes: Map<Stripe, Set<Cell>>, stripe: Stripe, cell: Cell) -> Bool {
  holes.get(stripe) is some(cells) and cells.has(cell)
}

// The missing blocks of each usable stripe that has any.
fn Damage.holes(self) -> Map<Stripe, Set<Cell>> {
  claim every stripe: Stripe {
    every cell: Cell {
      has_hole(result, stripe, cell) == (@missing.has(cell) and @covers(stripe, cell))
    }
  }

  var holes = Map<Stripe, Set<Cell>>()
  for cell in @missing {
    invariant every stripe: Stripe {
      every other: Cell {
        has_hole(holes, stripe, other)
          == (@missing.has(other) and not _rest.has(other) and @covers(stripe, other))
      }
    }

    spec before = holes
    stripes = @usable_stripes(cell)
    for at, stripe in stripes {
      invariant every line: Stripe {
        every other: Cell {
          has_hole(holes, line, other)
            == (has_hole(before, line, other) or (other == cell and stripes[..at].has(line)))
        }
      }

      holes.get_or_insert(stripe, Set()).add(cell)
    }
  }

  holes
}

// Returns a step for every block that can be rebuilt, each after the steps that unlock it.
// The blocks in `except` stay missing.
pub fn Damage.plan(self, except: Set<Cell> = Set()) -> List<Step> {
  claim @is_workable(result)
  claim every step in result { not except.has(step.cell) }
  claim every step: Step {
    if @allows(result, step) { except.has(step.cell) }
  }

  var holes = @holes(), to_try = Deque<Stripe>(), steps = List<Step>()
  for stripe, cells in holes {
    invariant every line, lacked in holes {
      if lacked.size == 1 and not _rest.has(line) { to_try.items().has(line) }
    }

    if cells.size == 1 { to_try.push_back(stripe) }
  }

  while to_try.pop_front() is some(stripe) {
    invariant @is_workable(steps)
    invariant every step in steps { not except.has(step.cell) }
    invariant every line: Stripe {
      every cell: Cell { has_hole(holes, line, cell) == @lacks(steps, line, cell) }
    }

    invariant every line, cells in holes {
      if cells.size == 1 {
        to_try.items().has(line) or every cell in cells { except.has(cell) }
      }
    }

    if holes[stripe].size != 1 { continue }
    cell = holes[stripe].keys()[0]
    if except.has(cell) { continue }

    prove every other: Cell { has_hole(holes, stripe, other) == (other == cell) }
    prove @allows(steps, Step { cell, stripe })
    steps.push(Step { cell, stripe })
    spec before = holes
    crossings = @usable_stripes(cell)
    for at, crossing in crossings {
      invariant every line: Stripe {
        every other: Cell {
          has_hole(holes, line, other)
            == (has_hole(before, line, other) and not (other == cell and crossings[..at].has(line)))
        }
      }

      invariant every line, cells in holes {
        if cells.size == 1 {
          to_try.items().has(line)
            or crossings[at..].has(line)
            or every other in cells { except.has(other) }
        }
      }

      holes[crossing].swap_remove(cell)
      to_try.push_back(crossing)
    }
  }

  prove every step: Step {
    if @allows(steps, step) { except.has(step.cell) }
  } by {
    prove has_hole(holes, step.stripe, step.cell)
    prove every cell in holes[step.stripe] { has_hole(holes, step.stripe, cell) }
    has_one_member(holes[step.stripe], step.cell)
  }

  steps
}

// The blocks that no sequence of steps can rebuild, in the grid's order.
pub fn Damage.beyond_repair(self) -> List<Cell> {
  claim every cell: Cell {
    result.has(cell) == (@missing.has(cell) and not @can_rebuild(cell))
  }

  plan = @plan()
  proof is_the_most(self, Repairs { steps: plan })
  rebuilt = Set.of(plan.map(step => step.cell))
  @missing.difference(rebuilt).keys().sorted()
}

// The `wanted` blocks that can be rebuilt without first rebuilding another of them, or a `busy`
// one.
pub fn Damage.first_of(self, wanted: Set<Cell>, busy: Set<Cell>) -> List<Cell> {
  proved require every cell in @missing { cell < @grid.exact_size() }
  proved require every cell in wanted { @missing.has(cell) }
  claim every cell: Cell {
    if result.has(cell) { wanted.has(cell) and @can_rebuild(cell) }
  }

  claim if result.is_empty() {
    every cell: Cell {
      if wanted.has(cell) { not @can_rebuild_without(busy, cell) }
    }
  }

  plan = @plan(except: busy.union(wanted))
  in_memory = Set.of(plan.map(step => step.cell))
  prove every cell: Cell { in_memory.has(cell) == rebuilds(plan, cell) }
  var first = List<Cell>()
  for cell in wanted {
    invariant every step: Step {
      if first.is_empty() and wanted.has(step.cell) and not _rest.has(step.cell) {
        not @allows(plan, step)
      }
    }

    if @unlocked_step(cell, in_memory) is some(step) {
      proof one_more_step(self, plan, step)
      first.push(cell)
    }
  }

  proof if first.is_empty() { needs_a_busy_one(self, plan, wanted, busy) }
  first
}

// A step for this block whose stripe lacks nothing else, once the `rebuilt` blocks are back.
fn Damage.unlocked_step(self, cell: Cell, rebuilt: Set<Cell>) -> Step? {
  proved require every other in @missing { other < @grid.exact_size() }
  claim if result is some(step) {
    step.cell == cell and @is_unlocked(step.stripe, cell, rebuilt)
  } else {
    every stripe: Stripe { not @is_unlocked(stripe, cell, rebuilt) }
  }

  for stripe in @usable_stripes(cell) {
    step = Step { cell, stripe }
    if @needs(step).all(other => rebuilt.has(other)) { return step }
  }

  none
}

spec fn Damage.is_unlocked(self, stripe: Stripe, cell: Cell, rebuilt: Set<Cell>) -> Bool {
  @covers(stripe, cell) and every other in @missing {
    if other != cell and @covers(stripe, other) { rebuilt.has(other) }
  }
}

// Returns a recipe for each direction in which this missing block can be rebuilt.
pub fn Damage.recipes(self, cell: Cell) -> List<Recipe> {
  others = @plan(except: Set.of([cell]))
  @usable_stripes(cell).filter_map(stripe => @recipe(Step { cell, stripe }, others))
}

// Picks out of `plan` the steps that `last` depends on, or returns none if one isn't there.
fn Damage.recipe(self, last: Step, plan: [Step]) -> Recipe? {
  var needed = Set.of(@needs(last)), unlocking = List<Step>()
  for step in plan.reversed() {
    if not needed.has(step.cell) { continue }
    needed.swap_remove(step.cell)
    needed.extend(@needs(step))
    unlocking.push(step)
  }

  if needed.is_empty() { Recipe { unlocking: unlocking.reversed(), last } } else { none }
}

// Works out which missing blocks can be rebuilt, and which repairs unlock others.
import ./grid { Cell, Grid, Stripe }

// `bad_stripes` can't be used: their blocks were read, and didn't XOR to the recorded checksum.
pub data Damage { grid: Grid, missing: Set<Cell>, bad_stripes: Set<Stripe> = Set() }

// Rebuilds `cell` as the XOR of the other blocks of `stripe`.
pub data Step { cell: Cell, stripe: Stripe }

// One way to rebuild a block. `unlocking` rebuilds, in order, the missing blocks that `last` needs.
pub data Recipe { unlocking: List<Step>, last: Step }

pub fn Damage.usable_stripes(self, cell: Cell) -> List<Stripe> {
  @grid.stripes_of(cell).filter(stripe => not @bad_stripes.has(stripe))
}

// The other missing blocks of a step's stripe, which have to be rebuilt before it.
pub fn Damage.needs(self, step: Step) -> List<Cell> {
  @grid.cells_of(step.stripe).filter(cell => cell != step.cell and @missing.has(cell))
}

// Returns a step for every block that can be rebuilt, each after the steps that unlock it.
// The blocks in `except` stay missing.
pub fn Damage.plan(self, except: Set<Cell> = Set()) -> List<Step> {
  var holes = Map<Stripe, Set<Cell>>()
  for cell in @missing {
    for stripe in @usable_stripes(cell) { holes.get_or_insert(stripe, Set()).add(cell) }
  }

  var to_try = Deque<Stripe>(), steps = List<Step>()
  for stripe, cells in holes {
    if cells.size == 1 { to_try.push_back(stripe) }
  }

  while to_try.pop_front() is some(stripe) {
    if holes[stripe].size != 1 { continue }
    cell = holes[stripe].keys()[0]
    if except.has(cell) { continue }

    steps.push(Step { cell, stripe })
    for crossing in @usable_stripes(cell) {
      holes[crossing].swap_remove(cell)
      to_try.push_back(crossing)
    }
  }

  steps
}

// The blocks that no sequence of steps can rebuild, in the grid's order.
pub fn Damage.beyond_repair(self) -> List<Cell> {
  rebuilt = Set.of(@plan().map(step => step.cell))
  @missing.difference(rebuilt).keys().sorted()
}

// Returns a recipe for each direction in which this missing block can be rebuilt.
pub fn Damage.recipes(self, cell: Cell) -> List<Recipe> {
  others = @plan(except: Set.of([cell]))
  @usable_stripes(cell).filter_map(stripe => @recipe(Step { cell, stripe }, others))
}

// Picks out of `plan` the steps that `last` depends on, or returns none if one isn't there.
fn Damage.recipe(self, last: Step, plan: [Step]) -> Recipe? {
  var needed = Set.of(@needs(last)), unlocking = List<Step>()
  for step in plan.reversed() {
    if not needed.has(step.cell) { continue }
    needed.swap_remove(step.cell)
    needed.extend(@needs(step))
    unlocking.push(step)
  }

  if needed.is_empty() { Recipe { unlocking: unlocking.reversed(), last } } else { none }
}

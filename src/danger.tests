import ./grid { Stripe }
import ./pictures { drawn, for_every_small_damage, large_damage, model_left_over }

fn loses_data(damage: Damage) -> Bool {
  model_left_over(damage).any(cell => damage.grid.is_data(cell))
}

fn expect_what_each_further_loss_finds(damage: Damage) {
  is_lost = loses_data(damage)
  var critical: Size = 0
  for cell in 0..damage.grid.size() {
    worse = Damage { ..damage, missing: damage.missing.union(Set.of([cell])) }
    if not is_lost and loses_data(worse) { critical += 1 }
  }

  expect assess(damage) == Danger { is_lost, critical, missing: damage.missing.size }
}

test "the danger is what trying each further loss finds" {
  for_every_small_damage(expect_what_each_further_loss_finds)
}

test "it's the same on large grids" (seed: u64) {
  expect_what_each_further_loss_finds(large_damage(seed))
}

// Solves the stripes' XOR equations all together, as no repair does, and says whether they settle
// every missing block of data. An equation is a mask of the missing blocks that it has.
fn algebra_finds_all_data(damage: Damage) -> Bool {
  (grid, unknowns) = (damage.grid, damage.missing.keys())
  stripes = List.filled_by(grid.rows, row => Stripe.row(row))
    + List.filled_by(grid.columns, column => Stripe.column(column))
  var known = List<Int>()
  for stripe in stripes {
    if damage.bad_stripes.has(stripe) { continue }
    equation = grid.cells_of(stripe).filter_map(cell => unknowns.find(cell)).sum(at => 1 << at)
    known.push(reduced(equation, known))
  }

  every at, cell in unknowns { not grid.is_data(cell) or reduced(1 << at, known) == 0 }
}

// This is 0 if the equation follows from the `known` ones, each reduced by those before it.
fn reduced(equation: Int, known: [Int]) -> Int {
  var left = equation
  for other in known { left = min(left, left ^ other) }
  left
}

test "data is only given up for lost if no use of the parities could work it out" (seed: u64) {
  damage = large_damage(seed)
  is_lost = not algebra_finds_all_data(damage)
  expect damage.beyond_repair().any(cell => damage.grid.is_data(cell)) == is_lost
  expect assess(damage).is_lost == is_lost
}

test "being close to a loss counts for more than having many blocks missing" {
  most_endangered_first = [
    "xxxx .... .... ...",  // Losing any column's parity would destroy data.
    "x..x .... .... ...",  // Losing the first column's parity would.
    "x... .x.. ..x. ...",  // Any one more loss can be repaired.
    "x... .... .... ...",
    ".... .... .... ...",
    "xx.. xx.. .... ...",  // It's too late for this one.
  ].map(picture => assess(drawn(picture)))

  for i, a in most_endangered_first {
    for j, b in most_endangered_first { expect a.outranks(b) == (i < j) }
  }
}

test "a cluster of losses is repaired before a lone one" {
  expect weakest(drawn("x... .xx. .x.. ..."), [0, 6, 9]) == 6
  expect weakest(drawn("x... .... .... ..."), []) is none
}

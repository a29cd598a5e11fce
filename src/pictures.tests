// Ways for tests to make damaged grids, and a slow model of what can be rebuilt in them.
import random
import ./damage { Damage }
import ./grid { Cell, Grid, Stripe }

// In "x.. ... ..", the words are the rows, and each x is a missing block.
pub fn drawn(picture: Str) -> Damage {
  rows = picture.words().list()
  var missing = Set<Cell>()
  for cell, mark in rows.join("").bytes {
    if mark == 'x' { missing.add(cell) }
  }

  Damage { grid: Grid { rows: rows.size - 1, columns: rows[0].size - 1 }, missing }
}

// Every pattern of losses in two small grids, with no, one and two bad stripes.
pub fn for_every_small_damage(check: fn(Damage)) {
  bad_choices: List<List<Stripe>> = [[], [:row(0)], [:row(0), :column(1)]]
  for grid in [Grid { rows: 1, columns: 2 }, Grid { rows: 2, columns: 3 }] {
    for bits in 0..1 << grid.size() {
      var missing = Set<Cell>()
      for cell in 0..grid.size() {
        if ((bits >> cell) & 1) == 1 { missing.add(cell) }
      }

      for bad in bad_choices { check(Damage { grid, missing, bad_stripes: Set.of(bad) }) }
    }
  }
}

// A grid of up to 12 by 12, with about as many losses as make long chains of repairs and then
// loops.
pub fn large_damage(seed: u64) -> Damage {
  var rng = random.new(seed)
  grid = Grid { rows: 1 + rng.below(12), columns: 1 + rng.below(12) }
  var missing = Set<Cell>(), bad_stripes = Set<Stripe>()
  for _ in 0..rng.below(grid.rows + grid.columns + 4) { missing.add(rng.below(grid.size())) }
  if rng.below(4) == 0 { bad_stripes.add(:row(rng.below(grid.rows))) }
  if rng.below(4) == 0 { bad_stripes.add(:column(rng.below(grid.columns))) }
  Damage { grid, missing, bad_stripes }
}

// Fills in any row or column that lacks just one block, until none does, and returns what's left.
pub fn model_left_over(damage: Damage) -> List<Cell> {
  width = damage.grid.columns + 1
  var left = damage.missing.keys().sorted()
  for _ in 0..damage.missing.size {
    for row in 0..damage.grid.rows {
      if not damage.bad_stripes.has(:row(row)) and left.count(cell => cell / width == row) == 1 {
        left.retain(cell => cell / width != row)
      }
    }

    for column in 0..damage.grid.columns {
      if damage.bad_stripes.has(:column(column)) { continue }
      if left.count(cell => cell % width == column) == 1 {
        left.retain(cell => cell % width != column)
      }
    }
  }

  left
}

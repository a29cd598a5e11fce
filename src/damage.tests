import ./pictures { drawn, for_every_small_damage, large_damage, model_left_over }

// Each step has to find the rest of its stripe in place.
fn expect_workable(damage: Damage, steps: [Step]) {
  var missing = copy damage.missing
  for step in steps {
    expect not damage.bad_stripes.has(step.stripe)
    expect damage.grid.cells_of(step.stripe).filter(cell => missing.has(cell)) == [step.cell]
    missing.swap_remove(step.cell)
  }
}

test "one repair unlocks another" {
  damage = drawn("xx. x.. ..")
  expect damage.plan() == [
    Step { cell: 1, stripe: :column(1) },
    Step { cell: 3, stripe: :row(1) },
    Step { cell: 0, stripe: :row(0) },
  ]
  expect damage.recipes(0).map(recipe => recipe.unlocking.map(step => step.cell)) == [[1], [3]]
}

test "a rectangle of losses is beyond repair, but a block beside it isn't" {
  expect drawn("xxx. xx.. ...").beyond_repair() == [0, 1, 4, 5]
}

test "a block that has lost both its parities is beyond repair" {
  expect drawn("x.x ... x.").beyond_repair() == [0, 2, 6]
}

test "a plan rebuilds all that the model does, in an order that works" {
  for_every_small_damage(damage => {
    expect damage.beyond_repair() == model_left_over(damage)
    expect_workable(damage, damage.plan())
  })
}

// A stall can only be got around if each direction that can work has a recipe.
fn expect_a_recipe_for_each_direction(damage: Damage) {
  lost = model_left_over(damage)
  for cell in damage.missing {
    recipes = damage.recipes(cell)
    expect recipes.is_empty() == lost.has(cell)
    for recipe in recipes {
      expect recipe.last.cell == cell
      expect_workable(damage, recipe.unlocking + [recipe.last])
    }

    for stripe in damage.grid.stripes_of(cell) {
      others = Set.of(damage.grid.stripes_of(cell).filter(other => other != stripe))
      one_way = Damage { ..damage, bad_stripes: damage.bad_stripes.union(others) }
      expect recipes.any(recipe => recipe.last.stripe == stripe)
        == not model_left_over(one_way).has(cell)
    }
  }
}

test "just the blocks that can be rebuilt have recipes, and they all work" {
  for_every_small_damage(expect_a_recipe_for_each_direction)
}

test "plans and recipes agree with the model on large grids" (seed: u64) {
  damage = large_damage(seed)
  expect damage.beyond_repair() == model_left_over(damage)
  expect_a_recipe_for_each_direction(damage)
}

part of damage

proof fn has_one_member(cells: Set<Cell>, only: Cell) {
  require cells.has(only), every cell in cells { cell == only }
  claim cells.size == 1

  prove cells.size >= 1

  if cells.size > 1 { prove cells.key_at(0) != cells.key_at(1) }
}

// The first of `other`'s steps that `plan` left out would be allowed after `plan`.
proof fn rebuilds_as_much(damage: Damage, plan: [Step], other: [Step], count: Int) {
  require 0 <= count <= other.size, damage.is_workable(other)
  require every step: Step { not damage.allows(plan, step) }
  decreases count
  claim every at in 0..count { rebuilds(plan, other[at].cell) }

  if count > 0 {
    rebuilds_as_much(damage, plan, other, count - 1)
    prove damage.allows(other[..count - 1], other[count - 1])
    prove not damage.allows(plan, other[count - 1])
  }
}

// The order of the repairs doesn't matter: a plan that can't go on has rebuilt all that any could.
proof fn is_the_most(damage: Damage, plan: Repairs) {
  require damage.is_workable(plan.steps), every step: Step { not damage.allows(plan.steps, step) }
  claim every cell: Cell { rebuilds(plan.steps, cell) == damage.can_rebuild(cell) }

  prove every other: Repairs {
    if damage.is_workable(other.steps) {
      every step in other.steps { rebuilds(plan.steps, step.cell) }
    }
  } by {
    rebuilds_as_much(damage, plan.steps, other.steps, other.steps.size)
  }
}

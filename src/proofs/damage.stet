part of damage

proof fn has_one_member(cells: Set<Cell>, only: Cell) {
  require cells.has(only), every cell in cells { cell == only }
  claim cells.size == 1
}

// The first of `other`'s steps that `plan` left out would be allowed after `plan`.
proof fn rebuilds_as_much(damage: Damage, plan: [Step], other: [Step], count: Int) {
  require 0 <= count <= other.size, damage.is_workable(other)
  require every step in other { not damage.allows(plan, step) }
  decreases count
  claim every at in 0..count { rebuilds(plan, other[at].cell) }

  if count > 0 { rebuilds_as_much(damage, plan, other, count - 1) }
}

// The order of the repairs doesn't matter: a plan that can't go on has rebuilt all that any could.
proof fn is_the_most(damage: Damage, plan: Repairs) {
  require damage.is_workable(plan.steps), every step: Step { not damage.allows(plan.steps, step) }
  claim every cell: Cell { rebuilds(plan.steps, cell) == damage.can_rebuild(cell) }

  prove every other: Repairs {
    if damage.is_workable(other.steps) {
      every step in other.steps { rebuilds(plan.steps, step.cell) }
    }
  } by {
    rebuilds_as_much(damage, plan.steps, other.steps, other.steps.size)
  }
}

proof fn one_more_step(damage: Damage, plan: [Step], step: Step) {
  require damage.is_workable(plan), damage.allows(plan, step)
  claim damage.can_rebuild(step.cell)

  longer = Repairs { steps: plan + [step] }
  prove damage.is_workable(longer.steps) and rebuilds(longer.steps, step.cell)
}

// If only busy blocks can follow a plan that has no wanted one, no wanted one can do without them.
proof fn needs_a_busy_one(damage: Damage, plan: [Step], wanted: Set<Cell>, busy: Set<Cell>) {
  require every step: Step {
    if damage.allows(plan, step) { busy.has(step.cell) }
  }

  require every step in plan { not wanted.has(step.cell) }
  claim every cell: Cell {
    if wanted.has(cell) { not damage.can_rebuild_without(busy, cell) }
  }

  prove every other: Repairs {
    if damage.is_workable(other.steps) and every step in other.steps { not busy.has(step.cell) } {
      every step in other.steps { rebuilds(plan, step.cell) }
    }
  } by {
    rebuilds_as_much(damage, plan, other.steps, other.steps.size)
  }
}

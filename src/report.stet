// Says how safe each observation is, and why.
import ./damage { Damage }
import ./danger
import ./fleet { Fleet }
import ./grid { Cell, Grid }
import ./observation { Observation }
import ./placement
import ./retirement { Gap }
import ./scope { Scope }
import ./tidy { Leaver, Tidier }

// From worst to best.
pub table Verdict | words: Str {
  lost            | "beyond repair"
  readable        | "merely readable"
  protected       | "fully protected"
}

spec fn is_data(grid: Grid, cell: Int) -> Bool {
  cell / (grid.columns + 1) < grid.rows and cell % (grid.columns + 1) < grid.columns
}

fn loses_data(damage: Damage) -> Bool {
  damage.beyond_repair().any(cell => damage.grid.is_data(cell))
}

pub fn verdict(observation: Observation) -> Verdict {
  // Fully protected means that every block was found, no parity was wrong, and no rack is shared.
  claim (result == :protected)
    == ((every block in observation.blocks { block.was_found() })
      and observation.bad_stripes.is_empty()
      and observation.is_spread())

  // Beyond repair means that some data wasn't found, and that no order of repairs brings it back.
  claim (result == :lost) == any cell, block in observation.blocks {
    is_data(observation.grid, cell)
      and not block.was_found()
      and not observation.damage().can_rebuild(cell)
  }

  is_whole = observation.blocks.all(block => block.copies.was_found())
  if not is_whole {
    return if loses_data(observation.damage()) { :lost } else { :readable }
  }

  is_flawless = observation.bad_stripes.is_empty() and observation.clashes().is_empty()
  if is_flawless { :protected } else { :readable }
}

// It's beyond repair, but wouldn't be if its unreachable and unreadable copies were sound.
fn may_be_recovered(observation: Observation) -> Bool {
  damage = observation.damage()
  gone = damage.missing.filter(
    cell => not observation.blocks[cell].copies.all.any(held => held.status.may_come_back())
  )
  loses_data(damage) and not loses_data(Damage { ..damage, missing: gone })
}

// As in "r0c1 (gone on a1)".
fn describe_missing(observation: Observation, cell: Cell, servers: Fleet) -> Text {
  // A place is only left unchecked if it was reserved, and then the manifest couldn't be saved.
  findings = observation.blocks[cell].copies.all
    .filter(held => held.status != :unchecked)
    .map(held => "{held.status.words} on {servers.name_of(held.place)}")
  where = if findings.is_empty() { "on no server" } else { findings.join(", ") }
  "{observation.grid.name_of(cell)} ({where})"
}

// Why a run left something undone. It's `put_off` if the run's dry run wouldn't have shown it.
table Obstacle | words: Str {
  no_rack      | "no server on a free rack can take it"
  not_removed  | "it couldn't be removed"
  put_off      | "that waits for the next run"
}

fn obstacle_to(leaver: Leaver, tidier: Tidier) -> Obstacle {
  // Racks are blamed exactly if a move has no server to go to, and a DELETE only if it was tried.
  claim (result == :no_rack)
    == (leaver.kept is none
      and every place in tidier.scope.open { not tidier.observation.suits(leaver.cell, place) })
  claim if result == :not_removed { leaver.held.fate == :dismissed }

  if leaver.kept is none {
    if placement.has_room(tidier.observation, leaver.cell, tidier.scope.open) {
      :put_off
    } else {
      :no_rack
    }
  } else {
    if leaver.held.fate == :dismissed { :not_removed } else { :put_off }
  }
}

fn excuse(observation: Observation, is_repaired: Bool, obstacle: Obstacle) -> Text {
  if not is_repaired { return "" }
  ", but {if observation.is_unsavable { "its manifest can't be saved" } else { obstacle.words }}"
}

fn problems(tidier: Tidier, is_repaired: Bool) -> List<Text> {
  observation = tidier.observation
  servers = tidier.scope.servers
  grid = observation.grid
  damage = observation.damage()

  var lines = List<Text>()
  for step in damage.plan() {
    needs = damage.needs(step).map(cell => grid.name_of(cell))
    order = if needs.is_empty() { "" } else { " after {needs.join(", ")}" }
    block = describe_missing(observation, step.cell, servers)
    why = excuse(observation, is_repaired, :no_rack)
    lines.push("{block} can be rebuilt from {step.stripe.name()}{order}{why}")
  }

  for cell in damage.beyond_repair() {
    lines.push("{describe_missing(observation, cell, servers)} can't be rebuilt")
  }

  for leaver in tidier.leavers() {
    if leaver.held.status != :sound { continue }
    why = excuse(observation, is_repaired, obstacle_to(leaver, tidier))
    lines.push("{grid.name_of(leaver.cell)} should leave {servers.name_of(leaver.held.place)}{why}")
  }

  for stripe in observation.bad_stripes {
    lines.push("{stripe.name()} doesn't XOR to its recorded checksums")
  }

  for clash in observation.clashes() {
    rack = servers.servers[clash.place.server].rack
    lines.push("{grid.name_of(clash.first)} and {grid.name_of(clash.second)} share rack {rack}")
  }

  if may_be_recovered(observation) {
    lines.push("may be recovered if its unreachable or unreadable copies come back")
  }

  lines
}

// As in ", 1 block rebuilt, 2 copies removed".
fn describe_work(observation: Observation) -> Text {
  var text = ""
  for (is_move, verb) in [(false, "rebuilt"), (true, "moved")] {
    stored = observation.blocks.count(
      block => block.copies.sound().any(held => held.was_sent and held.is_move == is_move)
    )
    if stored > 0 { text.add(", {stored.with_noun("block", "blocks")} {verb}") }
  }

  if observation.removed > 0 {
    text.add(", {observation.removed.with_noun("copy", "copies")} removed")
  }

  text
}

// Lists the observations that are beyond repair, and then the rest, most endangered first.
// `is_repaired` says that the repairs have been tried, and `gap` why any manifest is left out.
pub fn format(
  observations: [Observation],
  scope: Scope,
  is_repaired: Bool = false,
  gap: Gap? = none,
) -> Text {
  verdicts = observations.map(observation => verdict(observation))
  dangers = observations.map(observation => danger.assess(observation.damage()))
  var order = List.filled_by(observations.size, at => at)
  order.sort_with((a, b) => dangers[a].outranks(dangers[b]))
  order.sort_by(at => Int(verdicts[at]))

  servers = scope.servers
  var text = ""
  for at in order {
    observation = observations[at]
    text.add("{observation.name}: {verdicts[at].words}{describe_work(observation)}\n")
    for line in problems(Tidier { observation, scope, mode: :next_run }, is_repaired) {
      text.add("  {line}\n")
    }
  }

  for server in servers.draining() {
    outlook = retirement.outlook(server, observations, gap)
    text.add("draining {servers.servers[server].name}: {outlook.words()}\n")
  }

  totals = Verdict.all.reversed().map(kind => "{verdicts.count(it => it == kind)} {kind.words}")
  text + totals.join(", ") + "\n"
}

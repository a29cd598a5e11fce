// Decides which copies should go, and what to do next about them. It does no input or output.
import ./copies { BlockCopy }
import ./fleet { Fleet, Place, ServerId }
import ./grid { Cell }
import ./observation { Observation }
import ./placement

// `down` has the servers that have been given up on.
pub data Scope { servers: Fleet, rebalances: Bool = false, down: Set<ServerId> = Set() }

// Removes the block's copy at `place`, and relies on `kept` instead.
pub data Removal { place: Place, kept: BlockCopy }

pub type Task = move | remove(Removal)

pub data Chore { cell: Cell, task: Task }

// A listed copy that should go. If no copy can be `kept` in its place, the block has to be moved.
pub data Leaver { cell: Cell, held: BlockCopy, kept: BlockCopy? }

// `open` has the servers that take blocks.
pub data Tidier { observation: read Observation, scope: read Scope, open: [Place] }

fn Scope.is_draining(self, place: Place) -> Bool { @servers.state_of(place) == :draining }

// Whether this run may remove copies from that server.
fn Scope.may_remove_from(self, place: Place) -> Bool {
  @is_draining(place) or (@rebalances and @servers.state_of(place) == :active)
}

// Listed copies that are about to be removed, so that no choice need allow for them.
type Going = Set<(Cell, ServerId)>

// The copies of this block's neighbors that will still be listed.
fn Tidier.beside(self, cell: Cell, going: Going) -> List<BlockCopy> {
  @observation.grid.neighbors(cell).flat_map(
    other => @observation.blocks[other].copies.all.filter(
      held => not going.has((other, held.place.server))
    )
  )
}

// The copy that stays when the block's others go.
fn Tidier.keeper(self, cell: Cell, going: Going) -> BlockCopy? {
  copies = @observation.blocks[cell].copies
  candidates =
    copies.all.filter(held => copies.can_keep(held.place) and not @scope.is_draining(held.place))
  if candidates.size < 2 { return candidates.first() }

  // A choice stands for the run, unless the block is moved.
  beside = @beside(cell, going)
  candidates.min_by(held => {
    on_rack = beside.filter(other => other.place.rack == held.place.rack)
    shares_rack = on_rack.any(other => other.status == :sound)
    (not held.was_sent, held.fate != :kept, shares_rack, not on_rack.is_empty())
  })
}

// In reading order.
pub fn Tidier.leavers(self) -> List<Leaver> {
  var leavers = List<Leaver>(), going = Going()
  for cell, block in @observation.blocks {
    if not block.copies.all.any(held => @scope.may_remove_from(held.place)) { continue }

    kept = @keeper(cell, going)
    for held in block.copies.all {
      is_spare = kept is some(other) and other.place != held.place
      if @scope.is_draining(held.place) or (is_spare and @scope.may_remove_from(held.place)) {
        leaver = Leaver { cell, held, kept }
        if @removal_of(leaver) is not none { going.add((cell, held.place.server)) }
        leavers.push(leaver)
      }
    }
  }

  leavers
}

// Returns none if a DELETE isn't allowed yet, has been tried or would be no use.
fn Tidier.removal_of(self, leaver: Leaver) -> Removal? {
  held = leaver.held
  if held.fate == :dismissed or @scope.down.has(held.place.server) { return none }

  // Unless an upload is known to have arrived, it's left to a later run.
  is_awaited = @observation.blocks[leaver.cell].copies.may_get(:put, held.place)
  if is_awaited and held.status == :absent { return none }
  if held.was_sent and held.status is not :sound | :damaged { return none }

  Removal { place: held.place, kept: try leaver.kept }
}

// The blocks that were found, but have to be stored somewhere else.
pub fn Tidier.movers(self) -> List<Cell> {
  @leavers()
    .filter(leaver => leaver.kept is none and leaver.held.status == :sound)
    .map(leaver => leaver.cell)
}

// Removals go first, since they free racks. `busy` has the blocks that other slots are working on.
pub fn Tidier.next_chore(self, busy: Set<Cell>) -> Chore? {
  if @observation.is_unsavable or not @observation.is_surveyed() { return none }

  for leaver in @leavers() {
    if not busy.has(leaver.cell) and @removal_of(leaver) is some(removal) {
      return Chore { cell: leaver.cell, task: :remove(removal) }
    }
  }

  cell = try @movers()
    .first_where(mover => not busy.has(mover) and placement.has_room(@observation, mover, @open))
  Chore { cell, task: :move }
}

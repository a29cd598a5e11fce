// Decides which copies should go, and what to do next about them. It does no input or output.
import ./copies { BlockCopy }
import ./fleet { Fleet, Place, ServerId }
import ./grid { Cell }
import ./observation { Observation }
import ./placement

// `down` has the servers that have been given up on.
pub data Scope { servers: Fleet, down: Set<ServerId> = Set() }

// Removes the block's copy at `place`, and relies on `kept` instead.
pub data Removal { place: Place, kept: BlockCopy }

pub type Task = move | remove(Removal)

pub data Chore { cell: Cell, task: Task }

// A listed copy that should go. If no copy can be `kept` in its place, the block has to be moved.
pub data Leaver { cell: Cell, held: BlockCopy, kept: BlockCopy? }

// `open` has the servers that take blocks.
pub data Tidier { observation: read Observation, scope: read Scope, open: [Place] }

pub fn Scope.is_draining(self, place: Place) -> Bool { @servers.state_of(place) == :draining }

// Whether this run may remove copies from that server.
pub fn Scope.may_empty(self, place: Place) -> Bool { @is_draining(place) }

// The copy that stays when the block's others go.
fn Tidier.keeper(self, cell: Cell) -> BlockCopy? {
  copies = @observation.blocks[cell].copies
  copies.all
    .filter(held => copies.can_keep(held.place) and not @scope.is_draining(held.place))
    .min_by(held => (not held.was_sent, held.fate != :kept))
}

// In reading order.
pub fn Tidier.leavers(self) -> List<Leaver> {
  var leavers = List<Leaver>()
  for cell, block in @observation.blocks {
    if not block.copies.all.any(held => @scope.may_empty(held.place)) { continue }

    kept = @keeper(cell)
    for held in block.copies.all {
      if @scope.is_draining(held.place) { leavers.push(Leaver { cell, held, kept }) }
    }
  }

  leavers
}

// Returns none if a DELETE isn't allowed yet, has been tried or would be no use.
fn Tidier.removal_of(self, leaver: Leaver) -> Removal? {
  place = leaver.held.place
  if leaver.held.fate == :dismissed or @scope.down.has(place.server) { return none }

  is_awaited = @observation.blocks[leaver.cell].copies.may_get(:put, place)
  if is_awaited and leaver.held.status == :absent { return none }
  Removal { place, kept: try leaver.kept }
}

// The blocks that were found, but have to be stored somewhere else.
pub fn Tidier.movers(self) -> List<Cell> {
  @leavers()
    .filter(leaver => leaver.kept is none and leaver.held.status == :sound)
    .map(leaver => leaver.cell)
}

// Removals go first, since they free racks. `busy` has the blocks that other slots are working on.
pub fn Tidier.next_chore(self, busy: Set<Cell>) -> Chore? {
  if @observation.is_unsavable or not @observation.is_surveyed() { return none }

  for leaver in @leavers() {
    if not busy.has(leaver.cell) and @removal_of(leaver) is some(removal) {
      return Chore { cell: leaver.cell, task: :remove(removal) }
    }
  }

  cell = try @movers()
    .first_where(mover => not busy.has(mover) and placement.has_room(@observation, mover, @open))
  Chore { cell, task: :move }
}

// Decides which copies should go, and what to do next about them. It does no input or output.
import ./copies { BlockCopy }
import ./fleet { Place, ServerId }
import ./grid { Cell }
import ./jobs { Removal, Work }
import ./observation { Observation }
import ./placement { Limits }
import ./scope { Scope }

// A listed copy that should go. If no copy can be `kept` in its place, the block has to be moved.
pub data Leaver { cell: Cell, held: BlockCopy, kept: BlockCopy? }

// The sound copies that a dry run shows, and which of them are to go without a move.
pub type Preview { all: CopySet, spare: CopySet }

// Whose choices a Tidier makes.
pub type Mode =
  | afresh                 // This run's, by all that it knows now.
  | as_previewed(Preview)  // This run's, but no sound copy goes unless it's in the preview.
  | next_run               // The next run's, which this run's choices don't bind. It's for reports.

pub data Tidier { observation: read Observation, scope: read Scope, mode: read Mode }

type CopySet = Set<(Cell, ServerId)>

fn Leaver.key(self) -> (Cell, ServerId) { (@cell, @held.place.server) }

fn set_of(leavers: [Leaver]) -> CopySet { Set.of(leavers.map(leaver => leaver.key())) }

// The copies of this block's neighbors that will still be listed, once those that are `going` have
// gone.
fn Tidier.beside(self, cell: Cell, going: CopySet) -> List<BlockCopy> {
  @observation.grid.neighbors(cell).flat_map(
    other => @observation.blocks[other].copies.all.filter(
      held => not going.has((other, held.place.server))
    )
  )
}

fn Tidier.may_go(self, leaver: Leaver) -> Bool {
  :as_previewed(preview) = @mode else return true
  leaver.held.status != :sound or preview.all.has(leaver.key())
}

// From best to worst to keep. The first two make a run's choice stand, unless the block is moved.
type Standing = just_stored | already_kept | undecided | meant_to_go

fn Tidier.standing(self, cell: Cell, held: BlockCopy) -> Standing {
  match @mode {
    :next_run => if held.fate == :dismissed { :meant_to_go } else { :undecided }
    :afresh | :as_previewed(_) if held.was_sent => :just_stored
    :afresh | :as_previewed(_) if held.fate == :kept => :already_kept
    :as_previewed(preview) if preview.spare.has((cell, held.place.server)) => :meant_to_go
    :afresh | :as_previewed(_) => :undecided
  }
}

// The copy that stays when the block's others go.
fn Tidier.keeper(self, cell: Cell, going: CopySet) -> BlockCopy? {
  copies = @observation.blocks[cell].copies
  candidates =
    copies.all.filter(held => copies.can_keep(held.place) and not @scope.is_draining(held.place))
  if candidates.size < 2 { return candidates.first() }

  beside = @beside(cell, going)
  candidates.min_by(held => {
    on_rack = beside.filter(other => other.place.rack == held.place.rack)
    shares_rack = on_rack.any(other => other.status == :sound)
    (Int(@standing(cell, held)), shares_rack, not on_rack.is_empty())
  })
}

// The copies on draining servers, and the spare ones, in reading order.
fn Tidier.surplus(self) -> List<Leaver> {
  claim every leaver in result {
    state = @scope.servers.servers.get(leaver.held.place.server)?.state
    state == :draining or (state == :active and @scope.rebalances)
  }

  claim every leaver in result {
    @may_go(leaver)
      and @observation.blocks.get(leaver.cell) is some(block)
      and block.copies.all.has(leaver.held)
  }

  var leavers = List<Leaver>(), going = CopySet()
  for cell, block in @observation.blocks {
    if not block.copies.all.any(held => @scope.may_remove_from(held.place)) { continue }

    kept = @keeper(cell, going)
    for held in block.copies.all {
      is_spare = kept is some(other) and other.place != held.place
      if @scope.is_draining(held.place) or (is_spare and @scope.may_remove_from(held.place)) {
        leaver = Leaver { cell, held, kept }
        if not @may_go(leaver) { continue }
        if @removal_of(leaver) is not none { going.add(leaver.key()) }
        leavers.push(leaver)
      }
    }
  }

  leavers
}

// Returns none if a DELETE isn't allowed yet, has been tried or would be no use.
fn Tidier.removal_of(self, leaver: Leaver) -> Removal? {
  held = leaver.held
  if held.fate == :dismissed or @scope.down.has(held.place.server) { return none }
  if @observation.blocks[leaver.cell].copies.is_too_soon_to_remove(held) { return none }

  Removal { place: held.place, kept: try leaver.kept }
}

// Whether the block will have a server to go to, once these copies have gone.
fn Tidier.will_have_room(self, cell: Cell, going: CopySet) -> Bool {
  limits = Limits {
    taken_racks: Set.of(@beside(cell, going).map(held => held.place.rack)),
    copies: @observation.blocks[cell].copies,
  }

  @scope.open.any(place => limits.allow(place))
}

// Every two sound copies of neighbors that are on one rack, the later first, in reading order.
fn pairs_on_one_rack(observation: Observation) -> List<[Leaver; 2]> {
  var by_rack = Map<Size, List<Leaver>>(), pairs = List<[Leaver; 2]>()
  for cell, block in observation.blocks {
    for held in block.copies.sound() {
      later = Leaver { cell, held, kept: none }
      edit on_rack = by_rack.get_or_insert(held.place.rack, [])
      for earlier in on_rack {
        if observation.grid.are_neighbors(earlier.cell, cell) { pairs.push([later, earlier]) }
      }

      on_rack.push(later)
    }
  }

  pairs
}

// The copies that should go because they would still share a rack after the `surplus` has gone.
fn Tidier.crowded(self, surplus: [Leaver]) -> List<Leaver> {
  if not @scope.rebalances { return [] }

  pairs = pairs_on_one_rack(@observation)
  going = set_of(surplus.filter(leaver => @removal_of(leaver) is not none))
  with_room = Set.of(pairs.flat_map(pair => [pair[0].cell, pair[1].cell]))
    .filter(cell => @will_have_room(cell, going))

  // First come the copies that can be moved. A draining server's copy that has nowhere to go is
  // still in its neighbor's way, so it doesn't settle its pair here.
  will_go = surplus.filter(leaver => leaver.kept is not none or with_room.has(leaver.cell))
  movable = @one_of_each(pairs, set_of(will_go), leaver => with_room.has(leaver.cell))

  // The pairs that are left can't be parted now, so their copies are only for the report. It
  // already says that all of the surplus should leave, and one copy of a pair is enough.
  stuck = @one_of_each(pairs, set_of(surplus + movable), _ => true)
  movable + stuck
}

// Chooses the first copy that `suits` from each pair, unless one of the two is among the `settled`
// copies, or has been chosen for an earlier pair.
fn Tidier.one_of_each(
  self,
  pairs: [[Leaver; 2]],
  take settled: CopySet,
  suits: fn(Leaver) -> Bool,
) -> List<Leaver> {
  var chosen = List<Leaver>()
  for pair in pairs {
    if pair.any(leaver => settled.has(leaver.key())) { continue }
    first = pair.first_where(
      leaver => @scope.servers.state_of(leaver.held.place) == :active
        and @may_go(leaver)
        and suits(leaver)
    ) else continue
    settled.add(first.key())
    chosen.push(first)
  }

  chosen
}

// Every copy that should go, in reading order.
pub fn Tidier.leavers(self) -> List<Leaver> {
  surplus = @surplus()
  (surplus + @crowded(surplus)).sorted_by(leaver => leaver.cell)
}

pub fn Tidier.preview(self) -> Preview {
  sound = @leavers().filter(leaver => leaver.held.status == :sound)
  Preview { all: set_of(sound), spare: set_of(sound.filter(leaver => leaver.kept is not none)) }
}

// The blocks that were found, but have to be stored somewhere else.
pub fn Tidier.movers(self) -> List<Cell> { movers_among(@leavers()) }

fn movers_among(leavers: [Leaver]) -> List<Cell> {
  leavers
    .filter(leaver => leaver.kept is none and leaver.held.status == :sound)
    .map(leaver => leaver.cell)
}

fn Tidier.can_store(self, cell: Cell, busy: Set<Cell>) -> Bool {
  not busy.has(cell) and placement.has_room(@observation, cell, @scope.open)
}

fn Tidier.first_move(self, leavers: [Leaver], busy: Set<Cell>) -> Work? {
  cell = try movers_among(leavers).first_where(mover => @can_store(mover, busy))
  Work { cell, kind: :move }
}

// The block was found, but a DELETE that got no answer may yet take each sound copy. One on a
// draining server is left to its move.
fn Tidier.may_vanish(self, cell: Cell) -> Bool {
  copies = @observation.blocks[cell].copies
  not copies.calls.is_empty()
    and copies.was_found()
    and copies.sound()
      .all(held => copies.may_get(:delete, held.place) and not @scope.is_draining(held.place))
}

// Removals go before moves, since they free racks. `busy` has the blocks that other slots are
// working on.
pub fn Tidier.next_work(self, busy: Set<Cell>) -> Work? {
  claim if result is some(work) {
    work.kind is not :repair and not busy.has(work.cell) and not @observation.is_unsavable
  }

  // Nothing is removed from a read-only server, or from an active one without --rebalance.
  claim if result is some(work) and work.kind is :remove(removal) {
    state = @scope.servers.servers.get(removal.place.server)?.state
    state == :draining or (state == :active and @scope.rebalances)
  }

  // With a preview, a copy that's removed is in it, or wasn't found to be sound.
  claim if result is some(work)
      and work.kind is :remove(removal)
      and @mode is :as_previewed(preview) {
    preview.all.has((work.cell, removal.place.server))
      or not @observation.blocks[work.cell].copies.was_found_at(removal.place)
  }

  // Nothing is moved without a draining server or --rebalance.
  claim if result is some(work) and work.kind is :move {
    @scope.rebalances or any server in @scope.servers.servers { server.state == :draining }
  }

  if @observation.is_unsavable or not @observation.is_surveyed() { return none }

  for cell in 0..@observation.blocks.size {
    if @may_vanish(cell) and @can_store(cell, busy) { return Work { cell, kind: :back_up } }
  }

  surplus = @surplus()
  for leaver in surplus {
    if not busy.has(leaver.cell) and @removal_of(leaver) is some(removal) {
      return Work { cell: leaver.cell, kind: :remove(removal) }
    }
  }

  // A removal that's under way may free a rack for a missing block, which a move mustn't take
  // first.
  is_removing = surplus.any(leaver => @removal_of(leaver) is not none)
  if is_removing and not @observation.damage().plan().is_empty() { return none }

  if @first_move(surplus, busy) is some(work) { return work }

  // Any other job may change which neighbors still share a rack, and which of them can be moved.
  if busy.is_empty() { @first_move(@crowded(surplus), busy) } else { none }
}

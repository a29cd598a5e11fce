// One observation's blocks, and where they are.
import json
import ./blocks { Record }
import ./copies { BlockCopy, Copies, CopyId, Method, Status }
import ./damage { Damage }
import ./fleet { Fleet, Place, ServerId }
import ./grid { Cell, Grid, Stripe }

pub data Block { checksum: [u8; 32], copies: Copies }

pub type Observation {
  pub readonly name: Text,
  pub readonly grid: Grid,
  pub readonly block_size: Size,
  pub readonly blocks: List<Block>,
  // The manifest's other fields, which are saved back as they came.
  pub readonly other_fields: json.Unknown,
  pub readonly bad_stripes: Set<Stripe>,
  // This run has changed something that the manifest records.
  pub readonly is_changed: Bool = false,
  // A save of its manifest has failed in this run, so it gets no more uploads or removals.
  pub readonly is_unsavable: Bool = false,
  // How many copies this run has removed.
  pub readonly removed: Size = 0,
}
  claim @blocks.size == @grid.exact_size()

  // No other block of its row or column is listed on a rack that a block was sent to.
  claim every cell, block in @blocks {
    every held in block.copies.all {
      if held.was_sent { is_free(@grid, @blocks, cell, held.place.rack) }
    }
  }

  claim @is_changed or every block in @blocks {
    every held in block.copies.all { not held.was_sent }
  }

  claim every method { @follows(old self) and @remembers(old self) }

  // A stripe that's known to be wrong stays so, and a new one is a change that has to be saved.
  claim every method {
    (every stripe in old @bad_stripes { @bad_stripes.has(stripe) })
      and (@is_changed or (not old @is_changed and @bad_stripes == old @bad_stripes))
  }

// No other block of this one's row or column is listed on that rack.
pub spec fn is_free(grid: Grid, blocks: [Block], cell: Int, rack: Size) -> Bool {
  every other, block in blocks {
    if share_a_line(grid, cell, other) {
      every held in block.copies.all { held.place.rack != rack }
    }
  }
}

// This server's rack is free for the block, and this run hasn't tried the server for it yet. The
// block wasn't found there, and no DELETE of it is on its way there.
pub spec fn Observation.suits(self, cell: Cell, place: Place) -> Bool {
  is_free(@grid, @blocks, cell, place.rack)
    and @blocks.get(cell) is some(block)
    and not block.copies.lists_upload(place)
    and not block.copies.was_found_at(place)
    and not block.copies.may_get(:delete, place)
}

// It has the same blocks and checksums as it had, and still lists every upload of this run.
pub spec fn Observation.follows(self, earlier: Observation) -> Bool {
  @name == earlier.name
    and @grid == earlier.grid
    and @block_size == earlier.block_size
    and @blocks.size == earlier.blocks.size
    and every cell, block in earlier.blocks {
      @blocks[cell].checksum == block.checksum and every held in block.copies.all {
        if held.was_sent { @blocks[cell].copies.lists_upload(held.place) }
      }
    }
}

// It has forgotten no place of a block that wasn't found, either then or now.
pub spec fn Observation.remembers(self, earlier: Observation) -> Bool {
  @blocks.size == earlier.blocks.size and every cell, block in earlier.blocks {
    if not block.was_found() and not @blocks[cell].was_found() {
      every held in block.copies.all { @blocks[cell].copies.lists(held.place) }
    }
  }
}

pub fn Observation.new(
  name: Str,
  grid: Grid,
  block_size: Size,
  take blocks: List<Block>,
  take other_fields: json.Unknown = json.Unknown.empty(),
  take bad_stripes: Set<Stripe> = Set(),
) -> Observation {
  require blocks.size == grid.size()
  proved require every block in blocks {
    every held in block.copies.all { not held.was_sent }
  }

  Observation { name, grid, block_size, blocks, other_fields, bad_stripes }
}

pub fn Observation.record(self, cell: Cell) -> Record {
  claim result.checksum == @blocks[cell].checksum and result.size == @block_size

  Record {
    name: "{@name}.{@grid.name_of(cell)}",
    size: @block_size,
    checksum: @blocks[cell].checksum,
  }
}

pub spec fn Block.was_found(self) -> Bool {
  any held in @copies.all { held.status == :sound }
}

// Every block that hasn't been found is missing here, since a repair can't count on it.
pub fn Observation.damage(self) -> Damage {
  claim result.grid == @grid and result.bad_stripes == @bad_stripes
  claim every cell: Cell {
    result.missing.has(cell) == (cell < @blocks.size and not @blocks[cell].was_found())
  }

  var missing = Set<Cell>()
  for cell, block in @blocks {
    invariant every other: Cell {
      missing.has(other) == (other < cell and not @blocks[other].was_found())
    }

    if not block.copies.was_found() { missing.add(cell) }
  }

  Damage { grid: @grid, missing, bad_stripes: @bad_stripes }
}

// The same, but a block isn't missing until all of its servers have answered.
pub fn Observation.known_damage(self) -> Damage {
  claim result.grid == @grid and result.bad_stripes == @bad_stripes
  claim every cell: Cell { result.missing.has(cell) == @is_known_missing(cell) }
  claim every cell in result.missing { @damage().missing.has(cell) }

  damage = @damage()
  Damage {
    ..damage,
    missing: damage.missing.filter(cell => not @blocks[cell].copies.has_unanswered()),
  }
}

pub spec fn Observation.is_known_missing(self, cell: Cell) -> Bool {
  opaque
  @blocks.get(cell) is some(block) and every held in block.copies.all {
    held.status != :sound and (held.status != :unchecked or held.was_sent)
  }
}

pub fn Observation.is_surveyed(self) -> Bool {
  claim result == every block in @blocks {
    every held in block.copies.all { held.status != :unchecked or held.was_sent }
  }

  not @blocks.any(block => block.copies.has_unanswered())
}

// Records what a call found of `seen`.
pub fn Observation.note(
  edit self,
  cell: Cell,
  seen: CopyId,
  status: Status,
  servers: Fleet,
  now: Moment,
) {
  claim every other, block in old @blocks {
    if other != cell { @blocks[other] == block }
  }

  // It does no more than `set_status`, except that a lost block may get back copies that are gone.
  claim every held in @blocks[cell].copies.all {
    (held.status == :absent and not @blocks[cell].was_found())
      or if held.id() == seen {
        held.status == status
      } else {
        (old @blocks)[cell].copies.all.has(held)
      }
  }

  @set_status(cell, seen, status, now)
  @recall_if_lost(cell, servers)
}

fn Observation.set_status(edit self, cell: Cell, seen: CopyId, status: Status, now: Moment) {
  claim every other, block in old @blocks {
    if other != cell { @blocks[other] == block }
  }

  claim every held in @blocks[cell].copies.all {
    if held.id() == seen { held.status == status } else { (old @blocks)[cell].copies.all.has(held) }
  }

  before = @blocks[cell].copies.listing()
  @blocks[cell].copies.note(seen, status, now)
  if @blocks[cell].copies.listing() != before { @is_changed = true }
}

pub fn Observation.doubt(edit self, cell: Cell, seen: CopyId, now: Moment) {
  if @blocks[cell].copies.doubt(seen, now) { @is_changed = true }
}

pub fn Observation.settle(edit self, cell: Cell, method: Method, place: Place) {
  @blocks[cell].copies.settle(method, place)
  @is_changed = true
}

pub fn Observation.begin_removal(
  edit self,
  cell: Cell,
  place: Place,
  kept: Place,
  until: Moment,
) -> Bool {
  if not @blocks[cell].copies.begin_removal(place, kept, until) { return false }
  @is_changed = true
  true
}

pub fn Observation.end_removal(
  edit self,
  cell: Cell,
  place: Place,
  is_gone: Bool,
  servers: Fleet,
  now: Moment,
) {
  // While another copy is sound, a removal loses no block, and brings no two onto one rack.
  claim if any held in (old @blocks)[cell].copies.all {
    held.status == :sound and held.place != place
  } {
    every other, block in old @blocks { @blocks[other].was_found() == block.was_found() }
  }

  claim every other, block in @blocks {
    every rack: Size {
      if block.was_found_on(rack) { (old @blocks)[other].was_found_on(rack) }
    }
  }

  @blocks[cell].copies.end_removal(place, is_gone, now)
  @is_changed = true
  if is_gone { @removed += 1 }
  @recall_if_lost(cell, servers)
}

pub spec fn Block.counts_on(self, server: ServerId) -> Bool {
  any held in @copies.all { held.status == :sound and held.place.server == server }
}

pub spec fn Observation.counts_on(self, server: ServerId) -> Bool {
  any block in @blocks { block.counts_on(server) }
}

// A server that has gone down no longer counts, even for the blocks that it was seen to have.
pub fn Observation.lose_servers(edit self, down: Set<ServerId>, servers: Fleet, now: Moment) {
  claim every server in down { not @counts_on(server) }
  claim every other: ServerId {
    if @counts_on(other) { (old self).counts_on(other) }
  }

  for cell in 0..@blocks.size {
    sound = @blocks[cell].copies.sound()
    for at, held in sound {
      invariant @follows(old self) and every other, block in old @blocks {
        if not block.was_found() { @blocks[other] == block }
      }

      invariant every done in 0..cell {
        every server in down { not @blocks[done].counts_on(server) }
      }

      invariant every other: ServerId {
        if @counts_on(other) { (old self).counts_on(other) }
      }

      invariant every left in @blocks[cell].copies.all {
        if left.status == :sound and down.has(left.place.server) { sound[at..].has(left) }
      }

      if down.has(held.place.server) { @note(cell, held.id(), :unreachable, servers, now) }
    }
  }
}

// Nothing has changed since `earlier`, except that this block may list more copies that are gone.
spec fn Observation.has_only_recalled(self, cell: Cell, earlier: Observation) -> Bool {
  @blocks.size == earlier.blocks.size and every other, block in earlier.blocks {
    if other == cell {
      (every held in block.copies.all { @blocks[cell].copies.all.has(held) })
        and every held in @blocks[cell].copies.all {
          held.status == :absent or block.copies.all.has(held)
        }
    } else {
      @blocks[other] == block
    }
  }
}

// A draining server may have the last of a block whose other copies were found and then lost. So
// it's listed again, which keeps it from being called safe to retire. Only `note` and `end_removal`
// can lose a block, and both end with this.
fn Observation.recall_if_lost(edit self, cell: Cell, servers: Fleet) {
  claim @has_only_recalled(cell, old self)

  if @blocks[cell].copies.was_found() { return }
  for gone in copy @blocks[cell].copies.recallable {
    invariant @has_only_recalled(cell, old self)

    if servers.state_of(gone.place) == :draining { @recall(cell, gone) }
  }
}

// It's too late if a neighbor has been sent to that rack.
fn Observation.recall(edit self, cell: Cell, gone: BlockCopy) {
  claim @has_only_recalled(cell, old self)

  for other, block in @blocks {
    was_sent = block.copies.all.any(held => held.was_sent and held.place.rack == gone.place.rack)
    if was_sent and @grid.are_neighbors(cell, other) { return }
  }

  @blocks[cell].copies.recall(gone)
  @is_changed = true
}

pub fn Observation.distrust(edit self, stripe: Stripe) {
  claim @bad_stripes.has(stripe)

  if @bad_stripes.add(stripe) { @is_changed = true }
}

pub fn Observation.stop_saving(edit self) { @is_unsavable = true }

// Two blocks of one row or column that are on the same rack. Repairs never cause this, but the
// catalog may have come that way.
pub data Clash { first: Cell, second: Cell, place: Place }

pub spec fn Block.was_found_on(self, rack: Size) -> Bool {
  any held in @copies.all { held.status == :sound and held.place.rack == rack }
}

// No two blocks of a row or a column were found on one rack.
pub spec fn Observation.is_spread(self) -> Bool {
  every cell in 0..@blocks.size { is_apart(self, cell, @blocks[cell].copies.all) }
}

// None of these copies of a block was found on the same rack as an earlier neighbor.
spec fn is_apart(observation: Observation, cell: Int, copies: [BlockCopy]) -> Bool {
  require cell <= observation.blocks.size

  every held in copies {
    every other in 0..cell {
      if held.status == :sound and share_a_line(observation.grid, other, cell) {
        not observation.blocks[other].was_found_on(held.place.rack)
      }
    }
  }
}

spec fn was_seen(seen: Map<Size, List<Cell>>, rack: Size, cell: Cell) -> Bool {
  seen.get(rack) is some(cells) and cells.has(cell)
}

pub fn Observation.clashes(self) -> List<Clash> {
  claim result.is_empty() == @is_spread()

  var seen = Map<Size, List<Cell>>(), clashes = List<Clash>()
  for cell, block in @blocks {
    invariant every rack: Size {
      every other: Cell {
        was_seen(seen, rack, other) == (other < cell and @blocks[other].was_found_on(rack))
      }
    }

    // Each block is compared with those before it, which covers every pair.
    invariant clashes.is_empty()
      == every other in 0..cell { is_apart(self, other, @blocks[other].copies.all) }

    sound = block.copies.sound()
    spec before = seen
    spec was_spread = clashes.is_empty()
    for at, held in sound {
      invariant every rack: Size {
        every other: Cell {
          was_seen(seen, rack, other)
            == (was_seen(before, rack, other)
              or (other == cell and any done in sound[..at] { done.place.rack == rack }))
        }
      }

      invariant clashes.is_empty() == (was_spread and is_apart(self, cell, sound[..at]))

      edit on_rack = seen.get_or_insert(held.place.rack, [])
      if on_rack.first_where(other => @grid.are_neighbors(other, cell)) is some(first) {
        clashes.push(Clash { first, second: cell, place: held.place })
      }

      on_rack.push(cell)
    }
  }

  clashes
}

// The racks that hold, or may hold, another block of this one's row or column.
pub fn Observation.taken_racks(self, cell: Cell) -> Set<Size> {
  claim every rack: Size { result.has(rack) == not is_free(@grid, @blocks, cell, rack) }

  var racks = Set<Size>()
  neighbors = @grid.neighbors(cell)
  for at, other in neighbors {
    invariant every rack: Size {
      racks.has(rack) == any done in neighbors[..at] {
        any held in @blocks[done].copies.all { held.place.rack == rack }
      }
    }

    spec before = racks
    for index, held in @blocks[other].copies.all {
      invariant every rack: Size {
        racks.has(rack)
          == (before.has(rack)
            or any done in @blocks[other].copies.all[..index] { done.place.rack == rack })
      }

      racks.add(held.place.rack)
    }
  }

  racks
}

// Lists `place` for this block, unless its rack is taken. It has the last word on every placement.
pub fn Observation.reserve(
  edit self,
  cell: Cell,
  place: Place,
  now: Moment,
  is_move: Bool = false,
) -> Bool {
  // It's refused exactly when another block of the row or the column is listed on that rack.
  claim result == is_free(@grid, old @blocks, cell, place.rack)
  claim if result { @blocks[cell].copies.lists_upload(place) }

  for other, block in @blocks {
    if @grid.are_neighbors(cell, other) and block.copies.may_be_on(place.rack) { return false }
  }

  @blocks[cell].copies.begin_upload(place, now, is_move)
  @is_changed = true
  true
}

spec fn share_a_line(grid: Grid, a: Int, b: Int) -> Bool {
  width = grid.columns + 1
  a != b and (a / width == b / width or a % width == b % width)
}

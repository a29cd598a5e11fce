// One observation's blocks, and where they are.
import json
import ./blocks { Record }
import ./copies { BlockCopy, Copies, Status }
import ./damage { Damage }
import ./grid { Cell, Grid, Stripe }

pub data Block { checksum: [u8; 32], copies: Copies }

pub type Observation {
  pub readonly name: Text,
  pub readonly grid: Grid,
  pub readonly block_size: Size,
  pub readonly blocks: List<Block>,
  // The manifest's other fields, which are saved back as they came.
  pub readonly other_fields: json.Unknown,
  pub readonly bad_stripes: Set<Stripe> = Set(),
}

pub fn Observation.new(
  name: Str,
  grid: Grid,
  block_size: Size,
  take blocks: List<Block>,
  take other_fields: json.Unknown = json.Unknown.empty(),
) -> Observation {
  require blocks.size == grid.size()

  Observation { name, grid, block_size, blocks, other_fields }
}

pub fn Observation.record(self, cell: Cell) -> Record {
  Record {
    name: "{@name}.{@grid.name_of(cell)}",
    size: @block_size,
    checksum: @blocks[cell].checksum,
  }
}

pub fn Observation.damage(self) -> Damage {
  var missing = Set<Cell>()
  for cell, block in @blocks {
    if not block.copies.is_safe() { missing.add(cell) }
  }

  Damage { grid: @grid, missing, bad_stripes: @bad_stripes }
}

pub fn Observation.note(edit self, cell: Cell, seen: BlockCopy, status: Status, now: Moment) {
  @blocks[cell].copies.note(seen, status, now)
}

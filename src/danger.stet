// Measures how close an observation is to losing data.
//
// Think of each stripe as a point, and each block as a line between its two stripes. A block with
// only one usable stripe has its other end at a shared point, the ground. Data is lost exactly when
// the missing blocks form a loop, so a block is critical when missing blocks already join its ends.
import graph { UnionFind }
import ./damage { Damage }
import ./grid { Cell }

pub data Danger {
  // Some data can't be worked out from the blocks that are left.
  is_lost: Bool,
  // How many of the blocks that are left would destroy data if they alone were lost next.
  critical: Size,
  missing: Size,
}

// An observation that's lost can't be saved, so it waits for all those that can.
pub fn Danger.outranks(self, other: Danger) -> Bool {
  // One that a single loss would destroy never waits for one that could survive any single loss.
  claim if not @is_lost and @critical > 0 and other.critical == 0 { result }

  // Those that can be saved go first, then those with more critical blocks, then more missing ones.
  claim result
    == ((not @is_lost, @critical, @missing) > (not other.is_lost, other.critical, other.missing))

  if @is_lost != other.is_lost { return other.is_lost }
  if @critical != other.critical { return @critical > other.critical }
  @missing > other.missing
}

// The ranking has no circle, so some observation always comes first, and the report can be sorted.
pub proof fn ranking_is_an_order(a: Danger, b: Danger, c: Danger) {
  claim if a == b { not a.outranks(b) } else { a.outranks(b) != b.outranks(a) }
  claim if a.outranks(b) and b.outranks(c) { a.outranks(c) }
}

const ground = 0

fn ends_of(damage: Damage, cell: Cell) -> (Size, Size) {
  (row, column) = (damage.grid.row_of(cell), damage.grid.column_of(cell))
  has_row = row < damage.grid.rows and not damage.bad_stripes.has(:row(row))
  has_column = column < damage.grid.columns and not damage.bad_stripes.has(:column(column))
  (if has_row { 1 + 2 * row } else { ground }, if has_column { 2 + 2 * column } else { ground })
}

// The parity of a bad stripe protects nothing, so its loss harms nothing.
fn matters(damage: Damage, cell: Cell) -> Bool {
  damage.grid.is_data(cell) or ends_of(damage, cell) != (ground, ground)
}

// Returns the points that missing blocks join, and whether those blocks form a loop.
fn join_missing(damage: Damage) -> (UnionFind, Bool) {
  var clusters = UnionFind.new(), has_loop = false
  for cell in damage.missing {
    (a, b) = ends_of(damage, cell)
    if matters(damage, cell) and not clusters.union(a, b) { has_loop = true }
  }

  (clusters, has_loop)
}

pub fn assess(damage: Damage) -> Danger {
  var (clusters, is_lost) = join_missing(damage)
  var critical: Size = 0
  for cell in 0..damage.grid.size() {
    if is_lost or damage.missing.has(cell) or not matters(damage, cell) { continue }
    (a, b) = ends_of(damage, cell)
    if clusters.find(a) == clusters.find(b) { critical += 1 }
  }

  Danger { is_lost, critical, missing: damage.missing.size }
}

// Of these missing blocks, returns the first in the largest cluster of losses, since it's clusters
// that make blocks critical.
pub fn weakest(damage: Damage, cells: [Cell]) -> Cell? {
  claim if result is some(cell) { cells.has(cell) } else { cells.is_empty() }

  var (clusters, _) = join_missing(damage)
  var cluster_of = Map<Cell, Size>(), sizes = Map<Size, Int>()
  for cell in damage.missing {
    cluster_of[cell] = clusters.find(ends_of(damage, cell).0)
    sizes.increment(cluster_of[cell])
  }

  cells.min_by(cell => (-sizes[cluster_of[cell]], cell))
}

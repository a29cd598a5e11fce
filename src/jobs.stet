// The work that a slot is given. The schedule finds the repairs, and tidy.stet the other kinds.
import ./copies { BlockCopy }
import ./fleet { Place }
import ./grid { Cell }
import ./observation { Observation }

// An observation's position in the schedule.
pub type Id = Size

pub type Kind =
  | repair   // Rebuilds a missing block, and stores it.
  | move     // Stores a block on another server, so that its copy can then be removed.
  | back_up  // Stores another copy of a block that a late DELETE could take, as if rebuilt.
  | remove(Removal)

// Removes the block's copy at `place`, and relies on `kept` instead.
pub data Removal { place: Place, kept: BlockCopy }

// What one of an observation's blocks needs.
pub data Work { cell: Cell, kind: Kind }

// Work that a slot has taken. `observation` is a copy from when the job began.
pub data Job { id: Id, cell: Cell, kind: Kind, observation: Observation }

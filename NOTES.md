# Notes

## Open questions about the spec
- **What is "most endangered"?** Taken to be the observation with the most blocks whose loss would
  destroy data, and after that the one with the most blocks missing. One that's already beyond
  repair can't be saved, so it comes last, and then gets whichever blocks can still be rebuilt.
- **Is a block lost when its server doesn't answer?** Taken to be so, since a spare copy costs less
  than a wrong guess. So a run during an outage makes extra copies. The catalog keeps the old
  copy's address too.
- **Is there a parity of the parities?** The spec names none, so the grid has no corner block. For
  placement, the row parities still count as one column, and the column parities as one row.

## Rules that must always hold
1. No rebuilt block is stored, or used to rebuild another, unless it matches its recorded checksum.
2. The next free repair slot goes to the most endangered observation that has a repair to start.
3. No block is placed on a rack that holds another block of its row or column, or that might,
   such as after an upload that got no answer or a run that was killed.
4. A stalled read doesn't hold up a repair that can be done in the other direction.
5. The catalog never forgets where a block may be, until that block is safe somewhere else.
6. The report never calls an observation safer than it was found to be, and every block that can be
   rebuilt from a row or a column, and has a rack to go to, is rebuilt.

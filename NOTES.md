# Notes

## Open questions about the spec
None.

## Rules that must always hold
1. No rebuilt block is stored, or used to rebuild another, unless it matches its recorded checksum.
2. The next free repair slot goes to the most endangered observation that has a repair to start, by
   all that's known by then.
3. No block is placed on a rack that holds another block of its row or column, or that might,
   such as after an upload that got no answer or a run that was killed.
4. A stalled read never holds up a repair that can be done in the other direction.
5. The catalog never forgets where a block may be, until that block is safe somewhere else.
6. The report never calls an observation safer than it was found to be, and every block that can be
   rebuilt from a row or a column, and has a rack to go to, is rebuilt if its manifest can be
   saved.
7. No block is reported as found without its server's answer, or uploaded without its manifest
   listing the place.
8. An observation with a stripe recorded as wrong is never called fully protected.
9. No copy is deleted unless this run has read another in full and matched its checksum, on a server
   that isn't draining, and that one is kept and listed in the saved manifest.
10. A server is never called safe to retire while it may hold a listed copy, or while it's listed
    for a missing block.
11. Moves and removals never worsen an observation's verdict, wherever the run is killed.
12. A DELETE that got no answer, even in a run that was killed, never takes the copy that a later
    run chose to keep.
13. With `--only`, no server is asked about a block of an observation that wasn't named, and its
    manifest isn't changed.
14. A named observation is repaired and judged by the same rules as in a full run.
15. If nothing has changed since a dry run, no call fails and no new damage is found, a run removes
    only sound copies that the dry run named.

## Other rules
- The most endangered observation has the most blocks whose loss would destroy data, and after that
  the most blocks missing. One that's already beyond repair comes last, and then gets whichever
  blocks can still be rebuilt.
- A block counts as lost when its server doesn't answer, even for a second. So a run during an
  outage makes extra copies. The catalog keeps the old address too.
- The grid has no corner block. For placement, the row parities still count as one column, and the
  column parities as one row.
- A read that brings less than 64 KiB within `--timeout` fails, even if there's no other way to get
  the data. The copy is kept, so a run with a longer `--timeout` can still use it.
- While a read is stalled, its job looks for another way every `--stall`, by all that's known by
  then. So a direction that met damage is tried again, with that block worked out in memory or read
  from another copy. A stalled block isn't itself worked out, or read from a second copy. A job
  that has no other way keeps its slot while it waits.
- "Merely readable" means that all the data can be read or worked out, but a block is missing, a
  stripe's parity is wrong, or two blocks of a row or column came sharing a rack.
- "Beyond repair" means that some data can't be worked out from the servers that answered.
- Repairs begin once every server has answered the survey, has been given up on, or has wasted about
  five times `--timeout` on calls that failed. Such a server is asked the rest during the repairs.
  A server that's only slow is waited for, and a dry run waits for every answer. Servers are asked
  64 at a time, so each further 64 with bad disks can cost that wait again.
- A block that's not yet answered for keeps its rack, and isn't ranked as missing. It isn't read or
  replaced either, so a repair that needs it works it out from other blocks, or waits.
- Equally endangered observations go in the order of their files' names. But those with a block that
  a live server failed to answer for in the survey go after the others.
- A bad disk's own repairs may delay others by more than ten times `--timeout`, if they're more
  endangered, since rule 2 comes first. That includes a disk that only hangs on reads.
- A slot goes to the next observation if the most endangered one is only waiting for other slots.
- A block goes back to its own server if it can, then to its own rack, then to the server with the
  fewest blocks. It passes over a rack that another missing block seems to need more. With `--only`,
  just the named observations' blocks are counted.
- A block with no rack to go to is only rebuilt, in memory, when another repair needs it.
- An upload counts once it has been read back. Each server is tried once a run for each block, and
  one that fails ten uploads in a row gets no more in that run.
- A call is attempted up to three times. A server that then also doesn't answer `HEAD URL/probe` is
  given up on for the run. So is one that only answers it with 502, 503 or 504 until `--timeout`
  has passed. One that was silent for a block but answers it has no more of its timeouts retried.
- A copy is doubted if a read of it fails in any way, unless a HEAD too says that it's gone. A
  doubted copy is read in full by every run, and is trusted again once it matches.
- A copy is also doubted if its read was stalled when it was canceled, whether the other direction
  won or another read of its own direction failed. It still counts as found in that run.
- Every listed copy keeps its rack from the rest of its row and column. It's struck off once it's
  gone from its server and the block is sound elsewhere, but not while an upload may still arrive.
  Unless this run removed it, that includes the hour after it was first doubted.
- If a draining server's copy was struck off as gone, and the same run then loses the block's other
  copies, it's listed again, unless a neighbor has been sent to its rack meanwhile.
- Moves and removals only get a slot that no repair can use, most endangered first. They wait for
  their own observation's running repairs, and until all of its servers have answered.
- In one observation, removals go first, then moves off draining servers, and last, one at a time,
  moves off shared racks. A rack that's freed is offered to waiting blocks in the same run. While a
  missing block is waiting for a rack, moves wait for the removals to end.
- A move is stored under all the rules for a rebuilt block, and counts as a move even if its block
  had to be worked out. A block that was already known to be missing counts as rebuilt.
- Blocks choose the copy to keep in reading order, and ignore a neighbor's copies that are about to
  be removed. If no copy is clear of all of its neighbors' listed ones, the first that's clear of
  their sound ones is kept. A block keeps to its choice for the run, unless it's moved.
- A run stops keeping to what a dry run would name for an observation once one of its copies can't
  be read, stored or removed, or if its survey was left unfinished. It stops for all of them once a
  server is given up on, or closed to uploads, during the repairs.
- A run's report names the copies that the next run would choose, but a copy whose removal failed
  is still the one to go. One that has a place to go, or needs none, and wasn't tried "waits for
  the next run". That alone doesn't change the exit code.
- A copy on a read-only server never "should leave". If neither of two neighbors can leave their
  rack, the report names the later one that's on an active server.
- Each copy's removal is tried once a run. A 404 or a 410 counts as a removal. None is tried on a
  server that has been given up on, or for an upload of this run that isn't known to have arrived.
- A 502, 503 or 504 is no answer to an upload or a DELETE, since it may be a proxy's. A 202 is no
  answer to a DELETE either, but it isn't repeated. An upload that gets a 202 is read back as usual.
- For an hour and about three times `--timeout` after a DELETE that got no answer, that server's
  copy isn't the one to keep. Nor does it count as a place for that block to go, even if there's no
  other.
- If such a DELETE could take a block's only sound copy, the copy still counts as found. But any
  repair run stores another, even with no draining server or `--rebalance`, and counts it as rebuilt.
- An upload may still arrive for an hour, unless it was read back and each attempt was answered. So
  may one to a copy that was doubted in the last hour, if its manifest has no `unanswered_calls`.
  Until then the copy stays listed, and counts as left on a draining server.
- A manifest that fails to save once isn't tried again in that run, though an upload that it already
  lists is finished. One that doesn't need saving, as in a dry run, isn't found to be at fault.
- One run at a time may repair a catalog, even if `--only` gives them different observations. Others
  who edit manifests have to take the folder's flock.
- An observation's name may only have ASCII letters, digits and `. _ + -`. Hidden files, and those
  that don't end in `.json`, are ignored. A catalog with no usable manifest is an error.
- `--only` takes the next argument as a name, even if it's empty or begins with a dash. Every name
  that has no manifest is given in the error, and no manifest is read.
- No credentials are sent to the servers.

# Notes

These are the rules that must always hold, and then the others that neither SPEC.md nor README.md
gives. A block's "neighbors" are the other blocks of its row and column.

## Rules that must always hold
1. No rebuilt block is stored, or used to rebuild another, unless it matches its recorded checksum.
2. The next free repair slot goes to the most endangered observation that has a repair to start, by
   all that's known by then.
3. No block is placed on a rack that holds one of its neighbors, or that might, such as after an
   upload that got no answer or a run that was killed.
4. A stalled read never holds up a repair that can be done in the other direction.
5. Every block that can be rebuilt from a row or a column, and has a rack to go to, is rebuilt if
   its manifest can be saved.
6. No block is uploaded before its manifest lists the place, and the catalog never forgets where a
   block may be until that block is sound somewhere else.
7. The report never calls an observation safer than it was found to be. No block counts as found
   without its server's answer, and an observation with a stripe recorded as wrong is never called
   fully protected.
8. A server is never called safe to retire while it may hold a listed copy, or while it's listed
   for a missing block.
9. No copy is deleted unless this run has read another in full and matched its checksum, on a server
   that isn't draining, and that one is kept and listed in the saved manifest.
10. Moves and removals never worsen an observation's verdict, wherever the run is killed.
11. A DELETE that got no answer, even in a run that was killed, never takes the copy that a later
    run chose to keep.
12. If nothing has changed since a dry run, no call fails and no new damage is found, a run removes
    only sound copies that the dry run showed.
13. With `--only`, the named observations are repaired and judged as in a full run. No server is
    asked about another's blocks, and its manifest isn't changed.

## Other rules

### The catalog
- An observation's name may only have ASCII letters, digits and `. _ + -`. Hidden files, and those
  that don't end in `.json`, are ignored. A catalog with no usable manifest is an error.
- `--only` takes the next argument as a name, even if it's empty or begins with a dash. If any name
  has no manifest, the error gives all such names, and no manifest is read.
- One run at a time may repair a catalog, even if `--only` gives them different observations. It
  takes the lock before it reads any manifest.
- A manifest that fails to save isn't tried again in that run, though an upload that it already
  lists is finished. One that doesn't need saving, as in a dry run, isn't found to be at fault.

### Calls to servers
- A call is attempted up to three times, and carries no credentials. A server is given up on for
  the run if it then doesn't answer `HEAD URL/probe`, or only answers it with 502, 503 or 504 until
  `--timeout` has passed. One that was silent for a block but answers the probe has no more of its
  timeouts retried.
- A block counts as lost when its server doesn't answer, even for a second. So a run during an
  outage makes extra copies, and the catalog lists the old ones too.
- The survey asks 64 servers at a time, and a dry run waits for every answer. Repairs begin once
  each server has answered, has been given up on, or has wasted about five times `--timeout` on
  calls that failed, so each further 64 with bad disks can cost that wait again. A server that's
  only slow is waited for. The rest is asked during the repairs. Until a block is answered for, it
  keeps its rack and isn't ranked as missing, read or replaced, so a repair that needs it works it
  out from other blocks, or waits.
- While a read is stalled, its job looks for another way every `--stall`, by all that's known by
  then. So a direction that met damage is tried again, with that block worked out in memory or read
  from another copy. A stalled block isn't itself worked out. A job that has no other way keeps its
  slot while it waits.

### Order
- The most endangered observation has the most blocks whose loss would destroy data, and after that
  the most blocks missing. One that's beyond repair comes last, and gets whichever blocks can still
  be rebuilt. One that's only waiting for other slots gives its turn to the next.
- Equally endangered observations go in the order of their files' names, but those with a block that
  a live server failed to answer for in the survey go last. That only settles ties, so a bad disk's
  repairs go first if they're more endangered, however slow they are.
- Moves and removals only get a slot that no repair can use, most endangered first. They wait for
  their own observation's running repairs, and until all of its servers have answered.
- In one observation, removals go first, then moves off draining servers, and last, one at a time,
  moves off shared racks. A rack that's freed is offered to waiting blocks in the same run. While a
  missing block is waiting for a rack, moves wait for the removals to end.

### Storing a block
- The grid has no corner block. For placement, the row parities still count as one column, and the
  column parities as one row.
- A block goes back to its own server if it can, then to its own rack, then to the server with the
  fewest blocks of the observations that the run covers. It passes over a rack that another missing
  block seems to need more. With no rack to go to, it's only rebuilt, in memory, when another repair
  needs it.
- An upload counts once it has been read back. Each server is tried once a run for each block, and
  never for one that was found on it. A server that fails ten uploads in a row is closed to uploads
  for that run.
- A move is stored under all the rules for a rebuilt block, and counts as a move even if its block
  had to be worked out. A block that was already known to be missing counts as rebuilt.

### What a manifest lists
- A copy is doubted if a read of it fails in any way, unless a HEAD too says that it's gone. So is
  one whose read was stalled when it was canceled, though that one still counts as found in that
  run. A doubted copy stays listed, is read in full by every run, and is trusted again once it
  matches.
- Every listed copy keeps its rack from its neighbors. It's struck off once it's gone from its
  server and the block is sound elsewhere, but not while an upload to it may still arrive. Unless
  this run removed it, it also stays for the hour after it was first doubted.
- If a draining server's copy was struck off as gone, and the same run then loses the block's other
  copies, it's listed again, unless a neighbor has been sent to its rack meanwhile.
- A 502, 503 or 504 is no answer to an upload or a DELETE, since it may be a proxy's.
- An upload may still arrive for an hour, unless it was read back and each attempt was answered. So
  may one to a copy that was doubted in the last hour, if its manifest has no `unanswered_calls`.
- A DELETE that got no answer, or a 202, may still arrive for an hour and about three times
  `--timeout`. A 202 isn't repeated. Until then, that server's copy isn't the one to keep, and the
  server isn't given the block even if there's no other. If that copy is the only sound one, any
  run that repairs stores another, and counts it as rebuilt.

### Removing a copy
- Blocks choose the copy to keep in reading order, and ignore a neighbor's copies that are about to
  be removed. If no copy is clear of all of its neighbors' listed ones, the first that's clear of
  their sound ones is kept. A block keeps to its choice for the run, unless it's moved.
- Each copy's removal is tried once a run. A 404 or a 410 counts as a removal. None is tried on a
  server that has been given up on, or for an upload of this run that isn't known to have arrived.
- A run stops keeping to its dry run for an observation once one of its copies can't be read,
  stored or removed, or if its survey was left unfinished. It stops for all of them once a server is
  given up on, or closed to uploads, during the repairs.
- The report shows the copies that the next run would choose to remove, but one whose removal failed
  is still the one to go. One that has a place to go, or needs none, and wasn't tried "waits for the
  next run", which alone doesn't change the exit code. If neither of two neighbors can leave their
  rack, it shows the later one that's on an active server, and never one on a read-only server.

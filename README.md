# restripe

Repairs a telescope archive after disk losses, starting with the data closest to being lost.

Each observation is a grid of blocks, with an XOR parity block for every row and column. restripe
asks the storage servers what's left, works out which repairs unlock which, and runs several at
once. It reads a row's blocks in parallel, tries the column too if a read stalls (or the other way
round), and stores each rebuilt block on a rack that has no other from its row or column. Then it
reports each observation as fully protected, merely readable or beyond repair. If a server hangs on
many of its blocks, the repairs begin after about five times `--timeout`, and it's asked about the
rest as they go on. It also empties servers that are being retired, and can move blocks off racks
that they share.

    stet release -o out/restripe       # builds it. Ship the whole of out/
    python3 demo/run.py out/restripe   # makes a small archive, repairs it and retires a server

## Running it

    restripe catalog --servers servers.json

| Option | |
|-|-|
| `--only NAME` | Cover just this observation. It may be given several times, and with any other option. |
| `--dry-run` | Only report what can be rebuilt and in what order, and which copies should go. Nothing is changed. |
| `--rebalance` | Also remove spare copies, and move blocks off the racks that they share. |
| `--slots 4` | How many blocks to repair, move or remove at once. A slot holds a row and a column in memory, and more during a chain of repairs. |
| `--verify` | First read every block. Otherwise only presence and size are checked, until a repair reads it. |
| `--stall 3s` | Start the other direction when a read brings less than 64 KiB in this time. |
| `--timeout 30s` | Give up on a call that gets no answer in this time, or a read that brings less than 64 KiB. |

Progress goes to standard error, and the report to standard output. This one is from a dry run:

    vela: merely readable
      r1c0 (gone on r0b) can be rebuilt from row 1
      r0c0 (gone on r4a) can be rebuilt from column 0 after r1c0
    andromeda: fully protected
    1 fully protected, 1 merely readable, 0 beyond repair

An outage can make intact data "beyond repair". If an observation wouldn't be, were its unreachable
and unreadable copies sound, its entry ends with `may be recovered if its unreachable or unreadable
copies come back`.

It exits with 0 if all are fully protected, 1 if some are merely readable, and 3 if some are beyond
repair. 2 means that it couldn't start, and 4 that it skipped a bad manifest, couldn't save one or
stopped early. 5 takes the place of 0 until every draining server is safe to retire, or with
`--only`, is rid of the named observations' copies. A manifest that can't be saved, such as a
symbolic link, is named on standard error. Nothing more is uploaded or removed for its observation,
and the rest are still repaired and reported. It's safe to kill it and run it again.

**servers.json** lists the servers. A `read_only` one is given no blocks, a `draining` one is
emptied as well, and a `failed` one is taken to have lost them all. Servers have to answer HEAD, GET
and PUT at `URL/OBSERVATION.r0c0`, and DELETE if copies are to be removed. If a HEAD gives no
Content-Length, a block that was cut short isn't noticed until it's read.

Two servers can't have one URL, unless one is `failed`. A final slash and the case of the scheme and
host are ignored. Other aliases, such as a second host name or a `:80`, go unnoticed, and can put
neighbors on one machine.

**An unnoticed alias can now lose a block.** If two names lead to one machine, its one copy looks
like two, and draining or `--rebalance` will read it under one name and delete it under the other.
Check the list for aliases before you use either.

    [
      {"name": "a1", "rack": "a", "url": "http://a1.example/blocks"},
      {"name": "b1", "rack": "b", "url": "http://b1.example/blocks", "state": "read_only"},
      {"name": "c1", "rack": "c", "state": "failed"}
    ]

**The catalog** is a folder with a manifest, `OBSERVATION.json`, for each observation. `blocks` has
the rows of data, each ending with its parity, and then a row of the columns' parities. This one has
a single block of data. Each `…` is 64 hex digits.

    {"block_size": 1048576, "blocks": [
      [{"sha256": "…", "copies": [{"server": "a1"}]}, {"sha256": "…", "copies": [{"server": "b1"}]}],
      [{"sha256": "…", "copies": [{"server": "c1"}]}]
    ]}

restripe keeps `copies` up to date, and keeps any top-level fields of your own. It adds
`doubted_since` to a copy that's damaged, unreadable, stalled or not yet confirmed, so don't rely on
those.

An upload or a DELETE that got no answer may still arrive, so the manifest's `unanswered_calls`
lists it, and runs heed it for an hour. The same goes for a DELETE that's answered with 202, whose
copy counts as left until a later run finds it gone or removes it. That list is restripe's own, so
leave it as it is. Older builds keep the list, but don't heed it.

When a repair finds that a row or a column doesn't XOR to its recorded checksums, the manifest gets
a field such as `"wrong_stripes": ["row 0", "column 1"]`. Every later run reports those and repairs
nothing from them, until you remove them. Naming a stripe that the grid lacks makes a bad manifest.

## Repairing just some observations

    restripe catalog --servers servers.json --only vela --only crab

The run covers just those, as though the catalog held only their manifests, and so do the totals and
the exit code. The others aren't read, checked, repaired or reported. The most endangered still goes
first, whatever the order of the names.

A name is exact, and has no `.json`. If one has no manifest, the run does nothing, gives that name
on standard error and exits with 2. A named manifest that's bad is skipped, with exit 4, or 2 if
none of those named is usable.

**Don't retire a server on the word of such a run.** It only counts the named observations' copies
on a draining server, and can exit with 0 once those are gone. Unless every manifest was named, the
server's line then says `unknown, since some observations weren't named`, and not `safe to retire`.

## Retiring a server

Set its state to `draining`, and run restripe as usual.

    {"name": "a1", "rack": "a", "url": "http://a1.example/blocks", "state": "draining"}

Each of its blocks is moved, unless it's sound on a server that isn't draining, and then its copy is
removed. Repairs still come first. A copy is only removed once this run has read another in full,
and the saved manifest lists that one. Here one block has nowhere to go, so the run exits with 5:

    andromeda: fully protected, 2 blocks moved, 2 copies removed
    vela: fully protected, 1 block moved, 1 copy removed
      r0c1 should leave a1, but no server on a free rack can take it
    draining a1: 1 copy left
    2 fully protected, 0 merely readable, 0 beyond repair

Add a server, such as another in a1's rack, and run it again:

    andromeda: fully protected
    vela: fully protected, 1 block moved, 1 copy removed
    draining a1: safe to retire
    2 fully protected, 0 merely readable, 0 beyond repair

Now switch a1 off, and set its state to `failed`. Keep its name in the list, since a manifest may
still name it for a block that's missing.

A copy also counts as left if it's damaged and its block can't be rebuilt, if its server doesn't
answer, or for an hour if an upload to it may still arrive. If a manifest was skipped, a server with
no copies left is `unknown, since a manifest was skipped`.

A server whose disk isn't mounted answers 404, just as if its blocks were lost. So a copy that's
gone counts as left, in a dry run too, until its block is found or stored on another server. **If a
server's blocks are truly lost, mark it `failed`.**

## Rebalancing

With `--rebalance`, a block with several copies keeps one sound copy, and loses its others on active
servers. It keeps the first listed that shares no rack with a neighbor, or else the first, and never
a draining one. Then, where two neighbors still share a rack, the later is moved, unless only the
earlier can be. Nothing is removed from a read-only server. Try it with `--dry-run` first, which
names each sound copy that should go.

The real run removes no other sound copy, unless something has changed in between, a call fails or
it finds new damage. Its moves can bring further work to light, which the report names:

    vela: fully protected, 1 block moved, 1 copy removed
      r0c0 should leave b1, but that waits for the next run

## Limits

- **Placement is an estimate.** With few spare racks, a block can be left with none though all could
  have had one. Two missing neighbors from one rack also keep each other off it. No block is moved
  just to make room for another, so later runs don't mend that.
- **A DELETE that got no answer, or a 202, is allowed an hour to take effect.** Until then that
  server isn't given the block again. If its copy is the only sound one, another is stored, but if
  there's no rack for that, the block still counts as found.
- **Parity is only checked when a repair uses it.** Even `--verify` only compares each block with
  its own checksum. So a "fully protected" observation may have a wrong parity that nothing used.

## What's proved and what's tested

The proofs are about what a run decides from what it knows. A block is "found" if the run has
recorded a copy of it as sound, and its "neighbors" are the other blocks of its row and column.
Every proof below relies on these jobs, which are only tested:
- Reading each block's checksum, copies and unanswered calls from its manifest, and passing on
  options such as `--rebalance`.
- Calling the servers, and recording what they answer. That includes comparing the checksum when a
  copy is read back after an upload, read before a DELETE or read by `--verify`.
- Writing the text of the report and of the manifests, checksums included.

**Checksums.** Proved:
- A block can't be uploaded, or used to rebuild another, until it has passed a check of its size and
  SHA-256. A rebuilt block is checked against its own checksum, as loaded from the manifest.
- An upload only counts once the call that reads it back has succeeded.

**Which blocks can be rebuilt.** Proved, for a grid of any size:
- Each planned repair uses a row or a column that lacks nothing else by then. A block "can't be
  rebuilt" exactly when no order of such repairs could bring it back.
- A repair only starts for a missing block that can be rebuilt, and that no other slot has.
- The work doesn't run out while such a block has a server to go to, unless its manifest can't be
  saved or one of its servers has yet to answer.
- Carrying out each repair, and choosing the blocks that it reads, is only tested.

**Order.** Proved:
- A free slot goes to the most endangered observation that has a repair ready, by all that's known
  by then. A block that a server has yet to answer for isn't counted as missing.
- A move or a removal only starts if no repair is ready anywhere, and none is running in its own
  observation. These go most endangered first, too.
- Observations that can be saved go first, then those with more blocks whose loss would destroy
  data, then those with more missing. Working out the first two for the ranking is only tested.

**Racks.** A block reserves a server before it's uploaded. Proved:
- No neighbor is ever listed on a rack that this run has reserved for a block. Two servers share a
  rack exactly when the list of servers says so.
- A block is only given a server that still takes uploads. It's never one that this run has tried
  for it or found it on, or that a recorded DELETE of it may still reach. If any server on a free
  rack is left, the block gets one.
- A server is closed to uploads at the tenth failure in a row that's counted against it. That it
  stays closed, that only active servers take uploads, and the choice among them are only tested.
- Every upload goes to the server that was just reserved, after a manifest that lists it has been
  saved. That the saved manifest has the reservation is checked on every upload, and the run panics
  if it doesn't.
- Each save is given every copy's server, any doubt about it, and every call that's recorded as
  unanswered. That saves reach the right file, in the right order, is only tested.

**Moves and removals.** Proved:
- No copy is deleted until the call that reads the kept copy has succeeded, or that copy is marked
  as already read in this run. That those marks are right is only tested.
- The manifest is saved first, and lists both the DELETE and the kept copy. It's checked on every
  removal that the kept copy was found, is on another server that isn't draining, and has no DELETE
  on its way to it.
- Copies are only removed from draining servers, or from active ones with `--rebalance`. Nothing is
  moved without a draining server or `--rebalance`.
- While a run holds a list of named copies for an observation, it starts no removal of a sound copy
  that isn't on it. That the list is the dry run's, and is held until something fails, is only
  tested.
- Recording a removal changes no other copy. The removed one is struck off exactly if it's gone and
  the block is sound elsewhere, unless this run uploaded it or an upload to it may still arrive.
- Which copy is kept, which neighbor is moved, that all the work is done, and which calls count as
  unanswered are only tested. So is the rule that no kill leaves a worse verdict.

**The catalog.** Proved:
- Starting an upload strikes off no copy. A server's answer only does if the copy is gone and
  another was found, and never if this run uploaded it or it was first doubted in the last hour.
- A repair reports each read that fails, and a copy that's recorded as damaged or unreadable is
  doubted. That a failed or stalled read ends in a doubt that the next run heeds is only tested.
- A stripe in `wrong_stripes` is loaded as wrong, is never cleared, and is in every save. That a
  newly found one reaches the disk is only tested.
- A run that repairs takes the lock before it reads the catalog. That it keeps it is only tested.
- A dry run uploads no block, removes no copy and saves no manifest.
- With `--only`, no observation is loaded that wasn't named. That all those named are covered, and
  that the others' blocks and manifests are left alone, is only tested.

**The report.** Proved:
- An observation is "fully protected" exactly when every block was found, no parity is known to be
  wrong, and no two neighbors were found on one rack. It's "beyond repair" exactly when some data
  wasn't found and can't be rebuilt.
- No block counts as found just because its manifest lists it.
- When the repairs or a dry run's report begin, no copy counts as found on a server that has been
  given up on. That this stays true during the repairs is only tested.
- A server is judged safe to retire exactly if no manifest was skipped or left out by `--only`, each
  of its listed copies was found to be gone, with its block found on another server, and no upload
  to it is recorded as unanswered. The report is told of any such manifest, but that it heeds this
  is only tested. So is listing a copy again when its block is lost after it was struck off.
- Unless its manifest can't be saved, a copy that should leave is said to lack a rack exactly if it
  has to be moved and no server that takes uploads suits it. It's only said that it "couldn't be
  removed" if its removal was recorded as tried.
- The choice among exit codes 0, 1, 3 and 5 follows the worst verdict, and then whether this run's
  observations have a copy left on a draining server.

**Only tested:**
- Which blocks a repair reads, and how endangered an observation is, against a slow model on every
  pattern of losses in two small grids, and on random grids of up to 12 by 12. On those, also that
  data is only called lost if solving all the XOR equations together couldn't work it out.
- Stalls, retries, dead and full servers, racing slots, kills, power cuts and the report's text, by
  running the whole command against simulated servers that check every upload's contents and rack.
- That no repair waits for a stalled read that it can do without, against a slow model on random
  grids with hidden damage.
- With simulated servers too, how soon repairs begin beside a bad disk, that every block is asked
  about in the end, that a failed save stops only its own observation, and which URLs count as the
  same.
- Which observations "may be recovered", against a slow model.
- Draining and rebalancing against a slow model on random layouts, killed at each call, with
  simulated faults, and with DELETEs that arrive late. Each run against its dry run, on 400 layouts.
- `--only`, against a run on a catalog of just those manifests, on random layouts. So too with
  simulated faults, and on two of 1,500 observations over real sockets.
- 500 observations, 32 MiB blocks and a 32 by 32 grid, and a trickle in each call of a repair, over
  real sockets. So too draining three of 20 servers, and rebalancing a 12 by 12 grid.
- That an outage among 800 servers costs little computing, before the repairs or during them.

No proof says that a run ends, that it never panics, or that a stalled read holds nothing up.

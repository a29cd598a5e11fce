# restripe

restripe repairs a telescope archive after disks fail. It starts with the data that's closest to
being lost.

The archive stores each observation as a grid of blocks, with an XOR parity block for every row and
column. So a missing block can be worked out from the rest of its row or its column, which are its
"neighbors". restripe asks the storage servers what's left, works out which repairs unlock which,
and runs several at once. If a read stalls in one direction, it tries the other too. It checks each
rebuilt block against its checksum, and stores it on a rack that holds none of its neighbors. It can
also empty a server that's being retired, and move neighbors off a rack that they share.

## Try it

The first command builds the program in out/, which you should ship whole. The second makes a small
damaged archive on toy servers, and runs restripe on it three times.

    stet release -o out/restripe
    python3 demo/run.py out/restripe

The first of those is a dry run, which changes nothing:

    $ restripe catalog --servers servers.json --dry-run
    cygnus-a: beyond repair
      r0c0 (gone on r2a) can't be rebuilt
      r0c1 (gone on r3a) can't be rebuilt
      r1c0 (gone on r3b) can't be rebuilt
      r1c1 (gone on r4a) can't be rebuilt
    vela: merely readable
      r1c0 (gone on r0b) can be rebuilt from row 1
      r0c0 (gone on r4a) can be rebuilt from column 0 after r1c0
      r0c3 (gone on r2b) can be rebuilt from row 0 after r0c0
    crab: merely readable
      r1c1 (gone on r2b) can be rebuilt from row 1
    andromeda: fully protected
    1 fully protected, 2 merely readable, 1 beyond repair

Here r1c0 is the block in row 1 and column 0, and r0b is a server. The second run repairs what it
can, and its report ends like this:

    crab: fully protected, 1 block rebuilt
    vela: fully protected, 3 blocks rebuilt
    3 fully protected, 0 merely readable, 1 beyond repair

The third run empties r0a, and reports `draining r0a: safe to retire`.

## Repairing an archive

Give restripe the catalog's folder and the list of servers, which are both described below. It's
safe to kill it and run it again.

    restripe catalog --servers servers.json

| Option | What it does |
|-|-|
| `--dry-run` | It only reports what can be rebuilt and in what order, and which copies should go. |
| `--verify` | It first reads every block. Otherwise it checks only presence and size, until a repair reads the block. |
| `--only NAME` | It covers just this observation. You can give it several times, and with any other option. |
| `--rebalance` | It also removes spare copies, and moves blocks off the racks that they share. |
| `--slots 4` | It works on this many blocks at once, up to 1,024. A slot holds a row and a column in memory, and more during a chain of repairs. |
| `--stall 3s` | It starts the other direction too when a read brings less than 64 KiB in this time. |
| `--timeout 30s` | It gives up on a call that gets no answer in this time, or a read that brings less than 64 KiB. |

Progress goes to standard error, and the report to standard output. Each observation gets a verdict:
- It's **fully protected** if every block was found, no parity is known to be wrong, and no two
  neighbors were found on one rack.
- It's **merely readable** if it falls short of that, but all its data can be read or worked out.
- It's **beyond repair** if some data can't be worked out from the servers that answered. An outage
  can cause that. If its unreachable and unreadable copies would save it, its entry ends with `may
  be recovered if its unreachable or unreadable copies come back`.

| Exit code | What it means |
|-|-|
| 0 | Every observation is fully protected. |
| 1 | Some are merely readable, and none is beyond repair. |
| 2 | The run couldn't start. |
| 3 | Some are beyond repair. |
| 4 | The run skipped a bad manifest, couldn't save one, or stopped early. |
| 5 | Every observation is fully protected, but a draining server has copies left. |

A manifest that can't be saved, such as a symbolic link, is named on standard error. Nothing more is
uploaded or removed for its observation, and the rest are still repaired and reported.

### The list of servers

    [
      {"name": "a1", "rack": "a", "url": "http://a1.example/blocks"},
      {"name": "b1", "rack": "b", "url": "http://b1.example/blocks", "state": "read_only"},
      {"name": "c1", "rack": "c", "state": "failed"}
    ]

A server is `active` unless it says otherwise. A `read_only` one is given no blocks, a `draining`
one is emptied as well, and a `failed` one is taken to have lost them all. Servers have to answer
HEAD, GET and PUT at `URL/OBSERVATION.r0c0`, and DELETE if copies are to be removed. If a HEAD gives
no Content-Length, a block that was cut short isn't noticed until it's read.

Two servers can't have one URL, unless one is `failed`. A final slash and the case of the scheme and
host are ignored. **Other aliases, such as a second host name or a `:80`, go unnoticed, and can lose
a block.** They can put neighbors on one machine. They also make one copy look like two, so draining
or `--rebalance` will read it under one name and delete it under the other. Check the list for
aliases before you use either.

### The catalog

The catalog is a folder with a manifest, `OBSERVATION.json`, for each observation. `blocks` has the
rows of data, each ending with its parity, and then a row of the columns' parities. This one has a
single block of data. Each `…` stands for 64 hex digits.

    {"block_size": 1048576, "blocks": [
      [{"sha256": "…", "copies": [{"server": "a1"}]}, {"sha256": "…", "copies": [{"server": "b1"}]}],
      [{"sha256": "…", "copies": [{"server": "c1"}]}]
    ]}

restripe keeps `copies` up to date, and keeps any top-level fields of your own. It may add these:
- `doubted_since` marks a copy that's damaged, unreadable, stalled or not yet confirmed. Don't rely
  on such a copy.
- `unanswered_calls` lists the uploads and DELETEs that may still arrive, and runs heed each for an
  hour. That includes a DELETE that was answered with 202, whose copy counts as left until a later
  run finds it gone or removes it. Leave this list as it is. Older builds keep it, but don't
  heed it.
- `wrong_stripes`, as in `["row 0", "column 1"]`, lists the rows and columns that didn't XOR to
  their recorded checksums. Every later run reports those and repairs nothing from them, until you
  remove them. Naming a stripe that the grid lacks makes a bad manifest.

**An edit during a run can be lost,** unless its editor takes the lock, which is the folder's flock.

## Repairing just some observations

    restripe catalog --servers servers.json --only vela --only crab

The run covers just those, as though the catalog held only their manifests, and so do the totals and
the exit code. The most endangered still goes first, whatever the order of the names.

A name is exact, and has no `.json`. If one has no manifest, the run does nothing, gives that name
on standard error and exits with 2. A named manifest that's bad is skipped, with exit 4, or 2 if
none of those named is usable.

**Don't retire a server on the word of such a run.** It only counts the named observations' copies
on a draining server, and can exit with 0 once those are gone. Unless every manifest was named, the
server's line then says `unknown, since some observations weren't named`, and not `safe to retire`.

## Retiring a server

Set the server's state to `draining`, and run restripe as usual. Each of its blocks is moved, unless
it's sound on a server that isn't draining, and then its copy is removed. Repairs still come first.
A copy is only removed once this run has read another in full, and the saved manifest lists that
one.

The report says how many copies the server has left, or that it's `safe to retire`. If a block
`should leave` but `no server on a free rack can take it`, add a server, such as another in the same
rack, and run again. Once it's safe, switch the server off and set its state to `failed`. Keep its
name in the list, since a manifest may still name it for a block that's missing.

A copy also counts as left if it's damaged and its block can't be rebuilt, if its server doesn't
answer, or for an hour if an upload to it may still arrive. If a manifest was skipped, a server with
no copies left is `unknown, since a manifest was skipped`.

- **Use `--verify` before wiping a server,** since a block's other copy may only have been checked
  by HEAD.
- **"Safe to retire" only covers the manifests that the run saw.** It covers none in subfolders, and
  none that were added meanwhile.
- **If a server's blocks are truly lost, mark it `failed`.** One whose disk isn't mounted answers
  404 too. So a copy that's gone counts as left, even in a dry run, until its block is found or
  stored on another server.

## Rebalancing

With `--rebalance`, a block with several copies keeps one sound copy, and loses its others on active
servers. It keeps the first listed that shares no rack with a neighbor, or else the first, and never
a draining one. Then, where two neighbors still share a rack, the later is moved, unless only the
earlier can be. Nothing is removed from a read-only server.

Try it with `--dry-run` first, which shows each sound copy that should go. The real run removes no
other sound copy, unless something has changed in between, a call fails or it finds new damage. Its
moves can bring further work to light, and the report says that this `waits for the next run`.

## Limits

- **"Fully protected" can be wrong.** It may be said though a read hung or, without `--verify`,
  though blocks have the wrong bytes. Even `--verify` only compares each block with its own
  checksum, so a wrong parity isn't found until a repair uses it.
- **`--stall` doesn't get around every slow call.** It doesn't help a parity's repair, a stall in
  both directions, an upload, a read-back or the reads of the survey that begins each run. Nor does
  it try a stalled block's second copy.
- **A server that hangs on its blocks, but answers `HEAD URL/probe`, costs a timeout for every four
  of them.** Other repairs begin after about five times `--timeout`, and it's asked about the rest
  as they go on.
- **A refused upload is reported as "unreachable",** and holds its rack for an hour.
- **Placement is an estimate.** With few spare racks, a block can be left with none though all could
  have had one. Two missing neighbors from one rack also keep each other off it. No block is moved
  just to make room for another, so later runs don't mend that.
- **A DELETE that got no answer, or a 202, is allowed an hour to take effect.** Until then that
  server isn't given the block again. If its copy is the only sound one, another is stored, but if
  there's no rack for that, the block still counts as found.

## What's proved and what's only tested

The proofs are about what a run decides from what it has recorded. A block is "found" if the run has
recorded a copy of it as sound. These things are proved, for a grid of any size:
- A block isn't uploaded, or used to rebuild another, until it has passed a check of its size and
  checksum. A rebuilt block is checked against its own. An upload only counts once the call that
  reads it back has succeeded.
- A block "can't be rebuilt" exactly when no order of repairs from rows and columns could bring it
  back. The work doesn't run out while one that can be has a server to go to, unless its manifest
  can't be saved or one of its servers has yet to answer.
- A free slot goes to the observation that's ranked as most endangered, of those that have a repair
  ready. A move or a removal only starts if no repair is ready.
- No neighbor is ever listed on a rack that this run has reserved for a block. Every upload goes to
  the server that was just reserved for it, after a save of its manifest.
- No copy is deleted until another has been read or is marked as read in this run, and the saved
  manifest lists both that copy and the DELETE. Copies are only removed from draining servers, or
  from active ones with `--rebalance`.
- A dry run uploads, removes and saves nothing. With `--only`, no other observation is loaded.
- An observation is judged "fully protected" exactly as described above, and "beyond repair" exactly
  when some data wasn't found and can't be rebuilt. No block counts as found just because its
  manifest lists it.
- A server is only judged safe to retire if no manifest was skipped or left out by `--only`, each of
  its listed copies is gone and has its block found elsewhere, and no upload to it is recorded as
  unanswered.

Two rules are checked as the program runs. Before every upload, the saved manifest has to list the
reservation. Before every removal, the kept copy has to have been found, be on another server that
isn't draining, and have no DELETE on its way to it.

The proofs rely on these jobs, which are only tested:
- The program reads manifests and options, and writes the text of the report and of the manifests.
  It saves each to the right file, in order, and keeps its lock.
- It calls the servers and records what they answer. That includes comparing the checksum in a
  read-back, before a DELETE and for `--verify`, marking a copy as read, deciding which calls count
  as unanswered, and ceasing to count on a server that dies during the repairs. It also includes
  listing a draining server's copy again if the block's other copies are lost.
- It works out how endangered an observation is, which blocks a repair reads, which server gets a
  block, which copy is kept and which neighbor is moved. Then it carries out each job.

No proof says that a run ends, that it never panics, that a stalled read holds nothing up, that a
kill leaves no verdict worse, or that a run keeps to its dry run. The tests try those too. They run
the whole command against simulated servers that stall, fail and lose calls, through kills and power
cuts, and compare it with slow models on random layouts. Scripts run it over real sockets, on
hundreds of observations, 32 MiB blocks, a 32 by 32 grid and an outage among 800 servers.

## Working on it

NOTES.md has the rules that a change has to keep. The program is in src/, and starts in main.stet.
The tests of the whole command are in src/command/, with a file for each subject, and the scripts
are in test/. `stet prove --list-claims` prints every claim, including those that this page leaves
out. A change has to pass `stet prove --thorough`, and then `stet test --thorough --scripts`.

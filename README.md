# restripe

Repairs a telescope archive after disk losses, starting with the data closest to being lost.

Each observation is a grid of blocks, with an XOR parity block for every row and column. restripe
asks the storage servers what's left, works out which repairs unlock which, and runs several at
once. It reads a row's blocks in parallel, tries the column too if a read stalls (or the other way
round), and stores each rebuilt block on a rack that has no other from its row or column. Then it
reports each observation as fully protected, merely readable or beyond repair.

    stet release -o out/restripe       # builds it. Ship the whole of out/
    python3 demo/run.py out/restripe   # makes a small archive, damages it and repairs it

## Running it

    restripe catalog --servers servers.json

| Option | |
|-|-|
| `--dry-run` | Only report what can be rebuilt and in what order. Nothing is changed. |
| `--slots 4` | How many blocks to repair at once. A slot holds a row and a column in memory, and more during a chain of repairs. |
| `--verify` | First read every block. Otherwise only presence and size are checked, until a repair reads it. |
| `--stall 3s` | Start the other direction when a read brings less than 64 KiB in this time. |
| `--timeout 30s` | Give up on a call after this long with nothing from the server. |

Progress goes to standard error, and the report to standard output. This one is from a dry run:

    vela: merely readable
      r1c0 (gone on r0b) can be rebuilt from row 1
      r0c0 (gone on r4a) can be rebuilt from column 0 after r1c0
    andromeda: fully protected
    1 fully protected, 1 merely readable, 0 beyond repair

It exits with 0 if all are fully protected, 1 if some are merely readable, and 3 if some are beyond
repair. 2 means that it couldn't start, and 4 that it skipped a bad manifest or stopped early. It's
safe to kill it and run it again.

**servers.json** lists the servers. A `read_only` one is given no blocks, and a `failed` one is taken
to have lost them all. The others have to answer HEAD, GET and PUT at `URL/OBSERVATION.r0c0`.

    [
      {"name": "a1", "rack": "a", "url": "http://a1.example/blocks"},
      {"name": "b1", "rack": "b", "url": "http://b1.example/blocks", "state": "read_only"},
      {"name": "c1", "rack": "c", "state": "failed"}
    ]

**The catalog** is a folder with a manifest, `OBSERVATION.json`, for each observation. `blocks` has
the rows of data, each ending with its parity, and then a row of the columns' parities. This one has
a single block of data. Each `…` is 64 hex digits.

    {"block_size": 1048576, "blocks": [
      [{"sha256": "…", "copies": [{"server": "a1"}]}, {"sha256": "…", "copies": [{"server": "b1"}]}],
      [{"sha256": "…", "copies": [{"server": "c1"}]}]
    ]}

restripe keeps `copies` up to date, and keeps any top-level fields of your own. It adds
`doubted_since` to a copy that's damaged, unreadable or not yet confirmed, so don't rely on those.

## What's proved and what's tested

Proved:
- The code that uploads a block, and the code that XORs blocks, can only be given blocks that have
  passed a check of their size and SHA-256. That check runs on every block.
- A slot's job comes from an observation that no other with a repair ready outranks, by a ranking
  that's never stale. One that a single loss would destroy outranks any that could survive one.
  Counting those fatal losses, and finding which repairs are ready, are only tested.
- The check that's run on every placement refuses a rack exactly when another block of the row or
  column is listed there. Every upload goes to the server that was just reserved for it, and the
  call that saves the manifest comes in between. That the reservation makes that check, what the
  save writes, and the choice among free racks are only tested.
- Recording what a server has, or starting an upload, never drops a copy from a block's list,
  unless it was found to be gone and another was found to be sound.
- The verdict is "fully protected" only if every block has a copy that was found to be sound.
- A dry run uploads no block and saves no manifest.

Only tested:
- Which blocks can be rebuilt, and how endangered an observation is, against a slow model on every
  pattern of losses in two small grids.
- Stalls, retries, dead and full servers, racing slots, kills, power cuts and the report's text, by
  running the whole command against simulated servers that check every upload's contents and rack.
- 500 observations, 32 MiB blocks and a 32 by 32 grid, over real sockets.

# Reviews

## 2027-01-09, at a06089a

One bug was found. It delays a repair, and loses no data.

### Bug: a stalled read holds up a repair whose other direction met a damaged block
**Input.** The default options, and one 2 by 2 observation, `vela`, of 2 MiB blocks. Each block is
on an active server in a rack of its own:

    r0c0 a1   r0c1 b1   r0c2 c1
    r1c0 d1   r1c1 e1   r1c2 f1
    r2c0 g1   r2c1 h1

- r0c0 is gone.
- r0c1 has the right size and the wrong bytes, so it's only found to be damaged when it's read.
- d1 answers a HEAD at once, but sends r1c0 at 16 KiB every 2 s. That's a stall (under 64 KiB in
  3 s), though not a timeout.

**The right answer.** r0c0 is stored after about `--stall`, 3 s, from row 0. Rule 4 in NOTES.md says
that a stalled read doesn't hold up a repair that can be done in the other direction, and SPEC.md
that the other direction is tried when a read stalls. Row 0 needs nothing from d1, since r0c1 can be
rebuilt from column 1. If r0c1 is gone and not damaged, the same run does take 3.0 s.

**What it did.** It stored r0c0 after **256 s**, once all of r1c0 had trickled in. Another slot had
rebuilt r0c1 and read it back after 0.05 s, so row 0 was whole and three slots were idle for all
that time. The wait is the whole block's, so at that pace a 32 MiB block would take 68 minutes.
- If d1 never answers the GET, r0c0 is stored after 90 s, which is three timeouts.
- With `--slots 1`, both r0c0 and r0c1 wait 256 s.

### For the owner to decide
Each of these was seen, and could hurt a user. README.md or NOTES.md allows all but the last.

1. **An alias loses a block, with exit 0.** One server was listed as both `127.0.0.1` and
   `localhost`, and a block under both names. `--rebalance` deleted its only copy, and said "fully
   protected, 1 copy removed".
2. **"Safe to retire" only covers the manifests that the run saw.** It was said, with exit 0 and no
   warning, of a server that still held a block of `catalog/2026/crab.json`, since subfolders are
   ignored. So it was when `crab.json` was added during the run, without the folder's lock.
3. **`--only` exits with 0 while a draining server holds other observations' blocks.** The report
   does say `unknown`. This is the open question in NOTES.md.
4. **An edit to a manifest during a run is lost without a word,** unless the editor takes the lock.
   A top-level field that was added was gone after the run's next save. Only NOTES.md mentions that.
5. **One slow copy can hold up every repair of the next run.** A read at the pace above lost to the
   other direction after 3 s, so its copy was doubted. The next run, without `--verify`, read that
   copy for 256 s before it began another observation's repair, which needed nothing from that
   server.
6. **"Fully protected", with exit 0, may be said of an observation that isn't:**
   - when a block's only copy hung on its read in this very run, and the other direction won
   - when a DELETE may still take a block's only copy, and there's no rack for another
   - when a parity is wrong but matches its own checksum, even with `--verify`
   - without `--verify`, when blocks have the right size and the wrong bytes, even if data is lost.
7. **Two missing neighbors from one rack keep each other off it for good,** even with `--rebalance`.
   Both stayed missing, though that rack had an empty active server that could have taken one.
8. **A parity's repair waits out a stall, though the stalled block has a second sound copy.** With
   r0c2 gone and the first of r0c0's two copies at the pace above, it took 256 s. Neither the second
   copy nor column 0 was tried. A parity has only one direction, so rule 4 may not cover this.

### What else was tried, and was right
All of it ran the built program against servers on loopback.
- 16,600 random layouts with lost, damaged and spare copies, servers in all four states, and a mix
  of `--only`, `--verify`, `--rebalance`, slots and refused calls. A separate model checked each
  upload's rack, each DELETE's kept copy and each "safe to retire", and that no verdict got worse.
  With `--verify` and no refusals, it checked the verdicts too, and that a second run had nothing to
  do. In 11 a second `--rebalance` did find a spare copy to remove, which harms nothing.
- 25 kills while 150 observations were repaired and drained. The next run finished, with one copy of
  each block. One hidden temporary file was left in the catalog.
- Manifests that were cut short, or had a byte-order mark, odd names, huge numbers or unknown
  fields. A catalog behind a link, a list of servers from a pipe, and two runs at once.
- `--only` in any position, and with repeated, empty, dashed and 250-character names.
- Chunked and HTTP/1.0 answers, a redirected DELETE, an upload that outlasts `--timeout`, and
  servers that refuse every upload. The demo's toy server doesn't decode `%2B`, so names with a `+`
  are "gone" there. The request itself is right.
- Sizes: a 2,200 MiB block took 9 s. 20,000 observations on 800 servers, with a rack lost, took
  69 s. Rebalancing a 32 by 32 grid off four racks took 9 to 14 s, and a 48 by 48 one 68 s.

## 2027-01-09, at d598576

A second look at the same code, where the review above didn't go. Two more bugs were found, and
neither loses data. The bug above is still open.

### Bug 1: when many servers are down, the run computes for minutes before its first repair
**Input.** The default options, and 800 active servers, 40 in each of 20 racks. There are 20,000
observations of 4 by 4 small blocks, each spread at random over nine racks. Four racks have lost
power, so their 160 servers refuse connections. The rest answer at once.

**The right answer.** The first repair follows the survey within a second or so. NOTES.md says that
repairs begin once every server has answered or has been given up on. If the same 160 servers are
marked `failed`, the same blocks are missing, and the first upload comes under 1 s after the last
HEAD.

**What it did.** The survey ended after 15 s. Then it kept one core busy, and made no call, for
**136 s** before the first repair. A second try was stopped after 165 s of that. The repairs and the
totals were right in the end. The wait grows with both the catalog and the servers that are down:

| Observations | Servers down | What was seen |
|-|-|-|
| 20,000 | 40 | 10 s from the survey's end to the first upload |
| 10,000 | 160 | 61 s from the survey's end to the first upload |
| 1,500 | all 800 | The report took **186 s**, with nothing to repair. A dry run took 10 s. |
| 20,000 | all 800 | No report after **20 minutes**, when it was stopped. A dry run took 19 s. |

The last two are what an operator gets when the machine that runs restripe is cut off.

### Bug 2: `--rebalance` deletes a sound copy that its dry run didn't name
**Input.** One 1 by 1 observation, `vela`, whose copies are all sound. a1 is `read_only`, and a2,
b1, c1 and d1 are active. Each server's letter is its rack. Nothing changes between the two runs.

    r0c0 a1, b1   r0c1 a2
    r1c0 c1

**The right answer.** The real run deletes only what `--rebalance --dry-run` named. README.md says
to try that first, since it "names each sound copy that should go". r0c0 chooses b1, as a1 shares a
rack with r0c1, and NOTES.md says that a block keeps to its choice for the run unless it's moved. So
b1's copy stays. If it's meant to go, the dry run has to say so.

**What it did.** The dry run named one copy, with `r0c1 should leave a2`. The real run moved r0c1,
and then also said `removed vela.r0c0 from b1`. That left r0c0 only on the read-only server, and
exited with 0. `--slots 1` does the same.
- In 4,000 random layouts with no losses, 35 had a copy deleted that the dry run hadn't named. In 8
  it was a spare one, as here, and each of those layouts had a read-only server.
- In the others, a block that wasn't named was moved. That needs no read-only server. With a1, a2,
  b1 and c1 all active, and rows of `a1 b1 b1 a1` and `b1 a1 a1`, the dry run names r0c2, r0c3 and
  r1c2. The real run moves r0c2 and r1c1.

### For the owner to decide
Each of these was seen, and could hurt a user. No rule in README.md or NOTES.md forbids them.

1. **A DELETE that's answered with 202 counts as done, and can then lose a block.** The server here
   queued its DELETEs, and carried them out after the run. `--rebalance` removed a spare copy from
   it, moved the same block back to it, and deleted the other copy. It said "fully protected", with
   exit 0, and then the queued DELETE took the only copy. The parity could still rebuild it.
2. **A draining server whose disk isn't mounted is "safe to retire",** since it answers 404 for
   every block. It held an observation's last block, and the same report said "beyond repair", with
   exit 3. Once the disk was back, a run recovered all of it.
3. **Uploads that were plainly refused keep their racks for an hour.** Two neighbors were missing,
   with two empty racks, whose servers answered every PUT with 403. The first block tried both. Once
   the servers were mended, two more runs left the second missing, since "no server on a free rack
   can take it". The first report also said `unreachable on x1` of a server that had answered, and
   had never held the block.
4. **A server that hangs on all of its blocks, but answers the probe, costs a timeout for every four
   of them.** No block is rebuilt before its own call has timed out. With `--timeout 1s`, 80 blocks
   took 23 s. At that rate, 10,000 would take about 21 hours with the default.
5. **A slow upload or read-back is waited out, though other racks are free.** At 16 KiB every 2 s,
   a 2 MiB upload took 256 s, and a 1 MiB read-back 128 s. `--stall` covers neither.

### What else was tried, and was right
All of it ran the built program against servers on loopback.
- 1,000 random archives, each through five runs in a row. Servers changed state between runs, and
  died during them. Calls hung, were dropped before or after they took effect, or arrived in a later
  run, and some runs were killed. A separate model checked each upload's bytes and rack, that no
  DELETE took a last copy, that no copy was forgotten, each "safe to retire", and the last verdicts.
- SIGINT, SIGTERM and SIGHUP in each kind of call, a run that was suspended for six timeouts, and a
  full disk for the report or the progress.
- HTTPS, with a trusted and an untrusted certificate, a stalled read and 256 slots. Answers with no
  length, a 507 in the middle of an upload, and a server that won't overwrite a block.
- File names that aren't UTF-8, and a pipe, a folder and a dangling link named as manifests. Fields
  of one's own named `rest`, `version` or `Blocks`, and a manifest's mode, which are all kept.
  Misspelled keys in the list of servers, and URLs with a query, a fragment or a final slash.
- Sizes: 100,000 observations with a rack lost took 251 s, and draining a rack under 20,000 took
  115 s. A 96 by 96 grid with a rack lost took 2 s, and 1 by 1,000 and 500 by 2 grids under 1 s.
  Removing a spare copy of every block took 13 s for a 32 by 32 grid, and 77 s for a 48 by 48 one.
- Thousands of observations with 1,024 slots, with 256 file descriptors, and with 741 full servers.

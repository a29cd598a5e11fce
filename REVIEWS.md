# Reviews

## 2027-01-09, at a06089a

One bug was found. It delays a repair, and loses no data.

### Bug: a stalled read holds up a repair whose other direction met a damaged block
**Input.** The default options, and one 2 by 2 observation, `vela`, of 2 MiB blocks. Each block is
on an active server in a rack of its own:

    r0c0 a1   r0c1 b1   r0c2 c1
    r1c0 d1   r1c1 e1   r1c2 f1
    r2c0 g1   r2c1 h1

- r0c0 is gone.
- r0c1 has the right size and the wrong bytes, so it's only found to be damaged when it's read.
- d1 answers a HEAD at once, but sends r1c0 at 16 KiB every 2 s. That's a stall (under 64 KiB in
  3 s), though not a timeout.

**The right answer.** r0c0 is stored after about `--stall`, 3 s, from row 0. Rule 4 in NOTES.md says
that a stalled read doesn't hold up a repair that can be done in the other direction, and SPEC.md
that the other direction is tried when a read stalls. Row 0 needs nothing from d1, since r0c1 can be
rebuilt from column 1. If r0c1 is gone and not damaged, the same run does take 3.0 s.

**What it did.** It stored r0c0 after **256 s**, once all of r1c0 had trickled in. Another slot had
rebuilt r0c1 and read it back after 0.05 s, so row 0 was whole and three slots were idle for all
that time. The wait is the whole block's, so at that pace a 32 MiB block would take 68 minutes.
- If d1 never answers the GET, r0c0 is stored after 90 s, which is three timeouts.
- With `--slots 1`, both r0c0 and r0c1 wait 256 s.

### For the owner to decide
Each of these was seen, and could hurt a user. README.md or NOTES.md allows all but the last.

1. **An alias loses a block, with exit 0.** One server was listed as both `127.0.0.1` and
   `localhost`, and a block under both names. `--rebalance` deleted its only copy, and said "fully
   protected, 1 copy removed".
2. **"Safe to retire" only covers the manifests that the run saw.** It was said, with exit 0 and no
   warning, of a server that still held a block of `catalog/2026/crab.json`, since subfolders are
   ignored. So it was when `crab.json` was added during the run, without the folder's lock.
3. **`--only` exits with 0 while a draining server holds other observations' blocks.** The report
   does say `unknown`. This is the open question in NOTES.md.
4. **An edit to a manifest during a run is lost without a word,** unless the editor takes the lock.
   A top-level field that was added was gone after the run's next save. Only NOTES.md mentions that.
5. **One slow copy can hold up every repair of the next run.** A read at the pace above lost to the
   other direction after 3 s, so its copy was doubted. The next run, without `--verify`, read that
   copy for 256 s before it began another observation's repair, which needed nothing from that
   server.
6. **"Fully protected", with exit 0, may be said of an observation that isn't:**
   - when a block's only copy hung on its read in this very run, and the other direction won
   - when a DELETE may still take a block's only copy, and there's no rack for another
   - when a parity is wrong but matches its own checksum, even with `--verify`
   - without `--verify`, when blocks have the right size and the wrong bytes, even if data is lost.
7. **Two missing neighbors from one rack keep each other off it for good,** even with `--rebalance`.
   Both stayed missing, though that rack had an empty active server that could have taken one.
8. **A parity's repair waits out a stall, though the stalled block has a second sound copy.** With
   r0c2 gone and the first of r0c0's two copies at the pace above, it took 256 s. Neither the second
   copy nor column 0 was tried. A parity has only one direction, so rule 4 may not cover this.

### What else was tried, and was right
All of it ran the built program against servers on loopback.
- 16,600 random layouts with lost, damaged and spare copies, servers in all four states, and a mix
  of `--only`, `--verify`, `--rebalance`, slots and refused calls. A separate model checked each
  upload's rack, each DELETE's kept copy and each "safe to retire", and that no verdict got worse.
  With `--verify` and no refusals, it checked the verdicts too, and that a second run had nothing to
  do. In 11 a second `--rebalance` did find a spare copy to remove, which harms nothing.
- 25 kills while 150 observations were repaired and drained. The next run finished, with one copy of
  each block. One hidden temporary file was left in the catalog.
- Manifests that were cut short, or had a byte-order mark, odd names, huge numbers or unknown
  fields. A catalog behind a link, a list of servers from a pipe, and two runs at once.
- `--only` in any position, and with repeated, empty, dashed and 250-character names.
- Chunked and HTTP/1.0 answers, a redirected DELETE, an upload that outlasts `--timeout`, and
  servers that refuse every upload. The demo's toy server doesn't decode `%2B`, so names with a `+`
  are "gone" there. The request itself is right.
- Sizes: a 2,200 MiB block took 9 s. 20,000 observations on 800 servers, with a rack lost, took
  69 s. Rebalancing a 32 by 32 grid off four racks took 9 to 14 s, and a 48 by 48 one 68 s.

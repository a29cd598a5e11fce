// Reads that are slow or stall, and the other ways to get a block.
import sim
import server/scenarios { Behavior, FakeResponse, Peers, set_peer_behavior, wait }
import ../main {
  Soundness, add_copy, enlarge, has_uploaded, is_whole, picture_of, restripe, square_blocks,
  start_restripe, timed_repair, with_archive, with_bad_disk,
}
import ../world { Racks }

with scenarios, Peers = Racks {}

// The row of r0c0 is shorter than its column, so it's tried first.
const tall = "A1 b1 / b1 c1 / c1 d1 / d1"

const eight_racks = "a1 b1 c1 d1 e1 f1 g1 h1"

test "a slow read that hasn't stalled is waited for" {
  with_archive("a1 b1 c1 d1", [("m87", tall)], () => {
    Peers.read_delays["m87.r0c1"] = 4s
    expect 4s <= timed_repair("--stall 5s") < 5s
    expect Peers.reads == ["m87.r0c1", "m87.r0c0"]
  })
}

test "a read goes on if its small pieces add up to 64 KiB within each timeout" {
  (send_duration, verdict) = each((3s, "merely readable"), (5s, "beyond repair"))
  with_archive("a1 b1 c1", [("m87", "A1 b1 / C1")], () => {
    enlarge()
    set_peer_behavior("b1", Behavior { send_duration })
    expect restripe("--dry-run --verify --timeout 1s").stdout.starts_with("m87: {verdict}\n")
  })
}

test "a column that's shorter than the row is read instead" {
  with_archive("a1 b1 c1", [("m87", "A1 b1 c1 / b1 c1")], () => {
    expect restripe().exit_code == 0 and Peers.reads == ["m87.r1c0", "m87.r0c0"]
  })
}

test "when a read stalls, the other direction is used" {
  with_archive("a1 b1 c1 d1", [("m87", tall)], () => {
    Peers.read_delays["m87.r0c1"] = 1h
    expect 5s <= timed_repair("--stall 5s") < 6s
    expect Peers.uploads == ["m87.r0c0 a1"]
  })
}

test "a stalled read can still win, if the other direction is worse" {
  with_archive("a1 b1 c1 d1", [("m87", tall)], () => {
    Peers.read_delays["m87.r0c1"] = 12s
    Peers.read_delays["m87.r2c0"] = 1h
    expect 12s <= timed_repair("--stall 5s") < 13s
  })
}

test "the other direction is used even if a block of it has to be rebuilt first" {
  with_archive("a1 b1 c1=read_only d1=read_only", [("m87", "A1 b1 / b1 c1 / C1 d1 / d1")], () => {
    Peers.read_delays["m87.r0c1"] = 1h
    start = Clock.monotonic()
    expect restripe().stdout.contains("r2c0 (gone on c1) can be rebuilt")
    expect Peers.uploads == ["m87.r0c0 a1"] and Clock.monotonic() - start < 4s
  })
}

test "the other direction is used even if it first met a damaged block" {
  (delay, slots) = (each(16s, 1h), each(1, 4))
  with_archive(eight_racks, [("m87", "A1 b1! c1 / d1 e1 f1 / g1 h1")], () => {
    Peers.read_delays["m87.r1c0"] = delay
    expect 3s <= timed_repair("--slots {slots}") < 4s
    expect Peers.uploads.sorted() == ["m87.r0c0 a1", "m87.r0c1 b1"]
  })
}

// All but `gone` look sound until they're read. One that's `doubled` has a second, sound copy.
table Flaw      | first_copy: Soundness {
  flawless      | :sound
  also_flawless | :sound
  gone          | :gone
  damaged       | :damaged
  unreadable    | :sound
  doubled       | :damaged
}

// The blocks that rows and columns can bring back, without reading or rebuilding the stalled one.
fn model_without(stalled: Int, lost: [Int]) -> List<Int> {
  var left = lost + [stalled]
  for _ in lost {
    for stripe in [[0, 1, 2], [3, 4, 5], [0, 3, 6], [1, 4, 7]] {
      if left.filter(cell => stripe.has(cell)) is [only] and only != stalled {
        left.retain(cell => cell != only)
      }
    }
  }

  lost.filter(cell => not left.has(cell))
}

test "whatever else a repair meets, it doesn't wait for a stalled read that it can do without" (
  generated: [Flaw; 8],
  stalled_at: u8,
  has_one_slot: Bool,
) {
  set_time_limit(120s)
  (stalled, cells) = (Int(stalled_at % 8), List.filled_by(8, cell => cell))
  flaws = cells.map(cell => if cell == stalled { Flaw.flawless } else { generated[cell] })
  words = cells.map(cell => flaws[cell].first_copy.word(eight_racks[3 * cell..3 * cell + 2]))
  lost = cells.filter(cell => flaws[cell] is :gone | :damaged | :unreadable)
  expected = model_without(stalled, lost)
  picture = picture_of(words, columns: 2)
  with_archive("{eight_racks} z1=read_only", [("m87", picture)], () => {
    for cell, block in square_blocks {
      if cell == stalled { Peers.read_delays["m87.{block}"] = 1h }
      if flaws[cell] == :unreadable { Peers.on_bad_sectors.add("m87.{block}") }
      if flaws[cell] == :doubled { add_copy(block, "z1") }
    }

    // A repair that has no other way keeps its slot.
    slots = if has_one_slot and expected == lost { 1 } else { 8 }
    process = start_restripe("--stall 5s --slots {slots}")

    // A repair may wait for another, and then for a stall of its own.
    while expected.any(
      cell => flaws[cell] == :gone and not has_uploaded("m87.{square_blocks[cell]}")
    ) {
      stored = Peers.uploads.size
      wait(6s)
      expect Peers.uploads.size > stored
    }

    _ = process.wait_for_exit(10m)
  })
}

test "a stalled direction isn't begun again, and gives way once its missing block is stored" {
  with_archive(eight_racks, [("m87", "A1 b1! c1 / d1 e1 f1 / g1 h1")], () => {
    // Only the first read of r1c1, for r0c1's own repair, gets an answer.
    Peers.read_delays["m87.r1c0"] = 1h
    Peers.read_delays["m87.r1c1"] = 20s
    process = start_restripe()
    wait(1s)
    Peers.read_delays["m87.r1c1"] = 1h
    expect process.wait_for_exit(23s) == 0

    // Each of the two repairs has read both, in one direction or the other.
    for block in ["m87.r1c0", "m87.r1c1"] { expect Peers.reads.count(name => name == block) == 2 }
  })
}

test "slots can race to work around stalls and damage" {
  set_time_limit(120s)
  sim.set_max_delay(50ms)
  with_archive(eight_racks, [("m87", "A1 b1! c1 / d1 e1! f1 / g1 h1")], () => {
    Peers.read_delays["m87.r2c0"] = 1h
    start = Clock.monotonic()
    expect simulate(only: [], () => restripe()).exit_code == 0 and is_whole("m87")
    expect Clock.monotonic() - start < 20s
  })
}

test "the other direction is used once the answer that it needs has come" {
  with_bad_disk(24, [("z-crab", "D1 a1 / c1")], () => {
    // The repairs begin after 98 s, and a1 gets to z-crab after 116 s. The column fails after 158
    // s.
    Peers.failed_look = FakeResponse { status: 403, delay_ms: 18_000 }
    Peers.read_delays["z-crab.r1c0"] = 1h
    process = start_restripe("--timeout 20s")
    wait(110s)
    expect Peers.reads.has("z-crab.r1c0") and not has_uploaded("z-crab.r0c0")
    wait(10s)
    expect has_uploaded("z-crab.r0c0") and process.wait_for_exit(10m) is not none
  })
}

test "a move whose own read stalls is worked out, even if its row and column both met damage" {
  with_archive("{eight_racks} z1=draining", [("m87", "z1 b1! c1 / d1! e1 f1 / g1 h1")], () => {
    Peers.read_delays["m87.r0c0"] = 1h
    process = start_restripe("--slots {each(1, 4)}")
    wait(1s)
    Peers.read_delays.clear()  // Its new copy has to be read back.
    wait(3s)
    expect has_uploaded("m87.r0c0") and process.wait_for_exit(10m) == 0
  })
}

test "a stripe's blocks are read at once, and so are as many stripes as there are slots" {
  (slots, rounds) = each((1, 4), (2, 2), (4, 1))
  names = ["m1", "m2", "m3", "m4"]
  with_archive("a1 b1 c1", names.map(name => (name, "a1 b1 C1 / b1 c1 a1 / c1 a1")), () => {
    for name in names {
      for column in 0..2 { Peers.read_delays["{name}.r0c{column}"] = 2s }
    }

    expect 2s * rounds <= timed_repair("--slots {slots}") < 2s * rounds + 1s
  })
}

test "a slot with nothing to do stays, and takes up a loss as soon as another slot finds it" {
  with_archive("a1 b1 c1", [("m87", "A1 b1! c1 / b1 c1 a1 / c1 a1")], () => {
    for block in ["r0c2", "r1c0", "r1c1"] { Peers.read_delays["m87.{block}"] = 2s }
    expect 2s <= timed_repair("--slots 2") < 3s
    expect Peers.uploads.size == 2
  })
}

// A bad disk in a live server, whose answers come late or not at all.
import sim
import server/scenarios { FakeResponse, Peers, set_peer, wait }
import ../main {
  add_copy, has_uploaded, is_whole, manifest_text, restripe, start_restripe, timed_repair,
  with_archive, with_bad_disk,
}
import ../world { Racks }

with scenarios, Peers = Racks {}

test "a hung disk doesn't hold up the repair of an observation that has nothing on its server" {
  with_bad_disk(160, [("vela", "D1 b1 / c1")], () => {
    Peers.failed_look =
      each(Peers.failed_look, FakeResponse { status: 429 }, FakeResponse { status: 502 })
    process = start_restripe("--timeout 1s")
    wait(10s)
    expect has_uploaded("vela.r0c0")
    expect process.wait_for_exit(1m) == 0 and Peers.uploads.size == 161
  })
}

// Silence, a dropped connection and each kind of refusal, at once or just within the timeout.
fn failed_calls(timeout: Duration) -> List<FakeResponse> {
  [FakeResponse { delay_ms: 3_600_000 }]
    + [0, 403, 408, 429, 500, 502, 503].flat_map(
      status => [0, timeout.ms() * 3 / 4].map(delay_ms => FakeResponse { status, delay_ms })
    )
}

type BadDisk = fails_looks | fails_reads | fails_twice

test "however a disk fails, repairs that can do without it begin within ten timeouts" {
  set_time_limit(120s)
  (timeout, disk) = (each(60ms, 1s), each(BadDisk.all))
  failure = each(failed_calls(timeout))

  // The row of crab's missing block has the last block that a1 is asked about. Its column doesn't.
  with_bad_disk(60, [("vela", "D1 b1 / c1"), ("z-crab", "D1 a1 / c1")], () => {
    (Peers.failed_look, Peers.failed_read) = (failure, failure)
    if disk == :fails_reads { Peers.on_bad_sectors = Peers.hung }
    if disk == :fails_twice { Peers.recovers_after = 2 }
    flags = if disk == :fails_reads { "--verify" } else { "" }
    process = start_restripe("--timeout {timeout} {flags}")
    while Peers.looks.is_empty() and Peers.reads.is_empty() { wait(5ms) }  // It loads the catalog.
    wait(timeout * 10)
    expect has_uploaded("vela.r0c0") and has_uploaded("z-crab.r0c0")

    // In the end, every block that a1 didn't answer for has been rebuilt, and no other.
    expect process.wait_for_exit(10m) == 0
    unanswered = if disk == :fails_twice and failure.status != 403 { 0 } else { 60 }
    expect Peers.uploads.count(upload => upload.starts_with("bad")) == unanswered
    expect Peers.uploads.size == unanswered + 2
  })
}

test "slow repairs of a bad disk's blocks don't hold up one that's just as endangered" {
  with_bad_disk(40, [("vela", "D1 b1 / c1")], () => {
    Peers.failed_look = FakeResponse { status: 429 }
    for number in 0..40 { Peers.read_delays["bad{number}.r0c1"] = 900ms }
    process = start_restripe("--timeout 1s --slots 1")
    wait(10s)
    expect has_uploaded("vela.r0c0") and process.wait_for_exit(1m) == 0
  })
}

test "a slow survey is waited for in full, so long as few of its calls fail" {
  names = List.filled_by(80, number => "m{number}")
  others = [("scratched", "D1 b1 / c1"), ("weak", "A1 B1 / c1")]
  with_archive("a1 b1 c1 d1", names.map(name => (name[..], "a1 b1 / c1")) + others, () => {
    set_peer("a1", :slow(500ms))
    Peers.hung.add("m0.r0c0")
    Peers.recovers_after = 1
    expect timed_repair("--timeout 1s --slots 1") > 10s
    expect Peers.uploads[0] == "weak.r0c0 a1"
  })
}

test "a server with a bad disk goes on being asked while the repairs wait for another" {
  with_bad_disk(16, [], () => {
    // a1 is overdue after 5 s, and done after 6 s. b1 takes 7 s.
    set_peer("b1", :slow(900ms))
    run = restripe("--timeout 1s")
    expect run.exit_code == 0 and not run.stderr.contains("won't wait")
  })
}

test "a silent server's blocks are ranked as missing from the first repair" {
  with_archive("a1 b1 c1 d1", [("m87", "a1 b1 / c1"), ("vela", "D1 b1 / c1")], () => {
    set_peer("a1", :stall)
    expect restripe("--slots 1").exit_code == 0 and Peers.uploads == ["m87.r0c0 d1", "vela.r0c0 d1"]
  })
}

test "what's found behind a bad disk is repaired, saved and reported" {
  others = [("x-damaged", "a1! b1 / c1"), ("y-doubled", "d1 b1 / c1"), ("z-lost", "A1 B1 / C1")]
  with_bad_disk(40, others, () => {
    add_copy("r0c0", "A1", "y-doubled")
    Peers.on_bad_sectors = Peers.hung
    Peers.failed_read = Peers.failed_look
    run = restripe("--timeout 1s --verify")
    expect run.stderr.contains("the repairs won't wait for the rest of a1's answers")
    expect run.stdout.starts_with("z-lost: beyond repair\n  r0c0 (gone on a1) can't be rebuilt\n")
    expect run.stdout.ends_with("82 fully protected, 0 merely readable, 1 beyond repair\n")
    expect is_whole("x-damaged") and not manifest_text("y-doubled").contains(`"a1"`)
  })
}

test "a repair starts as soon as the answer that it needs comes" {
  with_bad_disk(40, [("good0-weak", "a1 B1 / C1")], () => {
    // The survey of a1 gets past the bad disk after 13 s, and then hangs again until 20 s.
    for number in 10..40 { Peers.hung.add("good{number}.r0c0") }
    process = start_restripe("--timeout 1s")
    wait(15s)
    expect has_uploaded("good0-weak.r0c1") and process.exit_code() is none
    expect process.wait_for_exit(1m) == 0
  })
}

test "a dry run waits for every answer" {
  with_bad_disk(40, [], () => {
    run = restripe("--timeout 1s --dry-run")
    expect run.stdout.count("(unreachable on a1)") == 40
    expect run.stdout.ends_with("40 fully protected, 40 merely readable, 0 beyond repair\n")
  })
}

test "a server that dies while the repairs go on counts for none of its blocks" {
  with_bad_disk(40, [], () => {
    process = start_restripe("--timeout 1s")
    wait(7s)
    set_peer("a1", :down)
    expect process.wait_for_exit(1m) == 0 and Peers.uploads.size == 80
  })
}

test "late answers and repairs can come in any order" {
  set_time_limit(120s)

  // If the whole program were paused for a timeout, its calls for good blocks would time out too.
  sim.set_max_delay(50ms)
  with_bad_disk(20, [("m87", "A1 B1 c1 / b1 C1 a1 / c1 a1")], () => {
    run = simulate(only: [], () => restripe("--timeout 1s"))
    expect run.exit_code == 0 and is_whole("m87") and Peers.uploads.size == 23
  })
}

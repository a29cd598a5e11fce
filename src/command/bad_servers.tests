// Servers that are silent, dead or full, and how an outage is reported.
import server/scenarios { PeerResponse, Peers, checkpoint, set_peer, wait }
import ../main {
  add_copy, add_field, all_failed, manifest_text, replace_in_manifest, restripe, start_restripe,
  timed_repair, with_archive, with_many,
}
import ../world { Racks }

with scenarios, Peers = Racks {}

test "a silent server is waited for once, and not for each of its blocks" {
  with_many("a1 b1 c1 d1", 20, "a1 b1 / c1", () => {
    set_peer("a1", :stall)
    expect timed_repair("--timeout 10s") < 45s
    expect Peers.uploads.size == 20 and Peers.uploads.all(upload => upload.ends_with("d1"))
  })
}

test "a dead server behind a proxy doesn't hold up the repairs for each of its blocks" {
  with_many("a1 b1 c1", 400, "a1 b1 / c1", () => {
    set_peer("a1", :status(502))
    start = Clock.monotonic()
    expect restripe("--dry-run --timeout 10s").exit_code == 1
    expect Clock.monotonic() - start < 45s
  })
}

// How long a dry run takes, if a server that has `count` blocks meets every call with `fault`.
fn survey_time(count: Int, fault: PeerResponse) -> Duration {
  var taken = 0s
  with_many("a1 b1 c1", count, "a1 b1 / c1", () => {
    set_peer("a1", fault)
    start = Clock.monotonic()
    expect restripe("--dry-run --timeout 2s").exit_code == 1
    taken = Clock.monotonic() - start
  })

  taken
}

test "however a whole server fails, more blocks on it don't mean more waiting" {
  set_time_limit(120s)
  statuses = List.filled_by(12, at => PeerResponse.status(500 + at))
  fault = each([PeerResponse.down, :stall, :drop] + statuses)
  expect survey_time(40, fault) < survey_time(8, fault) + 1s
}

test "a server that's unavailable for less than the timeout keeps its other blocks" {
  with_many("a1 b1 c1 d1", 40, "a1 b1 / c1", () => {
    set_peer("a1", :status(503))
    process = start_restripe("--timeout 10s")
    wait(8s)
    set_peer("a1", :ok)

    // Only the four that it was being asked about are rebuilt.
    expect process.wait_for_exit(1m) == 0 and Peers.uploads.size == 4
  })
}

test "a server that goes silent during the survey doesn't count for the blocks it answered for" {
  with_many("a1 b1 c1", 2, "a1 b1 / c1", () => {
    Peers.hung.add("m1.r0c0")
    Peers.hung.add("probe")
    run = restripe("--dry-run")
    expect run.exit_code == 1 and run.stdout == """
      m0: merely readable
        r0c0 (unreachable on a1) can be rebuilt from row 0
      m1: merely readable
        r0c0 (unreachable on a1) can be rebuilt from row 0
      0 fully protected, 2 merely readable, 0 beyond repair

      """
  })
}

test "an outage isn't reported like a loss" {
  with_many("a1 b1 c1", 30, "a1 b1 / c1", () => {
    for server in ["a1", "b1", "c1"] { set_peer(server, :drop) }
    run = restripe()
    expect run.exit_code == 3 and run.stdout.count("may be recovered") == 30
    expect run.stdout.ends_with("""
      m9: beyond repair
        r0c0 (unreachable on a1) can't be rebuilt
        r0c1 (unreachable on b1) can't be rebuilt
        r1c0 (unreachable on c1) can't be rebuilt
        may be recovered if its unreachable or unreadable copies come back
      0 fully protected, 0 merely readable, 30 beyond repair

      """)
  })
}

test "servers that refuse, that have failed and that are listed many times are each reported" {
  servers = "abc".char_list().flat_map(
    rack => List.filled_by(23, at => "{rack}{at + 1}{if at == 1 { "=failed" } else { "" }}")
  )
  observations = [("crab", "a1 b1 / c1"), ("lyra", "a2 b2 / c2"), ("vela", "a3 b3 / c3")]
  with_archive(servers.join(" "), observations, () => {
    var vela = ""
    for (block, rack) in [("r0c0", "a"), ("r0c1", "b"), ("r1c0", "c")] {
      for number in 4..=23 { add_copy(block, "{rack}{number}", "vela") }

      findings = List.filled_by(21, at => "unreachable on {rack}{at + 3}")
      vela.add("  {block} ({findings.join(", ")}) can't be rebuilt\n")
    }

    for server in servers { set_peer(server.cut('=').0, :down, optional: true) }
    run = restripe("--timeout 1s {each("", "--dry-run")}")
    expect run.exit_code == 3 and run.stdout == """
      crab: beyond repair
        r0c0 (unreachable on a1) can't be rebuilt
        r0c1 (unreachable on b1) can't be rebuilt
        r1c0 (unreachable on c1) can't be rebuilt
        may be recovered if its unreachable or unreadable copies come back
      lyra: beyond repair
        r0c0 (gone on a2) can't be rebuilt
        r0c1 (gone on b2) can't be rebuilt
        r1c0 (gone on c2) can't be rebuilt
      vela: beyond repair
      {vela}  may be recovered if its unreachable or unreadable copies come back
      0 fully protected, 0 merely readable, 3 beyond repair

      """
  })
}

test "a missing block is given with what was found on each of its servers, if it has any" {
  with_archive("{all_failed} b2=read_only", [("m87", "a1 b2 / c1")], () => {
    replace_in_manifest(`{"server":"a1"}`, "")
    add_copy("r0c1", "b1")
    set_peer("b2", :down)
    before = manifest_text()
    run = restripe("--timeout 1s")
    expect run.exit_code == 3 and manifest_text() == before and run.stdout == """
      m87: beyond repair
        r0c0 (on no server) can't be rebuilt
        r0c1 (unreachable on b2, gone on b1) can't be rebuilt
        r1c0 (gone on c1) can't be rebuilt
        may be recovered if its unreachable or unreadable copies come back
      0 fully protected, 0 merely readable, 1 beyond repair

      """
  })
}

test "an observation that's lost whatever comes back isn't said to be recoverable" {
  with_archive("a1=failed b1=failed c1=failed d1", [("vela", "a1 b1 c1 / d1 a1")], () => {
    set_peer("d1", :down)
    run = restripe("--timeout 1s --dry-run")
    expect run.exit_code == 3 and run.stdout == """
      vela: beyond repair
        r0c0 (gone on a1) can't be rebuilt
        r0c1 (gone on b1) can't be rebuilt
        r0c2 (gone on c1) can't be rebuilt
        r1c0 (unreachable on d1) can't be rebuilt
        r1c1 (gone on a1) can't be rebuilt
      0 fully protected, 0 merely readable, 1 beyond repair

      """
  })
}

test "a copy that comes back is no help if its stripe is recorded as wrong" {
  (stripe, hope) = each(
    ("column 0", "  may be recovered if its unreachable or unreadable copies come back\n"),
    ("row 0", ""),
  )
  with_archive("a1=failed b1 c1=failed", [("vela", "a1 b1 / c1")], () => {
    add_field("vela", "wrong_stripes", "[\"{stripe}\"]")
    set_peer("b1", :down)
    for flags in ["", "--dry-run"] {
      run = restripe("--timeout 1s {flags}")
      expect run.exit_code == 3 and run.stdout == """
        vela: beyond repair
          r0c0 (gone on a1) can't be rebuilt
          r0c1 (unreachable on b1) can't be rebuilt
          r1c0 (gone on c1) can't be rebuilt
          {stripe} doesn't XOR to its recorded checksums
        {hope}0 fully protected, 0 merely readable, 1 beyond repair

        """
    }
  })
}

test "a hung disk doesn't condemn its server's other blocks" {
  with_many("a1 b1 c1 d1", 9, "a1 b1 / c1", () => {
    for number in 0..8 { Peers.hung.add("m{number}.r0c0") }
    expect timed_repair("--timeout 10s") < 45s
    expect Peers.uploads.size == 8 and not Peers.uploads.any(upload => upload.starts_with("m8"))
  })
}

test "once a server has stalled, later repairs begin with the direction that avoids it" {
  with_many("a1 b1 c1 d1", 3, "A1 b1 / c1", () => {
    for number in 0..3 { Peers.read_delays["m{number}.r0c1"] = 1h }
    expect timed_repair("--slots 1 --stall 5s") < 6s
  })
}

test "a server that dies during the run has its blocks rebuilt, in every observation" {
  with_archive("a1 b1 c1 d1", [("m87", "A1 b1 / c1"), ("vela", "a1 b1 / c1")], () => {
    Peers.read_delays["m87.r0c1"] = 2s
    Peers.read_delays["m87.r1c0"] = 2s
    process = start_restripe()
    wait(1s)
    set_peer("b1", :down)
    expect process.wait_for_exit(1m) == 0
    expect Peers.uploads.sorted() == ["m87.r0c0 a1", "m87.r0c1 d1", "vela.r0c1 d1"]
  })
}

test "a full server is passed over, and soon isn't asked" {
  with_many("a1 b1 c1 d1", 12, "A1 b1 / c1", () => {
    Peers.full.add("a1")
    since = checkpoint()
    expect restripe("--slots 1").exit_code == 0
    expect since.outgoing_calls("PUT").count(call => call.peer == "a1") == 10
  })
}

test "a server that fails every other upload is still asked" {
  with_many("a1 b1 c1 d1", 22, "A1 b1 / c1", () => {
    for number in 0..22 by 2 { Peers.refused.add(("a1", "m{number}.r0c0")) }
    since = checkpoint()
    expect restripe("--slots 1").exit_code == 0
    expect since.outgoing_calls("PUT").count(call => call.peer == "a1") == 22
  })
}

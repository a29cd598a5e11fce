// Moving blocks off a draining server.
import server/scenarios { Peers, set_peer, wait }
import ../main {
  add_copy, is_whole, list_servers, listed, manifest_text, one_protected, restripe, start_restripe,
  timed_repair, whole, with_archive, with_bad_disk,
}
import ../world { Racks }

with scenarios, Peers = Racks {}

test "a draining server is emptied by reading its own blocks" {
  with_archive("a1=draining a2 b1 c1", [("m87", whole)], () => {
    expect restripe().stdout
      == "m87: fully protected, 3 blocks moved, 3 copies removed\ndraining a1: safe to retire\n{one_protected}"
    expect Peers.removals.sorted() == ["m87.r0c0 a1", "m87.r1c2 a1", "m87.r2c1 a1"]

    // Each is read from a1, and read back from a2.
    expect Peers.reads.size == 6 and Set.of(Peers.reads).size == 3
    expect is_whole("m87") and not manifest_text().contains(`"a1"`)
    expect restripe().stdout == "m87: fully protected\ndraining a1: safe to retire\n{one_protected}"
  })
}

test "a block with no rack to go to stays, and is said to" {
  with_archive("a1=draining b1 c1 d1", [("m87", "a1 B1 / c1")], () => {
    Peers.full.add("d1")
    run = restripe()
    expect run.exit_code == 5 and Peers.removals == [] and run.stdout == """
      m87: fully protected, 1 block rebuilt
        r0c0 should leave a1, but no server on a free rack can take it
      draining a1: 1 copy left
      {one_protected}
      """
  })
}

type Mishap = stalls | fails | is_damaged

test "a block whose own read stalls or fails is worked out, from the column if need be" {
  (mishap, row_stalls) = (each(Mishap.all), each(false, true))
  word = if mishap == :is_damaged { "a1!" } else { "a1" }
  with_archive("a1=draining b1 c1 d1", [("m87", "{word} b1 / c1")], () => {
    if mishap == :stalls { Peers.read_delays["m87.r0c0"] = 1h }
    if mishap == :fails { Peers.on_bad_sectors.add("m87.r0c0") }
    if row_stalls { Peers.read_delays["m87.r0c1"] = 1h }
    process = start_restripe()
    wait(1s)
    Peers.read_delays.swap_remove("m87.r0c0")
    expect process.wait_for_exit(6s) == 0 and listed("r0c0") == "d1"
    expect process.stdout().starts_with("m87: fully protected, 1 block moved, 1 copy removed\n")
  })
}

test "an observation that's beyond repair gets its moves, even if a read stalls" {
  with_archive("a1=draining b1=failed c1 d1", [("m87", "c1 b1 b1 / a1 b1")], () => {
    Peers.read_delays["m87.r1c0"] = 10s
    run = restripe()
    expect run.exit_code == 3 and listed("r1c0") == "d1"
    expect run.stdout.starts_with("m87: beyond repair, 1 block moved, 1 copy removed\n")
  })
}

test "a rack that a removal frees goes to a block that was waiting for one" {
  (picture, work) = each(
    ("d1 E1 / c1", "1 block rebuilt, 1 copy removed"),
    ("d1 b1 / c1", "1 block moved, 2 copies removed"),
  )
  servers = "a1=draining a2 b1=draining c1=read_only d1=read_only e1=failed"
  with_archive(servers, [("m87", picture)], () => {
    add_copy("r0c0", "a1")
    run = restripe()
    expect run.exit_code == 0 and run.stdout.starts_with("m87: fully protected, {work}\n")
    expect Peers.uploads == ["m87.r0c1 a2"]
  })
}

test "a move doesn't take the rack that a removal is freeing for a missing block" {
  servers = "a1=draining c1=read_only d1=read_only e1=draining e2 d2 f1=failed"
  with_archive(servers, [("m87", "a1 f1 c1 / c1 d1")], () => {
    add_copy("r1c1", "e1")
    Peers.read_delays["m87.r1c1"] = 1s
    expect restripe().exit_code == 0 and Peers.uploads == ["m87.r0c1 e2", "m87.r0c0 d2"]
  })
}

test "a move leaves a rack to another that has no other" {
  with_archive(
    "a1=draining b1=draining c1 d1 e1 f1",
    [("m87", "a1 b1 c1 / d1 f1 c1 / c1 d1")],
    () => {
      _ = restripe("--slots 1")
      expect Peers.uploads == ["m87.r0c0 f1", "m87.r0c1 e1"]
    },
  )
}

test "repairs go first, and then the most endangered observation's moves and removals" {
  observations = [
    ("a-lost", "c1 e1 e1 / a1 e1"),
    ("b-whole", "a1 b1 / c1"),
    ("c-scratched", "b1 C1 / d1"),
    ("d-stuck", "b1 e1 c1 / a1 d1"),
  ]
  with_archive("a1=draining b1=read_only c1 d1 e1=failed", observations, () => {
    expect restripe("--slots 1").stderr == """
      stored c-scratched.r0c1 on c1
      stored d-stuck.r1c0 on c1
      removed d-stuck.r1c0 from a1
      stored b-whole.r0c0 on d1
      removed b-whole.r0c0 from a1
      stored a-lost.r1c0 on d1
      removed a-lost.r1c0 from a1

      """
  })
}

test "a move waits for its own observation's repairs, and for no other's" {
  observations = [("m87", "b1 C1 / a1"), ("vela", "b1 c1 / a1")]
  with_archive("a1=draining a2 b1 c1", observations, () => {
    Peers.read_delays["m87.r0c0"] = 2s
    expect restripe().exit_code == 0
    expect Peers.uploads == ["vela.r1c0 a2", "m87.r0c1 c1", "m87.r1c0 a2"]
  })
}

test "an observation's moves run at once" {
  with_archive("a1=draining a2 b1 c1", [("m87", whole)], () => {
    set_peer("a2", :slow(1s))
    expect 2s <= timed_repair() < 3s
  })
}

test "a block that's answered for late is moved too" {
  with_bad_disk(40, [], () => {
    list_servers("a1=draining b1 c1 d1 e1")
    run = restripe("--timeout 1s")
    expect run.stderr.contains("won't wait") and run.stdout.count("1 block moved") == 40
    expect run.exit_code == 0 and Peers.removals.size == 80
  })
}

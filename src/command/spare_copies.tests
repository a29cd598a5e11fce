// Which spare copies --rebalance removes.
import server/scenarios { FakeResponse, Peers, set_peer, wait }
import ../main { add_copy, list_servers, listed, no_answers, restripe, with_archive, with_spare }
import ../world { Racks }

with scenarios, Peers = Racks {}

test "--rebalance keeps the first copy that shares no rack, and any that's read-only" {
  (first, others, left) = each(
    ("a1", "d1 e1", "a1"),
    ("b2", "d1 e1", "d1"),
    ("a1!", "d1 e1", "d1"),
    ("a1", "r1 d1!", "a1 r1"),
    ("r1", "a1 d1", "r1"),
    ("z1", "b2 d1", "d1"),
  )
  servers = "a1 b1 b2 c1 d1 e1 r1=read_only z1=draining"
  with_archive(servers, [("m87", "{first} b1 / c1")], () => {
    for word in others.words() { add_copy("r0c0", word) }
    run = restripe("--rebalance")
    removed = (3 - left.words().count()).with_noun("copy", "copies")
    expect run.exit_code == 0
      and run.stdout.starts_with("m87: fully protected, {removed} removed\n")
    expect listed("r0c0") == left and Peers.uploads == []
  })
}

test "spare copies stay without --rebalance, and a dry run shows them in reading order" {
  with_archive("a1 b1 b2 c1 d1 e1 z1=draining", [("m87", "b2 b1 / C1")], () => {
    add_copy("r0c1", "e1")
    add_copy("r0c0", "d1")
    expect restripe("--rebalance --dry-run").stdout == """
      m87: merely readable
        r1c0 (gone on c1) can be rebuilt from column 0
        r0c0 should leave b2
        r0c1 should leave e1
        r0c0 and r0c1 share rack b
      draining z1: safe to retire
      0 fully protected, 1 merely readable, 0 beyond repair

      """
    expect restripe().exit_code == 1 and Peers.removals == []
    expect restripe("--rebalance").exit_code == 0
    expect Peers.removals.sorted() == ["m87.r0c0 b2", "m87.r0c1 e1"]
  })
}

test "the copies that an outage left are removed once their server is back" {
  with_archive("a1 b1 c1 d1", [("m87", "a1 b1 / c1")], () => {
    set_peer("a1", :down)
    expect restripe("--rebalance").stdout.starts_with("m87: fully protected, 1 block rebuilt\n")
    expect listed("r0c0") == "a1 d1"
    set_peer("a1", :ok)
    expect restripe("--rebalance").exit_code == 0 and listed("r0c0") == "a1"
  })
}

test "copies that don't answer are neither kept nor removed" {
  with_spare("a1 b1=failed c1=failed d1", "a1", () => {
    for server in ["a1", "d1"] { set_peer(server, :down) }
    for flags in ["--rebalance", "--dry-run"] {
      run = restripe("--timeout 1s {flags}")
      expect run.exit_code == 3 and run.stdout == """
        m87: beyond repair
          r0c0 (unreachable on a1, unreachable on d1) can't be rebuilt
          r0c1 (gone on b1) can't be rebuilt
          r1c0 (gone on c1) can't be rebuilt
          may be recovered if its unreachable or unreadable copies come back
        0 fully protected, 0 merely readable, 1 beyond repair

        """
    }
  })
}

test "the copy that was kept stays, even if a neighbor then frees an earlier one's rack" {
  with_archive("a1 a2 b1 c1 d1 e1", [("m87", "a1 b1 / c1")], () => {
    for (block, server) in [("r0c0", "d1"), ("r0c0", "e1"), ("r0c1", "a2")] {
      add_copy(block, server)
    }

    Peers.next_answers["DELETE"] = [FakeResponse { status: 403 }]
    run = restripe("--rebalance --slots 1")
    expect listed("r0c0") == "a1 d1" and Peers.removals == ["m87.r0c0 e1", "m87.r0c1 a2"]
    expect run.exit_code == 0
      and run.stdout.contains("r0c0 should leave a1, but it couldn't be removed\n")
  })
}

test "a removed copy stays listed, and keeps its server from retiring, while an upload may arrive" {
  with_archive("a1=failed b1 c1 d1 e1", [("m87", "a1 b1 / c1")], () => {
    Peers.next_answers["PUT"] = [no_answers[0]]
    expect restripe().exit_code == 0 and listed("r0c0") == "d1"

    list_servers("a1=failed b1 c1 d1=draining e1")
    expect restripe().stdout.starts_with(
      "m87: fully protected, 1 block moved, 1 copy removed\ndraining d1: 1 copy left\n"
    )

    // The upload arrives after all.
    Peers.held[("d1", "m87.r0c0")] = Peers.originals["m87.r0c0"].bytes
    wait(1h)
    expect restripe().exit_code == 0 and Peers.removals.size == 2 and listed("r0c0") == "e1"
  })
}

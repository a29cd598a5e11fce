// Which of two neighbors on one rack --rebalance moves.
import server/scenarios { FakeResponse, Peers }
import ../main { add_copy, is_whole, restripe, with_archive }
import ../world { Racks }

with scenarios, Peers = Racks {}

test "of two neighbors on one rack, the later is moved, unless only the earlier can be" {
  (servers, moves) = each(
    ("a1 a2 c1 d1 e1", "m87.r0c1 e1"),
    ("a1 a2=read_only c1 d1 e1", "m87.r0c0 e1"),
    // Rack d suits r0c0, but has another neighbor of r0c1.
    ("a1 a2 c1 d1 e1=failed", "m87.r0c0 d1"),
    // The earlier one has to go anyway.
    ("a1=draining a2 c1 d1=read_only e1", "m87.r0c0 e1"),
  )
  with_archive(servers, [("m87", "a1 a2 c1 / c1 d1")], () => {
    expect restripe("--rebalance --dry-run").stdout.contains("\n  {moves[4..8]} should leave")
    run = restripe("--rebalance")
    expect run.exit_code == 0 and Peers.uploads == [moves] and is_whole("m87")
    expect run.stdout.starts_with("m87: fully protected, 1 block moved, 1 copy removed\n")
  })
}

test "if neither neighbor can be moved, the later one on an active server should leave" {
  (servers, block) = each(
    ("a1 a2 c1", "r0c1 should leave a2"),
    ("a1 a2=read_only c1", "r0c0 should leave a1"),
    ("a1=draining a2 c1", "r0c0 should leave a1"),
    ("a1=read_only a2=read_only c1 d1", ""),
  )
  with_archive(servers, [("m87", "a1 a2 c1 / c1 c1")], () => {
    run = restripe("--rebalance")
    lines = run.stdout.lines().filter(line => line.contains("should leave a"))
    expect run.exit_code == 1 and run.stdout.contains("r0c0 and r0c1 share rack a")
    expect lines.join("\n")
      == if block == "" { "" } else { "  {block}, but no server on a free rack can take it" }
  })
}

test "one move can part a block from two neighbors" {
  with_archive("a1 b1 c1 d1", [("m87", "a1 a1 b1 / c1 a1")], () => {
    expect restripe("--rebalance").exit_code == 0 and Peers.removals == ["m87.r0c1 a1"]
  })
}

test "a block that has nowhere to drain to gets the rack that its neighbor leaves" {
  with_archive("a1=draining a2 c1 d1", [("m87", "a1 a2 c1 / d1 c1")], () => {
    expect restripe("--rebalance").exit_code == 0
    expect Peers.uploads == ["m87.r0c1 d1", "m87.r0c0 a2"]
  })
}

test "the later neighbor is moved if a spare copy was all that stood in its way" {
  with_archive("a1 a2 c1 d1 e1", [("m87", "a1 a2 c1 / c1 d1")], () => {
    add_copy("r1c1", "e1")
    expect restripe("--rebalance --dry-run").stdout.contains("r0c1 should leave a2")
    expect restripe("--rebalance").exit_code == 0 and Peers.uploads == ["m87.r0c1 e1"]
  })
}

test "a moved block whose old copy can't be removed isn't moved again, and nor is its neighbor" {
  with_archive("a1 a2 c1 d1 e1 f1", [("m87", "a1 a2 / c1")], () => {
    Peers.next_answers["DELETE"] = List.filled(2, FakeResponse { status: 405 })
    for _ in 0..2 {
      expect restripe("--rebalance").stdout
        .contains("r0c1 should leave a2, but it couldn't be removed")
    }

    expect restripe("--rebalance").exit_code == 0 and Peers.uploads.size == 1
  })
}

// A run of --rebalance keeps to the copies that its dry run shows.
import server/scenarios { CommandResult, Peers }
import ../main { add_copy, listed, restripe, with_archive, with_many, with_spare }
import ../world { Racks }
import ./layouts { crowded_layout, with_layout }
import ./model { has_free_rack, intact_copies }

with scenarios, Peers = Racks {}

// The report's lines about copies that should go.
fn leaving(run: CommandResult) -> List<Text> {
  run.stdout.lines().filter(line => line.contains(" should leave ")).map(line => Text(line.trim()))
}

test "a copy that only becomes spare once its neighbor has moved waits for the next run" {
  with_archive("a1=read_only a2 b1 c1 d1", [("m87", "a1 a2 / c1")], () => {
    add_copy("r0c0", "b1")
    expect leaving(restripe("--rebalance --dry-run")) == ["r0c1 should leave a2"]
    run = restripe("--rebalance --slots {each(1, 4)}")
    expect run.exit_code == 0 and Peers.removals == ["m87.r0c1 a2"]
    expect leaving(run) == ["r0c0 should leave b1, but that waits for the next run"]
  })
}

test "a block isn't moved in place of the neighbor that the dry run showed" {
  with_archive("a1 a2 b1 c1", [("m87", "a1 b1 b1 a1 / b1 a1 a1")], () => {
    expect leaving(restripe("--rebalance --dry-run"))
      == ["r0c2 should leave b1", "r0c3 should leave a1", "r1c2 should leave a1"]
    run = restripe("--rebalance --slots {each(1, 4)}")
    expect run.exit_code == 1 and Peers.removals == ["m87.r0c2 b1"]
    expect leaving(run) == [
      "r0c3 should leave a1, but no server on a free rack can take it",
      "r1c1 should leave a1, but that waits for the next run",
    ]

    _ = restripe("--rebalance")
    expect Peers.removals == ["m87.r0c2 b1", "m87.r1c1 a1"]
  })
}

test "a neighbor that the dry run didn't show is moved if the one that was can't be stored" {
  // Rack d suits r0c0, but has another neighbor of r0c1.
  with_archive("a1 a2 c1 d1 e1", [("m87", "a1 a2 c1 / c1 d1")], () => {
    expect leaving(restripe("--rebalance --dry-run")) == ["r0c1 should leave a2"]
    Peers.full.add("e1")
    expect restripe("--rebalance").exit_code == 0 and Peers.removals == ["m87.r0c0 a1"]
  })
}

test "a copy that the dry run showed is kept if the other turns out to be damaged" {
  with_spare("a1 b1 c1 d1", "a1!", () => {
    expect leaving(restripe("--rebalance --dry-run")) == ["r0c0 should leave d1"]
    expect restripe("--rebalance").exit_code == 0 and listed("r0c0") == "d1"
  })
}

test "a move isn't said to wait for the next run if its only server was closed to uploads" {
  with_many("a1=draining b1 c1 d1", 12, "a1 b1 / c1", () => {
    Peers.full.add("d1")
    expect leaving(restripe("--slots 1"))
      == List.filled(12, Text("r0c0 should leave a1, but no server on a free rack can take it"))
  })
}

test "a run only removes the sound copies that its dry run showed, and says truly what's left" {
  set_time_limit(120s)
  run_as_written()
  seed = each(0..400)
  layout = crowded_layout(u64(seed))
  active = layout.hosts([:active])
  flags = "--verify --rebalance --slots {seed % 4 + 1}"
  with_layout(layout, () => {
    var previewed = leaving(restripe("{flags} --dry-run"))
    loop {
      sound = intact_copies()
      (Peers.uploads, Peers.removals) = ([], [])
      left = leaving(restripe(flags))
      for removal in Peers.removals {
        (block, server) = (Text(removal[4..8]), Text(removal[9..]))
        expect previewed.has("{block} should leave {server}") or not sound[block].has(server)
      }

      // The report shows all that the next run would, and only puts off what that run can do.
      previewed = leaving(restripe("{flags} --dry-run"))
      expect left.map(line => Text(line.cut(',').0)) == previewed
      for line in left.filter(it => not it.ends_with(", but that waits for the next run")) {
        expect line.ends_with(", but no server on a free rack can take it")
        block = line[..4]
        expect not has_free_rack(block, active.filter(it => not intact_copies()[block].has(it)))
      }

      if not left.any(line => line.ends_with("next run")) { break }
      expect Peers.uploads.size + Peers.removals.size > 0
    }
  })
}

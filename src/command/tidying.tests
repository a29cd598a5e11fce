// Moves and removals together, against the slow model, and through kills and faults.
import server/scenarios { Peers, checkpoint, set_peer, wait }
import ../main {
  add_copy, has_uploaded, listed, restripe, square_blocks, start_restripe, with_archive,
}
import ../world { Racks }
import ./layouts { Layout, with_layout }
import ./model { has_free_rack, intact_copies, model_verdict, shared_racks }

with scenarios, Peers = Racks {}

// r0c0 has to leave a1, r1c1 has a spare copy, and r2c0 and r2c1 may share a rack.
fn with_untidy(last: Str, scene: fn()) {
  with_archive(
    "a1=draining b1 c1 d1 d2 e1 f1",
    [("m87", "a1 b1 c1 / b1 c1 d1 / d1 {last}")],
    () => {
      add_copy("r1c1", "f1")
      scene()
    },
  )
}

// Whatever has been removed is intact on a server that's listed, has been read and isn't draining.
fn removals_are_covered() -> Bool {
  copies = intact_copies()
  Peers.removals.all(
    removal => copies[removal[4..8]].any(
      server => server != "a1" and Peers.served.has((server, removal[..8]))
    )
  )
}

test "runs do all the moves and removals that they can, and no others" (
  layout: Layout,
  rebalances: Bool,
  slots: u8,
) {
  set_time_limit(120s)
  (active, draining) = (layout.hosts([:active, :also_active]), layout.hosts([:draining]))
  with_layout(layout, () => {
    (verdict_before, copies_before) = (model_verdict(), intact_copies())
    flags = "--verify --slots {slots % 4 + 1} {if rebalances { "--rebalance" } else { "" }}"
    var run = restripe(flags)
    while rebalances and run.stdout.contains("waits for the next run") { run = restripe(flags) }

    copies = intact_copies()
    expect model_verdict() >= verdict_before
    expect run.stdout.starts_with(
      "m87: {["beyond repair", "merely readable", "fully protected"][model_verdict()]}"
    )

    for removal in Peers.removals {
      expect draining.has(removal[9..]) or (rebalances and active.has(removal[9..]))
    }

    for block, servers in copies {
      (leaving, staying) =
        (servers.filter(it => draining.has(it)), servers.filter(it => not draining.has(it)))
      expect copies_before[block].is_empty() or not servers.is_empty()
      for server in leaving {
        expect staying.is_empty() and not has_free_rack(block, active)
        expect run.stdout.contains("{block} should leave {server}, but no server on a free rack")
      }

      if not staying.is_empty() {
        all = listed(block).words().map(server => Text(server))
        expect not all.any(server => draining.has(server))
        if rebalances { expect all.count(server => active.has(server)) <= 1 }
      }

      // A block that could stay where it was is only moved off a shared rack.
      if copies_before[block].any(it => not draining.has(it)) and has_uploaded("m87.{block}") {
        expect rebalances and shared_racks(copies_before).any(pair => pair.any(it => it.0 == block))
      }
    }

    for pair in shared_racks(copies) {
      for (block, server) in pair {
        expect not (rebalances and active.has(server) and has_free_rack(block, active))
      }
    }

    for server in draining {
      left = square_blocks.count(
        block => Peers.held.has((server, "m87.{block}"))
          or (copies[block].is_empty() and listed(block).words().has(server))
      )
      outlook = if left == 0 { "safe to retire" } else { "{left.with_noun("copy", "copies")} left" }
      expect run.stdout.contains("draining {server}: {outlook}\n")
    }
  })
}

test "wherever a run is killed, no verdict is worse, and the next run finishes the job" {
  set_time_limit(120s)
  (last, slots) = each(("d2", 1), ("e1", 4))
  calls = each(9..20)  // The survey makes 9 calls, and the whole run up to 19.
  with_untidy(last, () => {
    verdict_before = model_verdict()
    since = checkpoint()
    process = start_restripe("--rebalance --slots {slots}")
    while process.exit_code() is none and since.outgoing_calls("").size < calls {
      expect model_verdict() >= verdict_before and removals_are_covered()
      wait(1ms)
    }

    if process.exit_code() is none { process.signal(:kill) }
    expect model_verdict() >= verdict_before and removals_are_covered()
    expect restripe("--rebalance").exit_code == 0
    expect model_verdict() == 2 and Peers.held.size == 8
  })
}

test "whatever fails, moves and removals lose nothing, and the report is true" {
  set_time_limit(120s)
  with_untidy("e1", () => {
    run = simulate(() => restripe("--rebalance"))
    expect model_verdict() == 2 and removals_are_covered()
    if run.stdout.contains("safe to retire") { expect not Peers.held.has(("a1", "m87.r0c0")) }
    expect restripe("--rebalance").exit_code == 0 and model_verdict() == 2
  })
}

test "repairs, moves and removals can race on flaky servers" {
  set_time_limit(120s)
  with_untidy("d2", () => {
    Peers.held.swap_remove(("c1", "m87.r0c2"))
    servers = ["a1", "b1", "c1", "d1", "d2", "e1", "f1"]
    for server in servers { set_peer(server, :flaky(25), optional: true) }
    _ = simulate(only: [], () => restripe("--rebalance"))
    expect intact_copies().all((block, copies) => block == "r0c2" or not copies.is_empty())

    for server in servers { set_peer(server, :ok, optional: true) }
    wait(2h)
    expect restripe("--rebalance").exit_code == 0 and model_verdict() == 2
  })
}

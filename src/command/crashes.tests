// Kills, simulated faults, and slots or runs that race.
import tasks
import server/scenarios { CommandResult, FakeResponse, Peers, set_peer, wait }
import ../main {
  add_copy, is_whole, list_servers, listed, manifest_text, no_answers, restripe, start_restripe,
  with_archive,
}
import ../world { Racks }

with scenarios, Peers = Racks {}

test "slots that finish together don't share a spare rack" {
  with_archive("a1=failed b1=failed c1 d1 e1 f1", [("m87", "A1 B1 c1 / c1 d1 e1 / d1 c1")], () => {
    _ = simulate(only: [], () => restripe())
    expect is_whole("m87")
  })
}

test "slots that save one manifest together leave the latest of it" {
  with_archive("a1=failed b1 c1 d1", [("m87", "A1 b1 c1 / b1 c1 A1 / c1 A1")], () => {
    expect simulate(only: [], () => restripe()).exit_code == 0
    expect is_whole("m87") and not manifest_text().contains("doubted_since")
  })
}

test "an upload that arrives after its run was killed finds its rack still free" {
  with_archive("a1=failed b1 c1 d1", [("m87", "a1 b1 / c1")], () => {
    set_peer("d1", :slow(20s))
    process = start_restripe()
    wait(1s)
    process.signal(:kill)

    // Then a1 comes back, and b1 is lost. The only rack that its block could go to looks empty.
    set_peer("d1", :ok)
    list_servers("a1 b1=failed c1=read_only d1")
    expect restripe().exit_code == 1 and Peers.uploads == []
    wait(1m)
    expect Peers.uploads == ["m87.r0c0 d1"]
  })
}

test "an upload that may still arrive keeps its rack, even if a second attempt was read back" {
  first_answer = each([FakeResponse { status: 500 }] + no_answers)
  with_archive("a1=failed b1 c1 d1 e1=read_only", [("m87", "a1 b1 / c1")], () => {
    Peers.next_answers["PUT"] = [first_answer]
    expect restripe().exit_code == 0

    // The block turns up on e1, and is gone from d1.
    add_copy("r0c0", "e1")
    Peers.held.swap_remove(("d1", "m87.r0c0"))
    expect restripe().exit_code == 0
    expect listed("r0c0") == if first_answer.status == 500 { "e1" } else { "d1 e1" }
    wait(1h)
    expect restripe().exit_code == 0 and listed("r0c0") == "e1"
    expect not manifest_text().contains("unanswered_calls")
  })
}

test "a second run is refused while one is repairing, but a dry run isn't" {
  with_archive("a1 b1 c1", [("m87", "A1 b1 / c1")], () => {
    Peers.read_delays["m87.r0c1"] = 2s
    (first, second, dry) = tasks.all(
      () => restripe(),
      () => {
        _ = tasks.sleep(1s)
        restripe()
      },
      () => {
        _ = tasks.sleep(1s)
        restripe("--dry-run")
      },
    )
    expect first.exit_code == 0 and dry.exit_code == 1
    expect second
      == CommandResult { exit_code: 2, stderr: "restripe: another run is repairing this catalog\n" }
  })
}

test "whatever fails, the report is true and the next run finishes the job" {
  set_time_limit(120s)
  with_archive("a1=failed b1 c1 d1 e1 f1", [("m87", "A1 B1 / c1")], () => {
    run = simulate(() => restripe())
    if run.stdout.contains("m87: fully protected") { expect is_whole("m87") }
    expect restripe().exit_code == 0 and is_whole("m87")
  })
}

test "flaky servers break no rule" {
  set_time_limit(120s)
  servers = "a1 b1 c1 d1 e1 f1 g1"
  with_archive(servers, [("m87", "A1 B1 c1 / b1 C1 a1 / c1 a1")], () => {
    for server in servers.words() { set_peer(server, :flaky(40), optional: true) }
    run = simulate(only: [], () => restripe())
    if run.exit_code == 0 { expect is_whole("m87") }

    for server in servers.words() { set_peer(server, :ok, optional: true) }
    expect restripe().exit_code == 0 and is_whole("m87")
  })
}

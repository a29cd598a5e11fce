// When a draining server is called safe to retire.
import server/scenarios { CommandResult, PeerResponse, Peers, set_peer, wait }
import ../main {
  add_copy, add_field, list_servers, listed, no_answers, restripe, square_blocks, start_restripe,
  with_archive, write_manifest,
}
import ../world { Racks }
import ./layouts { Layout, with_layout }

with scenarios, Peers = Racks {}

test "a draining server is read from, and is given no blocks" {
  with_archive("a1=draining b1=draining c1=failed d1", [("m87", "A1 b1 / c1")], () => {
    _ = restripe()
    expect Peers.uploads == ["m87.r0c0 d1"]
  })
}

test "a run that would exit with 0 exits with 5 until every draining server is safe to retire" {
  (state, code, line) = each(("active", 0, ""), ("draining", 5, "draining a1: 3 copies left\n"))
  with_archive("z1=draining a1={state} b1 c1", [("m87", "a1 b1 c1 / b1 c1 a1 / c1 a1")], () => {
    run = restripe(each("", "--dry-run"))
    expect Int(run.exit_code) == code
      and run.stdout.ends_with(
        "\ndraining z1: safe to retire\n{line}1 fully protected, 0 merely readable, 0 beyond repair\n"
      )
  })
}

test "a copy is left on a draining server while its block has no rack to go to" {
  (word, fault) =
    each(("a1", PeerResponse.ok), ("a1!", :ok), ("A1", :status(500)), ("A1", :down), ("A1", :ok))
  with_archive("a1=draining b1 c1", [("m87", "{word} b1 / c1")], () => {
    set_peer("a1", fault)
    expect restripe("--verify").stdout.contains("\ndraining a1: 1 copy left\n")
  })
}

test "a copy that's gone from a draining server is left until its block is found or stored" {
  (is_on_d1, is_dry) = (each(false, true), each(false, true))
  with_archive("a1=draining b1 c1 d1", [("m87", "A1 b1 / c1")], () => {
    if is_on_d1 { add_copy("r0c0", "d1") }
    outlook = if is_dry and not is_on_d1 { "1 copy left" } else { "safe to retire" }
    expect restripe(if is_dry { "--dry-run" } else { "" }).stdout
      .contains("\ndraining a1: {outlook}\n")
  })
}

test "a server whose disk isn't mounted isn't safe to retire, unless it's marked as failed" {
  with_archive("a1=draining b1=failed c1=failed d1=draining", [("vela", "A1 b1 / c1")], () => {
    flags = each("", "--dry-run", "--only vela")
    for (state, line) in [("draining", "draining a1: 1 copy left\n"), ("failed", "")] {
      list_servers("a1={state} b1=failed c1=failed d1=draining")
      expect restripe(flags) == CommandResult {
        exit_code: 3,
        stdout: """
          vela: beyond repair
            r0c0 (gone on a1) can't be rebuilt
            r0c1 (gone on b1) can't be rebuilt
            r1c0 (gone on c1) can't be rebuilt
          {line}draining d1: safe to retire
          0 fully protected, 0 merely readable, 1 beyond repair

          """,
      }
    }
  })
}

test "a draining server that refuses connections has its copy left, even with a DELETE on its way" {
  has_delete = each(false, true)
  with_archive("a1=draining a2 b1=failed c1=failed d1=draining", [("vela", "a1 b1 / c1")], () => {
    for server in ["a1", "a2"] { set_peer(server, :down, optional: true) }
    if has_delete {
      call =
        `{"method": "delete", "block": "r0c0", "server": "a1", "until": "2099-01-01T00:00:00Z"}`
      add_copy("r0c0", "a2", "vela")
      add_field("vela", "unanswered_calls", "[{call}]")
    }

    run = restripe("--timeout 1s")
    expect run.exit_code == 3 and run.stdout == """
      vela: beyond repair
        r0c0 (unreachable on a1{if has_delete { ", unreachable on a2" } else { "" }}) can't be rebuilt
        r0c1 (gone on b1) can't be rebuilt
        r1c0 (gone on c1) can't be rebuilt
        may be recovered if its unreachable or unreadable copies come back
      draining a1: 1 copy left
      draining d1: safe to retire
      0 fully protected, 0 merely readable, 1 beyond repair

      """
  })
}

type LostCopy = is_damaged | server_dies

test "a copy that's gone from a draining server counts again if the one that was found is lost" {
  (how, flags) = each((LostCopy.is_damaged, ""), (:server_dies, ""), (:server_dies, "--dry-run"))
  observations = [("m87", "A1 B1 / c2"), ("vela", "d1 b1 / c1")]
  with_archive("a1=draining b1 c1 c2=failed d1", observations, () => {
    add_copy("r0c0", if how == :is_damaged { "d1!" } else { "d1" })
    if how == :server_dies { Peers.hung.extend(["vela.r0c0", "probe"]) }
    for _ in 0..2 {
      run = restripe(flags)
      expect run.stdout.starts_with("m87: beyond repair\n") and listed("r0c0").contains("a1")
      expect run.stdout.contains("\ndraining a1: 1 copy left\n")
    }
  })
}

test "a server isn't safe to retire while a killed run's upload may still arrive" {
  with_archive("a1=failed b1 c1 d1 e1", [("m87", "a1 b1 / c1")], () => {
    Peers.next_answers["PUT"] = [no_answers[0]]
    process = start_restripe()
    wait(1s)
    process.signal(:kill)

    list_servers("a1=failed b1 c1 d1=draining e1")
    for (pause, code) in [(0s, 5), (59m, 5), (1m, 0)] {
      wait(pause)
      expect Int(restripe().exit_code) == code
    }

    expect listed("r0c0") == "e1"
  })
}

test "servers that don't answer are never safe to retire" {
  observations = [("lyra", "a1 b1 / c1"), ("vela", "b1 a1 / a1")]
  with_archive("z1=draining b1=failed a1=draining c1=read_only d1=draining", observations, () => {
    add_copy("r0c0", "d1", "lyra")
    for server in ["z1", "a1", "c1", "d1"] { set_peer(server, :down, optional: true) }
    run = restripe("--timeout 1s {each("", "--dry-run")} {each("", "--rebalance")}")
    expect run.exit_code == 3 and run.stdout == """
      lyra: beyond repair
        r0c0 (unreachable on a1, unreachable on d1) can't be rebuilt
        r0c1 (gone on b1) can't be rebuilt
        r1c0 (unreachable on c1) can't be rebuilt
        may be recovered if its unreachable or unreadable copies come back
      vela: beyond repair
        r0c0 (gone on b1) can't be rebuilt
        r0c1 (unreachable on a1) can't be rebuilt
        r1c0 (unreachable on a1) can't be rebuilt
        may be recovered if its unreachable or unreadable copies come back
      draining z1: safe to retire
      draining a1: 3 copies left
      draining d1: 1 copy left
      0 fully protected, 0 merely readable, 2 beyond repair

      """
  })
}

test "a skipped manifest may list a copy on any draining server" {
  with_archive("a1=draining b1=failed c1=failed z1=draining", [("vela", "a1 b1 / c1")], () => {
    write_manifest("lyra", "\{}")
    set_peer("a1", :down)
    run = restripe("--timeout 1s --dry-run")
    expect run.exit_code == 4 and run.stderr.contains("lyra.json") and run.stdout == """
      vela: beyond repair
        r0c0 (unreachable on a1) can't be rebuilt
        r0c1 (gone on b1) can't be rebuilt
        r1c0 (gone on c1) can't be rebuilt
        may be recovered if its unreachable or unreadable copies come back
      draining a1: 1 copy left
      draining z1: unknown, since a manifest was skipped
      0 fully protected, 0 merely readable, 1 beyond repair

      """
  })
}

test "no server that's safe to retire is listed for a block that the report calls missing" (
  layout: Layout,
  flags: [Bool; 2],
) {
  set_time_limit(120s)
  with_layout(layout, () => {
    run = restripe(if flags[0] { "--dry-run" } else if flags[1] { "--verify" } else { "" })
    for block in square_blocks.filter(it => run.stdout.contains("\n  {it} (")) {
      for server in listed(block).words() {
        expect not run.stdout.contains("draining {server}: safe to retire")
      }
    }
  })
}

// Finding out which blocks the servers still have.
import server/scenarios { CommandResult, PeerResponse, Peers, set_peer }
import ../main {
  add_copy, is_whole, manifest_text, picture_of, replace_in_manifest, restripe, timed_repair, whole,
  with_archive,
}
import ../world { Racks }

with scenarios, Peers = Racks {}

test "a whole archive is reported as protected" {
  with_archive("a1 b1 c1", [("m87", whole)], () => {
    expect restripe() == CommandResult {
      stdout: "m87: fully protected\n1 fully protected, 0 merely readable, 0 beyond repair\n",
    }
  })
}

test "the survey finds blocks that are gone, unreachable or on a failed server" {
  with_archive("a1 b1 c1 d1 e1=failed", [("m87", "A1 d1 c1 / e1 c1 a1 / c1 a1")], () => {
    (fault, warning) = each(
      (PeerResponse.down, "restripe: giving up on d1: "),
      (PeerResponse.stall, "restripe: giving up on d1: "),
      (PeerResponse.status(500), "restripe: d1 answered with status 500"),
    )
    set_peer("d1", fault)
    run = restripe("--dry-run")
    expect run.stderr.lines().size == 1 and run.stderr.starts_with(warning)
    expect run == CommandResult {
      exit_code: 1,
      stderr: run.stderr,
      stdout: """
        m87: merely readable
          r0c1 (unreachable on d1) can be rebuilt from column 1
          r1c0 (gone on e1) can be rebuilt from row 1
          r0c0 (gone on a1) can be rebuilt from row 0 after r0c1
        0 fully protected, 1 merely readable, 0 beyond repair

        """,
    }
  })
}

test "--verify finds damage that the survey otherwise can't see" {
  with_archive("a1 b1 c1", [("m87", "a1! b1 c1! / b1 c1 a1 / c1! a1")], () => {
    expect restripe().exit_code == 0
    run = restripe("--verify")
    expect run.exit_code == 3 and run.stdout.contains("r0c0 (damaged on a1) can't be rebuilt")
  })
}

test "a block that was cut short is found without --verify, and replaced" {
  with_archive("a1 b1 c1", [("m87", whole)], () => {
    Peers.held[("b1", "m87.r0c1")].truncate(7)
    expect restripe("--dry-run").stdout.contains("r0c1 (damaged on b1) can be rebuilt")
    expect restripe().exit_code == 0 and is_whole("m87")
  })
}

test "the exit code is that of the worst observation, wherever it comes" {
  (picture, code) = each(("A1 b1 / c1", 1), ("A1 B1 / C1", 3))
  name = each("a", "m", "z")
  with_archive("a1 b1 c1", [("b", whole), (name, picture), ("y", whole)], () => {
    expect Int(restripe("--dry-run").exit_code) == code
  })
}

test "a copy that's gone is struck off if the block is sound elsewhere, with no repair" {
  with_archive("a1 b1 c1 d1", [("m87", "a1 b1 / c1")], () => {
    add_copy("r0c0", "D1")
    expect restripe().exit_code == 0 and Peers.uploads == []
    expect not manifest_text().contains(`"d1"`) and is_whole("m87")
  })
}

test "a block that's listed on no server is missing, and is rebuilt" {
  with_archive("a1 b1 c1", [("m87", "A1 b1 / c1")], () => {
    replace_in_manifest(`{"server":"a1"}`, "")
    expect restripe("--dry-run").stdout.contains("r0c0 (on no server) can be rebuilt")
    expect restripe().exit_code == 0 and is_whole("m87")
  })
}

test "the servers are surveyed at once" {
  servers = "abcdefghijklmnopqrst".char_list().map(rack => "{rack}1")
  pictures = List.filled_by(40, number => {
    on = List.filled_by(8, cell => servers[(8 * number + cell) % 20])
    ("m{number}", picture_of(on, columns: 2))
  })

  with_archive(servers.join(" "), pictures.map(pair => (pair.0[..], pair.1[..])), () => {
    for server in servers { set_peer(server, :slow(200ms)) }

    // Each has 16 blocks, and is asked about four at a time.
    expect 800ms <= timed_repair() < 1.6s
  })
}

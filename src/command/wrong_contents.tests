// Blocks, parities and uploads that have the wrong bytes.
import codec
import sha256
import server/scenarios { CommandResult, Peers }
import ../main { is_whole, manifest_text, replace_in_manifest, restripe, with_archive }
import ../world { Racks }

with scenarios, Peers = Racks {}

// Replaces a block and its recorded checksum, as if it had been archived wrongly.
fn miswrite(server: Str, name: Str) {
  right = codec.hex(sha256.sha256(Peers.originals[name].bytes))
  replace_in_manifest(right, codec.hex(sha256.sha256("mistaken")))
  if Peers.held.has((server, name)) { Peers.held[(server, name)] = copy "mistaken".bytes }
}

test "a damaged block is never used, and is repaired too" {
  with_archive("a1 b1 c1", [("m87", "A1 b1! c1 / b1 c1 a1 / c1 a1")], () => {
    expect restripe().stdout.starts_with("m87: fully protected, 2 blocks rebuilt\n")
    expect is_whole("m87")
  })
}

test "a block whose row and column both fail is tried again once they've been repaired" {
  with_archive("a1 b1 c1", [("m87", "A1 b1! c1 / b1! c1 a1 / c1 a1")], () => {
    expect restripe("--slots {each(1, 4)}").stdout.starts_with("m87: fully protected, 3 blocks")
    expect is_whole("m87")
  })
}

test "a row whose parity was wrong from the start gives way to the column" {
  with_archive("a1 b1 c1", [("m87", "A1 b1 c1 / b1 c1 a1 / c1 a1")], () => {
    miswrite("c1", "m87.r0c2")
    run = restripe()
    expect run.exit_code == 1 and Peers.uploads == ["m87.r0c0 a1"]
    expect run.stdout.contains("row 0 doesn't XOR to its recorded checksums")
  })
}

test "a wrong parity is reported by every later run, until an operator clears it" {
  with_archive("a1 b1 c1", [("m87", "A1 b1 c1 / b1 c1 a1 / c1 a1")], () => {
    miswrite("c1", "m87.r0c2")
    expect restripe().exit_code == 1
    for flags in ["", "--dry-run", "--verify"] {
      expect restripe(flags) == CommandResult {
        exit_code: 1,
        stdout: """
          m87: merely readable
            row 0 doesn't XOR to its recorded checksums
          0 fully protected, 1 merely readable, 0 beyond repair

          """,
      }
    }

    expect manifest_text().words().list().join(" ").contains(`"wrong_stripes": [ "row 0" ]`)
    replace_in_manifest(`"row 0"`, "")
    expect restripe().exit_code == 0
  })
}

test "a block that matches its checksum in neither direction is neither stored nor used" {
  with_archive("a1 b1 c1", [("m87", "A1 b1 C1 / b1 c1 a1 / c1 a1")], () => {
    miswrite("a1", "m87.r0c0")
    expect restripe().exit_code == 3 and Peers.uploads == []
  })
}

test "an upload that doesn't read back is made again elsewhere" {
  with_archive("a1 b1 c1 d1", [("m87", "A1 b1 / c1")], () => {
    Peers.garbling.add("a1")
    expect restripe().exit_code == 0 and is_whole("m87")
    expect Peers.uploads == ["m87.r0c0 a1", "m87.r0c0 d1"]
  })
}

// Which blocks are rebuilt, and in what order.
import server/scenarios { CommandResult, Peers }
import ../damage { Damage }
import ../grid { Grid }
import ../main { Soundness, manifest_text, picture_of, restripe, with_archive }
import ../pictures { model_left_over }
import ../world { Racks }

with scenarios, Peers = Racks {}

// Returns the picture of a 2 by 3 grid with these copies, and the damage that they amount to.
fn grid_with(copies: [Soundness; 11]) -> (Text, Damage) {
  cells = List<Size>.filled_by(11, cell => cell)
  words = cells.map(cell => copies[cell].word(["a1", "b1", "c1", "d1"][(cell / 4 + cell % 4) % 4]))
  missing = Set.of(cells.filter(cell => copies[cell] is :gone | :damaged))
  (picture_of(words, columns: 3), Damage { grid: Grid { rows: 2, columns: 3 }, missing })
}

fn name_of(cell: Int) -> Text { "r{cell / 4}c{cell % 4}" }

test "repairs unlock one another, and the next run finds the blocks where they were put" {
  with_archive("a1=failed b1 c1 d1", [("m87", "A1 B1 c1 / b1 c1 A1 / c1 A1")], () => {
    expect restripe().exit_code == 0
    expect Peers.uploads.sorted() == ["m87.r0c0 d1", "m87.r0c1 b1", "m87.r1c2 d1", "m87.r2c1 d1"]
    expect not manifest_text().contains(`"server": "a1"`)

    run = restripe("--verify")
    expect run.exit_code == 0 and run.stderr == "" and Peers.uploads.size == 4
  })
}

test "the most endangered observation is repaired first" {
  observations = [
    ("a-lost", "A1 b1 C1 / b1 C1 a1 / C1 a1"),
    ("b-scratched", "A1 b1 c1 / b1 C1 a1 / c1 a1"),
    ("c-weak", "A1 b1 C1 / b1 c1 a1 / c1 a1"),
  ]
  with_archive("a1 b1 c1", observations, () => {
    run = restripe("--slots 1")
    expect run.stderr == """
      stored c-weak.r0c0 on a1
      stored b-scratched.r0c0 on a1
      stored b-scratched.r1c1 on c1
      stored c-weak.r0c2 on c1
      stored a-lost.r1c1 on c1

      """
    expect run.exit_code == 3
    expect run.stdout.ends_with("2 fully protected, 0 merely readable, 1 beyond repair\n")
  })
}

test "a block with no rack is left out, and still unlocks another" {
  with_archive("a1=failed b1 b2 c1", [("m87", "A1 B1 / c1")], () => {
    expect restripe() == CommandResult {
      exit_code: 1,
      stdout: """
        m87: merely readable, 1 block rebuilt
          r0c0 (gone on a1) can be rebuilt from row 0, but no server on a free rack can take it
        0 fully protected, 1 merely readable, 0 beyond repair

        """,
      stderr: "stored m87.r0c1 on b1\n",
    }
  })
}

test "a dry run changes nothing" {
  with_archive("a1 b1 c1", [("m87", "A1 b1! c1 / b1 c1 a1 / c1 a1")], () => {
    before = manifest_text()
    expect restripe("--dry-run --verify").exit_code == 1
    expect Peers.uploads == [] and manifest_text() == before
  })
}

test "just the blocks that a slow model can rebuild are rebuilt" (
  copies: [Soundness; 11],
  slots: u8,
) {
  (picture, damage) = grid_with(copies)
  lost = model_left_over(damage)
  expected = damage.missing.keys().filter(cell => not lost.has(cell))
  with_archive("a1 b1 c1 d1", [("m87", picture)], () => {
    expect restripe("--verify --slots {slots % 4 + 1}").exit_code == if lost == [] { 0 } else { 3 }
    expect Peers.uploads.map(upload => copy upload[4..8]).sorted()
      == expected.map(cell => name_of(cell))
  })
}

test "damage that's only found on the way keeps no block from being rebuilt" (
  copies: [Soundness; 11],
  slots: u8,
) {
  (picture, damage) = grid_with(copies)
  lost = model_left_over(damage)
  with_archive("a1 b1 c1 d1", [("m87", picture)], () => {
    run = restripe("--slots {slots % 4 + 1}")
    for cell, held in copies {
      if held != :gone { continue }
      is_rebuilt = Peers.uploads.any(upload => upload[4..8] == name_of(cell))
      expect is_rebuilt == not lost.has(cell)
      if not is_rebuilt { expect run.exit_code == 3 }
    }
  })
}

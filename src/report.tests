import ./copies { BlockCopy, Copies, Status }
import ./damage { Damage }
import ./grid { Stripe }
import ./observation { Block }
import ./pictures { model_left_over }
import ./samples { laid_out, place, sample_fleet }

fn plain_scope() -> Scope { Scope(sample_fleet()) }

test "the report puts the worst first, and explains each" {
  observations = [
    laid_out("a1 b1 c1 / b1 c1 a1 / c1 a1", name: "whole"),
    laid_out("a1 b1 c1 / b2 c1 a1 / a2 d1", name: "crowded"),
    laid_out("a1 b1 c1 / b1 C1 a1 / c1 a1", name: "scratched"),
    laid_out("A1 b1 C1 / b1 c1 a1 / c1 a1", name: "weak"),
    laid_out("A1 b1 C1 / b1 C1 a1 / C1 a1", name: "lost"),
  ]
  expect format(observations, plain_scope()) == """
    lost: beyond repair
      r1c1 (gone on c1) can be rebuilt from row 1
      r0c0 (gone on a1) can't be rebuilt
      r0c2 (gone on c1) can't be rebuilt
      r2c0 (gone on c1) can't be rebuilt
    weak: merely readable
      r0c0 (gone on a1) can be rebuilt from column 0
      r0c2 (gone on c1) can be rebuilt from row 0 after r0c0
    scratched: merely readable
      r1c1 (gone on c1) can be rebuilt from row 1
    crowded: merely readable
      r0c0 and r2c0 share rack a
    whole: fully protected
    1 fully protected, 3 merely readable, 1 beyond repair

    """
}

expect format([], plain_scope()) == "0 fully protected, 0 merely readable, 0 beyond repair\n"

// Whether a slow model loses data, if it has just the copies with these statuses.
fn model_loses(found: [List<Status>], usable: [Status], grid: Grid, wrong: Set<Stripe>) -> Bool {
  missing = List<Cell>
    .filled_by(found.size, cell => cell)
    .filter(cell => not found[cell].any(status => usable.has(status)))
  left = model_left_over(Damage { grid, missing: Set.of(missing), bad_stripes: wrong })
  left.any(cell => cell / 3 < 2 and cell % 3 < 2)
}

type Finding = Status where it != :unchecked

test "an entry ends with hope exactly if the copies that failed to come would save it" (
  firsts: [Finding; 8],
  seconds: [Finding?; 8],
  is_wrong: [Bool; 2],
) {
  grid = Grid { rows: 2, columns: 2 }
  var wrong = Set<Stripe>()
  if is_wrong[0] { wrong.add(:row(0)) }
  if is_wrong[1] { wrong.add(:column(1)) }

  var blocks = List<Block>(), found = List<List<Status>>()
  for cell, first in firsts {
    var all: List<BlockCopy> = [BlockCopy { place: place("a1"), status: first }]
    if seconds[cell] is some(status) { all.push(BlockCopy { place: place("b1"), status }) }
    found.push(all.map(held => held.status))
    blocks.push(Block { checksum: [0; 32], copies: Copies(all) })
  }

  has_hope = model_loses(found, [:sound], grid, wrong)
    and not model_loses(found, [:sound, :unreachable, :unreadable], grid, wrong)
  text = format([Observation("m87", grid, 1, blocks, bad_stripes: wrong)], plain_scope())
  hope = "  may be recovered if its unreachable or unreadable copies come back"
  expect text.count("may be recovered") == if has_hope { 1 } else { 0 }
  expect (text.lines().reversed()[1] == hope) == has_hope
}

import ./samples { laid_out, sample_fleet }

test "the report puts the worst first, and explains each" {
  observations = [
    laid_out("a1 b1 c1 / b1 c1 a1 / c1 a1", name: "whole"),
    laid_out("a1 b1 c1 / b2 c1 a1 / a2 d1", name: "crowded"),
    laid_out("a1 b1 c1 / b1 C1 a1 / c1 a1", name: "scratched"),
    laid_out("A1 b1 C1 / b1 c1 a1 / c1 a1", name: "weak"),
    laid_out("A1 b1 C1 / b1 C1 a1 / C1 a1", name: "lost"),
  ]
  expect format(observations, sample_fleet()) == """
    lost: beyond repair
      r1c1 (gone on c1) can be rebuilt from row 1
      r0c0 (gone on a1) can't be rebuilt
      r0c2 (gone on c1) can't be rebuilt
      r2c0 (gone on c1) can't be rebuilt
    weak: merely readable
      r0c0 (gone on a1) can be rebuilt from column 0
      r0c2 (gone on c1) can be rebuilt from row 0 after r0c0
    scratched: merely readable
      r1c1 (gone on c1) can be rebuilt from row 1
    crowded: merely readable
      r0c0 and r2c0 share rack a
    whole: fully protected
    1 fully protected, 3 merely readable, 1 beyond repair

    """
}

expect format([], sample_fleet()) == "0 fully protected, 0 merely readable, 0 beyond repair\n"

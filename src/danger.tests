import ./pictures { drawn, for_every_small_damage, model_left_over }

fn loses_data(damage: Damage) -> Bool {
  model_left_over(damage).any(cell => damage.grid.is_data(cell))
}

test "the danger is what trying each further loss finds" {
  for_every_small_damage(damage => {
    is_lost = loses_data(damage)
    var critical: Size = 0
    for cell in 0..damage.grid.size() {
      worse = Damage { ..damage, missing: damage.missing.union(Set.of([cell])) }
      if not is_lost and loses_data(worse) { critical += 1 }
    }

    expect assess(damage) == Danger { is_lost, critical, missing: damage.missing.size }
  })
}

test "being close to a loss counts for more than having many blocks missing" {
  most_endangered_first = [
    "xxxx .... .... ...",  // Losing any column's parity would destroy data.
    "x..x .... .... ...",  // Losing the first column's parity would.
    "x... .x.. ..x. ...",  // Any one more loss can be repaired.
    "x... .... .... ...",
    ".... .... .... ...",
    "xx.. xx.. .... ...",  // It's too late for this one.
  ].map(picture => assess(drawn(picture)))

  for i, a in most_endangered_first {
    for j, b in most_endangered_first { expect a.outranks(b) == (i < j) }
  }
}

test "a cluster of losses is repaired before a lone one" {
  expect weakest(drawn("x... .xx. .x.. ..."), [0, 6, 9]) == 6
  expect weakest(drawn("x... .... .... ..."), []) is none
}

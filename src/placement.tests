import random
import ./samples { laid_out, place, sample_fleet }

const now = Moment.epoch()
const no_load = List.filled(16, 0)

fn places(names: Str) -> List<Place> { names.words().map(name => place(name)) }

test "a block goes to its own server, or else its own rack, or else the emptiest free one" {
  m87 = laid_out("A1 b1 c1 / b1 d1 a1 / c1 a1")
  expect propose(m87, 0, places("d1 a2 a1"), no_load) == place("a1")
  expect propose(m87, 0, places("d1 a2"), no_load) == place("a2")
  expect propose(m87, 0, places("b2 c2"), no_load) is none

  var load = no_load
  load[place("d1").server] = 5
  expect propose(m87, 0, places("b2 d1 e1"), load) == place("e1")
}

test "a rack is taken by a neighbor that's missing from it, or is on its way there" {
  var m87 = laid_out("A1 B1 c1 / d1 e1 a1 / c1 a1")
  expect not m87.reserve(0, place("b2"), now)
  expect m87.reserve(1, place("f1"), now)
  expect not m87.reserve(0, place("f2"), now)
  expect not has_room(m87, 0, places("b2 f2"))
}

test "a server is tried once for each block" {
  var m87 = laid_out("A1 b1 / c1")
  expect m87.reserve(0, place("d1"), now)
  expect propose(m87, 0, places("d1 d2"), no_load) == place("d2")
}

test "a block leaves a spare rack to a neighbor that has no other" {
  m87 = laid_out("A1 B1 c1 / d1 f1 a1 / c1 d1")
  expect propose(m87, 0, places("e1 f2"), no_load) == place("f2")
}

test "two spare racks can replace two lost ones, in whatever order the blocks come" (seed: u64) {
  var m87 = laid_out("A1 B1 c1 d1 / d1 A1 B1 c1 / c1 d1 A1 B1 / e1 c1 d1")
  expect m87.damage().beyond_repair().is_empty()
  var cells = m87.damage().missing.keys(), load = no_load, rng = random.new(seed)
  rng.shuffle(edit cells)
  for cell in cells {
    chosen = propose(m87, cell, places("c2 g1 h1"), load) else panic("a block has no rack")
    expect m87.reserve(cell, chosen, now)
    load[chosen.server] += 1
  }
}

test "a server that couldn't give the block is its last choice" {
  var m87 = laid_out("a1 b1 / c1")
  m87.note(
    0,
    m87.blocks[0].copies.all[0].id(),
    each(:unreadable, :unreachable),
    sample_fleet(),
    now,
  )
  expect propose(m87, 0, places("a1 d1"), no_load) == place("d1")
  expect propose(m87, 0, places("a1"), no_load) == place("a1")
}

test "if every rack is wanted, a block takes the one that leaves the fewest without" {
  // Only rack e suits r0c1 and r1c0, and only rack f suits r2c0.
  m87 = laid_out("A1 B1 c1 / D1 f1 g1 / H1 d1 e1 / g1 c1")
  expect propose(m87, 0, places("e1 f1"), no_load) == place("f1")
}

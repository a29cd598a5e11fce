// Proposes a server for a block that's rebuilt or moved. `Observation.reserve` decides whether it's
// allowed.
import ./copies { Copies }
import ./fleet { Place }
import ./grid { Cell }
import ./observation { Observation }

// What keeps a block off a server: the racks of its neighbors, and what's known of its own copies.
pub data Limits { taken_racks: Set<Size>, copies: read Copies }

pub fn Limits.allow(self, place: Place) -> Bool {
  not @taken_racks.has(place.rack) and @copies.can_be_sent_to(place)
}

fn limits_of(observation: Observation, cell: Cell) -> Limits {
  Limits { taken_racks: observation.taken_racks(cell), copies: observation.blocks[cell].copies }
}

// The `open` servers that can be sent this block.
fn choices(observation: Observation, cell: Cell, open: [Place]) -> List<Place> {
  claim every place: Place {
    result.has(place) == (open.has(place) and observation.suits(cell, place))
  }

  limits = limits_of(observation, cell)
  open.filter(place => limits.allow(place))
}

pub fn has_room(observation: Observation, cell: Cell, open: [Place]) -> Bool {
  claim result == any place in open { observation.suits(cell, place) }

  // This is asked of every missing block whenever a server is lost, so it stops at the first.
  limits = limits_of(observation, cell)
  open.any(place => limits.allow(place))
}

// Lower is better. Going back to its own server or rack leaves the spare racks for other blocks.
fn preference(observation: Observation, cell: Cell, place: Place) -> Int {
  copies = observation.blocks[cell].copies
  match copies.all.first_where(held => held.place == place) {
    some(held) => if held.status.may_come_back() { 3 } else { 0 }
    none => if copies.may_be_on(place.rack) { 1 } else { 2 }
  }
}

// `load` has how many blocks each server holds. `movers` are blocks that need a rack as much as
// this one, though they aren't missing.
pub fn propose(
  observation: Observation,
  cell: Cell,
  open: [Place],
  load: [Int],
  movers: [Cell] = [],
) -> Place? {
  claim if result is some(place) {
    open.has(place) and observation.suits(cell, place)
  } else {
    every place in open { not observation.suits(cell, place) }
  }

  ranked = choices(observation, cell, open)
    .sorted_by(place => (preference(observation, cell, place), load[place.server]))

  // The other blocks that will need a rack, and the racks that each could have.
  var rivals = Map<Cell, Set<Size>>()
  for rival in observation.known_damage().plan().map(step => step.cell) + movers {
    if rival == cell or observation.blocks[rival].copies.is_uploading() { continue }
    racks = Set.of(choices(observation, rival, open).map(place => place.rack))
    if not racks.is_empty() { rivals[rival] = racks }
  }

  var crowded_out = Map<Size, Int>()
  for place in ranked {
    if crowded_out.has(place.rack) { continue }
    crowded_out[place.rack] = count_crowded_out(observation, cell, place.rack, copy rivals)
    if crowded_out[place.rack] == 0 { return place }
  }

  ranked.min_by(place => crowded_out[place.rack])
}

// Estimates how many rivals would have no rack if `cell` took `rack`, by giving each its first
// choice, beginning with those that have the fewest.
fn count_crowded_out(
  observation: Observation,
  cell: Cell,
  rack: Size,
  take rivals: Map<Cell, Set<Size>>,
) -> Int {
  var taker = cell, taken = rack, count = 0
  loop {
    for neighbor in observation.grid.neighbors(taker) {
      if edit rivals.get(neighbor) is some(racks) { racks.swap_remove(taken) }
    }

    count += rivals.count((_, racks) => racks.is_empty())
    rivals.retain((_, racks) => not racks.is_empty())
    taker = rivals.keys().min_by(rival => rivals[rival].size) else return count
    taken = rivals[taker].keys()[0]
    rivals.swap_remove(taker)
  }
}

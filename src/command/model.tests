// A slow model of m87, for a grid of 2 by 2. It has only the saved manifest and what the servers
// hold.
import server/scenarios { Peers }
import ../damage { Damage }
import ../grid { Grid }
import ../main { listed, manifest_text, square_blocks }
import ../pictures { model_left_over }
import ../world { Racks }

with scenarios, Peers = Racks {}

fn are_neighbors(a: Str, b: Str) -> Bool { a != b and (a[1] == b[1] or a[3] == b[3]) }

// By block, the listed servers that hold it intact.
pub fn intact_copies() -> Map<Text, List<Text>> {
  manifest = manifest_text()
  Map.of(square_blocks, block => {
    name = "m87.{block}"
    servers = Peers.listed(name, manifest)
    (block, servers.filter(server => Peers.held.get((server, name)) == Peers.originals[name].bytes))
  })
}

// Each is two blocks, with their servers.
pub fn shared_racks(copies: Map<Text, List<Text>>) -> List<[(Text, Text); 2]> {
  all = copies.keys().flat_map(block => copies[block].map(server => (block, server)))
  all.flat_map(
    a => all
      .filter(b => a.0 < b.0 and are_neighbors(a.0, b.0) and a.1[0] == b.1[0])
      .map(b => [a, b])
  )
}

// 0 is beyond repair, 1 is merely readable and 2 is fully protected.
pub fn model_verdict() -> Int {
  copies = intact_copies()
  missing =
    List<Size>.filled_by(8, cell => cell).filter(cell => copies[square_blocks[cell]].is_empty())
  damage = Damage { grid: Grid { rows: 2, columns: 2 }, missing: Set.of(missing) }
  if model_left_over(damage).any(cell => cell / 3 < 2 and cell % 3 < 2) { return 0 }
  if damage.missing.is_empty() and shared_racks(copies).is_empty() { 2 } else { 1 }
}

pub fn has_free_rack(block: Str, active: [Text]) -> Bool {
  taken = square_blocks.filter(other => are_neighbors(block, other)).map(other => listed(other))
  active.any(
    server => not taken.any(servers => servers.words().any(other => other[0] == server[0]))
  )
}

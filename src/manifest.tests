import time
import ./fleet { Place }
import ./samples { laid_out, place, sample_fleet }

const now = Moment.epoch()
const doubted_at = time.parse("2027-01-08T00:00:00Z") else panic("it is a time")
const digest = "ab".repeat(32)

const template = `
  {"block_size":4,"blocks":[
    [{"sha256":"SUM","copies":[{"server":"a1"}]},{"sha256":"SUM","copies":[]}],
    [{"sha256":"SUM","copies":[
      {"server":"b1"},{"server":"c2","doubted_since":"2027-01-08T00:00:00.000Z"}
    ]}]
  ],"unanswered_calls":[
    {"method":"put","block":"r1c0","server":"b1","until":"2027-01-08T01:00:00.000Z"}
  ],"target":{"dec":12.391123}}
  `

const smallest = template.replace("SUM", digest)

fn problem(source: [u8], name: Str = "m87") -> Text {
  _ = parse(name, source, sample_fleet(), now) catch e { return e.reason }
  "none"
}

test "a manifest is read, and saved with nothing lost" {
  m87 = parse("m87", smallest, sample_fleet(), now)
  expect m87.grid == Grid { rows: 1, columns: 1 }
  expect m87.record(2).name == "m87.r1c0" and m87.record(2).checksum == [0xab; 32]
  expect m87.blocks[2].copies.all.map(held => held.place) == [place("b1"), place("c2")]
  expect format(m87, sample_fleet()).words().list().join("") == smallest.words().list().join("")
}

type Side = Size where 1 <= it <= 4

test "a reservation reads back from the saved text" (
  rows: Side,
  columns: Side,
  picks: List<(u8, u8)>,
) {
  (grid, servers) = (Grid { rows, columns }, sample_fleet())
  places = servers.all_places()
  blocks =
    List.filled_by(grid.size(), cell => Block { checksum: [u8(cell); 32], copies: Copies([]) })
  var m87 = Observation("m87", grid, 4, blocks)
  for at, (cell, server) in picks {
    _ = m87.reserve(Int(cell) % grid.size(), places[Int(server) % places.size], Moment.from_ms(at))
  }

  saved = parse("m87", format(m87, servers), servers, now)
  expect saved.grid == grid and saved.block_size == 4
  for cell, block in m87.blocks {
    expect saved.blocks[cell].checksum == block.checksum
    expect saved.blocks[cell].copies.listing() == block.copies.listing()
    expect saved.blocks[cell].copies.calls == block.copies.calls
  }
}

// The servers that an upload of r1c0 may still reach, this long after its copy on c2 was doubted.
fn awaited(source: Str, age: Duration) -> List<Place> {
  m87 = parse("m87", source, sample_fleet(), doubted_at + age)
  m87.blocks[2].copies.calls.map(call => call.place)
}

test "a call is heeded until its time is up, if its server is still in the list" {
  expect awaited(smallest, 59m) == [place("b1")] and awaited(smallest, 1h) == []
  expect awaited(smallest.replace(`"b1","until"`, `"z9","until"`), 0s) == []
}

test "any doubt in an older build's manifest may be for an upload" {
  older = smallest.replace("unanswered_calls", "notes")
  expect awaited(older, 59m) == [place("c2")] and awaited(older, 1h) == []
}

test "a doubt that's for a read isn't taken for an upload by the next run" {
  var m87 = laid_out("a1 b1 / c1")
  m87.note(2, m87.blocks[2].copies.all[0].id(), :damaged, sample_fleet(), doubted_at)
  expect awaited(format(m87, sample_fleet()), 0s) == []
}

test "any stripes that were found to be wrong read back from the saved text" (
  rows: Side,
  columns: Side,
  picks: List<(Bool, u8)>,
) {
  (grid, servers) = (Grid { rows, columns }, sample_fleet())
  blocks = List.filled(grid.size(), Block { checksum: [0; 32], copies: Copies([]) })
  var m87 = Observation("m87", grid, 4, blocks)
  for (is_row, at) in picks {
    m87.distrust(if is_row { :row(Int(at) % rows) } else { :column(Int(at) % columns) })
  }

  text = format(m87, servers)
  expect parse("m87", text, servers, now).bad_stripes.keys() == m87.bad_stripes.keys()
  expect text.contains("wrong_stripes") == not picks.is_empty()
}

test "each mistake is named" {
  expect problem(smallest, name: "J0437-4715") == "none"
  expect problem(smallest, name: "a b").starts_with("a name may only have")
  expect problem(smallest.replace("b1", "z9")) == `r1c0: "z9" isn't in the list of servers`
  expect problem(smallest.replace("b1", "c2")) == `r1c0: "c2" is listed twice`
  expect problem(smallest.replace(digest, "abc")) == "r0c0: sha256 must be 64 hex digits"
  expect problem(smallest.replace(":4,", ":0,")).contains("must be at least 1")
  expect problem(smallest.replace("doubted_since", "doubted")).contains("isn't known")
}

fn with_wrong_stripes(names: Str) -> Text {
  smallest.replace(`"target"`, `"wrong_stripes":[NAMES],"target"`.replace("NAMES", names))
}

test "only the grid's own stripes can be recorded as wrong" {
  expect problem(with_wrong_stripes(`"column 0","row 0","row 0"`)) == "none"
  name = json.quote(each("row 1", "column 1", "row -1", "row 00", "Row 0", "row", ""))
  expect problem(with_wrong_stripes(name)) == "wrong_stripes: the grid has no {name}"
}

test "a grid of the wrong shape is refused" {
  rows = each("", "[]", "[],[]", "[B],[]", "[B,B]", "[B,B],[B,B]", "[B,B],[B,B,B],[B]")
  block = `{"sha256":"SUM","copies":[]}`.replace("SUM", digest)
  source = `{"block_size":4,"blocks":[ROWS]}`.replace("ROWS", rows.replace("B", block))
  expect problem(source).starts_with("blocks must be rows of one length")
}

test "a damaged manifest causes no panic" (position: u16, new_byte: u8?) {
  var source = copy smallest.bytes
  at = Int(position) % source.size
  if new_byte is some(byte) { source[at] = byte } else { source.truncate(at) }
  _ = problem(source)
}

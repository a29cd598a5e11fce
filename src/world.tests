// Fake storage servers for the tests of the whole command. They're written from the spec, and use
// none of the program's code.
import codec
import json
import sha256
import server/scenarios { FakeResponse, PeerRequest, Peers, peer_address }

pub data Original { observation: Text, row: Int, column: Int, bytes: List<u8> }

// A server's rack is the first letter of its name.
pub shared type Racks {
  pub originals: Map<Text, Original> = Map(),
  // By server and block.
  pub held: Map<(Text, Text), List<u8>> = Map(),
  // Each is a block and its server, as in "m87.r0c0 a1".
  pub uploads: List<Text> = [],
  pub removals: List<Text> = [],
  pub reads: List<Text> = [],
  // The servers and blocks that have been sent out intact.
  pub served: Set<(Text, Text)> = Set(),
  // The survey gets no answer about these blocks.
  pub hung: Set<Text> = Set(),
  // What a HEAD for one of those gets.
  pub failed_look: FakeResponse = FakeResponse { delay_ms: 3_600_000 },
  // If it's set, each of those is served once it has been asked about this many times.
  pub recovers_after: Int? = none,
  pub looks: Map<Text, Int> = Map(),
  // These can be listed, but not read until they've been uploaded again.
  pub on_bad_sectors: Set<Text> = Set(),
  // What a read of one of those gets.
  pub failed_read: FakeResponse = FakeResponse { status: 500 },
  // These servers refuse every upload.
  pub full: Set<Text> = Set(),
  // These servers refuse just these blocks.
  pub refused: Set<(Text, Text)> = Set(),
  // These accept an upload, and store something else.
  pub garbling: Set<Text> = Set(),
  pub read_delays: Map<Text, Duration> = Map(),
  // By method, what the next calls get in place of being carried out.
  pub next_answers: Map<Text, List<FakeResponse>> = Map(),
}

pub Racks is Peers {
  fn respond(edit self, request: PeerRequest) -> FakeResponse {
    [method, name] = request.route else panic("a block's path has one part")
    if edit @next_answers.get(method) is some(answers) and not answers.is_empty() {
      return answers.remove(0)
    }

    if method == "PUT" {
      return @put(request.peer, name, request.binary_body else copy request.body.bytes)
    }

    if method == "DELETE" { return @delete(request.peer, name) }

    if @hung.has(name) and method == "HEAD" {
      @looks.increment(name)
      if @looks[name] == @recovers_after { @hung.swap_remove(name) }
      return @failed_look
    }

    bytes = @held.get((request.peer, name)) else return FakeResponse { status: 404 }
    expect method is "GET" | "HEAD"
    if method == "HEAD" { return FakeResponse { binary_body: bytes } }

    @reads.push(name)
    if @on_bad_sectors.has(name) { return @failed_read }
    if bytes == @originals[name].bytes { @served.add((request.peer, name)) }
    FakeResponse { binary_body: bytes, delay_ms: (@read_delays.get(name) else 0s).ms() }
  }
}

// Every upload in every test is held to the rules about checksums and racks.
fn Racks.put(edit self, server: Str, name: Str, bytes: [u8]) -> FakeResponse {
  block = @originals[name]
  expect bytes == block.bytes
  for (holder, other_name), _ in @held {
    other = @originals[other_name]
    if holder[0] == server[0] and other_name != name and other.observation == block.observation {
      expect other.row != block.row and other.column != block.column
    }
  }

  if @full.has(server) or @refused.has((server, name)) { return FakeResponse { status: 507 } }
  @held[(server, name)] = copy if @garbling.has(server) { "rubbish!".bytes } else { bytes }
  @on_bad_sectors.swap_remove(name)
  @uploads.push("{name} {server}")
  FakeResponse { status: 201 }
}

// Every DELETE in every test has to leave an intact copy that has been read.
pub fn Racks.delete(edit self, server: Str, name: Str) -> FakeResponse {
  if @held.swap_remove((server, name)) is none { return FakeResponse { status: 404 } }
  expect @served.any(key => key.1 == name and @held.get(key) == @originals[name].bytes)

  @removals.push("{name} {server}")
  FakeResponse { status: 204 }
}

fn contents(observation: Str, row: Int, column: Int) -> List<u8> {
  copy sha256.sha256("{observation} {row} {column}")[..8]
}

fn xor(blocks: [List<u8>]) -> List<u8> {
  var sum = List.filled(8, u8(0))
  for block in blocks {
    for at, byte in block { sum[at] ^= byte }
  }

  sum
}

// Puts a block where a word of a picture says, and returns the server.
fn Racks.lay(edit self, name: Str, word: Str) -> Text {
  server = word.trim_suffix("!").lower_ascii()
  if word == server { @held[(server, name)] = @originals[name].bytes }
  if word.ends_with("!") { @held[(server, name)] = copy "rubbish!".bytes }
  server
}

// Stores an observation and returns its manifest. In "a1 B1 / c1!", the words are the servers of
// the blocks, row by row. A block in capitals is gone, and one with a ! is damaged.
pub fn Racks.add(edit self, observation: Str, picture: Str) -> Text {
  rows = picture.split('/').map(row => row.words().list())
  (height, width) = (rows.size - 1, rows[0].size - 1)
  var listed_rows = List<Text>()
  for row, words in rows {
    var entries = List<Text>()
    for column, word in words {
      bytes = if row == height {
        xor(List.filled_by(height, at => contents(observation, at, column)))
      } else if column == width {
        xor(List.filled_by(width, at => contents(observation, row, at)))
      } else {
        contents(observation, row, column)
      }

      name = "{observation}.r{row}c{column}"
      @originals[name] = Original { observation, row, column, bytes }
      server = @lay(name, word)
      digest = codec.hex(sha256.sha256(bytes))
      entries.push("\{\"sha256\":\"{digest}\",\"copies\":[\{\"server\":\"{server}\"}]}")
    }

    listed_rows.push("[{entries.join(",")}]")
  }

  "\{\"block_size\":8,\"blocks\":[{listed_rows.join(",")}]}"
}

// Returns the manifest with one more copy at the end of this block's list.
pub fn Racks.add_copy(edit self, name: Str, word: Str, manifest: Str) -> Text fails json.Error {
  block = @originals[name]
  width = json.parse(manifest).at("blocks").item(0).items().count()
  var parts = manifest.split_text(`"copies"`).map(part => Text(part))
  edit part = parts[1 + block.row * width + block.column]
  part.insert(part.find(']') else panic("a list ends"), ",\{\"server\":\"{@lay(name, word)}\"}")
  parts.join(`"copies"`)
}

// The servers that this manifest lists for a block.
pub fn Racks.listed(self, name: Str, manifest: Str) -> List<Text> {
  block = @originals[name]
  entry = json.parse(manifest).at("blocks").item(block.row).item(block.column)
  entry.at("copies").items().map(held => Text(held.at("server").text()))
}

// Whether each of an observation's blocks is intact on a server that this manifest lists for it.
pub fn Racks.holds_all_of(self, observation: Str, manifest: Str) -> Bool {
  listed = json.parse(manifest)
  for name, block in @originals {
    if block.observation != observation { continue }
    var is_held = false
    for entry in listed.at("blocks").item(block.row).item(block.column).at("copies").items() {
      if @held.get((entry.at("server").text(), name)) == block.bytes { is_held = true }
    }

    if not is_held { return false }
  }

  true
}

// Returns the list of servers for "a1 b1=failed".
pub fn servers_file(names: Str) -> Text {
  entries = names.words().map(word => {
    (name, state) = word.cut('=')
    json.object()
      .put("name", name)
      .put("rack", name[..1])
      .put("url", peer_address(name))
      .put("state", state else "active")
      .finish()
  })

  "[{entries.join(",")}]"
}

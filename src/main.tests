// The helpers that the tests of the whole command share. Those tests are in command/, with a file
// for each subject. They run the real main against fake servers, on a simulated network, disk and
// clock.
import codec
import sha256
import server/scenarios {
  CommandResult, FakeResponse, HostProcess, Peers, read_file, run_command, start_command,
  write_file,
}
import ./world { Racks, servers_file }

with scenarios, Peers = Racks {}

// ## Archives

pub const whole = "a1 b1 c1 / b1 c1 a1 / c1 a1"

pub const all_failed = "a1=failed b1=failed c1=failed"

// The blocks of a 2 by 2 grid, in reading order.
pub const square_blocks: List<Text> = [
  "r0c0", "r0c1", "r0c2", "r1c0", "r1c1", "r1c2", "r2c0", "r2c1",
]

// What a server has of a block that's listed on it. A generated copy is sound half of the time.
pub type Soundness = sound | also_sound | gone | damaged

// The word for such a copy in a picture.
pub fn Soundness.word(self, server: Str) -> Text {
  match self {
    :sound | :also_sound => server
    :gone => server.upper_ascii()
    :damaged => "{server}!"
  }
}

// Joins each block's word into a picture of a grid with this many columns of data.
pub fn picture_of(words: [Text], columns: Int) -> Text {
  words.chunks(columns + 1).map(row => row.join(" ")).join(" / ")
}

// `observations` has names and pictures, as `Racks.add` takes them.
pub fn with_archive(servers: Str, observations: [(Str, Str)], scene: fn()) {
  var files = [("servers.json", servers_file(servers))].map(file => (Text(file.0), file.1))
  for (name, picture) in observations {
    files.push(("catalog/{name}.json", Peers.add(name, picture)))
  }

  scenarios.run(main, autostart: false, files: files.map(file => (file.0[..], file.1.bytes)), scene)
}

// The observations are m0, m1 and so on.
pub fn with_many(servers: Str, count: Int, picture: Str, scene: fn()) {
  names = List.filled_by(count, number => "m{number}")
  with_archive(servers, names.map(name => (name[..], picture)), scene)
}

// r0c0 is on a1, as `word` says, and on d1.
pub fn with_spare(servers: Str, word: Str, scene: fn()) {
  with_archive(servers, [("m87", "{word} b1 / c1")], () => {
    add_copy("r0c0", "d1")
    scene()
  })
}

// Server a1 has a block of `count` observations on a bad disk, and then as many on a good one.
pub fn with_bad_disk(count: Int, others: [(Str, Str)], scene: fn()) {
  names = ["bad", "good"].flat_map(disk => List.filled_by(count, number => "{disk}{number}"))
  with_archive("a1 b1 c1 d1 e1", names.map(name => (name[..], "a1 b1 / c1")) + others, () => {
    for number in 0..count { Peers.hung.add("bad{number}.r0c0") }
    scene()
  })
}

pub fn list_servers(servers: Str) { write_file("servers.json", servers_file(servers)) }

// Silence, a dropped connection, and a proxy's word that it got no answer.
pub const no_answers: List<FakeResponse> = [
  FakeResponse { delay_ms: 3_600_000 },
  FakeResponse { status: 0 },
  FakeResponse { status: 504 },
]

// ## Runs

const operands = "catalog --servers servers.json"

pub fn restripe(flags: Str = "") -> CommandResult { run_command("{operands} {flags}") }

pub fn start_restripe(flags: Str = "") -> HostProcess { start_command("{operands} {flags}") }

pub fn timed_repair(flags: Str = "") -> Duration {
  start = Clock.monotonic()
  expect restripe(flags).exit_code == 0
  Clock.monotonic() - start
}

pub const one_protected = "1 fully protected, 0 merely readable, 0 beyond repair\n"

// The report if vela is "a1 b1 / c1", and those servers have failed.
pub const vela_is_lost = """
  vela: beyond repair
    r0c0 (gone on a1) can't be rebuilt
    r0c1 (gone on b1) can't be rebuilt
    r1c0 (gone on c1) can't be rebuilt
  0 fully protected, 0 merely readable, 1 beyond repair

  """

pub fn has_uploaded(block: Str) -> Bool {
  Peers.uploads.any(upload => upload.starts_with("{block} "))
}

// ## Manifests

pub fn manifest_text(name: Str = "m87") -> Text {
  read_file("catalog/{name}.json") else panic("the manifest is gone")
}

pub fn write_manifest(name: Str, text: Str) { write_file("catalog/{name}.json", text) }

pub fn replace_in_manifest(from: Str, to: Str) {
  write_manifest("m87", manifest_text().replace(from, to))
}

// `value` is JSON.
pub fn add_field(name: Str, field: Str, value: Str) {
  write_manifest(name, "\{\"{field}\":{value},{manifest_text(name)[1..]}")
}

// Gives a block one more copy. `word` is as in the pictures of `Racks.add`.
pub fn add_copy(block: Str, word: Str, name: Str = "m87") {
  write_manifest(name, Peers.add_copy("{name}.{block}", word, manifest_text(name)))
}

const large_block = "x".repeat(256 << 10)

// Makes m87's blocks large. It has to have one block of data, so that all three are the same.
pub fn enlarge() {
  digest = codec.hex(sha256.sha256(Peers.originals["m87.r0c0"].bytes))
  replace_in_manifest(":8,", ":{large_block.size},")
  replace_in_manifest(digest, codec.hex(sha256.sha256(large_block)))
  Peers.originals["m87.r0c0"].bytes = copy large_block.bytes
  for key in Peers.held.keys() { Peers.held[key] = copy large_block.bytes }
}

// The servers that m87's manifest lists for a block, as in "a1 d1".
pub fn listed(block: Str) -> Text { Peers.listed("m87.{block}", manifest_text()).join(" ") }

pub fn is_whole(name: Str) -> Bool { Peers.holds_all_of(name, manifest_text(name)) }

// The helpers that the tests of the whole command share. Those tests are in command/, with a file
// for each subject. They run the real main against fake servers, on a simulated network, disk and
// clock.
import codec
import json
import sha256
import tasks
import server/scenarios {
  Checkpoint, CommandResult, FakeResponse, HostProcess, Peers, checkpoint, read_file, remove_file,
  run_command, set_peer, start_command, write_file,
}
import ./command/layouts { Holding, Role, servers_with }
import ./world { Racks, servers_file }

with scenarios, Peers = Racks {}

// ## Archives

pub const whole = "a1 b1 c1 / b1 c1 a1 / c1 a1"

// The blocks of a 2 by 2 grid, in reading order.
pub const square_blocks: List<Text> = [
  "r0c0", "r0c1", "r0c2", "r1c0", "r1c1", "r1c2", "r2c0", "r2c1",
]

// What a server has of a block that's listed on it. A generated copy is sound half of the time.
pub type Soundness = sound | also_sound | gone | damaged

// The word for such a copy in a picture.
pub fn Soundness.word(self, server: Str) -> Text {
  match self {
    :sound | :also_sound => server
    :gone => server.upper_ascii()
    :damaged => "{server}!"
  }
}

// Joins each block's word into a picture of a grid with this many columns of data.
pub fn picture_of(words: [Text], columns: Int) -> Text {
  words.chunks(columns + 1).map(row => row.join(" ")).join(" / ")
}

// `observations` has names and pictures, as `Racks.add` takes them.
pub fn with_archive(servers: Str, observations: [(Str, Str)], scene: fn()) {
  var files = [("servers.json", servers_file(servers))].map(file => (Text(file.0), file.1))
  for (name, picture) in observations {
    files.push(("catalog/{name}.json", Peers.add(name, picture)))
  }

  scenarios.run(main, autostart: false, files: files.map(file => (file.0[..], file.1.bytes)), scene)
}

// The observations are m0, m1 and so on.
pub fn with_many(servers: Str, count: Int, picture: Str, scene: fn()) {
  names = List.filled_by(count, number => "m{number}")
  with_archive(servers, names.map(name => (name[..], picture)), scene)
}

// r0c0 is on a1, as `word` says, and on d1.
pub fn with_spare(servers: Str, word: Str, scene: fn()) {
  with_archive(servers, [("m87", "{word} b1 / c1")], () => {
    add_copy("r0c0", "d1")
    scene()
  })
}

// Server a1 has a block of `count` observations on a bad disk, and then as many on a good one.
pub fn with_bad_disk(count: Int, others: [(Str, Str)], scene: fn()) {
  names = ["bad", "good"].flat_map(disk => List.filled_by(count, number => "{disk}{number}"))
  with_archive("a1 b1 c1 d1 e1", names.map(name => (name[..], "a1 b1 / c1")) + others, () => {
    for number in 0..count { Peers.hung.add("bad{number}.r0c0") }
    scene()
  })
}

pub fn list_servers(servers: Str) { write_file("servers.json", servers_file(servers)) }

// Silence, a dropped connection, and a proxy's word that it got no answer.
pub const no_answers: List<FakeResponse> = [
  FakeResponse { delay_ms: 3_600_000 },
  FakeResponse { status: 0 },
  FakeResponse { status: 504 },
]

// ## Runs

const operands = "catalog --servers servers.json"

pub fn restripe(flags: Str = "") -> CommandResult { run_command("{operands} {flags}") }

pub fn start_restripe(flags: Str = "") -> HostProcess { start_command("{operands} {flags}") }

pub fn timed_repair(flags: Str = "") -> Duration {
  start = Clock.monotonic()
  expect restripe(flags).exit_code == 0
  Clock.monotonic() - start
}

pub const one_protected = "1 fully protected, 0 merely readable, 0 beyond repair\n"

pub fn has_uploaded(block: Str) -> Bool {
  Peers.uploads.any(upload => upload.starts_with("{block} "))
}

// ## Manifests

pub fn manifest_text(name: Str = "m87") -> Text {
  read_file("catalog/{name}.json") else panic("the manifest is gone")
}

pub fn write_manifest(name: Str, text: Str) { write_file("catalog/{name}.json", text) }

pub fn replace_in_manifest(from: Str, to: Str) {
  write_manifest("m87", manifest_text().replace(from, to))
}

// `value` is JSON.
pub fn add_field(name: Str, field: Str, value: Str) {
  write_manifest(name, "\{\"{field}\":{value},{manifest_text(name)[1..]}")
}

// Gives a block one more copy. `word` is as in the pictures of `Racks.add`.
pub fn add_copy(block: Str, word: Str, name: Str = "m87") {
  write_manifest(name, Peers.add_copy("{name}.{block}", word, manifest_text(name)))
}

const large_block = "x".repeat(256 << 10)

// Makes m87's blocks large. It has to have one block of data, so that all three are the same.
pub fn enlarge() {
  digest = codec.hex(sha256.sha256(Peers.originals["m87.r0c0"].bytes))
  replace_in_manifest(":8,", ":{large_block.size},")
  replace_in_manifest(digest, codec.hex(sha256.sha256(large_block)))
  Peers.originals["m87.r0c0"].bytes = copy large_block.bytes
  for key in Peers.held.keys() { Peers.held[key] = copy large_block.bytes }
}

// The servers that m87's manifest lists for a block, as in "a1 d1".
pub fn listed(block: Str) -> Text { Peers.listed("m87.{block}", manifest_text()).join(" ") }

pub fn is_whole(name: Str) -> Bool { Peers.holds_all_of(name, manifest_text(name)) }

// ## Named observations

const all_failed = "a1=failed b1=failed c1=failed"

const vela_is_lost = """
  vela: beyond repair
    r0c0 (gone on a1) can't be rebuilt
    r0c1 (gone on b1) can't be rebuilt
    r1c0 (gone on c1) can't be rebuilt
  0 fully protected, 0 merely readable, 1 beyond repair

  """

fn with_four_lost(scene: fn()) {
  observations = [
    ("crab", "b1 c1 / a1"),
    ("lyra", "a1 b1 c1 / b1 c1"),
    ("vela", "a1 b1 / c1"),
    ("vela-2", "b1 c1 / a1"),
  ]
  with_archive(all_failed, observations, scene)
}

test "--only covers the observation with exactly that name" {
  with_four_lost(() => {
    expect restripe("--only vela") == CommandResult { exit_code: 3, stdout: vela_is_lost }
  })
}

test "names can be repeated, and come in any order" {
  with_four_lost(() => {
    run = restripe("--dry-run --verify --only vela --only crab --only lyra --only vela")
    expect run.exit_code == 3 and run.stdout == """
      lyra: beyond repair
        r0c0 (gone on a1) can't be rebuilt
        r0c1 (gone on b1) can't be rebuilt
        r0c2 (gone on c1) can't be rebuilt
        r1c0 (gone on b1) can't be rebuilt
        r1c1 (gone on c1) can't be rebuilt
      crab: beyond repair
        r0c0 (gone on b1) can't be rebuilt
        r0c1 (gone on c1) can't be rebuilt
        r1c0 (gone on a1) can't be rebuilt
      vela: beyond repair
        r0c0 (gone on a1) can't be rebuilt
        r0c1 (gone on b1) can't be rebuilt
        r1c0 (gone on c1) can't be rebuilt
      0 fully protected, 0 merely readable, 3 beyond repair

      """
  })
}

test "the most endangered of those named goes first, and ties go by their files' names" {
  scratched = "A1 b1 c1 / b1 c1 a1 / c1 a1"
  observations = [
    ("-north", scratched),
    ("crab", "A1 B1 c1 / B1 c1 a1 / c1 a1"),
    ("vela", scratched),
    ("vela-2", scratched),
    ("weak", "A1 b1 C1 / b1 c1 a1 / c1 a1"),
  ]
  names = each(["-north", "vela", "vela-2", "weak"], ["weak", "vela-2", "vela", "-north"])
  with_archive("a1 b1 c1", observations, () => {
    run = restripe("--slots 1 --only {names.join(" --only ")}")
    expect run.exit_code == 0
    expect Peers.uploads
      == ["weak.r0c0 a1", "-north.r0c0 a1", "vela-2.r0c0 a1", "vela.r0c0 a1", "weak.r0c2 c1"]
  })
}

test "a name with no manifest stops the command before it does anything" {
  name =
    each("orion", "", "vel", "Vela", "vel*", "vela.json", "./vela", "../spare", ".old", "notes")
  with_archive("a1 b1 c1", [("vela", "A1 b1 / c1")], () => {
    before = manifest_text("vela")
    for file in ["spare.json", "catalog/.old.json", "catalog/.json", "catalog/notes"] {
      write_file(file, before)
    }

    since = checkpoint()
    expect restripe("--only vela --only '{name}' {each("", "--dry-run")}") == CommandResult {
      exit_code: 2,
      stderr: "restripe: the catalog has no manifest for \"{name}\"\n",
    }

    expect since.outgoing_calls("").is_empty() and manifest_text("vela") == before
  })
}

test "every name with no manifest is given, once" {
  with_four_lost(() => {
    expect restripe("--only orion --only vela --only m31 --only orion") == CommandResult {
      exit_code: 2,
      stderr: "restripe: the catalog has no manifest for \"m31\", \"orion\"\n",
    }
  })
}

test "a bad manifest is only remarked on if it's named" {
  bad = each("torn", "two words")
  with_archive(all_failed, [("vela", "a1 b1 / c1")], () => {
    write_manifest(bad, "\{}\n")
    expect restripe("--only vela") == CommandResult { exit_code: 3, stdout: vela_is_lost }

    warning = restripe().stderr
    expect warning.starts_with("restripe: skipped {bad}.json: ")
    expect restripe("--only '{bad}' --only vela")
      == CommandResult { exit_code: 4, stdout: vela_is_lost, stderr: warning }
    expect restripe("--only '{bad}'") == CommandResult {
      exit_code: 2,
      stderr: "{warning}restripe: the catalog has no usable manifest\n",
    }
  })
}

test "a server isn't called safe to retire until every observation is named" {
  with_archive("a1=draining b1 c1 d1", [("crab", "a1 b1 / c1"), ("vela", "a1 b1 / c1")], () => {
    write_file("catalog/notes.txt", "not a manifest")
    dry = restripe("--only vela --dry-run")
    expect dry.exit_code == 5 and dry.stdout.contains("\ndraining a1: 1 copy left\n")

    run = restripe("--only vela --only vela")
    expect Peers.held.has(("a1", "crab.r0c0"))
    expect run.exit_code == 0 and run.stdout == """
      vela: fully protected, 1 block moved, 1 copy removed
      draining a1: unknown, since some observations weren't named
      1 fully protected, 0 merely readable, 0 beyond repair

      """

    both = restripe("--only vela --only crab")
    expect both.exit_code == 0 and both.stdout.contains("\ndraining a1: safe to retire\n")
  })
}

test "the exit code covers just those named, whatever a draining server holds of the others" {
  observations = [("crab", "a1 b1 / c1"), ("vela", "b1 c1 / d1")]
  with_archive("a1=draining b1=failed c1=failed d1=failed", observations, () => {
    set_peer("a1", :down, optional: true)
    expect restripe("--timeout 1s --only vela") == CommandResult {
      exit_code: 3,
      stdout: """
        vela: beyond repair
          r0c0 (gone on b1) can't be rebuilt
          r0c1 (gone on c1) can't be rebuilt
          r1c0 (gone on d1) can't be rebuilt
        draining a1: unknown, since some observations weren't named
        0 fully protected, 0 merely readable, 1 beyond repair

        """,
    }
  })
}

test "a bad manifest that isn't named may list a copy on any draining server" {
  with_archive("a1 b1 c1 z1=draining", [("crab", whole), ("vela", whole)], () => {
    write_manifest("torn", "\{}")
    (flags, code, reason) = each(
      ("--only crab --only vela", 0, "some observations weren't named"),
      ("--only torn --only vela", 4, "a manifest was skipped"),
    )
    run = restripe(flags)
    expect run.exit_code == code and run.stdout.contains("\ndraining z1: unknown, since {reason}\n")
  })
}

data Listing { is_named: Bool, blocks: [Holding; 5] }

// Each observation is a grid of 1 by 2, and at least the first is named.
data Selection { roles: [Role; 8], listings: [Listing; 3] }

const selection_names: List<Text> = ["vela", "crab", "vela-2"]

fn Selection.names(self, are_named: Bool) -> List<Text> {
  [0, 1, 2]
    .filter(at => (at == 0 or @listings[at].is_named) == are_named)
    .map(at => selection_names[at])
}

fn Selection.flags(self) -> Text { "--only {@names(are_named: true).join(" --only ")}" }

fn with_selection(selection: Selection, scene: fn()) {
  pictures = selection.listings.map(
    listing => picture_of(listing.blocks.map(held => held.word()), columns: 2)
  )
  observations = [0, 1, 2].map(at => (selection_names[at][..], pictures[at][..]))
  with_archive(servers_with(selection.roles), observations, scene)
}

fn was_asked_about(name: Str, since: Checkpoint) -> Bool {
  since.outgoing_calls("").any(call => call.contains("/{name}.r"))
}

test "a run with --only is a run on a catalog of just those manifests" (
  selection: Selection,
  has_options: [Bool; 3],
) {
  set_time_limit(120s)
  options = ["--dry-run", "--verify", "--rebalance"]
  flags = "--slots 1 {[0, 1, 2].filter(at => has_options[at]).map(at => options[at]).join(" ")}"
  (named, others) = (selection.names(are_named: true), selection.names(are_named: false))
  with_selection(selection, () => {
    // A read that finds damage cancels those beside it, so both runs need the same one to win.
    for name, block in copy Peers.originals {
      Peers.read_delays[name] = 20ms * (1 << (3 * block.row + block.column))
    }

    manifests = Map.of(selection_names, name => (name, manifest_text(name)))
    (held_before, since) = (copy Peers.held, checkpoint())
    run = restripe("{flags} {selection.flags()}")
    held_after = copy Peers.held
    for name in named { expect was_asked_about(name, since) }
    for name in others {
      expect not was_asked_about(name, since) and manifest_text(name) == manifests[name]
    }

    Peers.held = held_before
    for name in named { write_manifest(name, manifests[name]) }
    for name in others { remove_file("catalog/{name}.json") }
    model = restripe(flags)
    safe = if others.is_empty() {
      "safe to retire"
    } else {
      "unknown, since some observations weren't named"
    }

    expect run == CommandResult { ..model, stdout: model.stdout.replace("safe to retire", safe) }
    expect held_after == Peers.held
  })
}

test "whatever fails, the others are left alone, and the next run finishes those named" {
  set_time_limit(120s)
  observations = [("crab", "a1 B1 / c1"), ("m87", "a1 B1 / c1")]
  with_archive("a1=draining b1 c1 d1 e1", observations, () => {
    (before, since) = (manifest_text("crab"), checkpoint())
    run = simulate(() => restripe("--only m87"))
    expect not run.stdout.contains("safe to retire")
    expect restripe("--only m87").stdout.starts_with("m87: fully protected") and is_whole("m87")
    expect not was_asked_about("crab", since) and manifest_text("crab") == before
  })
}

test "two runs can't repair one catalog at once, even if they name different observations" {
  with_archive("a1 b1 c1", [("crab", "A1 b1 / c1"), ("m87", "A1 b1 / c1")], () => {
    Peers.read_delays["m87.r0c1"] = 2s
    (first, second) = tasks.all(
      () => restripe("--only m87"),
      () => {
        _ = tasks.sleep(1s)
        restripe("--only crab")
      },
    )
    expect first.exit_code == 0 and Peers.uploads == ["m87.r0c0 a1"]
    expect second
      == CommandResult { exit_code: 2, stderr: "restripe: another run is repairing this catalog\n" }
  })
}

// ## Bad input

test "a bad manifest is named, and doesn't stop the others" {
  with_archive("a1 b1 c1", [("m87", whole), ("vela", "a1 z1 / b1")], () => {
    run = restripe()
    expect run.exit_code == 4 and run.stdout.starts_with("m87: fully protected\n")
    expect run.stderr == "restripe: skipped vela.json: r0c1: \"z1\" isn't in the list of servers\n"
  })
}

test "a manifest that records a stripe which its grid lacks is a bad one" {
  with_archive("a1 b1 c1", [("lyra", "a1 b1 / c1"), ("vela", "a1 b1 / c1")], () => {
    add_field("lyra", "wrong_stripes", `["row 1"]`)
    expect restripe("--dry-run") == CommandResult {
      exit_code: 4,
      stdout: "vela: fully protected\n1 fully protected, 0 merely readable, 0 beyond repair\n",
      stderr: "restripe: skipped lyra.json: wrong_stripes: the grid has no \"row 1\"\n",
    }
  })
}

test "hidden files, and those that aren't JSON, are ignored" {
  with_archive("a1 b1 c1", [("m87", whole)], () => {
    write_file("catalog/.m87.json", "half a manifest")
    write_file("catalog/notes.txt", "not one at all")
    run = restripe()
    expect run.exit_code == 0 and run.stderr == ""
  })
}

test "a bad list of servers stops the command" {
  (entries, message) = each(
    (`[{"name":"a1","rack":"a"}]`, "server a1 needs an http:// or https:// url"),
    (`[{"name":"a1","rack":"a","url":"a1"}]`, "server a1 needs an http:// or https:// url"),
    (`[{"name":"a1","rack":"a"},{"name":"a1","rack":"b"}]`, "server a1 is listed twice"),
    (`[{"name":"a1","rack":"a","state":"draining"}]`, "server a1 needs an http:// or https:// url"),
    (
      `[{"name":"a1","rack":"a","url":"http://h:1/a1","state":"draining"},`
        + `{"name":"d1","rack":"d","url":"http://h:1/a1/"}]`,
      "servers a1 and d1 have the same url",
    ),
    (`[{"name":"a1"}]`, "rack"),
    (`[]`, "the catalog has no usable manifest"),
  )
  with_archive("a1 b1 c1", [("m87", whole)], () => {
    write_file("servers.json", entries)
    run = restripe()
    expect run.exit_code == 2 and run.stdout == "" and run.stderr.contains(message)
  })
}

test "two servers with one URL are refused" {
  with_archive("a1 b1 c1", [("m87", "a1 b1 / c1")], () => {
    entries = `
      [{"name": "a1", "rack": "a", "state": "failed"},
      {"name": "b1", "rack": "b", "url": "http://localhost:1/blocks"},
      {"name": "c1", "rack": "c", "url": "http://LOCALHOST:1/blocks/", "state": "read_only"}]
      `
    write_file("servers.json", entries)
    expect restripe(each("", "--dry-run"))
      == CommandResult { exit_code: 2, stderr: "restripe: servers b1 and c1 have the same url\n" }
  })
}

// Each list has the spellings of one URL.
const urls: List<List<Text>> = [
  ["http://h:1/blocks", "http://h:1/blocks/", "HTTP://h:1/blocks", "Http://H:1/blocks/"],
  ["http://h:1/Blocks"],
  ["http://h:2/blocks"],
  ["http://i:1/blocks"],
  ["https://h:1/blocks"],
  ["http://h:1", "http://H:1/"],
  ["http://h:1/blocks?disk=a", "http://H:1/blocks/?disk=a"],
  ["http://h:1/blocks?disk=A"],
]

test "a list is refused exactly when two servers that haven't failed are at one URL" {
  set_time_limit(120s)
  (first, second) = (each(urls.flat_map(same => same)), each(urls.flat_map(same => same)))
  (first_state, second_state) =
    each(("active", "read_only"), ("failed", "active"), ("active", "failed"))
  with_archive("a1", [], () => {
    entries = [
      ("a1", first, first_state),
      ("b1", "http://j:1", "active"),
      ("c1", second, second_state),
    ].map(
      ((name, url, state)) => json.object()
        .put("name", name)
        .put("rack", name)
        .put("url", url)
        .put("state", state)
        .finish()
    )
    write_file("servers.json", "[{entries.join(",")}]")
    write_file("catalog/notes.txt", "")
    is_shared = first_state != "failed"
      and second_state != "failed"
      and urls.any(same => same.has(first) and same.has(second))
    reason = if is_shared {
      "servers a1 and c1 have the same url"
    } else {
      "the catalog has no usable manifest"
    }

    expect restripe() == CommandResult { exit_code: 2, stderr: "restripe: {reason}\n" }
  })
}

test "a bad command line stops the command" {
  with_archive("a1 b1 c1", [("m87", whole)], () => {
    expect restripe("--timeout 0s").exit_code == 2
    expect run_command("nowhere --servers servers.json").exit_code == 2
  })
}

// Covering just the observations that --only names.
import tasks
import server/scenarios {
  Checkpoint, CommandResult, Peers, checkpoint, remove_file, set_peer, write_file,
}
import ../main {
  all_failed, is_whole, manifest_text, picture_of, restripe, vela_is_lost, whole, with_archive,
  write_manifest,
}
import ../world { Racks }
import ./layouts { Holding, Role, servers_with }

with scenarios, Peers = Racks {}

fn with_four_lost(scene: fn()) {
  observations = [
    ("crab", "b1 c1 / a1"),
    ("lyra", "a1 b1 c1 / b1 c1"),
    ("vela", "a1 b1 / c1"),
    ("vela-2", "b1 c1 / a1"),
  ]
  with_archive(all_failed, observations, scene)
}

fn was_asked_about(name: Str, since: Checkpoint) -> Bool {
  since.outgoing_calls("").any(call => call.contains("/{name}.r"))
}

test "--only covers the observation with exactly that name" {
  with_four_lost(() => {
    expect restripe("--only vela") == CommandResult { exit_code: 3, stdout: vela_is_lost }
  })
}

test "names can be repeated, and come in any order" {
  with_four_lost(() => {
    run = restripe("--dry-run --verify --only vela --only crab --only lyra --only vela")
    expect run.exit_code == 3 and run.stdout == """
      lyra: beyond repair
        r0c0 (gone on a1) can't be rebuilt
        r0c1 (gone on b1) can't be rebuilt
        r0c2 (gone on c1) can't be rebuilt
        r1c0 (gone on b1) can't be rebuilt
        r1c1 (gone on c1) can't be rebuilt
      crab: beyond repair
        r0c0 (gone on b1) can't be rebuilt
        r0c1 (gone on c1) can't be rebuilt
        r1c0 (gone on a1) can't be rebuilt
      vela: beyond repair
        r0c0 (gone on a1) can't be rebuilt
        r0c1 (gone on b1) can't be rebuilt
        r1c0 (gone on c1) can't be rebuilt
      0 fully protected, 0 merely readable, 3 beyond repair

      """
  })
}

test "the most endangered of those named goes first, and ties go by their files' names" {
  scratched = "A1 b1 c1 / b1 c1 a1 / c1 a1"
  observations = [
    ("-north", scratched),
    ("crab", "A1 B1 c1 / B1 c1 a1 / c1 a1"),
    ("vela", scratched),
    ("vela-2", scratched),
    ("weak", "A1 b1 C1 / b1 c1 a1 / c1 a1"),
  ]
  names = each(["-north", "vela", "vela-2", "weak"], ["weak", "vela-2", "vela", "-north"])
  with_archive("a1 b1 c1", observations, () => {
    run = restripe("--slots 1 --only {names.join(" --only ")}")
    expect run.exit_code == 0
    expect Peers.uploads
      == ["weak.r0c0 a1", "-north.r0c0 a1", "vela-2.r0c0 a1", "vela.r0c0 a1", "weak.r0c2 c1"]
  })
}

test "a name with no manifest stops the command before it does anything" {
  name =
    each("orion", "", "vel", "Vela", "vel*", "vela.json", "./vela", "../spare", ".old", "notes")
  with_archive("a1 b1 c1", [("vela", "A1 b1 / c1")], () => {
    before = manifest_text("vela")
    for file in ["spare.json", "catalog/.old.json", "catalog/.json", "catalog/notes"] {
      write_file(file, before)
    }

    since = checkpoint()
    expect restripe("--only vela --only '{name}' {each("", "--dry-run")}") == CommandResult {
      exit_code: 2,
      stderr: "restripe: the catalog has no manifest for \"{name}\"\n",
    }

    expect since.outgoing_calls("").is_empty() and manifest_text("vela") == before
  })
}

test "every name with no manifest is given, once" {
  with_four_lost(() => {
    expect restripe("--only orion --only vela --only m31 --only orion") == CommandResult {
      exit_code: 2,
      stderr: "restripe: the catalog has no manifest for \"m31\", \"orion\"\n",
    }
  })
}

test "a bad manifest is only remarked on if it's named" {
  bad = each("torn", "two words")
  with_archive(all_failed, [("vela", "a1 b1 / c1")], () => {
    write_manifest(bad, "\{}\n")
    expect restripe("--only vela") == CommandResult { exit_code: 3, stdout: vela_is_lost }

    warning = restripe().stderr
    expect warning.starts_with("restripe: skipped {bad}.json: ")
    expect restripe("--only '{bad}' --only vela")
      == CommandResult { exit_code: 4, stdout: vela_is_lost, stderr: warning }
    expect restripe("--only '{bad}'") == CommandResult {
      exit_code: 2,
      stderr: "{warning}restripe: the catalog has no usable manifest\n",
    }
  })
}

test "a server isn't called safe to retire until every observation is named" {
  with_archive("a1=draining b1 c1 d1", [("crab", "a1 b1 / c1"), ("vela", "a1 b1 / c1")], () => {
    write_file("catalog/notes.txt", "not a manifest")
    dry = restripe("--only vela --dry-run")
    expect dry.exit_code == 5 and dry.stdout.contains("\ndraining a1: 1 copy left\n")

    run = restripe("--only vela --only vela")
    expect Peers.held.has(("a1", "crab.r0c0"))
    expect run.exit_code == 0 and run.stdout == """
      vela: fully protected, 1 block moved, 1 copy removed
      draining a1: unknown, since some observations weren't named
      1 fully protected, 0 merely readable, 0 beyond repair

      """

    both = restripe("--only vela --only crab")
    expect both.exit_code == 0 and both.stdout.contains("\ndraining a1: safe to retire\n")
  })
}

test "the exit code covers just those named, whatever a draining server holds of the others" {
  observations = [("crab", "a1 b1 / c1"), ("vela", "b1 c1 / d1")]
  with_archive("a1=draining b1=failed c1=failed d1=failed", observations, () => {
    set_peer("a1", :down, optional: true)
    expect restripe("--timeout 1s --only vela") == CommandResult {
      exit_code: 3,
      stdout: """
        vela: beyond repair
          r0c0 (gone on b1) can't be rebuilt
          r0c1 (gone on c1) can't be rebuilt
          r1c0 (gone on d1) can't be rebuilt
        draining a1: unknown, since some observations weren't named
        0 fully protected, 0 merely readable, 1 beyond repair

        """,
    }
  })
}

test "a bad manifest that isn't named may list a copy on any draining server" {
  with_archive("a1 b1 c1 z1=draining", [("crab", whole), ("vela", whole)], () => {
    write_manifest("torn", "\{}")
    (flags, code, reason) = each(
      ("--only crab --only vela", 0, "some observations weren't named"),
      ("--only torn --only vela", 4, "a manifest was skipped"),
    )
    run = restripe(flags)
    expect run.exit_code == code and run.stdout.contains("\ndraining z1: unknown, since {reason}\n")
  })
}

data Listing { is_named: Bool, blocks: [Holding; 5] }

// Each observation is a grid of 1 by 2, and at least the first is named.
data Selection { roles: [Role; 8], listings: [Listing; 3] }

const selection_names: List<Text> = ["vela", "crab", "vela-2"]

fn Selection.names(self, are_named: Bool) -> List<Text> {
  [0, 1, 2]
    .filter(at => (at == 0 or @listings[at].is_named) == are_named)
    .map(at => selection_names[at])
}

fn Selection.flags(self) -> Text { "--only {@names(are_named: true).join(" --only ")}" }

fn with_selection(selection: Selection, scene: fn()) {
  pictures = selection.listings.map(
    listing => picture_of(listing.blocks.map(held => held.word()), columns: 2)
  )
  observations = [0, 1, 2].map(at => (selection_names[at][..], pictures[at][..]))
  with_archive(servers_with(selection.roles), observations, scene)
}

test "a skipped manifest is the reason that's given, even if another that isn't named lists a copy" {
  with_archive("{all_failed} z1=draining", [("crab", "z1 b1 / c1"), ("vela", "a1 b1 / c1")], () => {
    write_manifest("torn", "\{}\n")
    set_peer("z1", :down, optional: true)
    run = restripe("--timeout 1s --only torn --only vela")
    expect run.exit_code == 4 and run.stderr.contains("torn.json") and run.stdout == """
      vela: beyond repair
        r0c0 (gone on a1) can't be rebuilt
        r0c1 (gone on b1) can't be rebuilt
        r1c0 (gone on c1) can't be rebuilt
      draining z1: unknown, since a manifest was skipped
      0 fully protected, 0 merely readable, 1 beyond repair

      """
  })
}

test "a run with --only is a run on a catalog of just those manifests" (
  selection: Selection,
  has_options: [Bool; 3],
) {
  set_time_limit(120s)
  options = ["--dry-run", "--verify", "--rebalance"]
  flags = "--slots 1 {[0, 1, 2].filter(at => has_options[at]).map(at => options[at]).join(" ")}"
  (named, others) = (selection.names(are_named: true), selection.names(are_named: false))
  with_selection(selection, () => {
    // A read that finds damage cancels those beside it, so both runs need the same one to win.
    for name, block in copy Peers.originals {
      Peers.read_delays[name] = 20ms * (1 << (3 * block.row + block.column))
    }

    manifests = Map.of(selection_names, name => (name, manifest_text(name)))
    (held_before, since) = (copy Peers.held, checkpoint())
    run = restripe("{flags} {selection.flags()}")
    held_after = copy Peers.held
    for name in named { expect was_asked_about(name, since) }
    for name in others {
      expect not was_asked_about(name, since) and manifest_text(name) == manifests[name]
    }

    Peers.held = held_before
    for name in named { write_manifest(name, manifests[name]) }
    for name in others { remove_file("catalog/{name}.json") }
    model = restripe(flags)
    safe = if others.is_empty() {
      "safe to retire"
    } else {
      "unknown, since some observations weren't named"
    }

    expect run == CommandResult { ..model, stdout: model.stdout.replace("safe to retire", safe) }
    expect held_after == Peers.held
  })
}

test "whatever fails, the others are left alone, and the next run finishes those named" {
  set_time_limit(120s)
  observations = [("crab", "a1 B1 / c1"), ("m87", "a1 B1 / c1")]
  with_archive("a1=draining b1 c1 d1 e1", observations, () => {
    (before, since) = (manifest_text("crab"), checkpoint())
    run = simulate(() => restripe("--only m87"))
    expect not run.stdout.contains("safe to retire")
    expect restripe("--only m87").stdout.starts_with("m87: fully protected") and is_whole("m87")
    expect not was_asked_about("crab", since) and manifest_text("crab") == before
  })
}

test "two runs can't repair one catalog at once, even if they name different observations" {
  with_archive("a1 b1 c1", [("crab", "A1 b1 / c1"), ("m87", "A1 b1 / c1")], () => {
    Peers.read_delays["m87.r0c1"] = 2s
    (first, second) = tasks.all(
      () => restripe("--only m87"),
      () => {
        _ = tasks.sleep(1s)
        restripe("--only crab")
      },
    )
    expect first.exit_code == 0 and Peers.uploads == ["m87.r0c0 a1"]
    expect second
      == CommandResult { exit_code: 2, stderr: "restripe: another run is repairing this catalog\n" }
  })
}

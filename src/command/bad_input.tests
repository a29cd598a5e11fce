// Bad manifests, lists of servers and command lines.
import json
import server/scenarios { CommandResult, Peers, remove_file, run_command, write_file }
import ../main {
  add_copy, add_field, all_failed, manifest_text, restripe, vela_is_lost, whole, with_archive,
  write_manifest,
}
import ../world { Racks }

with scenarios, Peers = Racks {}

test "a bad manifest is named, and doesn't stop the others" {
  with_archive("a1 b1 c1", [("m87", whole), ("vela", "a1 z1 / b1")], () => {
    run = restripe()
    expect run.exit_code == 4 and run.stdout.starts_with("m87: fully protected\n")
    expect run.stderr == "restripe: skipped vela.json: r0c1: \"z1\" isn't in the list of servers\n"
  })
}

test "each kind of bad manifest is skipped" {
  bad = ["corner", "short", "stranger", "twice", "two words"]
  with_archive(all_failed, [("twice", "a1 b1 / c1"), ("vela", "a1 b1 / c1")], () => {
    vela = manifest_text("vela")
    write_manifest("corner", vela.replace("]]}", `,{"sha256":"","copies":[]}]]}`))
    write_manifest("short", vela.replace(`"sha256":"`, `"sha256":"abc`))
    write_manifest("stranger", vela.replace(`"b1"`, `"z9"`))
    add_copy("r0c0", "a1", "twice")
    write_manifest("two words", vela)

    before = bad.map(name => manifest_text(name))
    run = restripe("--timeout 1s")
    expect run.exit_code == 4 and run.stdout == vela_is_lost and run.stderr == """
      restripe: skipped corner.json: blocks must be rows of one length, and then a row that's one shorter
      restripe: skipped short.json: r0c0: sha256 must be 64 hex digits
      restripe: skipped stranger.json: r0c1: "z9" isn't in the list of servers
      restripe: skipped twice.json: r0c0: "a1" is listed twice
      restripe: skipped two words.json: a name may only have ASCII letters, digits and . _ + -

      """
    expect bad.map(name => manifest_text(name)) == before and manifest_text("vela") == vela
  })
}

test "a manifest may repeat a wrong stripe, and list a call to a server that has left the list" {
  with_archive(all_failed, [("vela", "a1 b1 / c1")], () => {
    call = `{"method": "put", "block": "r0c0", "server": "z9", "until": "2099-01-01T00:00:00Z"}`
    add_field("vela", "unanswered_calls", "[{call}]")
    add_field("vela", "wrong_stripes", `["row 0", "column 0", "row 0"]`)
    add_field("vela", "target", `{"dec": -45.18}`)
    before = manifest_text("vela")
    run = restripe("--timeout 1s")
    expect run.exit_code == 3 and manifest_text("vela") == before and run.stdout == """
      vela: beyond repair
        r0c0 (gone on a1) can't be rebuilt
        r0c1 (gone on b1) can't be rebuilt
        r1c0 (gone on c1) can't be rebuilt
        row 0 doesn't XOR to its recorded checksums
        column 0 doesn't XOR to its recorded checksums
      0 fully protected, 0 merely readable, 1 beyond repair

      """
  })
}

test "a manifest that records a stripe which its grid lacks is a bad one" {
  with_archive("a1 b1 c1", [("lyra", "a1 b1 / c1"), ("vela", "a1 b1 / c1")], () => {
    add_field("lyra", "wrong_stripes", `["row 1"]`)
    expect restripe("--dry-run") == CommandResult {
      exit_code: 4,
      stdout: "vela: fully protected\n1 fully protected, 0 merely readable, 0 beyond repair\n",
      stderr: "restripe: skipped lyra.json: wrong_stripes: the grid has no \"row 1\"\n",
    }
  })
}

test "hidden files, and those that aren't JSON, are ignored" {
  with_archive("a1 b1 c1", [("m87", whole)], () => {
    write_file("catalog/.m87.json", "half a manifest")
    write_file("catalog/notes.txt", "not one at all")
    run = restripe()
    expect run.exit_code == 0 and run.stderr == ""
  })
}

test "a catalog that has only ignored files, or manifests in a subfolder, is refused" {
  with_archive(all_failed, [("vela", "a1 b1 / c1")], () => {
    for file in ["2026/vela.json", ".vela.json", "vela.txt"] {
      write_file("catalog/{file}", manifest_text("vela"))
    }

    remove_file("catalog/vela.json")
    expect restripe("--timeout 1s")
      == CommandResult { exit_code: 2, stderr: "restripe: the catalog has no usable manifest\n" }
  })
}

test "a server can't be listed twice, even if it has failed" {
  with_archive("{all_failed} b1=failed", [("vela", "a1 b1 / c1")], () => {
    expect restripe("--timeout 1s")
      == CommandResult { exit_code: 2, stderr: "restripe: server b1 is listed twice\n" }
  })
}

test "a bad list of servers stops the command" {
  (entries, message) = each(
    (`[{"name":"a1","rack":"a"}]`, "server a1 needs an http:// or https:// url"),
    (`[{"name":"a1","rack":"a","url":"a1"}]`, "server a1 needs an http:// or https:// url"),
    (`[{"name":"a1","rack":"a"},{"name":"a1","rack":"b"}]`, "server a1 is listed twice"),
    (`[{"name":"a1","rack":"a","state":"draining"}]`, "server a1 needs an http:// or https:// url"),
    (
      `[{"name":"a1","rack":"a","url":"http://h:1/a1","state":"draining"},`
        + `{"name":"d1","rack":"d","url":"http://h:1/a1/"}]`,
      "servers a1 and d1 have the same url",
    ),
    (`[{"name":"a1"}]`, "rack"),
    (`[]`, "the catalog has no usable manifest"),
  )
  with_archive("a1 b1 c1", [("m87", whole)], () => {
    write_file("servers.json", entries)
    run = restripe()
    expect run.exit_code == 2 and run.stdout == "" and run.stderr.contains(message)
  })
}

test "two servers with one URL are refused" {
  with_archive("a1 b1 c1", [("m87", "a1 b1 / c1")], () => {
    entries = `
      [{"name": "a1", "rack": "a", "state": "failed"},
      {"name": "b1", "rack": "b", "url": "http://localhost:1/blocks"},
      {"name": "c1", "rack": "c", "url": "http://LOCALHOST:1/blocks/", "state": "read_only"}]
      `
    write_file("servers.json", entries)
    expect restripe(each("", "--dry-run"))
      == CommandResult { exit_code: 2, stderr: "restripe: servers b1 and c1 have the same url\n" }
  })
}

// Each list has the spellings of one URL.
const urls: List<List<Text>> = [
  ["http://h:1/blocks", "http://h:1/blocks/", "HTTP://h:1/blocks", "Http://H:1/blocks/"],
  ["http://h:1/Blocks"],
  ["http://h:2/blocks"],
  ["http://i:1/blocks"],
  ["https://h:1/blocks"],
  ["http://h:1", "http://H:1/"],
  ["http://h:1/blocks?disk=a", "http://H:1/blocks/?disk=a"],
  ["http://h:1/blocks?disk=A"],
]

test "a list is refused exactly when two servers that haven't failed are at one URL" {
  set_time_limit(120s)
  (first, second) = (each(urls.flat_map(same => same)), each(urls.flat_map(same => same)))
  (first_state, second_state) =
    each(("active", "read_only"), ("failed", "active"), ("active", "failed"))
  with_archive("a1", [], () => {
    entries = [
      ("a1", first, first_state),
      ("b1", "http://j:1", "active"),
      ("c1", second, second_state),
    ].map(
      ((name, url, state)) => json.object()
        .put("name", name)
        .put("rack", name)
        .put("url", url)
        .put("state", state)
        .finish()
    )
    write_file("servers.json", "[{entries.join(",")}]")
    write_file("catalog/notes.txt", "")
    is_shared = first_state != "failed"
      and second_state != "failed"
      and urls.any(same => same.has(first) and same.has(second))
    reason = if is_shared {
      "servers a1 and c1 have the same url"
    } else {
      "the catalog has no usable manifest"
    }

    expect restripe() == CommandResult { exit_code: 2, stderr: "restripe: {reason}\n" }
  })
}

test "a bad command line stops the command" {
  with_archive("a1 b1 c1", [("m87", whole)], () => {
    expect restripe("--timeout 0s").exit_code == 2
    expect run_command("nowhere --servers servers.json").exit_code == 2
  })
}

test "there may be up to 1,024 slots" {
  with_archive(all_failed, [("vela", "a1 b1 / c1")], () => {
    expect restripe("--timeout 1s --slots 1024")
      == CommandResult { exit_code: 3, stdout: vela_is_lost }
    run = restripe("--timeout 1s --slots 1025")
    expect run.exit_code == 2 and run.stdout == "" and run.stderr.contains("--slots")
  })
}

// Removing a draining server's copy of a block that's sound elsewhere.
import server/scenarios { CommandResult, FakeResponse, Peers, set_disk_fault }
import ../main {
  add_copy, list_servers, listed, manifest_text, no_answers, one_protected, restripe, with_archive,
  with_spare,
}
import ../world { Racks }

with scenarios, Peers = Racks {}

test "a draining server's copy is removed, sound or damaged, once another has been read" {
  with_spare("a1=draining b1 c1 d1={each("active", "read_only")}", each("a1", "a1!"), () => {
    expect restripe(each("", "--verify")) == CommandResult {
      stdout: "m87: fully protected, 1 copy removed\ndraining a1: safe to retire\n{one_protected}",
      stderr: "removed m87.r0c0 from a1\n",
    }

    expect Peers.removals == ["m87.r0c0 a1"] and Peers.uploads == [] and listed("r0c0") == "d1"
    expect not manifest_text().contains("a1")
  })
}

test "a damaged copy that an earlier run found is struck off at once, after its block is rebuilt" {
  with_archive("a1=read_only b1 c1", [("m87", "a1! b1 / c1")], () => {
    expect restripe("--verify").exit_code == 1
    list_servers("a1=draining b1 c1 d1")
    expect restripe().stdout.starts_with(
      "m87: fully protected, 1 block rebuilt, 1 copy removed\ndraining a1: safe to retire\n"
    )
  })
}

test "a dry run says what should leave, and removes nothing" {
  with_spare("a1=draining b1 c1 d1", "a1", () => {
    before = manifest_text()
    expect restripe("--dry-run") == CommandResult {
      exit_code: 5,
      stdout: "m87: fully protected\n  r0c0 should leave a1\ndraining a1: 1 copy left\n{one_protected}",
    }

    expect Peers.removals == [] and manifest_text() == before
  })
}

test "a copy that couldn't be removed stays listed, and the next run tries again" {
  with_spare("a1=draining b1 c1 d1", "a1", () => {
    refusals = [403, 500].map(status => FakeResponse { status })
    Peers.next_answers["DELETE"] = List.filled(9, each(refusals + no_answers))
    run = restripe()
    expect run.exit_code == 5 and listed("r0c0") == "a1 d1" and run.stdout == """
      m87: fully protected
        r0c0 should leave a1, but it couldn't be removed
      draining a1: 1 copy left
      {one_protected}
      """

    Peers.next_answers.clear()
    expect restripe().exit_code == 0 and listed("r0c0") == "d1"
  })
}

test "nothing is removed for a manifest that can't be saved" {
  with_spare("a1=draining b1 c1 d1", "a1", () => {
    set_disk_fault(:full)
    run = restripe()
    expect run.exit_code == 4 and Peers.removals == []
    expect run.stdout.contains("r0c0 should leave a1, but its manifest can't be saved\n")
  })
}

test "nothing is removed if the other copy turns out to be damaged" {
  with_archive("a1=draining b1 c1 d1=read_only", [("m87", "a1 b1 / c1")], () => {
    add_copy("r0c0", "d1!")
    expect restripe().exit_code == 5 and Peers.removals == []
  })
}

// Manifests that can't be saved.
import file_details
import server/scenarios { Peers, main_host, remove_file, set_disk_fault, write_file }
import ../main { has_uploaded, is_whole, manifest_text, restripe, with_archive, with_many }
import ../world { Racks }

with scenarios, Peers = Racks {}

test "nothing is uploaded if the catalog can't record it" {
  with_many("a1 b1 c1", 3, "A1 b1 / c1", () => {
    set_disk_fault(:full)
    run = restripe()
    expect run.exit_code == 4 and run.stderr.count("restripe: can't save m") == 3
    expect run.stdout.count(", but its manifest can't be saved\n") == 3
    expect Peers.uploads == []
  })
}

test "a manifest that's a symbolic link doesn't stop the other repairs, or the report" {
  with_archive("a1 b1 c1", ["a", "b", "c"].map(name => (name, "A1 b1 / c1")), () => {
    write_file("catalog/a.v2", manifest_text("a"))
    remove_file("catalog/a.json")
    main_host().edit_disk(disk => {
      with Fs, Disk, FileInfo, FileControl = edit disk {
        file_details.make_symlink("a.v2", "catalog/a.json")
      }
    })

    run = restripe()
    expect run.stderr.count("a.json") == 1 and Peers.uploads.sorted() == ["b.r0c0 a1", "c.r0c0 a1"]
    expect run.exit_code == 4 and run.stdout == """
      a: merely readable
        r0c0 (gone on a1) can be rebuilt from row 0, but its manifest can't be saved
      b: fully protected, 1 block rebuilt
      c: fully protected, 1 block rebuilt
      2 fully protected, 1 merely readable, 0 beyond repair

      """
  })
}

test "whichever save fails, only its own observation is left unrepaired" {
  set_time_limit(120s)
  (changes_before, slots) = (each(0..40), each(1, 4))
  names = ["m1", "m2", "m3"]

  // The survey changes each manifest. Then one block goes back to its server, and one to another.
  pictures = names.map(name => (name, "a1! b1 c1 / b1 C2 a1 / c1 a1"))
  with_archive("a1 b1 c1 c2=failed", pictures, () => {
    main_host().edit_disk(disk => disk.failing_changes = [changes_before])
    run = restripe("--verify --slots {slots}")

    // A save makes six changes, and `io.save` succeeds without the second.
    if changes_before % 6 == 1 {
      expect run.exit_code == 0 and names.all(name => is_whole(name))
      return
    }

    [unsaved] = names.filter(name => run.stderr.contains("{name}.json")) else panic("one is named")
    expect run.exit_code == 4 and run.stdout.ends_with(" 0 beyond repair\n")
    for name in names {
      if name != unsaved {
        expect run.stdout.contains("{name}: fully protected, 2 blocks rebuilt\n")
      }

      expect run.stdout.contains("{name}: fully protected") == is_whole(name)
    }

    // Only an upload that had begun is finished, and each block that's left is described as it was.
    since = run.stderr.cut_text("{unsaved}.json").1 else ""
    expect since.count("stored {unsaved}.") <= if slots == 1 { 0 } else { 1 }
    left = [("r0c0", "damaged on a1"), ("r1c1", "gone on c2")]
      .filter(((block, _)) => not has_uploaded("{unsaved}.{block}"))
      .map(((block, finding)) => "  {block} ({finding}) can be rebuilt from row {block[1..2]}")
    expect run.stdout.lines().filter(line => line.starts_with(" ")).map(line => Text(line))
      == left.map(line => "{line}, but its manifest can't be saved")
  })
}

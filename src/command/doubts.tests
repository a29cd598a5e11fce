// What the next run makes of a copy whose read failed or hung.
import json
import server/scenarios { Behavior, FakeResponse, Peers, set_peer_behavior }
import ../main { enlarge, manifest_text, restripe, square_blocks, with_archive }
import ../world { Racks }

with scenarios, Peers = Racks {}

fn is_doubted(cell: Int) -> Bool {
  manifest = json.parse(manifest_text())
  first = manifest.at("blocks").item(cell / 3).item(cell % 3).at("copies").item(0)
  first.at("doubted_since").opt_text() is not none
}

test "damage that can't be repaired is remembered, and forgiven if the block turns out to be sound" {
  with_archive("a1=read_only b1 c1", [("m87", "a1! b1 / c1")], () => {
    expect restripe("--verify").exit_code == 1
    expect restripe().stdout.contains("r0c0 (damaged on a1)")

    Peers.held[("a1", "m87.r0c0")] = Peers.originals["m87.r0c0"].bytes
    expect restripe().exit_code == 0
    expect not manifest_text().contains("doubted_since")
  })
}

test "a block that can be listed but not read isn't counted on by the next run" {
  with_archive("a1 b1=read_only c1=read_only", [("m87", "A1 b1 / c1")], () => {
    Peers.on_bad_sectors.add("m87.r0c1")
    for _ in 0..2 {
      run = restripe()
      expect run.exit_code == 1 and run.stdout.contains("r0c1 (unreadable on b1)")
    }

    expect Peers.uploads == ["m87.r0c0 a1"]
  })
}

test "data whose reads end in a dropped connection is still beyond repair in the next run" {
  with_archive("a1 b1 c1", [("m87", "a1 b1 / c1")], () => {
    Peers.on_bad_sectors.extend(["m87.r0c0", "m87.r0c1", "m87.r1c0"])
    Peers.failed_read = FakeResponse { status: 0 }
    expect restripe("--verify").exit_code == 3
    expect restripe().exit_code == 3
  })
}

// No answer at all, a late one, half of one, and every status without the block.
fn failed_reads() -> List<FakeResponse> {
  List.filled_by(400, at => FakeResponse { status: 200 + at }) + [
    FakeResponse { status: 0 },
    FakeResponse { delay_ms: 3_600_000 },
    FakeResponse { headers: [("content-length", "8"), ("connection", "close")], body: "half" },
  ]
}

test "however a read fails, its copy isn't counted on again until it has been read" {
  set_time_limit(120s)
  failure = each(failed_reads())

  // The survey reads r0c0, or else the repair of r0c1 does. No server can take a new copy of it.
  (picture, flags) = each(("a1 b1 / c1", "--verify"), ("a1 B1 / c1", ""))
  with_archive("a1=read_only b1 c1=read_only", [("m87", picture)], () => {
    Peers.on_bad_sectors.add("m87.r0c0")
    Peers.failed_read = failure
    expect restripe(flags).exit_code == 1
    expect restripe().exit_code == 1

    Peers.on_bad_sectors.clear()
    expect restripe().exit_code == 0
  })
}

test "a failed read counts, even if the other direction wins while its server is being probed" {
  with_archive("a1 b1=read_only c1=read_only", [("m87", "A1 b1 / c1")], () => {
    Peers.on_bad_sectors.add("m87.r0c1")
    Peers.failed_read = FakeResponse { status: each(0, 502) }
    Peers.hung.add("probe")
    run = restripe()
    expect run.exit_code == 1 and run.stdout.contains("r0c1 (unreadable on b1)")
  })
}

test "a block whose read hung and lost to the other direction is read by the next run" {
  with_archive("a1 b1=read_only c1=read_only", [("m87", "A1 b1 / c1")], () => {
    Peers.read_delays["m87.r0c1"] = 1h
    expect restripe().stdout.starts_with("m87: fully protected, 1 block rebuilt\n")
    run = restripe()
    expect run.exit_code == 1 and run.stdout.contains("r0c1 (unreadable on b1)")

    Peers.read_delays.clear()
    expect restripe().exit_code == 0 and not manifest_text().contains("doubted_since")
  })
}

type Pace = quick | late | hangs | fails_late

test "whatever ends a read that hangs, its copy is doubted, and a quick one never is" {
  set_time_limit(120s)
  sources = [1, 2, 3, 6].map(cell => (cell, each(Pace.all)))
  with_archive(
    "a1 b1=read_only c1=read_only d1=read_only",
    [("m87", "A1 b1 c1 / b1 c1 d1 / c1 d1")],
    () => {
      Peers.failed_read = FakeResponse { status: 403, delay_ms: 10_000 }
      for (cell, pace) in sources {
        name = "m87.{square_blocks[cell]}"
        match pace {
          :quick => {}
          :late => Peers.read_delays[name] = 10s
          :hangs => Peers.read_delays[name] = 1h
          :fails_late => Peers.on_bad_sectors.add(name)
        }
      }

      _ = restripe()
      for (cell, pace) in sources {
        was_read = Peers.reads.has("m87.{square_blocks[cell]}")
        if pace == :hangs and was_read { expect is_doubted(cell) }
        if pace == :quick or not was_read { expect not is_doubted(cell) }
      }
    },
  )
}

test "a read that has got going again isn't doubted for losing" {
  with_archive("a1 b1 c1", [("m87", "A1 b1 / c1")], () => {
    enlarge()

    // The row stalls at 3 s, and brings 64 KiB every 2 s from 6 s. The column wins at 8 s or 5 s.
    (column_delay, was_stalled) = each((5s, false), (2s, true))
    Peers.read_delays["m87.r0c1"] = 4s
    Peers.read_delays["m87.r1c0"] = column_delay
    set_peer_behavior("b1", Behavior { send_duration: 8s })
    expect restripe().exit_code == 0 and is_doubted(1) == was_stalled
  })
}

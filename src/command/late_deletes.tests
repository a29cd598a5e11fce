// DELETEs that get no answer, and may arrive after their run has ended.
import server/scenarios { FakeResponse, Peers, wait }
import ../main {
  add_copy, is_whole, list_servers, listed, no_answers, one_protected, restripe, start_restripe,
  with_archive, with_spare,
}
import ../world { Racks }

with scenarios, Peers = Racks {}

type Cutoff = timed_out | dropped | proxied | killed

// Drains a1 of r0c0, which is on d1 too. The first DELETE stays on its way, and a1 keeps the copy
// unless `is_retried`.
fn lose_a_delete(cutoff: Cutoff, is_retried: Bool) {
  lost = no_answers[Int(cutoff) % 3]
  Peers.next_answers["DELETE"] = List.filled(if is_retried { 1 } else { 3 }, lost)
  process = start_restripe()
  if cutoff == :killed {
    wait(1s)
    process.signal(:kill)
    if is_retried { _ = restripe() }
  } else {
    _ = process.wait_for_exit(5m)
  }

  Peers.next_answers.clear()
  expect listed("r0c0") == if is_retried { "d1" } else { "a1 d1" }
}

test "a late DELETE never takes the copy that a later run relies on" {
  set_time_limit(120s)
  (cutoff, is_retried) = (each(Cutoff.all), each(false, true))
  (d1, flags) = each(("active", "--rebalance"), ("draining", ""), ("failed", ""))
  with_spare("a1=draining b1 c1 d1 e1", "a1", () => {
    lose_a_delete(cutoff, is_retried)

    // But for that DELETE, a1 would be the first choice to keep the block or to be sent it.
    wait(58m)
    list_servers("a1 b1 c1 d1={d1} e1")
    run = restripe(flags)
    expect run.exit_code == 0
      and (flags == "--rebalance"
        or run.stdout.contains(
          if d1 == "failed" { "protected, 1 block rebuilt\n" } else { "protected, 1 block moved, " }
        ))

    _ = Peers.delete("a1", "m87.r0c0")
    expect Peers.uploads == if d1 == "active" { [] } else { [Text("m87.r0c0 e1")] }
    expect is_whole("m87")
  })
}

test "a block doesn't go back to a server that has only queued its DELETE" {
  with_archive("a1=draining a2 b1 c1", [("m87", "a1 b1 / c1")], () => {
    Peers.next_answers["DELETE"] = [FakeResponse { status: 202 }]
    run = restripe()
    expect run.exit_code == 5 and run.stdout == """
      m87: fully protected, 1 block moved
        r0c0 should leave a1, but it couldn't be removed
      draining a1: 1 copy left
      {one_protected}
      """

    list_servers("a1 a2=draining b1 c1")
    second = restripe()
    expect second.exit_code == 5 and second.stdout.contains("\ndraining a2: 1 copy left\n")
    _ = Peers.delete("a1", "m87.r0c0")
    expect is_whole("m87")
  })
}

// A server that gives one of these may still carry the call out.
const inconclusive_answers = no_answers + [202, 502, 503].map(status => FakeResponse { status })

test "whatever follows an answer that leaves a DELETE open, it can't take the only copy" {
  set_time_limit(120s)
  first = each(inconclusive_answers)
  later = each([first, FakeResponse { status: 202 }, FakeResponse { status: 403 }])
  (before, flags) = each(("draining", ""), ("active", "--rebalance"))
  d1 = each("active", "draining", "failed")
  with_archive("a1={before} b1 c1 d1 e1", [("m87", "d1 b1 / c1")], () => {
    add_copy("r0c0", "a1")
    Peers.next_answers["DELETE"] = [first, later, later]
    run = restripe(flags)
    expect run.stdout.starts_with("m87: fully protected\n  r0c0 should leave a1, but it couldn't")

    Peers.next_answers.clear()
    list_servers("a1 b1 c1 d1={d1} e1")
    expect restripe(flags).exit_code == 0
    _ = Peers.delete("a1", "m87.r0c0")
    expect is_whole("m87") and listed("r0c0").contains(if d1 == "active" { "d1" } else { "e1" })
  })
}

test "a server can keep the block again an hour after a lost DELETE, or at once after a refusal" {
  is_lost = each(true, false)
  with_spare("a1=draining b1 c1 d1", "a1", () => {
    Peers.next_answers["DELETE"] =
      List.filled(3, FakeResponse { status: if is_lost { 0 } else { 500 } })
    expect restripe().exit_code == 5
    list_servers("a1 b1 c1 d1=draining")
    if is_lost {
      wait(59m)
      expect restripe().stdout.contains("r0c0 should leave d1, but no server on a free rack")
      wait(3m)
    }

    expect restripe().exit_code == 0 and listed("r0c0") == "a1"
  })
}

test "a manifest that lists a DELETE can be read back, however long the timeout" {
  with_spare("a1=draining b1 c1 d1", "a1", () => {
    Peers.next_answers["DELETE"] = List.filled(3, FakeResponse { status: 0 })
    expect restripe("--timeout {each("1000000h", "100000000h")}").exit_code == 5
    expect restripe().exit_code == 0
  })
}

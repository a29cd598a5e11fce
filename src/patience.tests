import sim
import ./health { Health }

// When each server's turn ends. Each needs this long, and server 0 wastes all of its time.
fn turn_ends(needs: [Duration], at_once: Int) -> List<Duration> {
  sim.set_max_delay(0ms)
  start = Clock.monotonic()
  Health.waste(0, needs[0])
  with Patience = Turns(needs.size) {
    tasks.map_index(needs.size, max_tasks: at_once, server => {
      _ = limit(server, 1s, () => tasks.sleep(needs[server]))
      Clock.monotonic() - start
    })
  }
}

test "an overdue server is stopped once no other is awaited" {
  other = each(2s, 30s)
  expect turn_ends([1h, other], at_once: 2) == [max(other, 4s), other]
}

test "an overdue server gives its turn to one that hasn't had any" {
  expect turn_ends([1h, 30s, 30s], at_once: 2) == [4s, 30s, 34s]
}

// Decides when the repairs stop waiting for a server's part of the survey.
import tasks
import ./fleet { ServerId }
import ./health

// A server is overdue once its failed calls have cost this many timeouts, after the first. It takes
// three more to find that a server is silent, and the ranking should know of that.
const max_wasted_timeouts = 4

pub shared port Patience = Turns { begin, release, should_stop }

// `awaited` has the servers that are being asked, and aren't overdue.
pub type Turns { not_begun: Int, awaited: Set<ServerId> = Set() }

const released = tasks.Notify.new()

pub fn Turns.new(servers: Size) -> Turns { Turns { not_begun: servers } }

fn Turns.begin(edit self, server: ServerId) {
  @not_begun -= 1
  @awaited.add(server)
}

fn Turns.release(edit self, server: ServerId) {
  @awaited.swap_remove(server)
  released.wake_all()
}

// An overdue server goes on being asked for as long as that holds up nothing.
fn Turns.should_stop(self) -> Bool { @not_begun > 0 or @awaited.is_empty() }

// Runs `ask`, and cancels it if the server is overdue and is holding up the repairs.
pub fn limit<T, E>(server: ServerId, timeout: Duration, ask: fn() -> T fails E) -> T fails E {
  Patience.begin(server)
  tasks.cancel_when(ask, () => {
    // This also returns if `ask` ends first.
    health.wait_for_waste(server, timeout, max_wasted_timeouts)
    Patience.release(server)
    _ = released.wait_until(() => Patience.should_stop())
  })
}

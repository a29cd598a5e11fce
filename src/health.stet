// What this run has learned about the servers, so that it doesn't wait for the same one every time.
import tasks
import ./fleet { ServerId }

// From best to worst. A server's condition never improves during a run.
pub type Condition =
  | fine
  | stalls  // A read has stalled, so directions without this server go first.
  | hangs   // It's up, but a call never got an answer, so a timeout is no longer retried.
  | down    // It answers nothing, so it's no longer called.

pub shared port Health = Conditions {
  condition,
  worsen,
  down_servers,
  is_new_refusal,
  waste,
  wasted,
}

default Health = Conditions {}

const time_was_wasted = tasks.Notify.new()

pub type Conditions {
  by_server: Map<ServerId, Condition> = Map(),
  refusals: Set<(ServerId, u16)> = Set(),
  // How long each server's failed calls have taken, with the pauses and probes after them.
  wasted_by: Map<ServerId, Duration> = Map(),
}

fn Conditions.condition(self, server: ServerId) -> Condition { @by_server.get(server) else :fine }

// Returns whether that's news.
fn Conditions.worsen(edit self, server: ServerId, to: Condition) -> Bool {
  // A server that was given up on isn't brought back by milder news, such as a stall.
  claim Int(@condition(server)) == max(Int((old self).condition(server)), Int(to))
  claim every other: ServerId {
    other == server or @condition(other) == (old self).condition(other)
  }

  if Int(to) <= Int(@condition(server)) { return false }
  @by_server[server] = to
  true
}

fn Conditions.down_servers(self) -> List<ServerId> {
  claim every server: ServerId { result.has(server) == (@condition(server) == :down) }

  @by_server.keys().filter(server => @condition(server) == :down)
}

fn Conditions.is_new_refusal(edit self, server: ServerId, status: u16) -> Bool {
  @refusals.add((server, status))
}

fn Conditions.wasted(self, server: ServerId) -> Duration { @wasted_by.get(server) else 0s }

fn Conditions.waste(edit self, server: ServerId, time: Duration) {
  @wasted_by[server] = @wasted(server) + time
  time_was_wasted.wake_all()
}

// Returns once failed calls have cost this server `count` timeouts, or the task is canceled. Calls
// overlap, so each timeout also has to pass on the clock.
pub fn wait_for_waste(server: ServerId, timeout: Duration, count: Int) {
  for spent in 1..=count {
    if not time_was_wasted.wait_until(() => Health.wasted(server) >= timeout * spent) { return }
    if tasks.sleep(timeout) is not :woke { return }
  }
}

import ./copies { upload_to }
import ./fleet { Fleet, Server }
import ./jobs { Job }
import ./samples { laid_out, place, sample_fleet }

const now = Moment.epoch()

fn schedule_of(pictures: [(Str, Str)], servers: Fleet = sample_fleet()) -> Schedule {
  Schedule(pictures.map(((name, picture)) => laid_out(picture, name: name)), Scope(servers))
}

fn Job.name(self) -> Text { @observation.record(@cell).name }

fn Schedule.complete(edit self, job: Job) {
  chosen = @reserve(job.id, job.cell, now) else panic("a job's block has a rack")
  @note(job.id, job.cell, upload_to(chosen), :sound, now)
  @finish_job(job.id, job.cell)
}

// The blocks that a single slot would repair, in order.
fn Schedule.drain(edit self) -> List<Text> {
  var names = List<Text>()
  while @start_job() is some(job) {
    names.push(job.name())
    @complete(job)
  }

  expect @is_idle()
  names
}

test "the ranking is made again after every repair, and a lost observation comes last" {
  var schedule = schedule_of([
    ("lost", "A1 b1 C1 / b1 C1 a1 / C1 a1"),
    ("scratched", "A1 b1 c1 / b1 C1 a1 / c1 a1"),
    ("whole", "a1 b1 c1 / b1 c1 a1 / c1 a1"),
    ("weak", "A1 b1 C1 / b1 c1 a1 / c1 a1"),
  ])
  expect schedule.drain()
    == ["weak.r0c0", "scratched.r0c0", "scratched.r1c1", "weak.r0c2", "lost.r1c1"]
}

test "a slot isn't kept empty for a repair that another has yet to unlock" {
  var schedule = schedule_of([("scratched", "A1 b1 / c1"), ("weak", "A1 B1 / c1")])
  first = schedule.start_job() else panic("there's work")
  expect first.name() == "weak.r0c0"
  expect schedule.start_job()?.name() == "scratched.r0c0"
  expect schedule.start_job() is none

  schedule.complete(first)
  expect schedule.start_job()?.name() == "weak.r0c1"
}

test "a loss that's found during the run moves its observation up" {
  var schedule = schedule_of([("first", "A1 b1 / c1"), ("second", "A1 b1 / c1")])
  schedule.note(1, 1, schedule.observation(1).blocks[1].copies.all[0].id(), :damaged, now)
  expect schedule.start_job()?.name() == "second.r0c0"
}

test "a block with no rack gets no job, and doesn't hold up the one that it unlocks" {
  only_b = sample_fleet().servers.map(server => Server {
    ..server,
    state: if server.rack == "b" { :active } else { :read_only },
  })

  var schedule = schedule_of([("m87", "A1 B1 / c1")], Fleet(only_b))
  expect schedule.drain() == ["m87.r0c1"]
}

// Only `name` takes blocks.
fn fleet_with_only(name: Str) -> Fleet {
  Fleet(sample_fleet().servers.map(server => Server {
    ..server,
    state: if server.name == name { :active } else { :read_only },
  }))
}

fn Schedule.fail_uploads(edit self, name: Str, count: Int) {
  for _ in 0..count { @count_upload(place(name).server, false) }
}

test "a block gets no job once its only server has been closed, in any observation" {
  (failures, repaired) = each((9, 2), (10, 0))
  var schedule = schedule_of([("m87", "A1 b1 / c1"), ("vela", "A1 b1 / c1")], fleet_with_only("a1"))
  schedule.fail_uploads("a1", failures)
  expect schedule.drain().size == repaired
}

test "a server is closed by ten failures in a row of its own, and not by ten in all" {
  (failures_since, repaired) = each((9, 1), (10, 0))
  var schedule = schedule_of([("m87", "A1 b1 / c1")], fleet_with_only("a1"))
  schedule.fail_uploads("a1", 9)
  schedule.count_upload(place("a1").server, true)
  schedule.fail_uploads("a2", 9)
  schedule.fail_uploads("a1", failures_since)
  expect schedule.drain().size == repaired
}

test "within an observation, a cluster of losses is repaired before a lone one" {
  var schedule = schedule_of([("m87", "A1 b1 c1 d1 / b1 C1 D1 a1 / c1 D1 a1 b1 / d1 a1 b1")])
  expect schedule.start_job()?.name() == "m87.r1c2"
}

test "blocks that are being sent count toward a server's load" {
  var schedule = schedule_of([("m87", "A1 b1 / c1"), ("vela", "A1 b1 / c1")])
  schedule.lose_servers([place("a1").server, place("a2").server], now)
  expect schedule.reserve(0, 0, now) == place("d1")
  expect schedule.reserve(1, 0, now) == place("d2")
}

// ## Blocks that aren't answered for

fn Schedule.answer(edit self, id: Id, cell: Cell, status: Status) {
  _ = @note_answer(id, cell, @observation(id).blocks[cell].copies.all[0].id(), status, now)
}

test "a block isn't ranked as missing until its server has answered" {
  var schedule = schedule_of([
    ("first", "A1 b1 c1 / b1 c1 a1 / c1 a1"),
    ("second", "A1 b1 c1 / b1 c1? a1 / c1 a1"),
  ])
  expect not schedule.is_surveyed()
  (status, order) = each(
    (Status.unchecked, "first.r0c0 second.r0c0"),
    (:sound, "first.r0c0 second.r0c0"),
    (:unreachable, "second.r0c0 first.r0c0 second.r1c1"),
  )
  schedule.answer(1, 4, status)
  expect schedule.drain().join(" ") == order
  expect schedule.is_surveyed() == (status != :unchecked)
}

test "a bad disk's blocks go first if they're more endangered, but not in a tie" {
  var schedule = schedule_of([
    ("failed", "a1? b1 / c1"),
    ("gone", "a1? b1 / c1"),
    ("other", "A1 b1 / c1"),
    ("weak", "a1? B1 / c1"),
  ])
  for id in [0, 3] { schedule.answer(id, 0, :unreachable) }
  schedule.answer(1, 0, :absent)
  expect schedule.drain() == ["weak.r0c0", "gone.r0c0", "other.r0c0", "failed.r0c0", "weak.r0c1"]
}

test "a repair waits for an answer only if it can't do without that block" {
  var schedule = schedule_of([("waits", "a1? B1 / c1?"), ("goes", "a1? B1 / c1")])
  expect schedule.drain() == ["goes.r0c1"]
  schedule.answer(0, 2, :sound)
  expect schedule.drain() == ["waits.r0c1"]
}

test "a block that isn't answered for keeps its rack" {
  var schedule = schedule_of([("m87", "A1 b1? / c1")], fleet_with_only("b2"))
  expect schedule.drain() == []
}

test "blocks that aren't answered for count toward a server's load" {
  var schedule = schedule_of([("m87", "A1 b1 / c1"), ("vela", "d1? b1 / c1")])
  schedule.lose_servers([place("a1").server, place("a2").server], now)
  expect schedule.reserve(0, 0, now) == place("d2")
}

test "an answer doesn't count if its server has been given up on meanwhile" {
  var schedule = schedule_of([("m87", "a1? b1 / c1")])
  schedule.lose_servers([place("a1").server], now)
  schedule.answer(0, 0, :sound)
  expect schedule.drain() == ["m87.r0c0"]
}

import ./samples { place }

const start = Moment.epoch()

fn on(name: Str) -> BlockCopy { BlockCopy { place: place(name) } }

fn Copies.places(self) -> List<Place> { @all.map(held => held.place) }

test "a block's old place is kept until the block is found elsewhere" {
  var copies = Copies([on("a1")])
  copies.note(on("a1").id(), :absent, start)
  copies.begin_upload(place("b1"), start)
  expect copies.places() == [place("a1"), place("b1")] and not copies.was_found()

  copies.note(upload_to(place("b1")), :sound, start)
  expect copies.places() == [place("b1")] and copies.all[0].doubted_since is none
}

test "a damaged or unreachable copy stays listed, and a damaged one is doubted" {
  status: Status = each(:damaged, :unreachable)
  var copies = Copies([on("a1"), on("b1")])
  copies.note(on("a1").id(), status, start)
  copies.note(on("b1").id(), :sound, start)
  expect copies.may_be_on(place("a2").rack)
  expect (copies.all[0].doubted_since == start) == (status == :damaged)
}

test "an earlier run's upload is waited for until it's an hour old" {
  age = each(-24h, 0s, 59m, 1h)
  var copies = Copies([on("a1"), BlockCopy { ..on("b1"), doubted_since: start }])
  copies.note(on("a1").id(), :sound, start + age)
  copies.note(on("b1").id(), :absent, start + age)
  expect copies.may_be_on(place("b1").rack) == (age < 1h)
}

test "a slow read of the old copy says nothing about the one that replaced it" {
  var copies = Copies([on("a1")])
  copies.begin_upload(place("a1"), start)
  copies.note(upload_to(place("a1")), :sound, start)
  copies.note(on("a1").id(), :damaged, start)
  expect copies.was_found()
}

test "a doubt keeps the time when it began" {
  var copies = Copies([BlockCopy { ..on("a1"), doubted_since: start }])
  copies.note(on("a1").id(), each(:damaged, :unreadable, :unreachable, :absent), start + 2h)
  expect copies.all[0].doubted_since == start
}

// ## Removals

fn found_on(name: Str) -> BlockCopy { BlockCopy { ..on(name), status: :sound } }

test "a removed copy is struck off at once, even if it's doubted, unless an upload may arrive" {
  is_awaited = each(false, true)
  upload = Call { method: :put, place: place("a1"), until: start + 1h }
  var copies = Copies([found_on("a1"), found_on("b1")], if is_awaited { [upload] } else { [] })
  copies.note(on("a1").id(), each(:sound, :damaged), start)
  expect copies.begin_removal(place("a1"), place("b1"), start + 1h)
  copies.end_removal(place("a1"), true, start)
  expect copies.may_be_on(place("a1").rack) == is_awaited and copies.sound().size == 1
}

test "a removed copy stays listed if the one that was kept has been lost meanwhile" {
  var copies = Copies([found_on("a1"), found_on("b1")])
  expect copies.begin_removal(place("a1"), place("b1"), start + 1h)
  copies.note(on("b1").id(), :unreachable, start)
  copies.end_removal(place("a1"), true, start)
  expect copies.places() == [place("a1"), place("b1")] and not copies.was_found()
}

test "an answer to this run's DELETE says nothing about an earlier run's" {
  earlier = Call { method: :delete, place: place("a1"), until: start + 30m }
  var copies = Copies([found_on("a1"), found_on("b1")], [earlier])
  expect not copies.begin_removal(place("b1"), place("a1"), start + 1h)
  expect copies.begin_removal(place("a1"), place("b1"), start + 1h)
  copies.settle(:delete, place("a1"))
  copies.end_removal(place("a1"), true, start)
  expect copies.calls == [earlier] and copies.places() == [place("b1")]
  expect not copies.can_be_sent_to(place("a1"))
}

import ./copies { upload_to }
import ./fleet { Server }
import ./samples { laid_out, place, sample_fleet }

const now = Moment.epoch()

fn all_draining() -> Fleet {
  Fleet(sample_fleet().servers.map(server => Server { ..server, state: :draining }))
}

test "a copy that was struck off isn't listed again on a rack that a neighbor has been sent to" {
  (rack, is_listed) = each(("a2", false), ("e1", true))
  servers = all_draining()
  var m87 = laid_out("A1 B1 / c1")
  rebuilt = upload_to(place("d1"))
  expect m87.reserve(0, rebuilt.place, now)
  m87.note(0, rebuilt, :sound, servers, now)
  expect m87.reserve(1, place(rack), now)

  m87.note(0, rebuilt, :unreachable, servers, now)
  expect m87.blocks[0].copies.may_be_on(place("a1").rack) == is_listed
}

type Loss = is_damaged | server_dies | is_removed

test "however its block is lost, a copy that was struck off is listed again if its server drains" {
  (loss, is_draining) = (each(Loss.all), each(false, true))
  servers = if is_draining { all_draining() } else { sample_fleet() }
  var m87 = laid_out("A1 b1 / c1")
  rebuilt = upload_to(place("d1"))
  expect m87.reserve(0, rebuilt.place, now)
  m87.note(0, rebuilt, :sound, servers, now)
  expect not m87.blocks[0].copies.may_be_on(place("a1").rack)

  match loss {
    :is_damaged => m87.note(0, rebuilt, :damaged, servers, now)
    :server_dies => m87.lose_servers(Set.of([rebuilt.place.server]), servers, now)
    :is_removed => m87.end_removal(0, rebuilt.place, true, servers, now)
  }

  expect m87.blocks[0].copies.may_be_on(place("a1").rack) == is_draining
}

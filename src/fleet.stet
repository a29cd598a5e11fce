// The storage servers, and the racks that they're in.

// A server's position in the operator's list.
pub type ServerId = Size

// A read-only server is given no blocks. Nor is a draining one, which is emptied as well. A failed
// one has lost them all, and is never called.
pub type State = active | read_only | failed | draining

pub data Server { name: Text, rack: Text, state: State = :active }

// A server and its rack, as numbers, since there's one of these for every block in the archive.
pub type Place { pub readonly server: ServerId, pub readonly rack: Size }

pub Place is Equal

pub type Fleet { pub readonly servers: List<Server>, places: Map<Text, Place> }
  // A name leads to its own server, and two servers have one rack number if they name one rack.
  claim every name, place in @places {
    place.server < @servers.size and @servers[place.server].name == name
  }
  claim every _, a in @places {
    every _, b in @places {
      (a.rack == b.rack) == (@servers.get(a.server)?.rack == @servers.get(b.server)?.rack)
    }
  }

pub data DuplicateServer { name: Text }

pub fn Fleet.new(take servers: List<Server>) -> Fleet {
  var racks = Map<Text, Size>(), places = Map<Text, Place>()
  for id, server in servers {
    invariant every name, place in places {
      place.server < id
        and servers[place.server].name == name
        and racks.get(servers[place.server].rack) == place.rack
    }

    invariant every _, number in racks { number < racks.size }
    invariant every a, first in racks {
      every b, second in racks {
        if first == second { a == b }
      }
    }

    if places.has(server.name) { fail DuplicateServer { name: server.name } }
    if not racks.has(server.rack) { racks[server.rack] = racks.size }
    places[server.name] = Place { server: id, rack: racks[server.rack] }
  }

  Fleet { servers, places }
}

pub fn Fleet.place_named(self, name: Str) -> Place? { @places.get(name) }

pub fn Fleet.name_of(self, place: Place) -> Str { @servers[place.server].name }

pub fn Fleet.state_of(self, place: Place) -> State { @servers[place.server].state }

// Every server's place, by its id.
pub fn Fleet.all_places(self) -> List<Place> { @places.values() }

pub fn Fleet.active_places(self) -> List<Place> {
  @all_places().filter(place => @state_of(place) == :active)
}

pub fn Fleet.draining(self) -> List<ServerId> {
  claim every id: ServerId { result.has(id) == (@servers.get(id)?.state == :draining) }

  List<ServerId>.filled_by(@servers.size, id => id).filter(id => @servers[id].state == :draining)
}

test "servers share a rack if they name the same one" {
  places = Fleet([
    Server { name: "a1", rack: "a" },
    Server { name: "b1", rack: "b" },
    Server { name: "a2", rack: "a" },
  ]).all_places()
  expect places.map(place => (place.server, place.rack)) == [(0, 0), (1, 1), (2, 0)]
}

test "two servers can't have one name" {
  expect Fleet([
    Server { name: "a1", rack: "a" },
    Server { name: "a1", rack: "b" },
  ]) fails DuplicateServer { name: "a1" }
}

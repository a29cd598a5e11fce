// Small servers and observations for tests.
import ./fleet { Fleet, Place, Server }

// Racks a to h, each with two servers, such as a1 and a2.
pub fn sample_fleet() -> Fleet {
  var servers = List<Server>()
  for rack in "abcdefgh".chars {
    for number in 1..=2 {
      servers.push(Server { name: "{rack}{number}", rack: "{rack}" })
    }
  }

  Fleet(servers) catch _ { panic("the names differ") }
}

pub fn place(name: Str) -> Place {
  sample_fleet().place_named(name) else panic("no such server")
}

// Small servers and observations for tests.
import ./copies { BlockCopy, Copies, Status }
import ./fleet { Fleet, Place, Server }
import ./grid { Grid }
import ./observation { Block, Observation }

// Racks a to h, each with two servers, such as a1 and a2.
pub fn sample_fleet() -> Fleet {
  var servers = List<Server>()
  for rack in "abcdefgh".chars {
    for number in 1..=2 {
      servers.push(Server { name: "{rack}{number}", rack: "{rack}" })
    }
  }

  Fleet(servers) catch _ { panic("the names differ") }
}

pub fn place(name: Str) -> Place {
  sample_fleet().place_named(name) else panic("no such server")
}

// In "a1 b1 / B2", the words are the servers that hold the blocks, and capitals mark one as gone.
// One with a ? hasn't been answered for.
pub fn laid_out(picture: Str, name: Str = "m87") -> Observation {
  rows = picture.split('/').map(row => row.words().list())
  var blocks = List<Block>()
  for row in rows {
    for word in row {
      server = word.trim_suffix("?").lower_ascii()
      status: Status = if word.ends_with("?") {
        :unchecked
      } else if server == word {
        :sound
      } else {
        :absent
      }

      copies = Copies([BlockCopy { place: place(server), status }])
      blocks.push(Block { checksum: [0; 32], copies })
    }
  }

  Observation(name, Grid { rows: rows.size - 1, columns: rows[0].size - 1 }, 1, blocks)
}

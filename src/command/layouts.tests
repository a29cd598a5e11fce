// Generated ways to lay m87 out over eight servers.
import random
import server/scenarios { Peers }
import ../main { Soundness, add_copy, picture_of, square_blocks, with_archive }
import ../world { Racks }

with scenarios, Peers = Racks {}

pub type Host = a1 | a2 | b1 | b2 | c1 | d1 | e1 | f1
pub type Role = active | also_active | read_only | draining
pub data Holding { host: Host, soundness: Soundness }
pub data Layout { roles: [Role; 8], firsts: [Holding; 8], seconds: [Holding?; 8] }

pub fn Holding.word(self) -> Text { @soundness.word(@host.name) }

pub fn Layout.hosts(self, roles: [Role]) -> List<Text> {
  Host.all.filter(host => roles.has(@roles[Int(host)])).map(host => Text(host.name))
}

pub fn servers_with(roles: [Role; 8]) -> Text {
  Host.all.map(host => "{host.name}={roles[Int(host)].name.trim_prefix("also_")}").join(" ")
}

pub fn with_layout(layout: Layout, scene: fn()) {
  words = layout.firsts.map(first => first.word())
  picture = picture_of(words, columns: 2)
  with_archive(servers_with(layout.roles), [("m87", picture)], () => {
    for cell, second in layout.seconds {
      if second is some(extra) and extra.host != layout.firsts[cell].host {
        add_copy(square_blocks[cell], extra.word())
      }
    }

    scene()
  })
}

// Few of its blocks are lost, and many have two copies or share a rack.
pub fn crowded_layout(seed: u64) -> Layout {
  var rng = random.new(seed)
  var layout = Layout {
    roles: [:active; 8],
    firsts: [Holding { host: :a1, soundness: :sound }; 8],
    seconds: [none; 8],
  }

  for at in 0..8 {
    if rng.below(3) == 0 {
      layout.roles[at] = if rng.below(4) == 0 { :draining } else { :read_only }
    }

    layout.firsts[at].host = Host.all[rng.below(6)]
    if rng.below(6) == 0 { layout.firsts[at].soundness = Soundness.all[rng.below(4)] }
    if rng.below(3) == 0 {
      layout.seconds[at] = Holding { host: Host.all[rng.below(8)], soundness: :sound }
    }
  }

  layout
}

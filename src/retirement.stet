// Says whether a draining server can be switched off.
import ./fleet { ServerId }
import ./observation { Block, Observation }

// Why some of the catalog's manifests aren't among a run's observations.
pub table Gap | words: Str {
  skipped     | "a manifest was skipped"
  unnamed     | "some observations weren't named"
}

pub type Outlook = safe | unknown(Gap) | copies_left(Size)

// The server said that it's gone, and no upload is on its way there. It would say so too if its
// disk weren't mounted, so the block also has to have been found on another.
spec fn is_gone_from(block: Block, server: ServerId) -> Bool {
  every held in block.copies.all {
    if held.place.server == server {
      held.status == :absent
        and block.was_found()
        and every call in block.copies.calls { call.method != :put or call.place != held.place }
    }
  }
}

fn may_hold(server: ServerId, block: Block) -> Bool {
  claim result == not is_gone_from(block, server)

  block.copies.all.any(
    held => held.place.server == server
      and (held.status != :absent
        or not block.copies.was_found()
        or block.copies.may_get(:put, held.place))
  )
}

// A manifest that's left out may list a copy on any server.
pub fn outlook(server: ServerId, observations: [Observation], gap: Gap?) -> Outlook {
  claim (result == :safe)
    == (gap is none and every observation in observations {
      every block in observation.blocks { is_gone_from(block, server) }
    })

  // Switching it off can't destroy a block that this run hasn't found somewhere else.
  claim if result == :safe {
    every observation in observations {
      every block in observation.blocks {
        block.was_found() or every held in block.copies.all { held.place.server != server }
      }
    }
  }

  left = observations.sum(observation => observation.blocks.count(block => may_hold(server, block)))
  if left > 0 { :copies_left(left) } else if gap is some(why) { :unknown(why) } else { :safe }
}

pub fn Outlook.words(self) -> Text {
  match self {
    :safe => "safe to retire"
    :unknown(gap) => "unknown, since {gap.words}"
    :copies_left(count) => "{count.with_noun("copy", "copies")} left"
  }
}

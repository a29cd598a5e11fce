// Says whether a draining server can be switched off.
import ./fleet { ServerId }
import ./observation { Block, Observation }

pub type Outlook = safe | unknown | copies_left(Size)

// The server said that it's gone, and no upload is on its way there.
spec fn is_gone_from(block: Block, server: ServerId) -> Bool {
  every held in block.copies.all {
    if held.place.server == server {
      held.status == :absent
        and every call in block.copies.calls { call.method != :put or call.place != held.place }
    }
  }
}

fn may_hold(server: ServerId, block: Block) -> Bool {
  claim result == not is_gone_from(block, server)

  block.copies.all.any(
    held => held.place.server == server
      and (held.status != :absent or block.copies.may_get(:put, held.place))
  )
}

// `has_skipped` says that some manifest isn't among the observations.
pub fn outlook(server: ServerId, observations: [Observation], has_skipped: Bool) -> Outlook {
  claim (result == :safe)
    == (not has_skipped and every observation in observations {
      every block in observation.blocks { is_gone_from(block, server) }
    })

  left = observations.sum(observation => observation.blocks.count(block => may_hold(server, block)))
  if left > 0 { :copies_left(left) } else if has_skipped { :unknown } else { :safe }
}

pub fn Outlook.words(self) -> Text {
  match self {
    :safe => "safe to retire"
    :unknown => "unknown, since a manifest was skipped"
    :copies_left(count) => "{count.with_noun("copy", "copies")} left"
  }
}

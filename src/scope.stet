// Which servers a run may send blocks to, and which it may remove copies from.
import ./fleet { Fleet, Place, ServerId }

pub type Scope {
  pub readonly servers: Fleet,
  pub readonly rebalances: Bool,
  // The servers that have been given up on.
  pub readonly down: Set<ServerId>,
  // The servers that take blocks. They're the active ones, until they're lost or closed.
  pub readonly open: List<Place>,
}
  claim every place in @open { not @down.has(place.server) }

pub fn Scope.new(take servers: Fleet, rebalances: Bool = false, down: [ServerId] = []) -> Scope {
  claim every place in result.open { not down.has(place.server) }

  lost = Set.of(down)
  open = servers.active_places().filter(place => not lost.has(place.server))
  Scope { servers, rebalances, down: lost, open }
}

pub fn Scope.is_open(self, server: ServerId) -> Bool { @open.any(place => place.server == server) }

// It's sent no more blocks, though its copies still count.
pub fn Scope.close(edit self, server: ServerId) { @open.retain(place => place.server != server) }

pub fn Scope.lose(edit self, lost: Set<ServerId>) {
  @open.retain(place => not lost.has(place.server))
  @down.add_all(lost)
}

pub fn Scope.is_draining(self, place: Place) -> Bool { @servers.state_of(place) == :draining }

pub fn Scope.may_remove_from(self, place: Place) -> Bool {
  @is_draining(place) or (@rebalances and @servers.state_of(place) == :active)
}

// Every place where one block is or may be, and what this run has found there.
import ./fleet { Place }

// A call that got no answer may still arrive. After this long, it's taken that it won't.
pub const call_lifetime = 1h

pub table Status | words: Str {
  unchecked      | "not checked"
  sound          | "sound"
  absent         | "gone"
  damaged        | "damaged"
  unreadable     | "unreadable"
  unreachable    | "unreachable"
}

// A call for the copy failed, so it may yet be sound.
pub fn Status.may_come_back(self) -> Bool { self is :unreadable | :unreachable }

// A copy is `kept` once it has been read in full so that another could go. One that's `dismissed`
// has had this run's only try at removing it.
pub type Fate = undecided | kept | dismissed

pub data BlockCopy {
  place: Place,
  // Set when an upload begins or a read goes wrong, and cleared once the copy has been read in full
  // and has matched its checksum. It's saved, so that a later run doesn't trust the copy either.
  doubted_since: Moment? = none,
  status: Status = :unchecked,
  // This run has uploaded the block here, or tried to. It doesn't try twice, so that it ends.
  was_sent: Bool = false,
  // That upload was for a move, and not for a repair.
  is_move: Bool = false,
  fate: Fate = :undecided,
}

// Says which copy of a block a call was about. This run's upload isn't the copy that it replaced
// on the same server, so a slow read of the old one says nothing about the new.
pub data CopyId { place: Place, was_sent: Bool }

pub fn BlockCopy.id(self) -> CopyId {
  claim result.place == @place and result.was_sent == @was_sent

  CopyId { place: @place, was_sent: @was_sent }
}

pub fn upload_to(place: Place) -> CopyId { CopyId { place, was_sent: true } }

// This run has read it in full and matched its checksum, to keep it or to confirm its upload.
pub fn BlockCopy.was_read(self) -> Bool { @status == :sound and (@was_sent or @fate == :kept) }

// The survey has yet to hear from its server, so it's neither found nor missing.
pub fn BlockCopy.is_unanswered(self) -> Bool { @status == :unchecked and not @was_sent }

pub type Method = put | delete

// A call that changes a copy, and is about to be sent or got no answer. One that's past `until`
// when the catalog is loaded is dropped, and any other is heeded for the whole run.
pub data Call { method: Method, place: Place, until: Moment }

pub type Copies {
  pub readonly all: List<BlockCopy>,
  pub readonly calls: List<Call>,
  // The copies that this run has struck off on their server's word, without a DELETE. That server's
  // disk may only be unmounted, so they're kept for `recall`, in case the block is lost after all.
  pub readonly recallable: List<BlockCopy> = [],
}
  claim has_no_repeats(@all)

  // A place that this run has uploaded to is never forgotten, whatever is found there.
  claim every method {
    every before in old @all {
      if before.was_sent { @lists_upload(before.place) }
    }
  }

pub spec fn has_no_repeats(all: [BlockCopy]) -> Bool {
  every at, held in all {
    every earlier in 0..at { all[earlier].place != held.place }
  }
}

pub spec fn Copies.lists(self, place: Place) -> Bool {
  any held in @all { held.place == place }
}

pub spec fn Copies.lists_upload(self, place: Place) -> Bool {
  any held in @all { held.place == place and held.was_sent }
}

pub fn Copies.new(take all: List<BlockCopy>, take calls: List<Call> = []) -> Copies {
  proved require has_no_repeats(all)

  Copies { all, calls }
}

// What the manifest records.
pub fn Copies.listing(self) -> List<(Place, Moment?)> {
  @all.map(held => (held.place, held.doubted_since))
}

// Some copy is sound, as far as this run knows.
pub fn Copies.was_found(self) -> Bool { @all.any(held => held.status == :sound) }

pub fn Copies.sound(self) -> List<BlockCopy> { @all.filter(held => held.status == :sound) }

pub fn Copies.has_unanswered(self) -> Bool { @all.any(held => held.is_unanswered()) }

// Whatever was found there, a listed copy keeps its rack, since it may turn up again.
pub fn Copies.may_be_on(self, rack: Size) -> Bool { @all.any(held => held.place.rack == rack) }

pub fn Copies.was_found_at(self, place: Place) -> Bool {
  @all.any(held => held.place == place and held.status == :sound)
}

pub fn Copies.was_sent_to(self, place: Place) -> Bool {
  @all.any(held => held.place == place and held.was_sent)
}

// An upload that went wrong would spoil a sound copy, and a late DELETE would take a new one.
pub fn Copies.can_be_sent_to(self, place: Place) -> Bool {
  not @was_sent_to(place) and not @was_found_at(place) and not @may_get(:delete, place)
}

pub fn Copies.is_uploading(self) -> Bool {
  @all.any(held => held.was_sent and held.status == :unchecked)
}

pub fn Copies.may_get(self, method: Method, place: Place) -> Bool {
  claim result == any call in @calls { call.method == method and call.place == place }

  @calls.any(call => call.method == method and call.place == place)
}

// This run's call can no longer arrive. An earlier run's still may, and comes before it in the
// list.
pub fn Copies.settle(edit self, method: Method, place: Place) {
  at = @calls.find_last_where(call => call.method == method and call.place == place)
    else panic("a call is listed before it's sent")
  @calls.remove(at)
}

// Lists the place before anything is uploaded to it.
pub fn Copies.begin_upload(edit self, place: Place, now: Moment, is_move: Bool = false) {
  claim @all.has(BlockCopy {
    place,
    doubted_since: now,
    status: :unchecked,
    was_sent: true,
    is_move,
  })

  claim every held in @all { held.place == place or (old @all).has(held) }
  claim every before in old @all { @lists(before.place) }

  sent = BlockCopy { place, doubted_since: now, was_sent: true, is_move }
  if @all.find_where(held => held.place == place) is some(at) {
    @all[at] = sent
  } else {
    @all.push(sent)
  }

  @calls.push(Call { method: :put, place, until: now + call_lifetime })
}

// Records what a call found of `seen`, unless the block has been uploaded there since it began.
pub fn Copies.note(edit self, seen: CopyId, status: Status, now: Moment) {
  // A place is forgotten only if the block is gone from it, and was found somewhere else.
  claim every before in old @all {
    @lists(before.place)
      or ((any held in @all { held.status == :sound })
        and (before.status == :absent or (before.place == seen.place and status == :absent)))
  }

  // An earlier run's upload keeps its place for an hour, since it may still be on its way.
  claim every before in old @all {
    if before.doubted_since is some(since) and now - since < 1h { @lists(before.place) }
  }

  claim every held in @all {
    any before in old @all { before.id() == held.id() }
  }

  // The copy that was seen gets this status, and the others stay as they were.
  claim every held in @all {
    if held.id() == seen { held.status == status } else { (old @all).has(held) }
  }

  // A copy that was found to be damaged or unreadable is doubted.
  claim every held in @all {
    if held.id() == seen {
      if status is :damaged | :unreadable { held.doubted_since is not none }
    }
  }

  at = @position_of(seen) else return
  @all[at].status = status
  if status == :sound { @all[at].doubted_since = none }
  if status is :damaged | :unreadable and @all[at].doubted_since is none {
    @all[at].doubted_since = now
  }

  if @was_found() {
    gone = @all.filter(
      held => held.status == :absent and not @is_pinned(held) and not held.is_newly_doubted(now)
    )
    @all.retain(held => not gone.has(held))
    @recallable.append(gone)
  }
}

// Lists a copy that was struck off, with any doubt that there was about it.
pub fn Copies.recall(edit self, gone: BlockCopy) {
  spec listed = BlockCopy { place: gone.place, doubted_since: gone.doubted_since, status: :absent }
  claim @all == old @all or @all == old @all + [listed]

  if @all.any(held => held.place == gone.place) { return }
  @all.push(BlockCopy { place: gone.place, doubted_since: gone.doubted_since, status: :absent })
}

// Has the next run read `seen`, unless the block has been uploaded there since. Returns whether
// that's news.
pub fn Copies.doubt(edit self, seen: CopyId, now: Moment) -> Bool {
  claim every held in @all {
    if held.id() == seen { held.doubted_since is not none }
  }

  // What this run has found stays as it was.
  claim @all.size == (old @all).size and every at, before in old @all {
    @all[at] == BlockCopy { ..before, doubted_since: @all[at].doubted_since }
  }

  at = @position_of(seen) else return false
  if @all[at].doubted_since is not none { return false }
  @all[at].doubted_since = now
  true
}

// It was found, and no DELETE is on its way to it.
pub fn Copies.can_keep(self, place: Place) -> Bool {
  claim result
    == ((any held in @all { held.place == place and held.status == :sound })
      and every call in @calls { call.method != :delete or call.place != place })

  @was_found_at(place) and not @may_get(:delete, place)
}

// Lists a DELETE before it's sent, unless `kept` can't take over from that copy.
pub fn Copies.begin_removal(edit self, place: Place, kept: Place, until: Moment) -> Bool {
  claim result == (place != kept and (old self).can_keep(kept))
  claim if result { @can_keep(kept) and @may_get(:delete, place) }

  if place == kept or not @can_keep(kept) { return false }
  at = @all.find_where(held => held.place == kept) else panic("it was found")
  @all[at].fate = :kept
  @calls.push(Call { method: :delete, place, until })
  true
}

// Records the outcome of a DELETE. `is_gone` is its server's word.
pub fn Copies.end_removal(edit self, place: Place, is_gone: Bool, now: Moment) {
  // The other copies stay as they were.
  claim every before in old @all { before.place == place or @all.has(before) }

  // This one is struck off exactly if it's gone for good, and the block was found somewhere else.
  claim if (old self).lists(place) {
    @lists(place)
      != (is_gone
        and @was_found()
        and not (old self).lists_upload(place)
        and not @may_get(:put, place))
  }

  at = @all.find_where(held => held.place == place) else return
  @all[at].fate = :dismissed
  if not is_gone { return }

  @all[at].status = :absent
  if @is_pinned(@all[at]) or not @was_found() {
    @all[at].doubted_since = @all[at].doubted_since else now
  } else {
    @all.remove(at)
  }
}

fn Copies.position_of(self, id: CopyId) -> Size? { @all.find_where(held => held.id() == id) }

// ## Uploads that may still arrive
// One that comes late puts a block back on a server that said it was gone. So it bears both on when
// a copy is struck off and on when it's sent a DELETE.

// This copy stays listed even if it's gone, however it went. A listed upload may yet bring it back,
// and this run has to remember its own uploads, so that it tries each server once.
fn Copies.is_pinned(self, held: BlockCopy) -> Bool { held.was_sent or @may_get(:put, held.place) }

// A doubt may be for an upload that `calls` lacks, since older builds don't add to that list. So
// `note` keeps such a copy listed too. `end_removal` doesn't, or removing a damaged copy would keep
// its server from being retired for an hour.
fn BlockCopy.is_newly_doubted(self, now: Moment) -> Bool {
  @doubted_since is some(since) and now - since < call_lifetime
}

// A DELETE could overtake the upload and remove nothing, so it's left to a later run. This asks
// less than `is_pinned`, since a copy that has arrived can be removed, and then just stays listed.
pub fn Copies.is_too_soon_to_remove(self, held: BlockCopy) -> Bool {
  if held.was_sent { return held.status is not :sound | :damaged }
  held.status == :absent and @may_get(:put, held.place)
}

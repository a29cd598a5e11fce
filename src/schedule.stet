// The state of a run, and the rule for which job starts next. It does no input or output.
import ./blocks { Record }
import ./copies { CopyId, Method, Status }
import ./danger { Danger }
import ./fleet { Place, ServerId }
import ./grid { Cell, Stripe }
import ./jobs { Id, Job, Kind, Removal, Work }
import ./observation { Observation, is_free }
import ./placement
import ./scope { Scope }
import ./tidy { Mode, Tidier }

const max_failed_uploads = 10

// `danger`, `next` and `is_surveyed` follow from the rest. They're kept because every choice looks
// at them all.
type Entry {
  observation: Observation,
  in_progress: Map<Cell, Kind> = Map(),
  danger: Danger,
  next: Work? = none,
  is_surveyed: Bool,
  // A live server failed the survey's call for one of its blocks. A bad disk may have any number of
  // those, so they don't get ahead of an observation that's just as endangered.
  loses_ties: Bool,
  // With --rebalance, the run keeps to what a dry run would have shown. It chooses afresh once
  // something goes wrong, since another copy may then have to go instead.
  mode: Mode = :afresh,
}
  claim @danger == danger.assess(@observation.known_damage())
  claim @is_surveyed == @observation.is_surveyed()

pub type Schedule {
  entries: List<Entry>,
  running: Size = 0,
  // How many blocks each server may hold or has been sent.
  load: List<Int>,
  // How many uploads in a row each server has failed.
  failures: Map<ServerId, Int> = Map(),
  scope: Scope,
}
  claim every entry in @entries { entry.next == entry.next_work(@scope) }
  claim every entry in @entries {
    if not entry.has_repair() and entry.in_progress.is_empty() {
      is_finished(entry.observation, @scope.open)
    }
  }

  claim @running == @entries.sum(entry => entry.in_progress.size)

  // Whatever the other slots do, a reservation stays listed.
  claim every method except [change] {
    @entries.size == old @entries.size
      and every id, entry in old @entries { @entries[id].observation.follows(entry.observation) }
  }

// The observations no longer count on the servers that `scope` has as down.
pub fn Schedule.new(take observations: List<Observation>, take scope: Scope) -> Schedule {
  var load = List.filled(scope.servers.servers.size, 0), entries = List<Entry>()
  for observation in take observations {
    for block in observation.blocks {
      for held in block.copies.all {
        if held.status is :sound | :unchecked { load[held.place.server] += 1 }
      }
    }

    assessed = danger.assess(observation.known_damage())
    is_surveyed = observation.is_surveyed()
    loses_ties = observation.blocks.any(
      block => block.copies.all.any(
        held => held.status.may_come_back() and not scope.down.has(held.place.server)
      )
    )
    var entry = Entry { observation, danger: assessed, is_surveyed, loses_ties }
    if scope.rebalances and is_surveyed {
      entry.mode = :as_previewed(entry.tidier(scope).preview())
    }

    entry.find_next(scope)
    entries.push(entry)
  }

  Schedule { entries, load, scope }
}

// The block to rebuild next. It needs a rack to go to, and it waits for the repairs that unlock it.
// But it doesn't wait for a block that has no rack or isn't answered for, if its job can rebuild
// that in memory.
fn ready_block(observation: Observation, in_progress: Set<Cell>, open: [Place]) -> Cell? {
  claim if result is some(cell) {
    observation.damage().can_rebuild(cell)
      and not in_progress.has(cell)
      and is_wanted(observation, cell, open)
  }

  // If there's none, each block that's wanted can't be rebuilt, or needs one that's in progress.
  claim if result is none {
    every cell: Cell {
      if observation.damage().can_rebuild_without(in_progress, cell) {
        not is_wanted(observation, cell, open)
      }
    }
  }

  claim if result is none and in_progress.is_empty() { is_finished(observation, open) }

  if observation.is_unsavable { return none }

  (damage, known) = (observation.damage(), observation.known_damage())
  var wanted = Set<Cell>()
  for cell in known.missing {
    invariant every other: Cell {
      wanted.has(other)
        == (known.missing.has(other)
          and not _rest.has(other)
          and not in_progress.has(other)
          and any place in open { observation.suits(other, place) })
    }

    if not in_progress.has(cell) and placement.has_room(observation, cell, open) {
      wanted.add(cell)
    }
  }

  danger.weakest(known, damage.first_of(wanted, in_progress))
}

// It's known to be missing, and has a server to go to that its manifest could list.
spec fn is_wanted(observation: Observation, cell: Cell, open: [Place]) -> Bool {
  observation.is_known_missing(cell)
    and not observation.is_unsavable
    and any place in open { observation.suits(cell, place) }
}

// No block that can be rebuilt is wanted.
spec fn is_finished(observation: Observation, open: [Place]) -> Bool {
  opaque
  every cell: Cell {
    if observation.damage().can_rebuild(cell) { not is_wanted(observation, cell, open) }
  }
}

// The blocks that slots are working on.
fn Entry.busy(self) -> Set<Cell> {
  claim every cell: Cell { result.has(cell) == @in_progress.has(cell) }

  Set.of(@in_progress.keys())
}

fn Entry.is_repairing(self) -> Bool {
  claim result == any _, kind in @in_progress { kind is :repair }

  @in_progress.any((_, kind) => kind is :repair)
}

fn Entry.has_repair(self) -> Bool { @next is some(work) and work.kind is :repair }

fn Entry.tidier(self, scope: Scope) -> Tidier {
  Tidier { observation: @observation, scope, mode: @mode }
}

// Moves and removals wait for their own observation's repairs, which need its copies and racks.
fn Entry.next_work(self, scope: Scope) -> Work? {
  busy = @busy()
  if ready_block(@observation, busy, scope.open) is some(cell) {
    return Work { cell, kind: :repair }
  }

  if @is_repairing() { return none }
  @tidier(scope).next_work(busy)
}

fn Entry.find_next(edit self, scope: Scope) {
  claim @next == @next_work(scope)
  claim if not @has_repair() and @in_progress.is_empty() { is_finished(@observation, scope.open) }

  @next = @next_work(scope)
}

// Every change to an observation goes through here, so that it's ranked again.
fn Entry.change(edit self, scope: Scope, f: fn(edit Observation)) {
  claim @next == @next_work(scope)
  claim if not @has_repair() and @in_progress.is_empty() { is_finished(@observation, scope.open) }

  f(edit @observation)
  @danger = danger.assess(@observation.known_damage())
  @is_surveyed = @observation.is_surveyed()
  @find_next(scope)
}

fn Schedule.change(edit self, id: Id, f: fn(edit Observation)) { @entries[id].change(@scope, f) }

// A call has failed or found damage, which no dry run could have foreseen.
fn Schedule.drop_preview(edit self, id: Id) {
  if @entries[id].mode is :afresh { return }
  @entries[id].mode = :afresh
  @entries[id].find_next(@scope)
}

fn Entry.goes_before(self, other: Entry) -> Bool {
  if @has_repair() != other.has_repair() { return @has_repair() }
  if @danger != other.danger { return @danger.outranks(other.danger) }
  other.loses_ties and not @loses_ties
}

// The most endangered entry that has a repair to start, or if there's none, that has other work.
fn first_in_line(entries: [Entry]) -> Id? {
  claim (result is none) == every entry in entries { entry.next is none }
  claim if result is some(id) {
    id < entries.size and entries[id].next is not none and every entry in entries {
      if entry.has_repair() or (entry.next is not none and not entries[id].has_repair()) {
        entry.has_repair() == entries[id].has_repair()
          and not entry.danger.outranks(entries[id].danger)
      }
    }
  }

  var best: Id? = none
  for id, entry in entries {
    if entry.next is none { continue }
    if best is some(leader) and not entry.goes_before(entries[leader]) { continue }
    best = id
  }

  best
}

// Gives a free slot its job, or none if nothing can start now.
pub fn Schedule.start_job(edit self) -> Job? {
  // A move or a removal only gets a slot that no repair can use.
  claim (result is some(job) and job.kind is :repair) == any entry in old @entries {
    ready_block(entry.observation, entry.busy(), old @scope.open) is not none
  }

  // No observation that has a repair to start is more endangered than the one that gets the slot.
  claim if result is some(job) {
    every entry in old @entries {
      if ready_block(entry.observation, entry.busy(), old @scope.open) is not none {
        not danger.assess(entry.observation.known_damage())
          .outranks(danger.assess(job.observation.known_damage()))
      }
    }
  }

  // The same goes for the others' moves and removals, and none starts beside its own repairs.
  claim if result is some(job) and job.kind is not :repair {
    job.id < @entries.size
      and not (old @entries)[job.id].is_repairing()
      and every entry in old @entries {
        if entry.next_work(old @scope) is not none {
          not entry.danger.outranks((old @entries)[job.id].danger)
        }
      }
  }

  claim (result is none) == every entry in old @entries { entry.next_work(old @scope) is none }

  // The job is that observation's ready block or its next other work, which no other slot has.
  claim if result is some(job) {
    job.id < @entries.size
      and identical(job.observation, (old @entries)[job.id].observation)
      and @entries[job.id].in_progress.get(job.cell) == job.kind
      and if job.kind is :repair {
        ready_block(job.observation, (old @entries)[job.id].busy(), old @scope.open) == job.cell
      } else {
        (old @entries)[job.id].next_work(old @scope) == Work { cell: job.cell, kind: job.kind }
      }
  }

  // The work only runs out once no block that can be rebuilt is wanted.
  claim if result is none and @running == 0 {
    every entry in @entries { is_finished(entry.observation, @scope.open) }
  }

  id = try first_in_line(@entries)
  Work { cell, kind } = @entries[id].next else panic("the entry has work to start")
  @entries[id].in_progress[cell] = kind
  @entries[id].find_next(@scope)
  @running += 1
  Job { id, cell, kind, observation: @entries[id].observation }
}

// If the block is still missing, it's offered again for as long as there's a way left to try.
pub fn Schedule.finish_job(edit self, id: Id, cell: Cell) {
  require @entries[id].in_progress.has(cell)
  claim not @entries[id].in_progress.has(cell)

  @entries[id].in_progress.swap_remove(cell)
  @entries[id].find_next(@scope)
  @running -= 1
}

pub fn Schedule.is_idle(self) -> Bool {
  claim result == every entry in @entries { entry.in_progress.is_empty() }

  @running == 0
}

// Until it is, an answer may still bring more work.
pub fn Schedule.is_surveyed(self) -> Bool {
  claim result == every entry in @entries { entry.observation.is_surveyed() }

  @entries.all(entry => entry.is_surveyed)
}

pub fn Schedule.note(edit self, id: Id, cell: Cell, seen: CopyId, status: Status, now: Moment) {
  if status != :sound { @drop_preview(id) }
  @entries[id].change(
    @scope,
    observation => observation.note(cell, seen, status, @scope.servers, now),
  )
}

// Records an answer to the survey, which may have been on its way when its server was given up on.
// Returns whether an idle slot should look again, for a job, a dead server or the end of the work.
pub fn Schedule.note_answer(
  edit self,
  id: Id,
  cell: Cell,
  seen: CopyId,
  status: Status,
  now: Moment,
) -> Bool {
  is_down = @scope.down.has(seen.place.server)
  @note(id, cell, seen, if is_down and status == :sound { :unreachable } else { status }, now)
  if status.may_come_back() and not is_down { @entries[id].loses_ties = true }
  status != :sound or @entries[id].next is not none or @is_surveyed()
}

pub fn Schedule.doubt(edit self, id: Id, cell: Cell, seen: CopyId, now: Moment) {
  @change(id, observation => observation.doubt(cell, seen, now))
}

pub fn Schedule.settle(edit self, id: Id, cell: Cell, method: Method, place: Place) {
  @change(id, observation => observation.settle(cell, method, place))
}

pub fn Schedule.distrust(edit self, id: Id, stripe: Stripe) {
  @change(id, observation => observation.distrust(stripe))
}

pub fn Schedule.stop_saving(edit self, id: Id) {
  @change(id, observation => observation.stop_saving())
}

// Chooses a server for a block and takes its rack in one step, so that no other job can.
pub fn Schedule.reserve(edit self, id: Id, cell: Cell, now: Moment) -> Place? {
  // A block is only turned away if no open server suits it.
  claim (result is none)
    == every place in old @scope.open { not (old @entries)[id].observation.suits(cell, place) }
  claim if result is some(place) { (old @scope.open).has(place) }
  claim if result is some(place) {
    before = (old @entries)[id].observation
    is_free(before.grid, before.blocks, cell, place.rack)
      and before.suits(cell, place)
      and @entries[id].observation.blocks[cell].copies.lists_upload(place)
  }

  // A repair leaves no rack to a move.
  is_move = @entries[id].in_progress.get(cell) is some(:move)
  movers = if is_move { @entries[id].tidier(@scope).movers() } else { [] }
  place = try placement.propose(@entries[id].observation, cell, @scope.open, @load, movers)
  @change(id, observation => {
    if not observation.reserve(cell, place, now, is_move) { panic("a taken rack was proposed") }
  })

  @load[place.server] += 1
  place
}

// Lists the DELETE, unless a repair has begun since the job did or the kept copy has been lost.
pub fn Schedule.begin_removal(
  edit self,
  id: Id,
  cell: Cell,
  removal: Removal,
  until: Moment,
) -> Bool {
  if @entries[id].is_repairing() { return false }

  var has_begun = false
  @change(id, observation => {
    has_begun = observation.begin_removal(cell, removal.place, removal.kept.place, until)
  })

  has_begun
}

pub fn Schedule.end_removal(
  edit self,
  id: Id,
  cell: Cell,
  place: Place,
  is_gone: Bool,
  now: Moment,
) {
  was_counted =
    @entries[id].observation.blocks[cell].copies.sound().any(held => held.place == place)
  if is_gone and was_counted { @load[place.server] -= 1 }
  if not is_gone { @drop_preview(id) }
  @entries[id].change(
    @scope,
    observation => observation.end_removal(cell, place, is_gone, @scope.servers, now),
  )
}

fn Schedule.close(edit self, server: ServerId) {
  if not @scope.is_open(server) { return }
  @scope.close(server)
  for edit entry in @entries {
    entry.mode = :afresh
    entry.find_next(@scope)
  }
}

// A server that keeps failing uploads, as a full one does, is offered no more.
pub fn Schedule.count_upload(edit self, server: ServerId, is_stored: Bool) {
  spec in_a_row = if is_stored { 0 } else { ((old @failures).get(server) else 0) + 1 }
  claim every id: ServerId {
    @failures.get(id) == if id == server { in_a_row } else { (old @failures).get(id) }
  }

  claim @scope.open == (old @scope.open).filter(place => place.server != server or in_a_row < 10)

  edit failures = @failures.get_or_insert(server, 0)
  failures = if is_stored { 0 } else { failures + 1 }
  if failures >= max_failed_uploads { @close(server) }
}

fn Entry.lose_servers(edit self, scope: Scope, lost: Set<ServerId>, now: Moment) {
  claim @observation.follows(old @observation)
  claim every server in lost { not @observation.counts_on(server) }

  @mode = :afresh
  @change(scope, observation => observation.lose_servers(lost, scope.servers, now))
}

// It takes one pass over the observations, however many of these servers are news.
pub fn Schedule.lose_servers(edit self, down: [ServerId], now: Moment) {
  claim every server in down { @scope.down.has(server) }
  claim every server in down {
    if not (old @scope).down.has(server) {
      (every place in @scope.open { place.server != server })
        and every entry in @entries { not entry.observation.counts_on(server) }
    }
  }

  lost = Set.of(down.filter(server => not @scope.down.has(server)))
  if lost.is_empty() { return }

  @scope.lose(lost)
  for edit entry in @entries { entry.lose_servers(@scope, lost, now) }
  prove every server in lost {
    every entry in @entries { not entry.observation.counts_on(server) }
  }
}

pub fn Schedule.observation(self, id: Id) -> Observation {
  claim identical(result, @entries[id].observation)

  @entries[id].observation
}

pub fn Schedule.current_scope(self) -> Scope { @scope }

pub fn Schedule.record(self, id: Id, cell: Cell) -> Record { @entries[id].observation.record(cell) }

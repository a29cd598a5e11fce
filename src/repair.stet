// Runs the repair slots, each of which rebuilds or moves one block, or removes one copy, at a time.
import semaphore { Semaphore }
import tasks
import ./blocks { Verified }
import ./board { Board }
import ./catalog
import ./copies { Status, call_lifetime, upload_to }
import ./fleet { Fleet, Place }
import ./jobs { Id, Job, Removal }
import ./messages { progress, warn }
import ./observation { Observation, is_free }
import ./rebuild
import ./schedule { Schedule }
import ./scope { Scope }
import ./storage { Storage, Trouble }
import ./survey { Question }

pub data Archive { folder: Path, servers: Fleet, store: Storage, stall: Duration, reads_all: Bool }

// Saves take turns, or an older manifest could be the last to reach the disk.
shared port Saving = Semaphore

// Returns the observation as the catalog now has it, or none once a save of it has failed.
fn save(archive: Archive, id: Id) -> Observation? {
  semaphore.with_permit(Saving, () => {
    latest = Board.observation(id)
    if latest.is_unsavable { return none }
    if latest.is_changed {
      catalog.save(archive.folder, latest, archive.servers) catch e {
        if tasks.is_canceled() { fail Trouble.canceled }
        warn("can't save {latest.name}.json: {e.reason}")
        Board.stop_saving(id)
        return none
      }
    }

    some(latest)
  })
}

// Nothing was sent to this reserved place, so what had been found there still stands.
fn restore_finding(job: Job, place: Place) {
  before =
    job.observation.blocks[job.cell].copies.all.first_where(held => held.place == place) else return
  board.note_and_wake(job, job.cell, upload_to(place), before.status)
}

fn upload(store: Storage, job: Job, place: Place, block: Verified) -> Status {
  // A block only counts as stored once it has been read back.
  claim if succeeds and result == :sound {
    any Storage.verify(_, server, record) returned _ {
      server == place.server and record == block.record
    }
  }

  claim before Storage.verify(_, _, _) { Storage.store returned _ }

  {
    is_settled = store.store(place.server, block)
    store.verify(place.server, block.record)
    if is_settled { Board.settle(job.id, job.cell, :put, place) }
  } catch trouble {
    return survey.status_after(trouble)
  }

  :sound
}

// Tries one server after another, until one has the block or none is left.
fn place_block(archive: Archive, job: Job, block: Verified) {
  require block.record == job.observation.record(job.cell)

  // Each upload goes to the server that was last reserved for it, and the manifest is saved first.
  claim before Storage.store(_, server, sent) {
    sent.record == block.record
      and (last Board.reserve(job.id, job.cell, _) returned some(place) and place.server == server)
      and save.calls.size == Board.reserve.calls.size
      and save never failed
      and save never returned none
  }

  // The manifest that was saved lists that server for this block, on a rack that's free.
  claim before Storage.store(_, server, _) {
    last catalog.save(_, saved, _) returned _
      and saved.name == job.observation.name
      and job.cell < saved.blocks.size
      and any held in saved.blocks[job.cell].copies.all {
        held.place.server == server and is_free(saved.grid, saved.blocks, job.cell, held.place.rack)
      }
  }

  claim before save(_, id) {
    id == job.id and Board.reserve.calls.size == save.calls.size + 1
  }

  while Board.reserve(job.id, job.cell, Clock.now()) is some(place) {
    // This comes first, so that a later run knows of the upload even if this one is killed.
    saved = save(archive, job.id) else return restore_finding(job, place)
    if saved.name != job.observation.name or not saved.blocks[job.cell].copies.was_sent_to(place) {
      panic("a reservation stays listed")
    }

    status = upload(archive.store, job, place, block)
    board.note_and_wake(job, job.cell, upload_to(place), status)
    Board.count_upload(place.server, status == :sound)
    server = archive.servers.name_of(place)
    if status == :sound { return progress("stored {block.record.name} on {server}") }
    progress("couldn't store {block.record.name} on {server}")
  }
}

fn remove_copy(archive: Archive, job: Job, removal: Removal) {
  require removal.kept.place != removal.place
  require archive.servers.state_of(removal.kept.place) != :draining
  require archive.servers.state_of(removal.place) is :active | :draining

  // The copy that's kept has been read in full, and has matched this block's checksum.
  claim before Storage.remove(_, server, record) {
    server == removal.place.server
      and record == job.observation.record(job.cell)
      and (removal.kept.was_read()
        or any Storage.verify(_, source, checked) returned _ {
          source == removal.kept.place.server and checked == record
        })
  }

  // That's also the only way for a copy to be marked as kept, which spares it a second read.
  claim before Board.begin_removal(_, _, begun, _) {
    begun == removal and (removal.kept.was_read() or Storage.verify returned _)
  }

  // The manifest that was saved lists that copy, with no DELETE on its way to it, and lists this
  // one.
  claim before Storage.remove(_, _, _) {
    last catalog.save(_, saved, _) returned _
      and saved.name == job.observation.name
      and job.cell < saved.blocks.size
      and saved.blocks[job.cell].copies.can_keep(removal.kept.place)
      and saved.blocks[job.cell].copies.may_get(:delete, removal.place)
  }

  Removal { place, kept } = removal
  record = job.observation.record(job.cell)
  if not kept.was_read() {
    archive.store.verify(kept.place.server, record) catch trouble {
      return board.note_and_wake(job, job.cell, kept.id(), survey.status_after_read(trouble))
    }
  }

  // The DELETE is saved first, so that a later run knows of it even if this one is killed.
  until = Clock.now() + archive.store.retry_time() + call_lifetime
  if not Board.begin_removal(job.id, job.cell, removal, until) { return }
  saved = save(archive, job.id) else return Board.settle(job.id, job.cell, :delete, place)
  copies = saved.blocks[job.cell].copies
  if saved.name != job.observation.name
      or not saved.is_changed
      or not copies.may_get(:delete, place) {
    panic("a DELETE stays listed")
  }

  if not copies.can_keep(kept.place) { return Board.settle(job.id, job.cell, :delete, place) }

  deletion = archive.store.remove(place.server, record)
  if deletion.is_settled { Board.settle(job.id, job.cell, :delete, place) }
  Board.end_removal(job.id, job.cell, place, deletion.is_gone, Clock.now())
  outcome = if deletion.is_gone { "removed" } else { "couldn't remove" }
  progress("{outcome} {record.name} from {archive.servers.name_of(place)}")
}

fn run_slot(archive: Archive) {
  while board.wait_for_job() is some(job) {
    match job.kind {
      :repair => if rebuild.run(archive.store, job, archive.stall) is some(block) {
        place_block(archive, job, block)
      }
      :move | :back_up => if rebuild.fetch_or_run(archive.store, job, archive.stall)
          is some(block) {
        place_block(archive, job, block)
      }
      :remove(removal) => remove_copy(archive, job, removal)
    }

    board.finish_and_wake(job)
    _ = save(archive, job.id)
  }
}

// Saves what the survey has found, and asks the rest of its questions.
fn finish_survey(archive: Archive, changed: [Id], by_server: [List<Question>]) {
  for id in changed { _ = save(archive, id) }
  survey.finish(by_server, archive.store, archive.reads_all)

  // An answer may have changed a manifest without leading to a job.
  asked = by_server.flat_map(questions => questions.map(question => question.observation))
  for id in Set.of(asked) { _ = save(archive, id) }
}

// Takes the observations and the scope as the survey has left them so far, and returns them as the
// repairs do.
pub fn run(
  archive: Archive,
  take observations: List<Observation>,
  take scope: Scope,
  slots: Int,
) -> (List<Observation>, Scope) {
  ids = List<Id>.filled_by(observations.size, id => id)
  changed = ids.filter(id => observations[id].is_changed)
  questions = survey.open_questions(observations, archive.servers)
  with Board = Schedule(observations, scope), Saving = Semaphore.new(1) {
    _ = tasks.all(
      () => tasks.each_index(slots, _ => run_slot(archive)),
      () => finish_survey(archive, changed, questions),
    )
    (ids.map(id => Board.observation(id)), Board.current_scope())
  }
}

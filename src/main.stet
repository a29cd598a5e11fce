// restripe CATALOG --servers FILE
//
// Rebuilds an archive's missing blocks, and reports how safe each observation is.
import cli
import client
import io
import tasks
import web { Http }
import ./catalog { Loaded }
import ./fleet { Fleet }
import ./health { Health }
import ./messages { warn }
import ./observation { Observation }
import ./options { Options }
import ./repair { Archive }
import ./report
import ./retirement { Gap }
import ./scope { Scope }
import ./storage
import ./survey

// Every upload goes through `Storage.store`, which takes only a verified block.
claim never uses web.Http.send except [
  storage.Storage.look_for,
  storage.Storage.verify,
  storage.Storage.fetch,
  storage.Storage.store,
  storage.Storage.remove,
]

claim never uses web.Client.upload except [storage.Storage.store]
claim never uses storage.Storage.store except [repair.place_block]
claim never uses storage.Storage.remove except [repair.remove_copy]

// The only file that's written is a manifest, by the saves that take turns.
claim never uses files except [files.read, catalog.save, catalog.lock]
claim never uses catalog.save except [repair.save]

table Exit      | code: u8 {
  all_protected | 0
  some_readable | 1
  cannot_start  | 2
  some_lost     | 3
  incomplete    | 4
  not_drained   | 5
}

data Stop { exit: Exit, message: Text }

// These observations have nothing left on a draining server, though others may.
fn are_drained(observations: [Observation], servers: Fleet) -> Bool {
  claim result == every id, server in servers.servers {
    if server.state == :draining { retirement.outlook(id, observations, none) == :safe }
  }

  servers.draining().all(id => retirement.outlook(id, observations, gap: none) == :safe)
}

fn exit_for(observations: [Observation], is_drained: Bool) -> Exit {
  claim (result is :all_protected | :not_drained)
    == every observation in observations { report.verdict(observation) == :protected }
  claim result != if is_drained { Exit.not_drained } else { Exit.all_protected }
  claim (result == :some_lost)
    == any observation in observations { report.verdict(observation) == :lost }
  claim result is :all_protected | :some_readable | :some_lost | :not_drained

  verdicts = observations.map(observation => report.verdict(observation))
  if verdicts.has(:lost) { return :some_lost }
  if verdicts.has(:readable) { return :some_readable }
  if is_drained { :all_protected } else { :not_drained }
}

fn lock_catalog(folder: Path) -> io.Lock {
  catalog.lock(folder) catch e {
    message = if e.reason is :busy { "another run is repairing this catalog" } else { "{e}" }
    fail Stop { exit: :cannot_start, message }
  }
}

fn load_catalog(folder: Path, servers: Fleet, only: [Text]) -> Loaded {
  loaded = catalog.load(folder, servers, only) catch e {
    message = match e {
      catalog.NoManifest(missing) =>
        "the catalog has no manifest for {missing.names.map(name => "\"{name}\"").join(", ")}"
      io.Error(failure) => "{failure}"
    }

    fail Stop { exit: :cannot_start, message }
  }

  for bad in loaded.skipped { warn("skipped {bad.file}: {bad.reason}") }

  // An empty folder is more likely the wrong folder than a safe archive.
  if loaded.observations.is_empty() {
    fail Stop { exit: :cannot_start, message: "the catalog has no usable manifest" }
  }

  loaded
}

fn gap_in(loaded: Loaded) -> Gap? {
  if not loaded.skipped.is_empty() { return :skipped }
  if loaded.has_unnamed { :unnamed } else { none }
}

// A dry run stops after the survey.
fn survey_and_repair(
  given: Options,
  archive: Archive,
  take observations: List<Observation>,
) -> (List<Observation>, Scope) {
  {
    survey.run(
      edit observations,
      archive.servers,
      archive.store,
      given.verify,
      can_finish_later: not given.dry_run,
    )
    scope = Scope(archive.servers, given.rebalance, Health.down_servers())
    if given.dry_run { return (observations, scope) }
    repair.run(archive, observations, scope, given.slots)
  } catch e {
    reason = match e {
      storage.Trouble(:out_of_connections) =>
        "out of connections, so raise ulimit -n or lower --slots"
      storage.Trouble(_) | tasks.CancelReason(_) => panic("only a failure cancels the work")
    }

    fail Stop { exit: :incomplete, message: "stopped early: {reason}" }
  }
}

fn run(given: Options) -> Exit {
  claim if given.dry_run {
    storage.Storage.store never called
      and storage.Storage.remove never called
      and io.save never called
  }

  // A run that repairs reads the catalog under its lock, so it can't undo another's reservations.
  claim before catalog.load(_, _, _) { given.dry_run or catalog.lock returned _ }

  claim before catalog.load(_, _, names) { names == given.only.map(name => name.text()) }

  // The report is told whenever a manifest is left out, so that it calls no server safe to retire.
  claim before report.format(_, _, _, told) {
    last catalog.load(_, _, _) returned loaded
      and (told is none) == (loaded.skipped.is_empty() and not loaded.has_unnamed)
  }

  folder = given.catalog.path()
  (servers, store) = options.load_servers(given) catch e {
    fail Stop { exit: :cannot_start, message: e.reason }
  }

  _lock = if given.dry_run { none } else { some(lock_catalog(folder)) }
  loaded = load_catalog(folder, servers, given.only.map(name => name.text()))
  gap = gap_in(loaded)
  archive = Archive { folder, servers, store, stall: given.stall, reads_all: given.verify }
  (observations, scope) = survey_and_repair(given, archive, take loaded.observations)

  text = report.format(observations, scope, is_repaired: not given.dry_run, gap: gap)
  io.write_stdout(text) catch e {
    fail Stop { exit: :incomplete, message: "the report was lost: {e}" }
  }

  if gap == :skipped or observations.any(observation => observation.is_unsavable) {
    return :incomplete
  }

  exit_for(observations, are_drained(observations, scope.servers))
}

fn main() -> u8 {
  given = cli.read<Options>("restripe") catch e { return cli.report(e) }
  with Http = client.new_pool(quiet: true) {
    run(given).code catch stop {
      warn(stop.message)
      stop.exit.code
    }
  }
}

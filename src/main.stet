// restripe CATALOG --servers FILE
//
// Rebuilds an archive's missing blocks, and reports how safe each observation is.
import cli
import client
import io
import tasks
import web { Http }
import ./catalog
import ./messages { warn }
import ./observation { Observation }
import ./options { Options }
import ./repair { Archive }
import ./report
import ./storage
import ./survey

// Every upload goes through `Storage.store`, which takes only a verified block.
claim never uses web.Http.send except [
  storage.Storage.look_for,
  storage.Storage.verify,
  storage.Storage.fetch,
  storage.Storage.store,
]

claim never uses web.Client.upload except [storage.Storage.store]
claim never uses storage.Storage.store except [repair.place_block]

// The only file that's written is a manifest, by the saves that take turns.
claim never uses files except [files.read, catalog.save, catalog.lock]
claim never uses catalog.save except [repair.save]

table Exit      | code: u8 {
  all_protected | 0
  some_readable | 1
  cannot_start  | 2
  some_lost     | 3
  incomplete    | 4
}

data Stop { exit: Exit, message: Text }

fn exit_for(observations: [Observation]) -> Exit {
  claim (result == :all_protected)
    == every observation in observations { report.verdict(observation) == :protected }
  claim (result == :some_lost)
    == any observation in observations { report.verdict(observation) == :lost }
  claim result is :all_protected | :some_readable | :some_lost

  verdicts = observations.map(observation => report.verdict(observation))
  if verdicts.has(:lost) { return :some_lost }
  if verdicts.has(:readable) { :some_readable } else { :all_protected }
}

fn lock_catalog(folder: Path) -> io.Lock {
  catalog.lock(folder) catch e {
    message = if e.reason is :busy { "another run is repairing this catalog" } else { "{e}" }
    fail Stop { exit: :cannot_start, message }
  }
}

fn run(given: Options) -> Exit {
  claim if given.dry_run { storage.Storage.store never called and io.save never called }

  // A run that repairs reads the catalog under its lock, so it can't undo another's reservations.
  claim before catalog.load(_, _) { given.dry_run or catalog.lock returned _ }

  folder = given.catalog.path()
  (servers, store) = options.load_servers(given) catch e {
    fail Stop { exit: :cannot_start, message: e.reason }
  }

  _lock = if given.dry_run { none } else { some(lock_catalog(folder)) }
  var (observations, skipped) = catalog.load(folder, servers) catch e {
    fail Stop { exit: :cannot_start, message: "{e}" }
  }

  for bad in skipped { warn("skipped {bad.file}: {bad.reason}") }

  // An empty folder is more likely the wrong folder than a safe archive.
  if observations.is_empty() {
    fail Stop { exit: :cannot_start, message: "the catalog has no usable manifest" }
  }

  {
    survey.run(edit observations, servers, store, given.verify, can_finish_later: not given.dry_run)
    if not given.dry_run {
      observations = repair.run(
        Archive { folder, servers, store, stall: given.stall, reads_all: given.verify },
        observations,
        given.slots,
      )
    }
  } catch e {
    reason = match e {
      storage.Trouble(:out_of_connections) =>
        "out of connections, so raise ulimit -n or lower --slots"
      storage.Trouble(_) | tasks.CancelReason(_) => panic("only a failure cancels the work")
    }

    fail Stop { exit: :incomplete, message: "stopped early: {reason}" }
  }

  io.write_stdout(report.format(observations, servers, is_repaired: not given.dry_run)) catch e {
    fail Stop { exit: :incomplete, message: "the report was lost: {e}" }
  }

  is_complete = skipped.is_empty() and not observations.any(observation => observation.is_unsavable)
  if is_complete { exit_for(observations) } else { :incomplete }
}

fn main() -> u8 {
  given = cli.read<Options>("restripe") catch e { return cli.report(e) }
  with Http = client.new_pool(quiet: true) {
    run(given).code catch stop {
      warn(stop.message)
      stop.exit.code
    }
  }
}

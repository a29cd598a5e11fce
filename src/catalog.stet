// The folder of manifests.
import io
import ./fleet { Fleet }
import ./manifest
import ./observation { Observation }

pub data Skipped { file: Text, reason: Text }

// `has_unnamed` says that the folder has other manifests, which weren't read.
pub data Loaded { observations: List<Observation>, skipped: List<Skipped>, has_unnamed: Bool }

pub data NoManifest { names: List<Text> }

// The observation whose manifest this is, or none if the file is ignored.
fn observation_in(file: Str) -> Text? {
  if file.starts_with(".") { return none }
  Text(try file.strip_suffix(".json"))
}

// The names that a run covers, which is all of them if `only` is empty. They keep the catalog's
// order, since that settles ties.
fn select(names: [Text], only: [Text]) -> List<Text> {
  (known, named) = (Set.of(names), Set.of(only))
  unknown = named.keys().filter(name => not known.has(name))
  if not unknown.is_empty() { fail NoManifest { names: unknown.sorted() } }

  names.filter(name => only.is_empty() or named.has(name))
}

// One bad manifest mustn't keep the other observations from being repaired, so it's only skipped.
pub fn load(folder: Path, servers: Fleet, only: [Text]) -> Loaded {
  var observations = List<Observation>(), skipped = List<Skipped>()
  now = Clock.now()
  names = io.list_names(folder).filter_map(file => observation_in(file))
  selected = select(names, only)
  for name in selected {
    file = "{name}.json"
    observations.push(manifest.parse(name, io.read("{folder}/{file}"), servers, now)) catch e {
      reason = match e {
        manifest.Invalid(invalid) => invalid.reason
        io.Error(failure) => "{failure.reason}"
      }

      skipped.push(Skipped { file, reason })
    }
  }

  Loaded { observations, skipped, has_unnamed: selected.size < names.size }
}

pub fn save(folder: Path, observation: Observation, servers: Fleet) {
  claim if succeeds {
    any io.save(_, text, is_durable) returned _ {
      is_durable and text == manifest.format(observation, servers)
    }
  }

  io.save("{folder}/{observation.name}.json", manifest.format(observation, servers))
}

// Keeps other runs from repairing this catalog until the result is dropped.
pub fn lock(folder: Path) -> io.Lock { io.lock("{folder}/", 0s) }

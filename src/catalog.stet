// The folder of manifests.
import io
import ./fleet { Fleet }
import ./manifest
import ./observation { Observation }

pub data Skipped { file: Text, reason: Text }

// `has_unnamed` says that the folder has other manifests, which weren't read.
pub data Loaded { observations: List<Observation>, skipped: List<Skipped>, has_unnamed: Bool }

pub data NoManifest { names: List<Text> }

// The observation whose manifest this is, or none if the file is ignored.
fn observation_in(file: Str) -> Text? {
  if file.starts_with(".") { return none }
  Text(try file.strip_suffix(".json"))
}

// The names that a run covers, which is all of them if `only` is empty. They keep the catalog's
// order, since that settles ties.
fn select(names: [Text], only: [Text]) -> List<Text> {
  claim fails == any name in only { not names.has(name) }
  claim if succeeds {
    result == names.filter(name => only.is_empty() or only.has(name))
  }

  (known, named) = (Set.of(names), Set.of(only))
  unknown = named.keys().filter(name => not known.has(name))
  if not unknown.is_empty() { fail NoManifest { names: unknown.sorted() } }

  names.filter(name => only.is_empty() or named.has(name))
}

// One bad manifest mustn't keep the other observations from being repaired, so it's only skipped.
pub fn load(folder: Path, servers: Fleet, only: [Text]) -> Loaded {
  // No observation is loaded that wasn't named.
  claim if succeeds and not only.is_empty() {
    every observation in result.observations { only.has(observation.name) }
  }

  // Unless the result says that some are missing, every manifest in the folder is among them.
  claim if succeeds and result.skipped.is_empty() and not result.has_unnamed {
    last io.list_names(_) returned files and every file in files {
      if not file.starts_with(".") and file.strip_suffix(".json") is some(name) {
        any observation in result.observations { observation.name == name }
      }
    }
  }

  var observations = List<Observation>(), skipped = List<Skipped>()
  now = Clock.now()
  names = io.list_names(folder).filter_map(file => observation_in(file))
  selected = select(names, only)
  for at, name in selected {
    invariant if skipped.is_empty() {
      observations.map(observation => observation.name) == selected[..at]
    }

    file = "{name}.json"
    observations.push(manifest.parse(name, io.read("{folder}/{file}"), servers, now)) catch e {
      reason = match e {
        manifest.Invalid(invalid) => invalid.reason
        io.Error(failure) => "{failure.reason}"
      }

      skipped.push(Skipped { file, reason })
    }
  }

  Loaded { observations, skipped, has_unnamed: selected.size < names.size }
}

pub fn save(folder: Path, observation: Observation, servers: Fleet) {
  claim if succeeds {
    any io.save(_, text, is_durable) returned _ {
      is_durable and text == manifest.format(observation, servers)
    }
  }

  io.save("{folder}/{observation.name}.json", manifest.format(observation, servers))
}

// Keeps other runs from repairing this catalog until the result is dropped.
pub fn lock(folder: Path) -> io.Lock { io.lock("{folder}/", 0s) }

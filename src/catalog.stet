// The folder of manifests.
import io
import ./fleet { Fleet }
import ./manifest
import ./observation { Observation }

pub data Skipped { file: Text, reason: Text }

// One bad manifest mustn't keep the other observations from being repaired, so it's only skipped.
pub fn load(folder: Path, servers: Fleet) -> (List<Observation>, List<Skipped>) {
  var observations = List<Observation>(), skipped = List<Skipped>()
  now = Clock.now()
  for file in io.list_names(folder) {
    name = file.strip_suffix(".json") else continue
    if file.starts_with(".") { continue }

    observations.push(manifest.parse(name, io.read("{folder}/{file}"), servers, now)) catch e {
      reason = match e {
        manifest.Invalid(invalid) => invalid.reason
        io.Error(failure) => "{failure.reason}"
      }

      skipped.push(Skipped { file, reason })
    }
  }

  (observations, skipped)
}

pub fn save(folder: Path, observation: Observation, servers: Fleet) {
  claim if succeeds {
    any io.save(_, text, is_durable) returned _ {
      is_durable and text == manifest.format(observation, servers)
    }
  }

  io.save("{folder}/{observation.name}.json", manifest.format(observation, servers))
}

// Keeps other runs from repairing this catalog until the result is dropped.
pub fn lock(folder: Path) -> io.Lock { io.lock("{folder}/", 0s) }

// What the operator gives: the command line, and the file that lists the servers.
import cli
import json { Json }
import settings
import system { Setting }
import web
import ./fleet { Fleet, Server, State }
import ./storage { Endpoint, Storage }

// Rebuilds an archive's missing blocks, starting with the observations closest to being lost.
pub data Options {
  catalog: cli.File,    // the folder that has a manifest, NAME.json, for each observation
  servers: cli.File,    // the JSON file that lists the storage servers and their racks
  only: Names,          // cover only the observations that are named
  dry_run: Bool,        // only report what could be rebuilt, and change nothing
  rebalance: Bool,      // also remove spare copies, and move blocks off the racks that they share
  slots: Slots = 4,     // how many blocks to repair, move or remove at once
  verify: Bool,         // first read every block in full, to find those that are there but damaged
  stall: Wait = 3s,     // try the other direction too when a read makes no progress for this long
  timeout: Wait = 30s,  // give up on a call that makes no progress for this long
}

pub Options is cli.Cli { catalog as "CATALOG", only as "--only NAME" }

pub type Names = List<cli.AnyText>  // An observation's name may begin with a dash.
pub type Slots = Int where 1 <= it <= 1024
pub type Wait = Duration where it > 0s, "must be more than 0s"

data ServerEntry is Json { name: Text, rack: Text, url: Setting?, state: State = :active }

pub data BadServers { reason: Text }

fn client_for(entry: ServerEntry, timeout: Duration) -> web.Client? {
  if entry.state == :failed { return none }

  bad_url = BadServers { reason: "server {entry.name} needs an http:// or https:// url" }
  url = settings.parse_url(entry.url else fail bad_url) else fail bad_url
  web.Client { site: web.site(url) catch _ { fail bad_url }, timeout }
}

// The same for URLs that differ only by a final slash, or by the case of the scheme and the host.
fn normalized(url: Str) -> Text {
  (base, query) = url.cut('?')
  origin = base.split('/').list().first_items(3).join("/")
  path = base[origin.size..].trim_suffix("/")
  "{origin.lower_ascii()}{path}?{query else ""}"
}

// Two names for one server could put neighbors on one machine, whatever racks they give.
fn refuse_shared_urls(entries: [ServerEntry]) {
  var names = Map<Text, Text>()
  for entry in entries {
    if entry.state == :failed { continue }
    url = normalized(entry.url else panic("a server that hasn't failed has a url"))
    if names.get(url) is some(other) {
      fail BadServers { reason: "servers {other} and {entry.name} have the same url" }
    }

    names[url] = entry.name
  }
}

pub fn load_servers(options: Options) -> (Fleet, Storage) {
  entries = settings.load(
    () => settings.read_json<List<ServerEntry>>(cli.given<Options>().servers.path())
  ) catch e {
    fail BadServers { reason: "{e}" }
  }

  servers = entries.map(entry => Server { name: entry.name, rack: entry.rack, state: entry.state })
  listed = Fleet(servers) catch e {
    fail BadServers { reason: "server {e.name} is listed twice" }
  }

  endpoints =
    entries.map(entry => Endpoint { name: entry.name, client: client_for(entry, options.timeout) })
  refuse_shared_urls(entries)
  (listed, Storage(endpoints, options.timeout))
}

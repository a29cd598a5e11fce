// The JSON file that describes one observation. README.md has an example.
import codec
import json { Json }
import ./copies { BlockCopy, Call, Copies, Method, call_lifetime }
import ./fleet { Fleet }
import ./grid { Cell, Grid, Stripe }
import ./observation { Block, Observation }

// `blocks` has a list for each row of the grid.
data Manifest {
  block_size: BlockSize,
  blocks: List<List<BlockEntry>>,
  wrong_stripes: List<Text> = [],
  // If there's no such list, as in an older build's manifest, any doubt may be for an upload.
  unanswered_calls: List<CallEntry>? = none,
  rest: json.Unknown,
}

data BlockEntry { sha256: Text, copies: List<CopyEntry> }
data CopyEntry { server: Text, doubted_since: Moment? = none }
data CallEntry { method: Method, block: Text, server: Text, until: Moment }
type BlockSize = Size where it >= 1, "must be at least 1"

Manifest is Json {
  is_saved = true
  omits_defaults = true
}

pub data Invalid { reason: Text }

// A name goes into URLs and the report, so it's kept plain.
fn is_plain(name: Str) -> Bool {
  name.bytes.all(byte => byte.is_letter() or byte.is_digit() or byte is '.' | '_' | '+' | '-')
}

fn grid_of(rows: [List<BlockEntry>]) -> Grid? {
  if rows.size < 2 { return none }
  columns = rows[rows.size - 1].size
  if columns == 0 or rows[..rows.size - 1].any(row => row.size != columns + 1) { return none }
  Grid { rows: rows.size - 1, columns }
}

// A server that has been retired may have left the list, and then its calls no longer matter.
fn parse_calls(name: Str, entries: [CallEntry], servers: Fleet) -> List<Call> {
  entries.filter(entry => entry.block == name).filter_map(entry => Call {
    method: entry.method,
    place: try servers.place_named(entry.server),
    until: entry.until,
  })
}

fn possible_uploads(all: [BlockCopy]) -> List<Call> {
  all.filter_map(held => Call {
    method: :put,
    place: held.place,
    until: (try held.doubted_since) + call_lifetime,
  })
}

fn parse_block(
  name: Str,
  entry: BlockEntry,
  unanswered: List<CallEntry>?,
  servers: Fleet,
  now: Moment,
) -> Block {
  digest = codec.from_hex(entry.sha256) else []
  if digest.size != 32 {
    fail Invalid { reason: "{name}: sha256 must be 64 hex digits" }
  }

  var checksum: [u8; 32] = [0; 32]
  for at, byte in digest { checksum[at] = byte }

  var all = List<BlockCopy>()
  for listed in entry.copies {
    server = json.quote(listed.server)
    place = servers.place_named(listed.server)
      else fail Invalid { reason: "{name}: {server} isn't in the list of servers" }
    if all.any(held => held.place == place) {
      fail Invalid { reason: "{name}: {server} is listed twice" }
    }

    all.push(BlockCopy { place, doubted_since: listed.doubted_since })
  }

  calls = match unanswered {
    some(entries) => parse_calls(name, entries, servers)
    none => possible_uploads(all)
  }

  Block { checksum, copies: Copies(all, calls.filter(call => now < call.until)) }
}

fn parse_stripes(names: [Text], grid: Grid) -> Set<Stripe> {
  claim if succeeds {
    every name in names {
      any stripe in result { stripe.name() == name }
    }
  }

  var stripes = Set<Stripe>()
  for name in names {
    stripe = grid.stripe_named(name)
      else fail Invalid { reason: "wrong_stripes: the grid has no {json.quote(name)}" }
    stripes.add(stripe)
  }

  stripes
}

pub fn parse(name: Str, source: [u8], servers: Fleet, now: Moment) -> Observation {
  claim if succeeds { result.name == name }

  // Nothing counts as found until this run has asked its server.
  claim if succeeds {
    every block in result.blocks { not block.was_found() }
  }

  // Every stripe that the manifest records as wrong is taken to be.
  claim if succeeds {
    last json.decode_saved<Manifest>(_) returned manifest
      and every recorded in manifest.wrong_stripes {
        any stripe in result.bad_stripes { stripe.name() == recorded }
      }
  }

  if not is_plain(name) {
    fail Invalid { reason: "a name may only have ASCII letters, digits and . _ + -" }
  }

  manifest = json.decode_saved<Manifest>(source) catch e { fail Invalid { reason: "{e}" } }
  grid = grid_of(manifest.blocks) else fail Invalid {
    reason: "blocks must be rows of one length, and then a row that's one shorter",
  }

  var blocks = List<Block>()
  for row in manifest.blocks {
    for entry in row {
      block = grid.name_of(blocks.size)
      blocks.push(parse_block(block, entry, manifest.unanswered_calls, servers, now))
    }
  }

  Observation(
    name,
    grid,
    manifest.block_size,
    blocks,
    manifest.rest,
    parse_stripes(manifest.wrong_stripes, grid),
  )
}

spec fn describes(entry: BlockEntry, block: Block, servers: Fleet) -> Bool {
  entry.copies.size == block.copies.all.size and every at, held in block.copies.all {
    entry.copies[at].doubted_since == held.doubted_since
      and servers.servers.get(held.place.server) is some(server)
      and entry.copies[at].server == server.name
  }
}

fn entry_of(block: Block, servers: Fleet) -> BlockEntry {
  claim describes(result, block, servers)

  BlockEntry {
    sha256: codec.hex(block.checksum),
    copies: block.copies.all.map(held => CopyEntry {
      server: servers.name_of(held.place),
      doubted_since: held.doubted_since,
    }),
  }
}

fn call_entry(grid: Grid, cell: Cell, call: Call, servers: Fleet) -> CallEntry {
  CallEntry {
    method: call.method,
    block: grid.name_of(cell),
    server: servers.name_of(call.place),
    until: call.until,
  }
}

// An empty list is only saved beside a doubt, to say that it isn't for an upload.
fn calls_of(observation: Observation, servers: Fleet) -> List<CallEntry>? {
  claim every cell, block in observation.blocks {
    every call in block.copies.calls {
      result is some(saved) and saved.has(call_entry(observation.grid, cell, call, servers))
    }
  }

  var entries = List<CallEntry>()
  for cell, block in observation.blocks {
    entries.append(
      block.copies.calls.map(call => call_entry(observation.grid, cell, call, servers))
    )
  }

  has_doubts =
    observation.blocks.any(block => block.copies.all.any(held => held.doubted_since is not none))
  if has_doubts or not entries.is_empty() { entries } else { none }
}

fn manifest_of(observation: Observation, servers: Fleet) -> Manifest {
  // Read row by row, it lists the server of every copy of every block, with any doubt about it.
  spec listed = result.blocks.flat_map(row => row)
  claim listed.size == observation.blocks.size
    and every cell, block in observation.blocks { describes(listed[cell], block, servers) }

  claim every stripe in observation.bad_stripes { result.wrong_stripes.has(stripe.name()) }

  claim every cell, block in observation.blocks {
    every call in block.copies.calls {
      result.unanswered_calls is some(saved)
        and saved.has(call_entry(observation.grid, cell, call, servers))
    }
  }

  entries = observation.blocks.map(block => entry_of(block, servers))
  var rows = List<List<BlockEntry>>()
  for row in entries.chunks(observation.grid.columns + 1) {
    invariant rows.flat_map(done => done) + _rest.remaining().flat_map(left => left) == entries

    rows.push(copy row)
  }

  Manifest {
    block_size: observation.block_size,
    blocks: rows,
    wrong_stripes: observation.bad_stripes.keys().map(stripe => stripe.name()),
    unanswered_calls: calls_of(observation, servers),
    rest: observation.other_fields,
  }
}

pub fn format(observation: Observation, servers: Fleet) -> Text {
  json.pretty(json.encode(manifest_of(observation, servers))) + "\n"
}

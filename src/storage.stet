// Calls to the storage servers, which take HEAD, GET, PUT and DELETE at URL/BLOCK.
import sha256
import streams
import tasks
import web
import ./blocks { Record, Verified }
import ./fleet { ServerId }
import ./health { Health }
import ./messages { warn }

const max_attempts = 3
const retry_pause = 250ms
const probe_pause = 1s
const progress_bytes = 64 << 10

// A server that's marked as failed has no client.
pub data Endpoint { name: Text, client: web.Client? }

pub type Storage { endpoints: List<Endpoint>, pub readonly timeout: Duration }

pub fn Storage.new(take endpoints: List<Endpoint>, timeout: Duration) -> Storage {
  Storage { endpoints, timeout }
}

// Why a server didn't give or take a block.
pub type Trouble =
  | absent
  | damaged
  | refused(status: u16)
  | no_answer
  | timed_out
  // The server wasn't called, since it had been given up on.
  | given_up
  // These two say nothing about the server.
  | canceled
  | out_of_connections

// Checks that the block is there and has the right size, without reading it.
pub fn Storage.look_for(self, server: ServerId, record: Record) {
  @with_retries(server, client => check_size(client, record))
}

// Checks the block against its checksum, without keeping it in memory.
pub fn Storage.verify(self, server: ServerId, record: Record) {
  @with_retries(server, client => {
    var hash = sha256.Sha256.new()
    @download(client, record, tasks.Notify.new(), piece => hash.add(piece))
    if hash.size() != record.size or hash.digest() != record.checksum { fail Trouble.damaged }
  })
}

// Wakes `progress` for each `progress_bytes` that arrive, so that a trickle counts as a stall.
pub fn Storage.fetch(self, server: ServerId, record: Record, progress: tasks.Notify) -> Verified {
  @with_retries(server, client => {
    var bytes = List<u8>()
    @download(client, record, progress, piece => bytes.extend(piece))
    blocks.verify(record, bytes) else fail Trouble.damaged
  })
}

// Returns whether every attempt was answered, so that none can arrive later.
pub fn Storage.store(self, server: ServerId, block: Verified) -> Bool {
  // The answer's body isn't read, so it can't hold the call up.
  request = web.Request {
    method: "PUT",
    headers: [("content-type", "application/octet-stream")],
    max_body: 0,
    truncate_body: true,
  }

  var is_settled = true
  @with_retries(server, client => {
    result = client.upload(
      "/{block.record.name}",
      request,
      block.bytes.size,
      source: (edit at) => streams.next_from(block.bytes, edit at),
    )
    if may_still_arrive(result) { is_settled = false }
    _ = accepted(result)
  })

  is_settled
}

// `is_settled` says that no attempt can arrive later.
pub data Deletion { is_gone: Bool, is_settled: Bool }

// No attempt of `remove` begins later than this after the first.
pub fn Storage.retry_time(self) -> Duration { (@timeout + retry_pause) * max_attempts }

pub fn Storage.remove(self, server: ServerId, record: Record) -> Deletion {
  // With `status_only`, the client never repeats a call by itself, which would hide a lost one.
  request = web.Request { method: "DELETE", status_only: true, max_body: 0 }
  var is_settled = true
  status = @with_retries(server, client => {
    result = client.send("/{record.name}", request)
    if may_still_arrive(result) { is_settled = false }
    accepted(result).status
  }) catch trouble {
    if trouble is :canceled | :out_of_connections { fail trouble }
    return Deletion { is_gone: trouble == :absent, is_settled }
  }

  // The server has only queued it, and may carry it out at any time.
  if status == 202 { return Deletion { is_gone: false, is_settled: false } }

  Deletion { is_gone: true, is_settled }
}

// The call may have been sent, and no answer of the server's own has come.
fn may_still_arrive(result: web.SendResult) -> Bool {
  if result is :not_sent(_) | :invalid(_) { return false }
  result.status() is none or is_unavailable(trouble_of(result))
}

fn check_size(client: web.Client, record: Record) {
  response = accepted(client.send("/{record.name}", web.Request { method: "HEAD" }))
  if response.content_length() is some(size) and size != record.size { fail Trouble.damaged }
}

// The client's own timeout starts again at every byte, so this one waits for `progress` instead.
fn Storage.download(
  self,
  client: web.Client,
  record: Record,
  progress: tasks.Notify,
  add: fn([u8]),
) {
  tasks.cancel_when(
    () => {
      var call = client.open("/{record.name}", web.Request { max_body: record.size })
      var piece = List<u8>(), received = 0
      while call.next(edit piece) {
        if received % progress_bytes + piece.size >= progress_bytes { progress.wake_all() }
        received += piece.size
        add(piece)
      }
    },
    () => while progress.wait(@timeout) is :woke {},
  ) catch result {
    if result is :canceled(_) and not tasks.is_canceled() { fail Trouble.timed_out }

    // A server may still list a block whose contents it has lost. It's only gone if a HEAD agrees.
    if result.status() is some(status) and trouble_of(result) == :absent {
      check_size(client, record)
      fail Trouble.refused(status)
    }

    fail trouble_of(result)
  }
}

fn accepted(take result: web.SendResult) -> web.Response {
  if result is :response(response) and response.ok() { return response }
  fail trouble_of(result)
}

fn trouble_of(result: web.SendResult) -> Trouble {
  if tasks.is_canceled() { return :canceled }
  if result is :not_sent(:too_many) { return :out_of_connections }
  if result is :timed_out | :truncated(_, :timed_out) { return :timed_out }

  match result.status() {
    some(404 | 410) => :absent
    some(status) if not 200 <= status < 300 => :refused(status)
    some(_) if result is :too_large(_, _) => :damaged
    else => :no_answer
  }
}

// How long to wait before another attempt, or none if one wouldn't help. A dead disk gives a 500
// for each of its blocks, and a pause for every one would add up to hours.
table pause_after(trouble: Trouble) -> Duration? {
  :timed_out                        => 0s
  :no_answer or :out_of_connections => retry_pause
  :refused(408 | 429 | 502..=504)   => retry_pause
  :refused(500)                     => 0s
  :refused(_) or :given_up          => none
  :absent or :damaged or :canceled  => none
}

fn Storage.with_retries<T: Owned>(
  self,
  server: ServerId,
  call: fn(web.Client) -> T fails Trouble,
) -> T fails Trouble {
  client = @endpoints[server].client else fail Trouble.absent
  if Health.condition(server) == :down { fail Trouble.given_up }

  var attempts = 0
  loop {
    attempts += 1
    start = Clock.monotonic()
    trouble = { return call(client) } catch e { e }
    if trouble is not :absent | :damaged { Health.waste(server, Clock.monotonic() - start) }
    if trouble is :refused(status) and Health.is_new_refusal(server, status) {
      warn("{@endpoints[server].name} answered with status {status}")
    }

    pause = pause_after(trouble) else fail trouble
    if attempts == max_attempts or (trouble == :timed_out and Health.condition(server) == :hangs) {
      if trouble is :no_answer | :timed_out or is_unavailable(trouble) {
        @probe(server, client, trouble)
      }

      fail trouble
    }

    Health.waste(server, pause * attempts)
    if tasks.sleep(pause * attempts) is not :woke { fail Trouble.canceled }
    if Health.condition(server) == :down { fail trouble }
  }
}

// It's what a proxy says for a server that's dead, and what a live one may say for a moment.
fn is_unavailable(trouble: Trouble) -> Bool { trouble is :refused(502..=504) }

// One hung disk mustn't condemn a server's other blocks. So this asks for a block that doesn't
// exist, and any answer of the server's own shows that it's up. `cause` is what went wrong before.
fn Storage.probe(self, server: ServerId, client: web.Client, cause: Trouble) {
  request = web.Request { method: "HEAD" }
  start = Clock.monotonic()
  var result = client.send("/probe", request)
  while is_unavailable(trouble_of(result)) and Clock.monotonic() - start < @timeout {
    if tasks.sleep(probe_pause) is not :woke { return }
    result = client.send("/probe", request)
  }

  Health.waste(server, Clock.monotonic() - start)
  trouble = trouble_of(result)
  if trouble is :canceled | :out_of_connections { return }

  name = @endpoints[server].name
  if result.status() is none or is_unavailable(trouble) {
    if Health.worsen(server, :down) { warn("giving up on {name}: {result.describe()}") }
  } else if not is_unavailable(cause) and Health.worsen(server, :hangs) {
    warn("{name} is up, but doesn't answer for some blocks")
  }
}

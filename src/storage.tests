const pulsar = Record { name: "m87.r0c0", size: 6, checksum: sha256.sha256("pulsar") }

const unwatched = tasks.Notify.new()

fn one_server() -> Storage {
  Storage(
    [Endpoint { name: "a1", client: web.Client { site: web.site("http://a1.example/blocks") } }],
    10s,
  )
}

test "a block is fetched by its name, after a passing failure" {
  var http = web.FakeHttp { replies: [web.reply(503), web.reply(500), web.reply(200, "pulsar")] }
  with Http = edit http {
    expect one_server().fetch(0, pulsar, unwatched).bytes == "pulsar".bytes
  }

  expect http.sent.size == 3 and http.sent[0].url == "http://a1.example/blocks/m87.r0c0"
}

test "wrong contents are reported as damage" {
  body = each("quasar", "puls", "pulsars", "")
  with Http = web.FakeHttp { replies: [web.reply(200, body), web.reply(200, body)] } {
    expect one_server().fetch(0, pulsar, unwatched) fails :damaged
    expect one_server().verify(0, pulsar) fails :damaged
  }
}

test "only a 404 or a 410 means that a block is gone" {
  with Http = web.FakeHttp {
    replies: [web.reply(404, "a long page"), web.reply(404), web.reply(410), web.reply(403)],
  } {
    expect one_server().fetch(0, pulsar, unwatched) fails :absent
    expect one_server().look_for(0, pulsar) fails :absent
    expect one_server().look_for(0, pulsar) fails :refused(403)
  }
}

test "a block that's still listed isn't gone, whatever a read says" {
  listed = web.reply(200, headers: [("content-length", "6")])
  with Http = web.FakeHttp { replies: [web.reply(404), listed] } {
    expect one_server().verify(0, pulsar) fails :refused(404)
  }
}

test "a call is given up after three attempts" {
  var http = web.FakeHttp { replies: List.filled(4, web.reply(500)) }
  block = blocks.verify(pulsar, copy "pulsar".bytes) else panic("it matches")
  with Http = edit http { expect one_server().store(0, block) fails :refused(500) }
  expect http.sent.size == 3
}

test "a failed server has nothing, and isn't called" with Http = web.FakeHttp { replies: [] } {
  expect Storage([Endpoint { name: "a1", client: none }], 10s).look_for(0, pulsar) fails :absent
}

test "a block of the wrong size is damaged, even if it isn't read" {
  length = each(0, 5, 7)
  var http = web.FakeHttp { replies: [web.reply(200, headers: [("content-length", "{length}")])] }
  with Http = edit http { expect one_server().look_for(0, pulsar) fails :damaged }
}

test "a server that's busy or behind a failing proxy is asked again" {
  status: u16 = each(408, 429, 502, 503, 504)
  with Http = web.FakeHttp { replies: [web.reply(status), web.reply(200, "pulsar")] } {
    expect one_server().verify(0, pulsar) succeeds
  }
}

test "running out of connections isn't held against the server" {
  with Http = web.FakeHttp { replies: List.filled(3, web.SendResult.not_sent(:too_many)) } {
    expect one_server().look_for(0, pulsar) fails :out_of_connections
  }

  expect Health.condition(0) == :fine
}

test "a copy is only removed by a 404, a 410 or a 2xx that isn't 202" {
  status = u16(each(200..600))
  var http = web.FakeHttp { replies: List.filled(20, web.reply(status)) }
  with Http = edit http {
    expect one_server().remove(0, pulsar) == Deletion {
      is_gone: status is 200 | 201 | 203..=299 | 404 | 410,
      is_settled: status is not 202 | 502..=504,
    }
  }

  expect http.sent[0].method == "DELETE" and http.sent[0].url == "http://a1.example/blocks/m87.r0c0"
}

test "a DELETE that got no answer may still arrive, whatever its next attempt gets" {
  (first, is_settled) =
    each((web.SendResult.timed_out, false), (web.SendResult.not_sent(:too_many), true))
  (second, is_gone) = each((web.reply(204), true), (web.reply(404), true), (web.reply(403), false))
  with Http = web.FakeHttp { replies: [first, second] } {
    expect one_server().remove(0, pulsar) == Deletion { is_gone, is_settled }
  }
}

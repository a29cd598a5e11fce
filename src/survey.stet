// Asks every server, all at once, which of its blocks it still has.
import tasks
import ./copies { BlockCopy, Status }
import ./fleet { Fleet }
import ./grid { Cell }
import ./health { Health }
import ./observation { Observation }
import ./storage { Storage, Trouble }

const servers_at_once = 64
const calls_per_server = 4

data Question { observation: Size, cell: Cell, held: BlockCopy }

// Passes on a trouble that isn't the server's, since nothing was learned about the copy.
pub fn status_after(trouble: Trouble) -> Status {
  // No trouble makes a copy sound, and only the server's own word makes it gone.
  claim if succeeds {
    result != :sound and (result == :absent) == (trouble == :absent)
  }

  match trouble {
    :absent => :absent
    :damaged => :damaged
    :refused(_) | :no_answer | :timed_out | :given_up => :unreachable
    :canceled | :out_of_connections => fail trouble
  }
}

// A block on a failing disk may still look fine to a HEAD, so a failed read has to be remembered.
pub fn status_after_read(trouble: Trouble) -> Status {
  // Unless its server wasn't called, a copy that didn't come is either gone or to be doubted.
  claim if succeeds and trouble != :given_up { result is :absent | :damaged | :unreadable }

  status = status_after(trouble)
  if status == :unreachable and trouble != :given_up { :unreadable } else { status }
}

fn ask(store: Storage, observation: Observation, question: Question, reads_all: Bool) -> Status {
  server = question.held.place.server
  record = observation.record(question.cell)
  if reads_all or question.held.doubted_since is not none {
    store.verify(server, record) catch trouble { return status_after_read(trouble) }
  } else {
    store.look_for(server, record) catch trouble { return status_after(trouble) }
  }

  :sound
}

pub fn run(edit observations: [Observation], servers: Fleet, store: Storage, reads_all: Bool) {
  // A server that was given up on counts for no block, even one that it had answered for.
  claim if succeeds {
    last Health.down_servers() returned down and every server in down {
      every observation in observations { not observation.counts_on(server) }
    }
  }

  var by_server = List.filled(servers.servers.size, List<Question>())
  for at, observation in observations {
    for cell, block in observation.blocks {
      for held in block.copies.all {
        by_server[held.place.server].push(Question { observation: at, cell, held })
      }
    }
  }

  // Each server has its own tasks, so that a slow one doesn't hold up the calls to the others.
  answers = tasks.map(by_server, max_tasks: servers_at_once, questions => {
    tasks.map(questions, max_tasks: calls_per_server, question => {
      ask(store, observations[question.observation], question, reads_all)
    })
  })

  now = Clock.now()
  for server, questions in by_server {
    for at, question in questions {
      observations[question.observation].note(
        question.cell,
        question.held,
        answers[server][at],
        now,
      )
    }
  }

  for server in Health.down_servers() {
    for edit observation in observations { observation.lose_server(server, now) }
  }
}

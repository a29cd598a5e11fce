// Asks every server, all at once, which of its blocks it still has.
import tasks
import ./blocks { Record }
import ./board { Board }
import ./copies { BlockCopy, Status }
import ./fleet { Fleet }
import ./grid { Cell }
import ./health { Health }
import ./messages { warn }
import ./observation { Observation }
import ./patience { Patience, Turns }
import ./storage { Storage, Trouble }

const servers_at_once = 64
const calls_per_server = 4

pub data Question { observation: Size, cell: Cell, held: BlockCopy }

// Passes on a trouble that isn't the server's, since nothing was learned about the copy.
pub fn status_after(trouble: Trouble) -> Status {
  // No trouble makes a copy sound, and only the server's own word makes it gone.
  claim if succeeds {
    result != :sound and (result == :absent) == (trouble == :absent)
  }

  match trouble {
    :absent => :absent
    :damaged => :damaged
    :refused(_) | :no_answer | :timed_out | :given_up => :unreachable
    :canceled | :out_of_connections => fail trouble
  }
}

// A block on a failing disk may still look fine to a HEAD, so a failed read has to be remembered.
pub fn status_after_read(trouble: Trouble) -> Status {
  // Unless its server wasn't called, a copy that didn't come is either gone or to be doubted.
  claim if succeeds and trouble != :given_up { result is :absent | :damaged | :unreadable }

  status = status_after(trouble)
  if status == :unreachable and trouble != :given_up { :unreadable } else { status }
}

fn ask(store: Storage, record: Record, held: BlockCopy, reads_all: Bool) -> Status {
  if reads_all or held.doubted_since is not none {
    store.verify(held.place.server, record) catch trouble { return status_after_read(trouble) }
  } else {
    store.look_for(held.place.server, record) catch trouble { return status_after(trouble) }
  }

  :sound
}

// What each server has yet to answer.
pub fn open_questions(observations: [Observation], servers: Fleet) -> List<List<Question>> {
  var by_server = List.filled(servers.servers.size, List<Question>())
  for at, observation in observations {
    for cell, block in observation.blocks {
      for held in block.copies.all {
        if not held.is_unanswered() { continue }
        by_server[held.place.server].push(Question { observation: at, cell, held })
      }
    }
  }

  by_server
}

// Returns each question's answer, or none if the task was canceled before it came.
fn ask_server(
  store: Storage,
  observations: [Observation],
  questions: [Question],
  reads_all: Bool,
) -> List<Status?> {
  tasks.map(questions, max_tasks: calls_per_server, question => {
    if tasks.is_canceled() { return none }
    record = observations[question.observation].record(question.cell)
    some(ask(store, record, question.held, reads_all) catch :canceled { return none })
  })
}

// If `can_finish_later`, a server whose failed calls take too long has the rest of its questions
// left open, for `finish`.
pub fn run(
  edit observations: [Observation],
  servers: Fleet,
  store: Storage,
  reads_all: Bool,
  can_finish_later: Bool,
) {
  // A server that was given up on counts for no block, even one that it had answered for.
  claim if succeeds {
    last Health.down_servers() returned down and every server in down {
      every observation in observations { not observation.counts_on(server) }
    }
  }

  // Each server has its own tasks, so that a slow one doesn't hold up the calls to the others.
  by_server = open_questions(observations, servers)
  answers = with Patience = Turns(by_server.size) {
    tasks.map_index(by_server.size, max_tasks: servers_at_once, server => {
      if not can_finish_later {
        return ask_server(store, observations, by_server[server], reads_all)
      }

      patience.limit(
        server,
        store.timeout,
        () => ask_server(store, observations, by_server[server], reads_all),
      )
    })
  }

  now = Clock.now()
  for server, questions in by_server {
    if answers[server].has(none) {
      warn("the repairs won't wait for the rest of {servers.servers[server].name}'s answers")
    }

    for at, question in questions {
      status = answers[server][at] else continue
      observations[question.observation].note(
        question.cell,
        question.held.id(),
        status,
        servers,
        now,
      )
    }
  }

  given_up = Set.of(Health.down_servers())
  for edit observation in observations { observation.lose_servers(given_up, servers, now) }
}

// Asks the questions that `run` left open, and tells the board of each answer as it comes.
pub fn finish(by_server: [List<Question>], store: Storage, reads_all: Bool) {
  _ = tasks.map(by_server, max_tasks: servers_at_once, questions => {
    tasks.map(questions, max_tasks: calls_per_server, question => {
      record = Board.record(question.observation, question.cell)
      status = ask(store, record, question.held, reads_all)
      board.note_answer_and_wake(question.observation, question.cell, question.held.id(), status)
    })
  })
}

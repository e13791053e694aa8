// Handles one connection. A change gets its reply only once it's on disk.
import error
import net
import tasks
import server/listener
import server/rules
import ./protocol { Published, Refusal, Reply, Request, refusal }
import ./state { database }

// The largest entry fits, even with every byte written as a \u escape.
const max_line_size = 64 << 10

pub const options: listener.Options = listener.Options {
  idle_timeout: 10m,
  request_read_timeout: 30s,
  shutdown_timeout: 4s,
  files_per_connection: 0,
  memory_per_connection: 4 * max_line_size,
}

pub fn handle_connection(edit connection: listener.Connection) {
  loop {
    connection.mark_idle()
    reply = respond(connection.read_line(max_line_size))
    connection.send(reply.line())

    // The client may be speaking another protocol, so its later lines mustn't run as requests.
    if reply is :error(Refusal { code: :not_a_request, .. }) { return }
  }
}

fn respond(line: [u8]) -> Reply {
  carry_out(protocol.parse(line)) catch e {
    match e {
      Refusal(reason) => :error(reason)
      error.Error(failure) => :error(storage_refusal(failure))
    }
  }
}

fn carry_out(request: Request) -> Reply {
  match request {
    :publish(entry) => {
      number = database.change(rules.no_caller(), (state, _) => state.publish(entry))
      :published(Published { entry: number })
    }
  }
}

fn storage_refusal(failure: error.Error) -> Refusal {
  Log.line("the store failed: {failure}")
  if failure.had_no_effect() {
    refusal(:try_later, "the broker can't use its store just now, and nothing was changed")
  } else {
    refusal(:unconfirmed, "this may not have been saved, so send it again")
  }
}

// The listener calls this when it ends a connection.
pub fn send_goodbye(socket: net.Conn, reason: listener.EndReason) {
  goodbye = match reason {
    :full => refusal(:try_later, "the broker has too many connections")
    :too_long => refusal(:not_a_request, "the line is too long")
    :draining | :idle | :stopped(_) | :closed | :aborted => return
  }

  _ = Net.write(socket, Reply.error(goodbye).line())
}

// Handles one connection. A change gets its reply only once it's on disk.
import error
import net
import tasks
import server/listener
import server/rules
import ./access { Staff, User }
import ./profiles { Lexicon }
import ./protocol { Published, Refusal, Reply, Request, SignedIn, refusal }
import ./state { database }

// The largest entry fits, even with every byte written as a \u escape.
const max_line_size = 64 << 10
const max_sign_in_size = 1 << 10

pub const options: listener.Options = listener.Options {
  idle_timeout: 10m,
  request_read_timeout: 30s,
  shutdown_timeout: 4s,
  files_per_connection: 0,
  memory_per_connection: 4 * max_line_size,
}

pub fn handle_connection(edit connection: listener.Connection, staff: Staff, lexicon: Lexicon) {
  connection.mark_idle()
  line = connection.read_line(max_sign_in_size)
  user = sign_in(connection.socket, line, staff) catch reason {
    return connection.send(Reply.error(reason).line())
  }

  connection.send(welcome(user).line())
  serve_requests(edit connection, user, lexicon)
}

fn sign_in(socket: net.Conn, line: [u8], staff: Staff) -> User {
  :sign_in(request) = protocol.parse(line) else fail refusal(:not_signed_in, "sign in first")
  staff.sign_in(socket, request.token)
}

fn welcome(user: User) -> Reply {
  :signed_in(match user {
    :caseworker(caseworker) => SignedIn { name: caseworker.name, role: :caseworker }
    :archivist(archivist) => SignedIn { name: archivist.name, role: :archivist }
  })
}

fn serve_requests(edit connection: listener.Connection, user: User, lexicon: Lexicon) {
  loop {
    connection.mark_idle()
    reply = respond(user, lexicon, connection.read_line(max_line_size))
    connection.send(reply.line())

    // The client may be speaking another protocol, so its later lines mustn't run as requests.
    if reply is :error(Refusal { code: :not_a_request, .. }) { return }
  }
}

fn respond(user: User, lexicon: Lexicon, line: [u8]) -> Reply {
  carry_out(user, lexicon, protocol.parse(line)) catch e {
    match e {
      Refusal(reason) => :error(reason)
      error.Error(failure) => :error(storage_refusal(failure))
    }
  }
}

fn carry_out(user: User, lexicon: Lexicon, request: Request) -> Reply {
  match request {
    :sign_in(_) => fail refusal(:not_allowed, "you've signed in already")
    :publish(entry) => {
      archivist = user.as_archivist()
      number =
        database.change(rules.no_caller(), (state, _) => state.publish(lexicon, archivist, entry))
      :published(Published { entry: number })
    }
    :register(inquiry) => {
      caseworker = user.as_caseworker()
      database.change(rules.no_caller(), (state, _) => state.register(lexicon, caseworker, inquiry))
      :ok
    }
    :list(listing) => :inquiries(database.state().inquiry_page(user.as_caseworker(), listing.after))
  }
}

fn storage_refusal(failure: error.Error) -> Refusal {
  Log.line("the store failed: {failure}")
  if failure.had_no_effect() {
    refusal(:try_later, "the broker can't use its store just now, and nothing was changed")
  } else {
    refusal(:unconfirmed, "this may not have been saved, so send it again")
  }
}

// The listener calls this when it ends a connection.
pub fn send_goodbye(socket: net.Conn, reason: listener.EndReason) {
  goodbye = match reason {
    :full => refusal(:try_later, "the broker has too many connections")
    :too_long => refusal(:not_a_request, "the line is too long")
    :draining | :idle | :stopped(_) | :closed | :aborted => return
  }

  _ = Net.write(socket, Reply.error(goodbye).line())
}

// Handles one connection. A change gets its reply only once it's on disk.
import error
import net
import tasks
import server/listener
import server/rules
import server/store
import ./access { Caseworker, Staff, User }
import ./changes { Changes }
import ./lines
import ./profiles { Lexicon }
import ./protocol { Published, Refusal, Reply, Request, Searched, SignedIn, max_line_size, refusal }
import ./records { Id, Inquiry }
import ./state { Search, State, database }
import ./watcher { Watcher }

const max_sign_in_size = 1 << 10
const removals_per_change = 2_000
const search_stride = 1_000  // so a change adds under twice this many matches

pub const options: listener.Options = listener.Options {
  idle_timeout: 10m,
  request_read_timeout: 30s,
  shutdown_timeout: 4s,
  files_per_connection: 0,
  memory_per_connection: 4 * max_line_size,
}

pub fn handle_connection(edit connection: listener.Connection, staff: Staff, lexicon: Lexicon) {
  // **Privacy.** Whatever is read or changed for a caseworker is for the one who signed in here.
  claim before State.inquiry_page(_, caseworker, _) { is_signed_in(caseworker) }
  claim before State.matches_after(_, caseworker, _, _) { is_signed_in(caseworker) }
  claim before State.is_new_inquiry(_, _, caseworker, _) { is_signed_in(caseworker) }
  claim before State.register(_, _, caseworker, _) { is_signed_in(caseworker) }
  claim before State.acknowledge(_, caseworker, _, _) { is_signed_in(caseworker) }
  claim before State.withdraw_part(_, caseworker, _, _) { is_signed_in(caseworker) }
  claim before State.forget_part(_, caseworker, _, _) { is_signed_in(caseworker) }
  claim before State.begin_search(_, caseworker, _) { is_signed_in(caseworker) }
  claim before State.save_found(_, caseworker, _) { is_signed_in(caseworker) }
  claim before State.finish_search(_, caseworker, _) { is_signed_in(caseworker) }

  connection.mark_idle()
  line = lines.next(edit connection, max_sign_in_size)
  user = sign_in(connection.socket, line, staff) catch reason {
    return connection.send(Reply.error(reason).line())
  }

  connection.send(welcome(user).line())
  serve_requests(edit connection, user, lexicon)
}

spec fn is_signed_in(caseworker: Caseworker) -> Bool {
  any Staff.sign_in(_, _, _) returned :caseworker(owner) { owner.name == caseworker.name }
}

fn sign_in(socket: net.Conn, line: [u8], staff: Staff) -> User {
  :sign_in(request) = protocol.parse(line) else fail refusal(:not_signed_in, "sign in first")
  staff.sign_in(socket, request.token)
}

fn welcome(user: User) -> Reply {
  :signed_in(match user {
    :caseworker(caseworker) => SignedIn { name: caseworker.name, role: :caseworker }
    :archivist(archivist) => SignedIn { name: archivist.name, role: :archivist }
  })
}

// A client that has signed in. Once it watches, all that it's sent goes through `watcher`.
data Session { user: User, watcher: Watcher? = none }

fn serve_requests(edit connection: listener.Connection, take user: User, lexicon: Lexicon) {
  var session = Session { user }
  loop {
    reply = respond(edit session, lexicon, next_line(edit connection, edit session, lexicon))

    // The client may be speaking another protocol, so its later lines mustn't run as requests.
    is_last = reply is :error(Refusal { code: :not_a_request, .. })
    if edit session.watcher is some(watching) {
      watching.add_reply(reply.line())
      if is_last { watching.flush(connection.socket) }
    } else {
      connection.send(reply.line())
    }

    if is_last { return }
  }
}

fn next_line(
  edit connection: listener.Connection,
  edit session: Session,
  lexicon: Lexicon,
) -> List<u8> {
  if session.user is :caseworker(caseworker) and edit session.watcher is some(watching) {
    return watching.next_line(edit connection, caseworker, lexicon)
  }

  connection.mark_idle()
  lines.next(edit connection, max_line_size)
}

fn respond(edit session: Session, lexicon: Lexicon, line: [u8]) -> Reply {
  var changes = Changes()
  carry_out(edit session, edit changes, lexicon, protocol.parse(line)) catch e {
    match e {
      Refusal(reason) => :error(reason)
      error.Error(failure) => :error(changes.refusal_for(failure))
    }
  }
}

fn carry_out(
  edit session: Session,
  edit changes: Changes,
  lexicon: Lexicon,
  request: Request,
) -> Reply {
  // **Waiting.** A match is only removed by a request to acknowledge it or to withdraw its inquiry.
  claim before State.acknowledge(_, caseworker, inquiry, entry) {
    old session.user == :caseworker(caseworker)
      and request is :acknowledge(seen)
      and seen.inquiry == inquiry
      and seen.entry == entry
  }

  claim before State.withdraw_part(_, _, id, _) {
    request is :withdraw(withdrawal) and withdrawal.id == id
  }

  // **Names.** What's saved is what the request held.
  claim before State.register(_, _, caseworker, inquiry) {
    old session.user == :caseworker(caseworker) and request == :register(inquiry)
  }

  claim before State.publish(_, _, _, entry) { request == :publish(entry) }

  match request {
    :sign_in(_) => fail refusal(:not_allowed, "you've signed in already")
    :publish(entry) => {
      archivist = session.user.as_archivist()
      number = changes.add(
        state => state.is_new_entry(archivist, entry),
        state => state.publish(lexicon, archivist, entry),
      )
      :published(Published { entry: number })
    }
    :register(inquiry) => {
      register(edit changes, lexicon, session.user.as_caseworker(), inquiry)
      :ok
    }
    :search(wanted) => {
      caseworker = session.user.as_caseworker()
      search =
        store.read_state(database.state(), state => state.begin_search(caseworker, wanted.id))
      :searched(run_search(edit changes, lexicon, caseworker, search))
    }
    :list(listing) =>
      :inquiries(database.state().inquiry_page(session.user.as_caseworker(), listing.after))
    :watch => {
      _ = session.user.as_caseworker()
      if edit session.watcher is some(watching) {
        watching.start_again()
      } else {
        session.watcher = Watcher()
      }

      :ok
    }
    :acknowledge(seen) => {
      caseworker = session.user.as_caseworker()
      changes.remove(state => state.acknowledge(caseworker, seen.inquiry, seen.entry))
      :ok
    }
    :withdraw(withdrawal) => {
      withdraw(edit changes, session.user.as_caseworker(), withdrawal.id)
      :ok
    }
  }
}

// A withdrawal that was cut short left more acknowledgments under this id than one change forgets.
type MoreToForget {}

fn register(edit changes: Changes, lexicon: Lexicon, caseworker: Caseworker, inquiry: Inquiry) {
  loop {
    // The search begins in the same change, so that it's of this inquiry and not a later one.
    search = changes.add(
      state => state.is_new_inquiry(lexicon, caseworker, inquiry),
      state => {
        if not state.forget_part(caseworker, inquiry.id, removals_per_change) {
          fail MoreToForget {}
        }

        state.register(lexicon, caseworker, inquiry)
        state.begin_search(caseworker, inquiry.id)
      },
    ) catch MoreToForget(_) {
      forget(caseworker, inquiry.id)
      continue
    }

    _ = run_search(edit changes, lexicon, caseworker, search)
    return
  }
}

fn run_search(
  edit changes: Changes,
  lexicon: Lexicon,
  caseworker: Caseworker,
  take search: Search,
) -> Searched {
  // **Privacy.** `handle_connection` relies on this.
  claim before State.save_found(_, owner, _) { owner.name == caseworker.name }

  loop {
    compared = store.read_state(
      database.state(),
      state => state.compare_next(lexicon, search, search_stride),
    )
    if compared.has_compared_all() {
      return changes.add(
        state => state.has_new_matches(caseworker, compared),
        state => state.finish_search(caseworker, compared),
      )
    }

    search = changes.add(
      state => state.has_new_matches(caseworker, compared),
      state => state.save_found(caseworker, compared),
    )
  }
}

fn withdraw(edit changes: Changes, caseworker: Caseworker, id: Id) {
  forget(caseworker, id)  // This may be the retry of one that was cut short at its end.
  while not changes.remove(state => state.withdraw_part(caseworker, id, removals_per_change)) {}
  forget(caseworker, id)
}

// No client can see what this clears away, so it doesn't count among a request's `Changes`.
fn forget(caseworker: Caseworker, id: Id) {
  while not database.change(
    rules.no_caller(),
    (state, _) => state.forget_part(caseworker, id, removals_per_change),
  ) {}
}

// The listener calls this when it ends a connection.
pub fn send_goodbye(socket: net.Conn, reason: listener.EndReason) {
  goodbye = match reason {
    :full => refusal(:try_later, "the broker has too many connections")
    :too_long => refusal(:not_a_request, "the line is too long")
    :draining | :idle | :stopped(_) | :closed | :aborted => return
  }

  _ = Net.write(socket, Reply.error(goodbye).line())
}

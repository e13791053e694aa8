// Sends a caseworker their matches and replies, as slowly as they care to read, and meanwhile reads
// their requests. The matches wait in the store, so only one batch is held here.
import error
import net
import tasks
import server/listener
import server/store
import ./access { Caseworker }
import ./delivery
import ./lines { Inbox }
import ./outbox { Outbox }
import ./profiles { Lexicon }
import ./state { Match, Position, database }

const matches_per_batch = 16

// `sent` is the last match that was put in the outbox.
pub type Watcher { sent: Position = Position {}, inbox: Inbox = Inbox(), outbox: Outbox = Outbox() }

pub fn Watcher.new() -> Watcher { Watcher {} }

// Goes back to the match that has waited longest.
pub fn Watcher.start_again(edit self) { @sent = Position {} }

pub fn Watcher.add_reply(edit self, line: Str) { @outbox.add_reply(line) }

// Sends until the client's next line has arrived, and returns it.
pub fn Watcher.next_line(
  edit self,
  edit connection: listener.Connection,
  caseworker: Caseworker,
  lexicon: Lexicon,
) -> List<u8> {
  connection.flush()  // The replies from before `watch` go ahead of the outbox.
  {
    @send_until_line(edit connection, caseworker, lexicon) catch listener.EndReason(reason) {
      if reason is :closed { @send_the_rest(edit connection, caseworker, lexicon) }
      if reason is :too_long { @flush(connection.socket) }  // The refusal follows.
      fail reason
    }
  } catch error.Error(failure) {
    Log.line("can't read a caseworker's matches: {failure}")
    fail listener.EndReason.aborted
  }
}

// Requests go first, or a client that acknowledges as it reads could block in its own write.
fn Watcher.send_until_line(
  edit self,
  edit connection: listener.Connection,
  caseworker: Caseworker,
  lexicon: Lexicon,
) -> List<u8> {
  while not @can_answer() {
    if @outbox.is_empty() {
      @wait_for_news(edit connection, caseworker, lexicon)
    } else {
      @write_or_read(edit connection)
    }
  }

  _ = tasks.yield_now()  // or a burst of requests would hold up everyone else
  @inbox.take_line()
}

fn Watcher.can_answer(self) -> Bool { @inbox.has_line() and @outbox.has_room_for_reply() }

fn Watcher.wait_for_news(
  edit self,
  edit connection: listener.Connection,
  caseworker: Caseworker,
  lexicon: Lexicon,
) {
  news = database.watch(state => not state.matches_after(caseworker, @sent, 1).is_empty())
  connection.mark_idle()

  // The next match may be years away. The end of the input may also end a line in the inbox.
  woken = connection.wait_for_input_or(news.key, forever, () => news.is_due()) catch :closed {
    :input
  }

  if woken is :input { return @inbox.read_more(edit connection) }
  _ = @add_next_batch(caseworker, lexicon)
}

fn Watcher.write_or_read(edit self, edit connection: listener.Connection) {
  wants_input = not @inbox.has_line()
  if (wants_input and connection.buffered_size() > 0)
      or wait_to_write(connection.socket, or_read: wants_input) {
    @inbox.read_more(edit connection)
  }

  // A client that has gone may have left acknowledgments, which still count.
  @outbox.write_some(connection.socket) catch reason {
    if not @can_answer() { fail reason }
  }
}

// A client that has finished sending may still be reading, and would take silence to mean that
// nothing has matched.
fn Watcher.send_the_rest(
  edit self,
  edit connection: listener.Connection,
  caseworker: Caseworker,
  lexicon: Lexicon,
) {
  loop {
    @flush(connection.socket)
    if not @add_next_batch(caseworker, lexicon) { break }
  }

  // Once a socket is closed, the system gives its peer only minutes to read the end.
  Net.shutdown(connection.socket)
  connection.mark_idle()
  while Net.unacked_bytes(connection.socket) > 0 and Net.peek(connection.socket) is not :broken {
    if tasks.sleep(100ms) is not :woke { return }
  }
}

// Waits until the socket has taken all that's in the outbox.
pub fn Watcher.flush(edit self, socket: net.ConnId) {
  while not @outbox.is_empty() {
    _ = wait_to_write(socket, or_read: false)
    @outbox.write_some(socket)
  }
}

// Returns true if it ended because there's input. It has no time limit, unlike `Connection.send`.
fn wait_to_write(socket: net.ConnId, or_read: Bool) -> Bool {
  to_read: List<net.ConnId> = if or_read { [socket] } else { [] }
  :ready(ready) = Net.wait_for_any(to_read, [socket]) else fail listener.EndReason.aborted

  // A socket can seem ready after a read that took just what it had, and the next would then wait.
  or_read and ready.has(0) and Net.peek(socket) is not :quiet
}

// Returns false if no match was waiting.
fn Watcher.add_next_batch(edit self, caseworker: Caseworker, lexicon: Lexicon) -> Bool {
  batch = store.read_state(
    database.state(),
    state => state.matches_after(caseworker, @sent, matches_per_batch),
  )
  @add_matches(lexicon, batch)
  not batch.is_empty()
}

fn Watcher.add_matches(edit self, lexicon: Lexicon, batch: [Match]) {
  // **Nothing is skipped.** Each match's line goes in the outbox, and the watcher goes on from the
  // last.
  claim every waiting in batch {
    any Outbox.add_match(_, line) returned _ { line == delivery.line(lexicon, waiting) }
  }

  claim if batch.last() is some(waiting) {
    @sent.last == some((waiting.turn, waiting.number, waiting.inquiry.id))
  } else {
    @sent == old @sent
  }

  for waiting in batch {
    @outbox.add_match(delivery.line(lexicon, waiting))
    @sent = waiting.position()
  }
}

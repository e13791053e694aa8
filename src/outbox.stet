// What a watcher has yet to be sent. Adding to it never waits, so their requests can be carried out
// while they aren't reading.
import net
import server/listener

const max_reply_bytes = 1 << 20  // Everyone shares the memory.
const bytes_per_write = 64 << 10

// The same reply several times in a row, so that a backlog's `ok`s take no room however many it
// has.
data Run { line: Text, count: Size }

// `unsent` goes first, and then `replies`, whose lines have `reply_bytes` between them.
pub type Outbox {
  pub readonly unsent: List<u8> = [],
  replies: Deque<Run> = Deque(),
  reply_bytes: Size = 0,
}

pub fn Outbox.new() -> Outbox { Outbox {} }

pub fn Outbox.is_empty(self) -> Bool { @unsent.is_empty() and @replies.is_empty() }

pub fn Outbox.has_room_for_reply(self) -> Bool { @reply_bytes < max_reply_bytes }

// It goes ahead of any reply that's held, so begin a batch only when the outbox is empty.
pub fn Outbox.add_match(edit self, line: Str) {
  claim @unsent == old @unsent + line.bytes

  @unsent.extend(line)
}

pub fn Outbox.add_reply(edit self, line: Str) {
  claim @unsent == old @unsent

  if @replies.last()?.line == line {
    @replies[@replies.size - 1].count += 1
  } else {
    @replies.push_back(Run { line, count: 1 })
    @reply_bytes += line.size
  }
}

// Writes as much as the socket will take without waiting.
pub fn Outbox.write_some(edit self, socket: net.Conn) {
  // **Nothing is skipped.** What has been added stays until the socket has taken it.
  claim if succeeds and not (old @unsent).is_empty() {
    any Net.write_some(_, bytes) returned :sent(count) {
      bytes == old @unsent and @unsent == bytes[count..]
    }
  }

  if @unsent.is_empty() { @unpack_replies() }
  :sent(count) = Net.write_some(socket, @unsent) else fail listener.EndReason.aborted
  @unsent = copy @unsent[count..]
}

fn Outbox.unpack_replies(edit self) {
  while @unsent.size < bytes_per_write and not @replies.is_empty() {
    edit run = @replies[0]
    @unsent.extend(run.line)
    run.count -= 1
    if run.count == 0 {
      @reply_bytes -= run.line.size
      _ = @replies.pop_front()
    }
  }
}

// Reads a client's lines. The last one needs no newline, since many files end without one.
import server/listener
import ./protocol { max_line_size }

pub fn next(edit connection: listener.Connection, max_size: Size) -> List<u8> {
  connection.read_line(max_size) catch :closed {
    if connection.buffered_size() == 0 { fail listener.EndReason.closed }
    rest = connection.read_exact(connection.buffered_size())
    line = copy without_carriage_return(rest)
    check_size(line, max_size)
    line
  }
}

fn without_carriage_return(line: [u8]) -> [u8] { line.strip_suffix("\r") else line }

fn check_size(line: [u8], max_size: Size) {
  if line.size > max_size { fail listener.EndReason.too_long }
}

// What a watcher has sent. It isn't left in the connection, which allows half a request only so
// long, since they may not send the rest until they've read more.
pub type Inbox { bytes: List<u8> = [] }

pub fn Inbox.new() -> Inbox { Inbox {} }

// Whether a line has arrived, or enough of one to show that it's too long.
pub fn Inbox.has_line(self) -> Bool { @bytes.has('\n') or @bytes.size > max_line_size + "\r".size }

pub fn Inbox.take_line(edit self) -> List<u8> {
  require @has_line()

  end = @bytes.find_or_end('\n')
  line = copy without_carriage_return(@bytes[..end])
  check_size(line, max_line_size)
  @bytes.remove_range(0, end + 1)
  line
}

// Fails with :closed once the client has finished sending, and its last line has been taken.
pub fn Inbox.read_more(edit self, edit connection: listener.Connection) {
  require not @has_line()

  connection.mark_idle()
  more = connection.read_some(max_line_size) catch :closed {
    if @bytes.is_empty() { fail listener.EndReason.closed }
    copy "\n".bytes
  }

  @bytes.append(more)
}

// Reads a client's lines. The last one needs no newline, since many files end without one.
import tasks
import server/listener

pub fn next(edit connection: listener.Connection, max_size: Size) -> List<u8> {
  connection.read_line(max_size) catch :closed { last(edit connection, max_size) }
}

// Returns none if `test` is true first. It's tried again whenever `key` is woken.
pub fn next_or(
  edit connection: listener.Connection,
  max_size: Size,
  key: tasks.Notify,
  test: concurrent nonblocking fn() -> Bool,
) -> List<u8>? {
  connection.read_line_or(max_size, key, test) catch :closed { last(edit connection, max_size) }
}

// Returns what's left once the client has closed its sending side, or fails with :closed if nothing
// is.
fn last(edit connection: listener.Connection, max_size: Size) -> List<u8> {
  if connection.buffered_size() == 0 { fail listener.EndReason.closed }

  rest = connection.read_exact(connection.buffered_size())
  line = rest.strip_suffix("\r") else rest
  if line.size > max_size { fail listener.EndReason.too_long }
  line
}

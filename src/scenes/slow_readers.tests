// A watcher may read as slowly as she likes.
import json
import net
import server/listener
import server/scenarios { checkpoint, send_sigterm, set_disk_fault, wait }
import ../main { with_broker }
import ./helpers/client { publish_many, register, send_and_finish, sign_in }
import ./helpers/people { chaja, chaja_of_lwow, person }
import ./helpers/replies { error_code, matches_after, matches_in, ok, searched }
import ./helpers/requests {
  acknowledge_request, list_request, search_request, sign_in_request, watch_request,
}

with scenarios

const long_backlog = 200  // over twice what the simulated network holds

// Ann has this many matches waiting for "c", and has sent `watch` but read nothing of its reply.
fn with_backlog(size: Size, scene: fn(edit listener.Connection)) {
  with_broker(() => {
    sign_in("ann")
    expect register("ann", "c", chaja_of_lwow) == ok
    publish_many(1, size, person("Haya", "Schwarz", "Wien", 1921))

    socket = net.connect("127.0.0.1", scenarios.port)
    var watcher = listener.wrap_outgoing(socket.id(), 10s)
    tell(edit watcher, sign_in_request("ann"))
    expect read_lines(edit watcher, 1)[0].contains("signed_in")
    tell(edit watcher, watch_request)
    scene(edit watcher)
  })
}

fn tell(edit client: listener.Connection, request: Str) {
  client.send("{request}\n")
  client.flush()
}

fn read_lines(edit client: listener.Connection, count: Size) -> List<Text> {
  List.filled_by(count, _ => client.read_line(1 << 20).utf8_lossy())
}

fn search_elsewhere() -> Text { send_and_finish("ann", [search_request("c")])[0] }

fn matches_from(first: Int, last: Int) -> List<Text> {
  List.filled_by(last - first + 1, i => "c/{first + i}")
}

test "an acknowledgment is carried out while its watcher reads nothing" {
  set_time_limit(120s)
  with_backlog(2_000, watcher => {
    wait(2s)
    tell(edit watcher, acknowledge_request("c", 1))
    wait(2s)
    expect search_elsewhere() == searched(2_000, 0, 1_999)

    lines = read_lines(edit watcher, 2_002)
    expect lines[0] == ok
    expect matches_in(lines.filter(line => line != ok)) == matches_from(1, 2_000)
  })
}

test "a watcher can take five seconds over each match of a backlog" {
  set_time_limit(120s)
  with_backlog(600, watcher => {
    expect read_lines(edit watcher, 1) == [ok]
    for entry in 1..=20 {
      expect matches_in(read_lines(edit watcher, 1)) == ["c/{entry}"]
      wait(5s)
      tell(edit watcher, acknowledge_request("c", entry))
    }

    expect search_elsewhere() == searched(600, 0, 580)
    rest = read_lines(edit watcher, 580 + 20)
    expect matches_in(rest.filter(line => line != ok)) == matches_from(21, 600)
  })
}

test "half a request isn't timed while its watcher is behind" {
  set_time_limit(120s)
  with_backlog(600, watcher => {
    request = acknowledge_request("c", 1)
    for piece in request.bytes.chunks(20) {
      watcher.send(piece)
      watcher.flush()
      wait(40s)
      _ = read_lines(edit watcher, 50)
    }

    tell(edit watcher, "")
    expect read_lines(edit watcher, 602 - 150).count(line => line == ok) == 1
    expect search_elsewhere() == searched(600, 0, 599)
  })
}

test "a watcher who is behind gets whole lines, and then why her connection ends" {
  with_backlog(long_backlog, watcher => {
    wait(1s)
    tell(edit watcher, each("HELLO", "x".repeat(66_000)))
    wait(5m)
    var lines = List<Text>()
    loop {
      lines.append(read_lines(edit watcher, 1) catch :closed { break })
    }

    expect error_code(lines.pop() else "") == "not_a_request"
    expect matches_after(ok, lines.join("\n")) == matches_from(1, lines.size - 1)
  })
}

test "a shutdown answers a watcher's requests that have arrived" {
  with_backlog(2, watcher => {
    expect read_lines(edit watcher, 3)[0] == ok
    set_disk_fault(:slow(200ms))
    tell(edit watcher, acknowledge_request("c", 1) + "\n" + acknowledge_request("c", 2))
    wait(100ms)
    send_sigterm()
    expect read_lines(edit watcher, 2) == [ok, ok]
  })
}

test "a shutdown doesn't look like the end of a backlog" {
  with_backlog(long_backlog, watcher => {
    if each(false, true) { Net.shutdown(watcher.socket) }
    wait(1s)
    since = checkpoint()
    send_sigterm()
    expect since.exit_codes() == [0]
    expect read_lines(edit watcher, long_backlog) fails :aborted
  })
}

type Few = Int where 1 <= it <= 60
type InBacklog = Int where 1 <= it <= long_backlog
type Pace = read(Few) | pause | acknowledge(InBacklog) | list | publish
type Paces = List<Pace> where it.size <= 10

// What a watcher has been sent so far, and what she's owed.
data Ledger {
  entries: Int = long_backlog,
  acknowledged: Set<Int> = Set(),
  due: List<Text> = [ok],  // the replies to all her requests
  matches: List<Int> = [],
  replies: List<Text> = [],
}

fn Ledger.is_owed_a_match(self) -> Bool {
  List
    .filled_by(@entries, i => i + 1)
    .any(entry => not @acknowledged.has(entry) and not @matches.has(entry))
}

fn Ledger.read_from(edit self, edit watcher: listener.Connection) {
  line = watcher.read_line(1 << 20).utf8_lossy()
  if line.contains("possible_match") {
    @matches.push(json.parse(line).at("entry").int())
  } else {
    @replies.push(line)
  }
}

fn Ledger.follow(edit self, edit watcher: listener.Connection, pace: Pace) {
  match pace {
    :read(count) => for _ in 0..count {
      if @is_owed_a_match() { @read_from(edit watcher) }
    }
    :pause => wait(3h, jumps: 3)
    :acknowledge(entry) => {
      request = acknowledge_request("c", entry)
      tell(edit watcher, request)
      @due.push(if @acknowledged.add(entry) { ok } else { send_and_finish("ann", [request])[0] })
    }
    :list => {
      tell(edit watcher, list_request)
      @due.append(send_and_finish("ann", [list_request]))
    }
    :publish => {
      @entries += 1
      publish_many(@entries, 1, chaja)
    }
  }
}

test "at any pace, a watcher gets each match and reply in order, and her acknowledgments count" (
  before_finishing: Paces,
  pauses_after_finishing: Bool,
) {
  set_time_limit(120s)
  with_backlog(long_backlog, watcher => {
    var ledger = Ledger {}
    for pace in before_finishing {
      ledger.follow(edit watcher, pace)
      wait(1s)
      expect search_elsewhere()
        == searched(ledger.entries, 0, ledger.entries - ledger.acknowledged.size)
    }

    Net.shutdown(watcher.socket)
    if pauses_after_finishing { ledger.follow(edit watcher, :pause) }
    loop {
      ledger.read_from(edit watcher) catch listener.EndReason(:closed) { break }
    }

    expect ledger.replies == ledger.due and not ledger.is_owed_a_match()
    expect ledger.matches == Set.of(ledger.matches).keys().sorted()
  })
}

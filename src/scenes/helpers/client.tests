// What a client does in a scene.
import json
import net
import server/listener
import server/scenarios { write_bytes }
import ./replies { matches_in, ok, published }
import ./requests {
  acknowledge_request, list_request, publish_request, register_request, search_request,
  sign_in_request, watch_request, withdraw_request,
}

// ## On a connection that stays open

// Sends a request on the named connection, which stays open, and returns the lines that come back.
pub fn send(connection: Str, request: Str) -> Text {
  write_bytes(connection, "{request}\n", 10s).bytes().utf8_lossy().trim_end()
}

pub fn receive(connection: Str) -> Text {
  write_bytes(connection, "", 1s).bytes().utf8_lossy().trim_end()
}

// Opens a new connection, for the user that its name begins with.
pub fn sign_in(connection: Str) {
  expect send(connection, sign_in_request(connection.cut(' ').0)).contains("signed_in")
}

pub fn publish(connection: Str, id: Str, person: Str) -> Text {
  send(connection, publish_request(id, person))
}

pub fn register(connection: Str, id: Str, person: Str, narrow: Str? = none) -> Text {
  send(connection, register_request(id, person, narrow))
}

pub fn search(connection: Str, id: Str) -> Text { send(connection, search_request(id)) }

pub fn acknowledge(connection: Str, inquiry: Str, entry: Int) -> Text {
  send(connection, acknowledge_request(inquiry, entry))
}

pub fn withdraw(connection: Str, id: Str) -> Text { send(connection, withdraw_request(id)) }

// Signs in and watches, and returns the matches that were waiting.
pub fn watch(connection: Str) -> List<Text> {
  sign_in(connection)
  lines = send(connection, watch_request)
  expect lines.lines()[0] == ok
  matches_in(lines.lines()[1..])
}

pub fn new_matches(connection: Str) -> List<Text> { matches_in(receive(connection).lines()) }

pub fn inquiry_ids(connection: Str) -> List<Text> {
  page = json.parse(send(connection, list_request))
  page.at("inquiries").items().map(inquiry => inquiry.at("id").text())
}

// The id of each inquiry, and whether it's narrow.
pub fn narrowness(connection: Str) -> List<(Text, Bool)> {
  page = json.parse(send(connection, list_request))
  page.at("inquiries").items().map(item => (item.at("id").text(), item.at("narrow").decode<Bool>()))
}

// Publishes a person, and returns the lines that Ann is sent.
pub fn sent_for(id: Str, person: Str) -> Text {
  expect publish("ida", id, person).contains("published")
  receive("ann")
}

// The same for each of these people in turn, under ids from "1" on.
pub fn sent_for_each(people: [Text]) -> Text {
  sent = List.filled_by(people.size, at => sent_for("{at + 1}", people[at]))
  sent.filter(lines => not lines.is_empty()).join("\n")
}

// ## On a connection of its own

// Sends this and then the end of its input, as `nc -N` does with a file. Returns every line that
// comes back.
pub fn send_file(input: [u8]) -> List<Text> {
  socket = net.connect("127.0.0.1", scenarios.port)
  var client = listener.wrap_outgoing(socket.id(), 10s), lines = List<Text>()
  client.send(input)
  client.flush()
  Net.shutdown(socket.id())
  loop {
    line = client.read_line(1 << 20) catch :closed { return lines }
    lines.push(line.utf8_lossy())
  }
}

// The same for these requests, after a sign-in whose reply is left out.
pub fn send_and_finish(user: Str, requests: [Text], last_ending: Str = "\n") -> List<Text> {
  send_file(([sign_in_request(user)] + requests).join("\n") + last_ending).split_off(1)
}

// Sends these without waiting for each reply.
pub fn publish_many(first: Int, count: Size, person: Str) {
  requests = List.filled_by(count, i => publish_request("{first + i}", person))
  for at, chunk in requests.chunks(500).list() {
    expect send_and_finish("ida", chunk)
      == List.filled_by(chunk.size, i => published(first + at * 500 + i))
  }
}

// Signing in, and where lines and connections end.
import json
import server/scenarios { wait, write_bytes }
import ../main { with_broker }
import ./helpers/client {
  acknowledge, inquiry_ids, new_matches, publish, register, search, send, send_and_finish,
  send_file, sign_in, watch, withdraw,
}
import ./helpers/generated { Ask, Case }
import ./helpers/openings { with_inquiry, with_inquiry_as }
import ./helpers/people { chaja, chaja_of_lwow, lejb, person }
import ./helpers/replies { error_code, matches_after, matches_in, ok, published }
import ./helpers/requests {
  acknowledge_request, list_request, publish_request, sign_in_request, watch_request,
  withdraw_request,
}

with scenarios

// ## Signing in

test "a token gives a name and a role" {
  with_broker(() => {
    expect send("a", sign_in_request("ann"))
      == `{"type":"signed_in","name":"ann","role":"caseworker"}`
    expect send("b", sign_in_request("ida"))
      == `{"type":"signed_in","name":"ida","role":"archivist"}`
    expect error_code(send("a", sign_in_request("bo"))) == "not_allowed"
    expect error_code(publish("a", "line-1", chaja)) == "not_allowed"
    expect error_code(register("b", "case-1", chaja)) == "not_allowed"
    expect error_code(send("b", list_request)) == "not_allowed"
    expect error_code(send("b", watch_request)) == "not_allowed"
    expect error_code(acknowledge("b", "case-1", 1)) == "not_allowed"
    expect error_code(withdraw("b", "case-1")) == "not_allowed"
    expect error_code(search("b", "case-1")) == "not_allowed"
  })
}

test "a connection that doesn't begin with a valid token is closed" {
  with_broker(() => {
    first = each(
      sign_in_request("eve"),
      `{"type":"sign_in","token":""}`,
      `{"type":"publish","id":"1","source":"A list","person":{"surname":"Szwarc"}}`,
    )
    reply = write_bytes("eve", "{first}\n{sign_in_request("ann")}\n", 1s)
    expect error_code(reply.bytes().utf8_lossy()) == "not_signed_in"
    expect reply.is_closed()
  })
}

test "a sign-in's line may have 1,024 bytes" {
  with_inquiry_as("c", () => {
    expect send("ann 1", sign_in_request("ann").pad_end(1_024)).contains(`"type":"signed_in"`)
    reply = write_bytes("ann 2", sign_in_request("ann").pad_end(1_025) + "\n", 1s)
    expect error_code(reply.bytes().utf8_lossy()) == "not_a_request"
    expect reply.is_closed()
  })
}

// ## Lines and connections

test "a line that isn't JSON, or is too long, closes the connection" {
  with_broker(() => {
    sign_in("ida")
    reply = write_bytes("ida", "{each("HELLO", "x".repeat(70_000))}\n\{}\n", 1s)
    expect error_code(reply.bytes().utf8_lossy()) == "not_a_request"
    expect reply.is_closed()
  })
}

test "a line may end in a carriage return, and an empty one closes the connection" {
  with_inquiry_as("c", () => {
    if each(false, true) { expect send("ann", watch_request) == ok }
    reply = write_bytes("ann", "{list_request}\r\n\n{withdraw_request("c")}\n", 1s)
    sent = reply.bytes().utf8_lossy()
    expect sent.lines().map(line => json.parse(line).at("type").text()) == ["inquiries", "error"]
    expect error_code(sent.lines()[1]) == "not_a_request" and reply.is_closed()
    sign_in("ann 1")
    expect inquiry_ids("ann 1") == ["c"]
  })
}

test "ten idle minutes close a connection with no message, unless it's watching" {
  with_inquiry_as("c", () => {
    expect send("ann", watch_request) == ok
    sign_in("bo")
    wait(9m)
    expect publish("ida", "1", person(surname: "Adler")) == published(1)
    wait(2m)
    expect publish("ida", "2", chaja) == published(2)
    expect new_matches("ann") == ["c/2"]
    silence = write_bytes("bo", "", 1s)
    expect silence.is_closed() and silence.bytes().is_empty()
  })
}

test "a watcher that has finished sending still gets the matches that are waiting" {
  with_inquiry(() => {
    expect publish("ida", "line-1", chaja) == published(1)
    lines = send_and_finish("ann", [watch_request])
    expect lines[0] == ok and matches_in(lines[1..]) == ["case-1/1"]
  })
}

test "a last line with no newline is answered" {
  with_broker(() => {
    sign_in("ann")
    expect register("ann", "c", chaja_of_lwow) == ok
    entries = [publish_request("1", chaja), publish_request("2", chaja)]
    expect send_and_finish("ida", entries, last_ending: "") == [published(1), published(2)]

    third = publish_request("3", chaja)
    replies = send_and_finish("ida", [third[..third.size - 9]], last_ending: "")
    expect replies.map(reply => error_code(reply)) == ["not_a_request"]

    lines = send_and_finish("ann", [watch_request], last_ending: "")
    expect matches_after(ok, lines.join("\n")) == ["c/1", "c/2"]
  })
}

// A whole conversation for each kind of place where the broker reads a line.
fn conversations() -> List<List<Text>> {
  longest = list_request.pad_end(64 << 10)
  [
    [sign_in_request("ida"), publish_request("2", lejb), publish_request("3", chaja)],
    [sign_in_request("ann"), list_request, longest],
    [sign_in_request("ann"), watch_request, acknowledge_request("case-1", 1), longest],
  ]
}

// Returns the replies to this input, and then what a new watcher is sent.
fn effect_of(input: [u8]) -> List<Text> {
  var seen = List<Text>()
  with_inquiry(() => {
    expect publish("ida", "1", chaja) == published(1)
    seen = send_file(input).filter(line => not line.contains("possible_match")) + watch("ann 1")
  })

  seen
}

test "wherever the input ends, it has the same effect as with a newline there" {
  set_time_limit(120s)
  lines = each(conversations())
  whole = lines[..each(1..=lines.size)].join("\n")
  input = each(whole, whole[..whole.size - 1], whole + "\r", whole + " ", whole + "\n ")
  expect effect_of(input) == effect_of(input + "\n")
}

type Backlog = Int where 0 <= it <= 40  // up to three batches
type FewAsks = List<Ask> where it.size <= 4

test "a client that sends everything and finishes gets each reply, and each match that's left" (
  backlog: Backlog,
  asks: FewAsks,
) {
  set_time_limit(120s)
  with_broker(() => {
    sign_in("ann")
    expect register("ann", Case.first.name, chaja) == ok
    entries = List.filled_by(backlog, i => publish_request("{i}", chaja))
    expect send_and_finish("ida", entries) == List.filled_by(backlog, i => published(i + 1))

    lines = send_and_finish("ann", ([Ask.watch] + asks).map(request => request.line()))
    matches = matches_in(lines.filter(line => line.contains("possible_match")))
    expect lines.size - matches.size == 1 + asks.size

    left = watch("ann 1")
    expect matches.filter(sent => left.has(sent)).last_items(left.size) == left
  })
}

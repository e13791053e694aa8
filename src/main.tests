// These tests run the real main on a simulated network, disk and clock. Everyone in them is
// invented.
import json
import tasks
import server/scenarios {
  checkpoint, power_loss, send_sigterm, set_disk_fault, start, write_bytes, write_file,
}
import ./samples

with scenarios

// Ann and Bo are caseworkers, and Ida and Jan are archivists.
fn with_broker(scene: fn()) {
  settings: List<Str> = [
    "CASEWORKERS=ann:ann-0123456789abcdef,bo:bo-0123456789abcdef",
    "ARCHIVISTS=ida:ida-0123456789abcdef,jan:jan-0123456789abcdef",
    "--listen=127.0.0.1:8090",
    "--data=data",
    "--sounds=sounds.json",
    "--towns=towns.json",
  ]
  files: List<(Str, [u8])> = [
    ("sounds.json", samples.sounds_file),
    ("towns.json", samples.towns_file),
  ]
  scenarios.run(main, settings: settings, files: files, scene)
}

// Sends a request on the named connection, which stays open, and returns the lines that come back.
fn send(connection: Str, request: Str) -> Text {
  write_bytes(connection, "{request}\n", 10s).bytes().utf8_lossy().trim_end()
}

fn error_code(reply: Str) -> Text {
  json.parse(reply).at("code").text() catch _ { "not an error: {reply}" }
}

fn sign_in_request(user: Str) -> Text {
  `{"type":"sign_in","token":"` + user + `-0123456789abcdef"}`
}

// Opens a new connection, for the user that its name begins with.
fn sign_in(connection: Str) {
  expect send(connection, sign_in_request(connection.cut(' ').0)).contains("signed_in")
}

fn publish(connection: Str, id: Str, person: Str) -> Text {
  send(connection, `{"type":"publish","source":"A list","id":"` + id + `","person":` + person + "}")
}

fn published(number: Int) -> Text { `{"type":"published","entry":` + "{number}}" }

fn register(connection: Str, id: Str, person: Str) -> Text {
  send(connection, `{"type":"register","id":"` + id + `","person":` + person + "}")
}

fn inquiry_ids(connection: Str) -> List<Text> {
  page = json.parse(send(connection, `{"type":"list"}`))
  page.at("inquiries").items().map(inquiry => inquiry.at("id").text())
}

const ok = `{"type":"ok"}`
const chaja = `{"given_names":["Chaja"],"surname":"Szwarc"}`
const lejb = `{"given_names":["Lejb"],"surname":"Moskowicz"}`

// ## Signing in

test "a token gives a name and a role" {
  with_broker(() => {
    expect send("a", sign_in_request("ann"))
      == `{"type":"signed_in","name":"ann","role":"caseworker"}`
    expect send("b", sign_in_request("ida"))
      == `{"type":"signed_in","name":"ida","role":"archivist"}`
    expect error_code(send("a", sign_in_request("bo"))) == "not_allowed"
    expect error_code(publish("a", "line-1", chaja)) == "not_allowed"
    expect error_code(register("b", "case-1", chaja)) == "not_allowed"
    expect error_code(send("b", `{"type":"list"}`)) == "not_allowed"
  })
}

test "a connection that doesn't begin with a valid token is closed" {
  with_broker(() => {
    first = each(
      sign_in_request("eve"),
      `{"type":"sign_in","token":""}`,
      `{"type":"publish","id":"1","source":"A list","person":{"surname":"Szwarc"}}`,
    )
    reply = write_bytes("eve", "{first}\n{sign_in_request("ann")}\n", 1s)
    expect error_code(reply.bytes().utf8_lossy()) == "not_signed_in"
    expect reply.is_closed()
  })
}

test "the broker won't start if one token has both roles" {
  with_broker(() => {
    send_sigterm()
    since = checkpoint()
    start(["ARCHIVISTS=ida:ann-0123456789abcdef"])
    expect since.exit_codes() == [2]
  })
}

test "the broker won't start with faulty rules" {
  with_broker(() => {
    send_sigterm()
    since = checkpoint()
    rule = `{"letters":["a","a"],"at_start":["0"],"before_vowel":[""],"elsewhere":[""]}`
    (file, contents) = each(
      ("sounds.json", `{"code_length":6,"vowels":"a","rules":[` + rule + "]}"),
      ("sounds.json", Text("[]")),
      ("towns.json", Text(`[["Wien","?"]]`)),
    )
    write_file(file, contents)
    start([])
    expect since.exit_codes() == [2]
  })
}

// ## Publishing

test "each archivist has their own ids" {
  with_broker(() => {
    for archivist in ["ida", "jan"] { sign_in(archivist) }
    expect publish("ida", "line-1", chaja) == published(1)
    expect publish("jan", "line-1", lejb) == published(2)
  })
}

test "an entry is published once, and is kept through a power failure" {
  with_broker(() => {
    sign_in("ida")
    expect publish("ida", "line-1", chaja) == published(1)
    power_loss()
    start([])
    sign_in("ida again")
    expect publish("ida again", "line-2", lejb) == published(2)
    expect publish("ida again", "line-1", chaja) == published(1)
    expect error_code(publish("ida again", "line-1", lejb)) == "id_taken"
  })
}

test "a faulty entry is refused, and the connection stays open" {
  with_broker(() => {
    sign_in("ida")
    for (person, field) in [
      (`{"given_names":["Chaja"]}`, "surname"),
      (`{"surname":""}`, "surname"),
      (`{"surname":"?","former_surnames":["-"]}`, "surname"),
      (`{"surname":"Szwarc","former_surname":["Blum"]}`, "former_surname"),
      (`{"surname":"Szwarc","born":{"year":0}}`, "year"),
      (`{"surname":"Szwarc","born":{"year":9999}}`, "year"),
      (`{"surname":"Szwarc","born":{"year":1921,"give_or_take":-1}}`, "give_or_take"),
      (`{"surname":"Szwarc","places":["a","b","c","d","e","f","g","h","i"]}`, "places"),
    ] {
      reply = publish("ida", "line-1", person)
      expect error_code(reply) == "invalid" and reply.contains(field)
    }

    expect publish("ida", "line-1", chaja) == published(1)
  })
}

test "a full disk is reported, and the entry can be sent again" {
  with_broker(() => {
    sign_in("ida")
    expect publish("ida", "line-1", chaja) == published(1)
    set_disk_fault(:full)
    expect error_code(publish("ida", "line-2", lejb)) == "try_later"
    set_disk_fault(:ok)
    expect publish("ida", "line-2", lejb) == published(2)
  })
}

// ## Inquiries

test "each caseworker has their own inquiries, which are kept through a power failure" {
  with_broker(() => {
    for caseworker in ["ann", "bo"] { sign_in(caseworker) }
    expect register("ann", "case-1", chaja) == ok
    expect register("ann", "case-1", chaja) == ok
    expect register("ann", "case-2", chaja) == ok
    expect error_code(register("ann", "case-1", lejb)) == "id_taken"
    expect error_code(register("ann", "case-3", `{"surname":"?"}`)) == "invalid"
    expect register("bo", "case-1", lejb) == ok

    power_loss()
    start([])
    for connection in ["ann again", "bo again"] { sign_in(connection) }
    expect inquiry_ids("ann again") == ["case-1", "case-2"]
    expect inquiry_ids("bo again") == ["case-1"]
  })
}

test "of two different inquiries that are sent at once with one id, only one is taken" {
  with_broker(() => {
    for connection in ["ann 0", "ann 1"] { sign_in(connection) }
    replies = simulate(
      only: [],
      () => tasks.map_index(2, i => register("ann {i}", "case-1", [chaja, lejb][i])),
    )
    expect replies.count(reply => reply == ok) == 1
    expect replies.count(reply => error_code(reply) == "id_taken") == 1
  })
}

// ## Connections

test "a line that isn't JSON, or is too long, closes the connection" {
  with_broker(() => {
    sign_in("ida")
    reply = write_bytes("ida", "{each("HELLO", "x".repeat(70_000))}\n\{}\n", 1s)
    expect error_code(reply.bytes().utf8_lossy()) == "not_a_request"
    expect reply.is_closed()
  })
}

test "a shutdown doesn't wait for an idle client" {
  with_broker(() => {
    sign_in("ida")
    expect publish("ida", "line-1", chaja) == published(1)
    since = checkpoint()
    send_sigterm()
    expect since.exit_codes() == [0]
    expect checkpoint().at - since.at < 1000
  })
}

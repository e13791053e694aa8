// These tests run the real main on a simulated network, disk and clock. Everyone in them is
// invented.
import json
import net
import runtime
import tasks
import server/listener
import server/scenarios {
  checkpoint, power_loss, send_sigterm, set_disk_fault, start, wait, write_bytes, write_file,
}
import ./samples
import ./scenes/helpers/client {
  acknowledge, inquiry_ids, narrowness, new_matches, publish, publish_many, receive, register,
  search, send, send_and_finish, send_file, sent_for, sign_in, watch, withdraw,
}
import ./scenes/helpers/generated { Ask, Case }
import ./scenes/helpers/openings { with_inquiry, with_long_search }
import ./scenes/helpers/people { chaja, chaja_of_lwow, lejb, person }
import ./scenes/helpers/replies { error_code, matches_after, matches_in, ok, published, searched }
import ./scenes/helpers/requests {
  acknowledge_request, list_request, publish_request, search_request, sign_in_request,
  watch_request,
}

with scenarios

// Ann and Bo are caseworkers, and Ida and Jan are archivists.
pub fn with_broker(scene: fn()) { with_broker_on([], scene) }

pub fn with_broker_on(data: [(Str, [u8])], scene: fn()) {
  settings: List<Str> = [
    "CASEWORKERS=ann:ann-0123456789abcdef,bo:bo-0123456789abcdef",
    "ARCHIVISTS=ida:ida-0123456789abcdef,jan:jan-0123456789abcdef",
    "--listen=127.0.0.1:8090",
    "--data=data",
    "--sounds=sounds.json",
    "--towns=towns.json",
  ]
  files: List<(Str, [u8])> = [
    ("sounds.json", samples.sounds_file),
    ("towns.json", samples.towns_file),
  ]
  scenarios.run(main, settings: settings, files: files + data, scene)
}

// ## Signing in

test "a token gives a name and a role" {
  with_broker(() => {
    expect send("a", sign_in_request("ann"))
      == `{"type":"signed_in","name":"ann","role":"caseworker"}`
    expect send("b", sign_in_request("ida"))
      == `{"type":"signed_in","name":"ida","role":"archivist"}`
    expect error_code(send("a", sign_in_request("bo"))) == "not_allowed"
    expect error_code(publish("a", "line-1", chaja)) == "not_allowed"
    expect error_code(register("b", "case-1", chaja)) == "not_allowed"
    expect error_code(send("b", list_request)) == "not_allowed"
    expect error_code(send("b", watch_request)) == "not_allowed"
    expect error_code(acknowledge("b", "case-1", 1)) == "not_allowed"
    expect error_code(withdraw("b", "case-1")) == "not_allowed"
    expect error_code(search("b", "case-1")) == "not_allowed"
  })
}

test "a connection that doesn't begin with a valid token is closed" {
  with_broker(() => {
    first = each(
      sign_in_request("eve"),
      `{"type":"sign_in","token":""}`,
      `{"type":"publish","id":"1","source":"A list","person":{"surname":"Szwarc"}}`,
    )
    reply = write_bytes("eve", "{first}\n{sign_in_request("ann")}\n", 1s)
    expect error_code(reply.bytes().utf8_lossy()) == "not_signed_in"
    expect reply.is_closed()
  })
}

test "the broker won't start if one token has both roles" {
  with_broker(() => {
    send_sigterm()
    since = checkpoint()
    start(["ARCHIVISTS=ida:ann-0123456789abcdef"])
    expect since.exit_codes() == [2]
  })
}

test "the broker won't start with faulty rules" {
  with_broker(() => {
    send_sigterm()
    since = checkpoint()
    rule = `{"letters":["a","a"],"at_start":["0"],"before_vowel":[""],"elsewhere":[""]}`
    (file, contents) = each(
      ("sounds.json", `{"code_length":6,"vowels":"a","rules":[` + rule + "]}"),
      ("sounds.json", Text("[]")),
      ("towns.json", Text(`[["Wien","?"]]`)),
    )
    write_file(file, contents)
    start([])
    expect since.exit_codes() == [2]
  })
}

// ## Publishing

test "each archivist has their own ids" {
  with_broker(() => {
    for archivist in ["ida", "jan"] { sign_in(archivist) }
    expect publish("ida", "line-1", chaja) == published(1)
    expect publish("jan", "line-1", lejb) == published(2)
  })
}

test "an entry is published once, and is kept through a power failure" {
  with_broker(() => {
    sign_in("ida")
    expect publish("ida", "line-1", chaja) == published(1)
    power_loss()
    start([])
    sign_in("ida again")
    expect publish("ida again", "line-2", lejb) == published(2)
    expect publish("ida again", "line-1", chaja) == published(1)
    expect error_code(publish("ida again", "line-1", lejb)) == "id_taken"
  })
}

test "a field that's empty or zero is the same as one that's left out" {
  with_broker(() => {
    sign_in("ida")
    in_full = `{"given_names":[],"surname":"Szwarc","former_surnames":[],"places":[],`
      + `"born":{"year":1921,"give_or_take":0}}`
    expect publish("ida", "line-1", in_full) == published(1)
    expect publish("ida", "line-1", person(surname: "Szwarc", born: 1921)) == published(1)
  })
}

test "a faulty entry is refused, and the connection stays open" {
  with_broker(() => {
    sign_in("ida")
    for (who, field) in [
      (`{"given_names":["Chaja"]}`, "surname"),
      (`{"surname":""}`, "surname"),
      (`{"surname":"?","former_surnames":["-"]}`, "surname"),
      (`{"surname":"Szwarc","former_surname":["Blum"]}`, "former_surname"),
      (`{"surname":"Szwarc","born":{"year":0}}`, "year"),
      (`{"surname":"Szwarc","born":{"year":9999}}`, "year"),
      (`{"surname":"Szwarc","born":{"year":1921,"give_or_take":-1}}`, "give_or_take"),
      (`{"surname":"Szwarc","places":["a","b","c","d","e","f","g","h","i"]}`, "places"),
    ] {
      reply = publish("ida", "line-1", who)
      expect error_code(reply) == "invalid" and reply.contains(field)
    }

    expect publish("ida", "line-1", chaja) == published(1)
  })
}

test "a full disk is reported, and the entry can be sent again" {
  with_broker(() => {
    sign_in("ida")
    expect publish("ida", "line-1", chaja) == published(1)
    set_disk_fault(:full)
    expect error_code(publish("ida", "line-2", lejb)) == "try_later"
    set_disk_fault(:ok)
    expect publish("ida", "line-2", lejb) == published(2)
  })
}

// ## Inquiries

test "each caseworker has their own inquiries, which are kept through a power failure" {
  with_broker(() => {
    for caseworker in ["ann", "bo"] { sign_in(caseworker) }
    expect register("ann", "case-1", chaja) == ok
    expect register("ann", "case-1", chaja) == ok
    expect register("ann", "case-2", chaja) == ok
    expect error_code(register("ann", "case-1", lejb)) == "id_taken"
    expect error_code(register("ann", "case-3", person(surname: "?"))) == "invalid"
    expect register("bo", "case-1", lejb) == ok

    power_loss()
    start([])
    for connection in ["ann again", "bo again"] { sign_in(connection) }
    expect inquiry_ids("ann again") == ["case-1", "case-2"]
    expect inquiry_ids("bo again") == ["case-1"]
  })
}

test "of two different inquiries that are sent at once with one id, only one is taken" {
  with_broker(() => {
    for connection in ["ann 0", "ann 1"] { sign_in(connection) }
    replies = simulate(
      only: [],
      () => tasks.map_index(2, i => register("ann {i}", "case-1", [chaja, lejb][i])),
    )
    expect replies.count(reply => reply == ok) == 1
    expect replies.count(reply => error_code(reply) == "id_taken") == 1
  })
}

test "an inquiry is refused for the codes of its given names" {
  with_broker(() => {
    sign_in("ann")
    names = List.filled(8, Text("cjrsdcjrsl cjrsmcjrsd"))
    who = `{"surname":"Lewin","given_names":` + json.encode(names) + "}"
    expect error_code(register("ann", "g", who)) == "invalid"
  })
}

// ## Matches

test "a match is sent as a possibility, with its agreements and conflicts" {
  with_broker(() => {
    sign_in("ida")
    expect watch("ann").is_empty()
    expect register("ann", "case-1", person("Chaja", "Szwarc", "Lwów", 1921)) == ok
    expect publish("ida", "line-1", lejb) == published(1)
    expect receive("ann") == ""

    who = person("Lejb", "KATZ", "Lemberg", former_surname: "Schwartz")
    expect publish("ida", "line-2", who) == published(2)
    expect receive("ann")
      == `{"type":"possible_match",`
        + `"notice":"This is only a possibility. Check the original record before you tell the family.",`
        + `"inquiry":"case-1","entry":2,"archivist":"ida",`
        + `"transcription":{"id":"line-2","source":"A list","person":`
        + who
        + `,"notes":""},`
        + `"report":{"agreements":[`
        + `{"about":"surname","explanation":"The entry's former surname “Schwartz” sounds like the inquiry's surname “Szwarc”."},`
        + `{"about":"place","explanation":"The entry's place “Lemberg” can be the same town as the inquiry's place “Lwów”."}`
        + `],"conflicts":[`
        + `{"about":"given_name","explanation":"The entry has “Lejb”, but the inquiry has “Chaja”."}`
        + `],"not_compared":["birth_year"]}}`
  })
}

test "names arrive byte for byte, after a restart too" {
  with_inquiry(() => {
    names: List<Text> = [" cHAJA  ", "Mu\u{308}ller", "Müller", "חיה", "Ry[w?]ka \"R\"\n\\", "?"]
    who = `{"surname":" SZWARĆ","given_names":` + json.encode(names) + "}"
    expect publish("ida", "line-1", who) == published(1)
    power_loss()
    start([])
    sign_in("ann again")
    message = json.parse(send("ann again", watch_request).lines()[1])
    sent = message.at("transcription").at("person")
    expect sent.at("surname").text() == " SZWARĆ"
    expect sent.at("given_names").decode<List<Text>>() == names
  })
}

test "a report quotes each name byte for byte" {
  with_inquiry(() => {
    (surname, given) = (" SZWARC\u{301}\t", "Le[i?]b \"Mu\u{308}\"\n")
    who = person(given, surname)
    expect publish("ida", "line-1", who) == published(1)
    report = json.parse(send("ann", watch_request).lines()[1]).at("report")
    expect report.at("agreements").item(0).at("explanation").text().contains("“{surname}”")
    expect report.at("conflicts").item(0).at("explanation").text().contains("“{given}”")
  })
}

// Reading any of these would mean changing a name, or dropping one.
test "a name that can't be kept exactly is refused" {
  with_inquiry(() => {
    (fields, code) = each(
      (concat([`"surname":"Szwarc M`, [0xFC], `ller"`]), "not_a_request"),  // Latin-1
      (concat([`"surname":"Szwarc\ud800"`]), "invalid"),
      (concat([`"surname":"Szwarc","surname":"Blum"`]), "not_a_request"),
    )
    line = concat([`{"type":"publish","id":"1","source":"A list","person":{`, fields, "}}\n"])
    expect error_code(write_bytes("ida", line, 1s).bytes().utf8_lossy()) == code
    expect watch("ann 1").is_empty()
  })
}

test "matches wait in order for a caseworker who is away, and each is sent once" {
  with_inquiry(() => {
    for number in 1..=40 {
      expect publish("ida", "line-{number}", chaja) == published(number)
    }

    expect publish("ida", "line-1", chaja) == published(1)
    expect watch("ann later") == List.filled_by(40, i => "case-1/{i + 1}")

    wait(24h)
    sign_in("jan")
    expect publish("jan", "line-1", chaja) == published(41)
    expect new_matches("ann later") == ["case-1/41"]
  })
}

test "new rules apply to old inquiries, and a match that was waiting is still sent" {
  with_inquiry(() => {
    expect publish("ida", "line-1", person(surname: "Schwartz")) == published(1)
    send_sigterm()
    rule = `{"letters":["s","b"],"at_start":["7"],"before_vowel":["7"],"elsewhere":["7"]}`
    write_file("sounds.json", `{"code_length":2,"vowels":"a","rules":[` + rule + "]}")
    start([])
    sign_in("jan")
    expect publish("jan", "line-1", person(surname: "Bzik")) == published(2)
    expect publish("jan", "line-2", person(surname: "Schwartz")) == published(3)
    expect watch("ann again") == ["case-1/1", "case-1/2"]
  })
}

test "every inquiry still matches after a restart, however many there are" {
  with_inquiry(() => {
    sign_in("bo")
    ids = List.filled_by(120, i => i.zero_pad(3))
    for id in ids { expect register("bo", id, chaja) == ok }
    send_sigterm()
    start([])
    sign_in("jan")
    expect publish("jan", "line-1", chaja) == published(1)
    expect watch("ann again") == ["case-1/1"]
    expect watch("bo again") == ids.map(id => "{id}/1")
  })
}

test "when archivists publish at once, every watcher gets each match once and in order" {
  with_inquiry(() => {
    sign_in("jan")
    expect watch("ann 0").is_empty()
    simulate(only: [], () => {
      (_, _, waiting) = tasks.all(
        () => publish("ida", "line-1", chaja),
        () => publish("jan", "line-1", chaja),
        () => watch("ann 1"),
      )
      expect new_matches("ann 0") == ["case-1/1", "case-1/2"]
      expect waiting + new_matches("ann 1") == ["case-1/1", "case-1/2"]
    })
  })
}

// This runs many times, with a crash, a power loss or a disk fault at each write in turn.
test "whatever fails, a confirmed entry has its match, and a retry doesn't double it" {
  with_inquiry(() => {
    reply = simulate(() => publish("ida", "line-1", chaja))
    waiting = watch("ann again")
    expect waiting == ["case-1/1"] or (waiting.is_empty() and reply != published(1))

    sign_in("ida again")
    expect publish("ida again", "line-1", chaja) == published(1)
    expect waiting + new_matches("ann again") == ["case-1/1"]
  })
}

// ## Acknowledging and withdrawing

test "a match is sent to each new watcher until it's acknowledged" {
  with_inquiry(() => {
    for number in 1..=3 {
      expect publish("ida", "line-{number}", chaja) == published(number)
    }

    expect watch("ann 1") == ["case-1/1", "case-1/2", "case-1/3"]
    expect acknowledge("ann 1", "case-1", 2) == ok
    expect error_code(acknowledge("ann 1", "case-1", 2)) == "not_found"
    expect publish("ida", "line-2", chaja) == published(2)

    power_loss()
    start([])
    expect watch("ann 2") == ["case-1/1", "case-1/3"]
  })
}

test "a withdrawn inquiry takes its matches with it, and its id can be used again" {
  with_inquiry(() => {
    expect register("ann", "case-2", chaja) == ok
    expect publish("ida", "line-1", chaja) == published(1)
    expect withdraw("ann", "case-1") == ok
    expect error_code(withdraw("ann", "case-1")) == "not_found"
    expect register("ann", "case-1", lejb) == ok
    expect publish("ida", "line-2", chaja) == published(2)
    expect publish("ida", "line-3", lejb) == published(3)
    expect watch("ann 1") == ["case-2/1", "case-2/2", "case-1/3"]
  })
}

test "an inquiry that's withdrawn as an entry is published leaves no match" {
  with_inquiry(() => {
    replies = simulate(
      only: [],
      () => tasks.all(() => withdraw("ann", "case-1"), () => publish("ida", "line-1", chaja)),
    )
    expect replies == (ok, published(1))
    expect watch("ann 1").is_empty()
  })
}

test "whatever fails, an inquiry is withdrawn with its match or keeps it and goes on matching" {
  with_inquiry(() => {
    expect publish("ida", "line-1", chaja) == published(1)
    reply = simulate(() => withdraw("ann", "case-1"))
    for connection in ["ann again", "ida again"] { sign_in(connection) }
    expect publish("ida again", "line-2", chaja) == published(2)
    if inquiry_ids("ann again").is_empty() {
      expect watch("ann 1").is_empty()
    } else {
      expect reply != ok and watch("ann 1") == ["case-1/1", "case-1/2"]
    }
  })
}

// ## Existing data

// The last broker that couldn't search wrote this. Bo registered "y" and "x", both Kohn. Then came
// entry 1, Kohn, Ann's "e", Cohen, and entry 2, Kon.
const old_journal: [u8] = embed "before_searches.journal"

fn with_old_data(scene: fn()) { with_broker_on([("data/state.1", old_journal)], scene) }

test "an old folder's matches wait in their order, ahead of any new one" {
  with_old_data(() => {
    expect watch("bo") == ["x/1", "y/1", "x/2", "y/2"]
    expect acknowledge("bo", "y", 1) == ok
    power_loss()
    start([])
    sign_in("ida")
    expect publish("ida", "line-3", person(surname: "Kohn")) == published(3)
    expect watch("bo again") == ["x/1", "x/2", "y/2", "x/3", "y/3"]
    expect withdraw("bo again", "x") == ok
    expect watch("bo 1") == ["y/2", "y/3"]
  })
}

test "an old folder's inquiry isn't searched until it's asked for" {
  with_old_data(() => {
    listing = `{"type":"inquiries","inquiries":[{"id":"e","person":{"given_names":[],`
      + `"surname":"Cohen","former_surnames":[],"places":[]},"narrow":false,`
      + `"searched":false}],"has_more":false}`
    expect watch("ann") == ["e/2"]
    expect send("ann", list_request) == listing
    expect matches_after(searched(2, 1, 2), search("ann", "e")) == ["e/1"]
    expect send("ann", list_request) == listing.replace(`"searched":false`, `"searched":true`)
    expect watch("ann 1") == ["e/2", "e/1"]

    power_loss()
    start([])
    expect watch("ann 2") == ["e/2", "e/1"]
    expect send("ann 2", list_request).contains(`"searched":true`)
  })
}

// The last broker that had no narrow inquiries wrote this. Ann registered "e", Chaja Szwarc of
// Lwów, born 1921. Then came entry 1, Mosze Schwarz, born 1921.
const journal_before_narrow: [u8] = embed "before_narrow.journal"

test "an old folder's inquiry isn't narrow" {
  with_broker_on([("data/state.1", journal_before_narrow)], () => {
    expect watch("ann") == ["e/1"]
    expect send("ann", list_request)
      == `{"type":"inquiries","inquiries":[{"id":"e","person":{"given_names":["Chaja"],`
        + `"surname":"Szwarc","former_surnames":[],"places":["Lwów"],`
        + `"born":{"year":1921,"give_or_take":0}},"narrow":false,"searched":true}],"has_more":false}`
    sign_in("ida")
    who = person("Lejb", "Schwarz", born: 1920)
    expect matches_in(sent_for("2", who).lines()) == ["e/2"]

    expect register("ann", "n", lejb, narrow: "true") == ok
    power_loss()
    start([])
    expect watch("ann again") == ["e/1", "e/2"]
    expect narrowness("ann again") == [("e", false), ("n", true)]
  })
}

// ## Full memory

fn is_refused_for_memory(reply: Str, code: Str) -> Bool {
  error_code(reply) == code and reply.contains("memory is full")
}

test "with memory full, only what's new is refused" {
  with_inquiry(() => {
    expect publish("ida", "1", chaja) == published(1)
    runtime.simulate_memory_shortage(true)
    expect is_refused_for_memory(publish("ida", "2", chaja), "try_later")
    expect is_refused_for_memory(register("ann", "case-2", lejb), "try_later")
    expect publish("ida", "1", chaja) == published(1)
    expect error_code(publish("ida", "1", lejb)) == "id_taken"
    expect register("ann", "case-1", chaja) == ok
    expect search("ann", "case-1") == searched(1, 0, 1)
    expect inquiry_ids("ann") == ["case-1"] and watch("ann 1") == ["case-1/1"]
    expect acknowledge("ann", "case-1", 1) == ok
    expect withdraw("ann", "case-1") == ok

    runtime.simulate_memory_shortage(false)
    expect publish("ida", "2", chaja) == published(2)
  })
}

test "a search that fills the memory says so, and can be finished later" {
  set_time_limit(120s)
  with_long_search(() => {
    (reply, _) = tasks.all(
      () => register("ann 0", "a", person(surname: "Fuks")),
      () => {
        wait(30ms)
        runtime.simulate_memory_shortage(true)
      },
    )
    expect is_refused_for_memory(reply, "unconfirmed")
    expect is_refused_for_memory(search("ann 0", "a"), "unconfirmed")

    runtime.simulate_memory_shortage(false)
    expect register("ann 0", "a", person(surname: "Fuks")) == ok
    expect search("ann 0", "a") == searched(2_100, 0, 2_100)
  })
}

test "a start that needs more memory says that nothing is lost, and how to give it more" {
  with_inquiry(() => {
    expect publish("ida", "1", chaja) == published(1)
    send_sigterm()
    since = checkpoint()
    runtime.simulate_memory_shortage(true)
    start([])
    expect since.exit_codes() == [1]
    expect since.was_logged("nothing is lost") and since.was_logged("STET_MEMORY")

    runtime.simulate_memory_shortage(false)
    start([])
    expect watch("ann again") == ["case-1/1"]
  })
}

// ## Connections

test "a line that isn't JSON, or is too long, closes the connection" {
  with_broker(() => {
    sign_in("ida")
    reply = write_bytes("ida", "{each("HELLO", "x".repeat(70_000))}\n\{}\n", 1s)
    expect error_code(reply.bytes().utf8_lossy()) == "not_a_request"
    expect reply.is_closed()
  })
}

test "a watcher that has finished sending still gets the matches that are waiting" {
  with_inquiry(() => {
    expect publish("ida", "line-1", chaja) == published(1)
    lines = send_and_finish("ann", [watch_request])
    expect lines[0] == ok and matches_in(lines[1..]) == ["case-1/1"]
  })
}

test "a last line with no newline is answered" {
  with_broker(() => {
    sign_in("ann")
    expect register("ann", "c", chaja_of_lwow) == ok
    entries = [publish_request("1", chaja), publish_request("2", chaja)]
    expect send_and_finish("ida", entries, last_ending: "") == [published(1), published(2)]

    third = publish_request("3", chaja)
    replies = send_and_finish("ida", [third[..third.size - 9]], last_ending: "")
    expect replies.map(reply => error_code(reply)) == ["not_a_request"]

    lines = send_and_finish("ann", [watch_request], last_ending: "")
    expect matches_after(ok, lines.join("\n")) == ["c/1", "c/2"]
  })
}

// A whole conversation for each kind of place where the broker reads a line.
fn conversations() -> List<List<Text>> {
  longest = list_request.pad_end(64 << 10)
  [
    [sign_in_request("ida"), publish_request("2", lejb), publish_request("3", chaja)],
    [sign_in_request("ann"), list_request, longest],
    [sign_in_request("ann"), watch_request, acknowledge_request("case-1", 1), longest],
  ]
}

// Returns the replies to this input, and then what a new watcher is sent.
fn effect_of(input: [u8]) -> List<Text> {
  var seen = List<Text>()
  with_inquiry(() => {
    expect publish("ida", "1", chaja) == published(1)
    seen = send_file(input).filter(line => not line.contains("possible_match")) + watch("ann 1")
  })

  seen
}

test "wherever the input ends, it has the same effect as with a newline there" {
  set_time_limit(120s)
  lines = each(conversations())
  whole = lines[..each(1..=lines.size)].join("\n")
  input = each(whole, whole[..whole.size - 1], whole + "\r", whole + " ", whole + "\n ")
  expect effect_of(input) == effect_of(input + "\n")
}

type Backlog = Int where 0 <= it <= 40  // up to three batches
type FewAsks = List<Ask> where it.size <= 4

test "a client that sends everything and finishes gets each reply, and each match that's left" (
  backlog: Backlog,
  asks: FewAsks,
) {
  set_time_limit(120s)
  with_broker(() => {
    sign_in("ann")
    expect register("ann", Case.first.name, chaja) == ok
    entries = List.filled_by(backlog, i => publish_request("{i}", chaja))
    expect send_and_finish("ida", entries) == List.filled_by(backlog, i => published(i + 1))

    lines = send_and_finish("ann", ([Ask.watch] + asks).map(request => request.line()))
    matches = matches_in(lines.filter(line => line.contains("possible_match")))
    expect lines.size - matches.size == 1 + asks.size

    left = watch("ann 1")
    expect matches.filter(sent => left.has(sent)).last_items(left.size) == left
  })
}

test "a shutdown doesn't wait for an idle client" {
  with_broker(() => {
    sign_in("ida")
    expect publish("ida", "line-1", chaja) == published(1)
    expect watch("ann").is_empty()
    since = checkpoint()
    send_sigterm()
    expect since.exit_codes() == [0]
    expect checkpoint().at - since.at < 1000
  })
}

// ## Slow readers

// Ann has this many matches waiting for "c", and has sent `watch` but read nothing of its reply.
fn with_backlog(size: Size, scene: fn(edit listener.Connection)) {
  with_broker(() => {
    sign_in("ann")
    expect register("ann", "c", chaja_of_lwow) == ok
    publish_many(1, size, person("Haya", "Schwarz", "Wien", 1921))

    socket = net.connect("127.0.0.1", scenarios.port)
    var watcher = listener.wrap_outgoing(socket.id(), 10s)
    tell(edit watcher, sign_in_request("ann"))
    expect read_lines(edit watcher, 1)[0].contains("signed_in")
    tell(edit watcher, watch_request)
    scene(edit watcher)
  })
}

fn tell(edit client: listener.Connection, request: Str) {
  client.send("{request}\n")
  client.flush()
}

fn read_lines(edit client: listener.Connection, count: Size) -> List<Text> {
  List.filled_by(count, _ => client.read_line(1 << 20).utf8_lossy())
}

fn search_elsewhere() -> Text { send_and_finish("ann", [search_request("c")])[0] }

fn matches_from(first: Int, last: Int) -> List<Text> {
  List.filled_by(last - first + 1, i => "c/{first + i}")
}

test "an acknowledgment is carried out while its watcher reads nothing" {
  set_time_limit(120s)
  with_backlog(2_000, watcher => {
    wait(2s)
    tell(edit watcher, acknowledge_request("c", 1))
    wait(2s)
    expect search_elsewhere() == searched(2_000, 0, 1_999)

    lines = read_lines(edit watcher, 2_002)
    expect lines[0] == ok
    expect matches_in(lines.filter(line => line != ok)) == matches_from(1, 2_000)
  })
}

test "a watcher can take five seconds over each match of a backlog" {
  set_time_limit(120s)
  with_backlog(600, watcher => {
    expect read_lines(edit watcher, 1) == [ok]
    for entry in 1..=20 {
      expect matches_in(read_lines(edit watcher, 1)) == ["c/{entry}"]
      wait(5s)
      tell(edit watcher, acknowledge_request("c", entry))
    }

    expect search_elsewhere() == searched(600, 0, 580)
    rest = read_lines(edit watcher, 580 + 20)
    expect matches_in(rest.filter(line => line != ok)) == matches_from(21, 600)
  })
}

test "half a request isn't timed while its watcher is behind" {
  set_time_limit(120s)
  with_backlog(600, watcher => {
    request = acknowledge_request("c", 1)
    for piece in request.bytes.chunks(20) {
      watcher.send(piece)
      watcher.flush()
      wait(40s)
      _ = read_lines(edit watcher, 50)
    }

    tell(edit watcher, "")
    expect read_lines(edit watcher, 602 - 150).count(line => line == ok) == 1
    expect search_elsewhere() == searched(600, 0, 599)
  })
}

test "a watcher who is behind gets whole lines, and then why her connection ends" {
  with_backlog(long_backlog, watcher => {
    wait(1s)
    tell(edit watcher, each("HELLO", "x".repeat(66_000)))
    wait(5m)
    var lines = List<Text>()
    loop {
      lines.append(read_lines(edit watcher, 1) catch :closed { break })
    }

    expect error_code(lines.pop() else "") == "not_a_request"
    expect matches_after(ok, lines.join("\n")) == matches_from(1, lines.size - 1)
  })
}

test "a shutdown answers a watcher's requests that have arrived" {
  with_backlog(2, watcher => {
    expect read_lines(edit watcher, 3)[0] == ok
    set_disk_fault(:slow(200ms))
    tell(edit watcher, acknowledge_request("c", 1) + "\n" + acknowledge_request("c", 2))
    wait(100ms)
    send_sigterm()
    expect read_lines(edit watcher, 2) == [ok, ok]
  })
}

test "a shutdown doesn't look like the end of a backlog" {
  with_backlog(long_backlog, watcher => {
    if each(false, true) { Net.shutdown(watcher.socket) }
    wait(1s)
    since = checkpoint()
    send_sigterm()
    expect since.exit_codes() == [0]
    expect read_lines(edit watcher, long_backlog) fails :aborted
  })
}

const long_backlog = 200  // over twice what the simulated network holds

type Few = Int where 1 <= it <= 60
type InBacklog = Int where 1 <= it <= long_backlog
type Pace = read(Few) | pause | acknowledge(InBacklog) | list | publish
type Paces = List<Pace> where it.size <= 10

// What a watcher has been sent so far, and what she's owed.
data Ledger {
  entries: Int = long_backlog,
  acknowledged: Set<Int> = Set(),
  due: List<Text> = [ok],  // the replies to all her requests
  matches: List<Int> = [],
  replies: List<Text> = [],
}

fn Ledger.is_owed_a_match(self) -> Bool {
  List
    .filled_by(@entries, i => i + 1)
    .any(entry => not @acknowledged.has(entry) and not @matches.has(entry))
}

fn Ledger.read_from(edit self, edit watcher: listener.Connection) {
  line = watcher.read_line(1 << 20).utf8_lossy()
  if line.contains("possible_match") {
    @matches.push(json.parse(line).at("entry").int())
  } else {
    @replies.push(line)
  }
}

fn Ledger.follow(edit self, edit watcher: listener.Connection, pace: Pace) {
  match pace {
    :read(count) => for _ in 0..count {
      if @is_owed_a_match() { @read_from(edit watcher) }
    }
    :pause => wait(3h, jumps: 3)
    :acknowledge(entry) => {
      request = acknowledge_request("c", entry)
      tell(edit watcher, request)
      @due.push(if @acknowledged.add(entry) { ok } else { send_and_finish("ann", [request])[0] })
    }
    :list => {
      tell(edit watcher, list_request)
      @due.append(send_and_finish("ann", [list_request]))
    }
    :publish => {
      @entries += 1
      publish_many(@entries, 1, chaja)
    }
  }
}

test "at any pace, a watcher gets each match and reply in order, and her acknowledgments count" (
  before_finishing: Paces,
  pauses_after_finishing: Bool,
) {
  set_time_limit(120s)
  with_backlog(long_backlog, watcher => {
    var ledger = Ledger {}
    for pace in before_finishing {
      ledger.follow(edit watcher, pace)
      wait(1s)
      expect search_elsewhere()
        == searched(ledger.entries, 0, ledger.entries - ledger.acknowledged.size)
    }

    Net.shutdown(watcher.socket)
    if pauses_after_finishing { ledger.follow(edit watcher, :pause) }
    loop {
      ledger.read_from(edit watcher) catch listener.EndReason(:closed) { break }
    }

    expect ledger.replies == ledger.due and not ledger.is_owed_a_match()
    expect ledger.matches == Set.of(ledger.matches).keys().sorted()
  })
}

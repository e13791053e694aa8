// These tests run the real main on a simulated network, disk and clock. Everyone in them is
// invented.
import json
import tasks
import server/scenarios {
  checkpoint, power_loss, send_sigterm, set_disk_fault, start, wait, write_bytes, write_file,
}
import ./samples
import ./scenes/helpers/client {
  acknowledge, inquiry_ids, narrowness, new_matches, publish, receive, register, search, send,
  sent_for, sign_in, watch, withdraw,
}
import ./scenes/helpers/openings { with_inquiry }
import ./scenes/helpers/people { chaja, lejb, person }
import ./scenes/helpers/replies { error_code, matches_after, matches_in, ok, published, searched }
import ./scenes/helpers/requests { list_request, watch_request }

with scenarios

// Ann and Bo are caseworkers, and Ida and Jan are archivists.
pub fn with_broker(scene: fn()) { with_broker_on([], scene) }

pub fn with_broker_on(data: [(Str, [u8])], scene: fn()) {
  settings: List<Str> = [
    "CASEWORKERS=ann:ann-0123456789abcdef,bo:bo-0123456789abcdef",
    "ARCHIVISTS=ida:ida-0123456789abcdef,jan:jan-0123456789abcdef",
    "--listen=127.0.0.1:8090",
    "--data=data",
    "--sounds=sounds.json",
    "--towns=towns.json",
  ]
  files: List<(Str, [u8])> = [
    ("sounds.json", samples.sounds_file),
    ("towns.json", samples.towns_file),
  ]
  scenarios.run(main, settings: settings, files: files + data, scene)
}

// ## Publishing

test "each archivist has their own ids" {
  with_broker(() => {
    for archivist in ["ida", "jan"] { sign_in(archivist) }
    expect publish("ida", "line-1", chaja) == published(1)
    expect publish("jan", "line-1", lejb) == published(2)
  })
}

test "an entry is published once, and is kept through a power failure" {
  with_broker(() => {
    sign_in("ida")
    expect publish("ida", "line-1", chaja) == published(1)
    power_loss()
    start([])
    sign_in("ida again")
    expect publish("ida again", "line-2", lejb) == published(2)
    expect publish("ida again", "line-1", chaja) == published(1)
    expect error_code(publish("ida again", "line-1", lejb)) == "id_taken"
  })
}

test "a field that's empty or zero is the same as one that's left out" {
  with_broker(() => {
    sign_in("ida")
    in_full = `{"given_names":[],"surname":"Szwarc","former_surnames":[],"places":[],`
      + `"born":{"year":1921,"give_or_take":0}}`
    expect publish("ida", "line-1", in_full) == published(1)
    expect publish("ida", "line-1", person(surname: "Szwarc", born: 1921)) == published(1)
  })
}

test "a faulty entry is refused, and the connection stays open" {
  with_broker(() => {
    sign_in("ida")
    for (who, field) in [
      (`{"given_names":["Chaja"]}`, "surname"),
      (`{"surname":""}`, "surname"),
      (`{"surname":"?","former_surnames":["-"]}`, "surname"),
      (`{"surname":"Szwarc","former_surname":["Blum"]}`, "former_surname"),
      (`{"surname":"Szwarc","born":{"year":0}}`, "year"),
      (`{"surname":"Szwarc","born":{"year":9999}}`, "year"),
      (`{"surname":"Szwarc","born":{"year":1921,"give_or_take":-1}}`, "give_or_take"),
      (`{"surname":"Szwarc","places":["a","b","c","d","e","f","g","h","i"]}`, "places"),
    ] {
      reply = publish("ida", "line-1", who)
      expect error_code(reply) == "invalid" and reply.contains(field)
    }

    expect publish("ida", "line-1", chaja) == published(1)
  })
}

test "a full disk is reported, and the entry can be sent again" {
  with_broker(() => {
    sign_in("ida")
    expect publish("ida", "line-1", chaja) == published(1)
    set_disk_fault(:full)
    expect error_code(publish("ida", "line-2", lejb)) == "try_later"
    set_disk_fault(:ok)
    expect publish("ida", "line-2", lejb) == published(2)
  })
}

// ## Inquiries

test "each caseworker has their own inquiries, which are kept through a power failure" {
  with_broker(() => {
    for caseworker in ["ann", "bo"] { sign_in(caseworker) }
    expect register("ann", "case-1", chaja) == ok
    expect register("ann", "case-1", chaja) == ok
    expect register("ann", "case-2", chaja) == ok
    expect error_code(register("ann", "case-1", lejb)) == "id_taken"
    expect error_code(register("ann", "case-3", person(surname: "?"))) == "invalid"
    expect register("bo", "case-1", lejb) == ok

    power_loss()
    start([])
    for connection in ["ann again", "bo again"] { sign_in(connection) }
    expect inquiry_ids("ann again") == ["case-1", "case-2"]
    expect inquiry_ids("bo again") == ["case-1"]
  })
}

test "of two different inquiries that are sent at once with one id, only one is taken" {
  with_broker(() => {
    for connection in ["ann 0", "ann 1"] { sign_in(connection) }
    replies = simulate(
      only: [],
      () => tasks.map_index(2, i => register("ann {i}", "case-1", [chaja, lejb][i])),
    )
    expect replies.count(reply => reply == ok) == 1
    expect replies.count(reply => error_code(reply) == "id_taken") == 1
  })
}

test "an inquiry is refused for the codes of its given names" {
  with_broker(() => {
    sign_in("ann")
    names = List.filled(8, Text("cjrsdcjrsl cjrsmcjrsd"))
    who = `{"surname":"Lewin","given_names":` + json.encode(names) + "}"
    expect error_code(register("ann", "g", who)) == "invalid"
  })
}

// ## Matches

test "a match is sent as a possibility, with its agreements and conflicts" {
  with_broker(() => {
    sign_in("ida")
    expect watch("ann").is_empty()
    expect register("ann", "case-1", person("Chaja", "Szwarc", "Lwów", 1921)) == ok
    expect publish("ida", "line-1", lejb) == published(1)
    expect receive("ann") == ""

    who = person("Lejb", "KATZ", "Lemberg", former_surname: "Schwartz")
    expect publish("ida", "line-2", who) == published(2)
    expect receive("ann")
      == `{"type":"possible_match",`
        + `"notice":"This is only a possibility. Check the original record before you tell the family.",`
        + `"inquiry":"case-1","entry":2,"archivist":"ida",`
        + `"transcription":{"id":"line-2","source":"A list","person":`
        + who
        + `,"notes":""},`
        + `"report":{"agreements":[`
        + `{"about":"surname","explanation":"The entry's former surname “Schwartz” sounds like the inquiry's surname “Szwarc”."},`
        + `{"about":"place","explanation":"The entry's place “Lemberg” can be the same town as the inquiry's place “Lwów”."}`
        + `],"conflicts":[`
        + `{"about":"given_name","explanation":"The entry has “Lejb”, but the inquiry has “Chaja”."}`
        + `],"not_compared":["birth_year"]}}`
  })
}

test "names arrive byte for byte, after a restart too" {
  with_inquiry(() => {
    names: List<Text> = [" cHAJA  ", "Mu\u{308}ller", "Müller", "חיה", "Ry[w?]ka \"R\"\n\\", "?"]
    who = `{"surname":" SZWARĆ","given_names":` + json.encode(names) + "}"
    expect publish("ida", "line-1", who) == published(1)
    power_loss()
    start([])
    sign_in("ann again")
    message = json.parse(send("ann again", watch_request).lines()[1])
    sent = message.at("transcription").at("person")
    expect sent.at("surname").text() == " SZWARĆ"
    expect sent.at("given_names").decode<List<Text>>() == names
  })
}

test "a report quotes each name byte for byte" {
  with_inquiry(() => {
    (surname, given) = (" SZWARC\u{301}\t", "Le[i?]b \"Mu\u{308}\"\n")
    who = person(given, surname)
    expect publish("ida", "line-1", who) == published(1)
    report = json.parse(send("ann", watch_request).lines()[1]).at("report")
    expect report.at("agreements").item(0).at("explanation").text().contains("“{surname}”")
    expect report.at("conflicts").item(0).at("explanation").text().contains("“{given}”")
  })
}

// Reading any of these would mean changing a name, or dropping one.
test "a name that can't be kept exactly is refused" {
  with_inquiry(() => {
    (fields, code) = each(
      (concat([`"surname":"Szwarc M`, [0xFC], `ller"`]), "not_a_request"),  // Latin-1
      (concat([`"surname":"Szwarc\ud800"`]), "invalid"),
      (concat([`"surname":"Szwarc","surname":"Blum"`]), "not_a_request"),
    )
    line = concat([`{"type":"publish","id":"1","source":"A list","person":{`, fields, "}}\n"])
    expect error_code(write_bytes("ida", line, 1s).bytes().utf8_lossy()) == code
    expect watch("ann 1").is_empty()
  })
}

test "matches wait in order for a caseworker who is away, and each is sent once" {
  with_inquiry(() => {
    for number in 1..=40 {
      expect publish("ida", "line-{number}", chaja) == published(number)
    }

    expect publish("ida", "line-1", chaja) == published(1)
    expect watch("ann later") == List.filled_by(40, i => "case-1/{i + 1}")

    wait(24h)
    sign_in("jan")
    expect publish("jan", "line-1", chaja) == published(41)
    expect new_matches("ann later") == ["case-1/41"]
  })
}

test "new rules apply to old inquiries, and a match that was waiting is still sent" {
  with_inquiry(() => {
    expect publish("ida", "line-1", person(surname: "Schwartz")) == published(1)
    send_sigterm()
    rule = `{"letters":["s","b"],"at_start":["7"],"before_vowel":["7"],"elsewhere":["7"]}`
    write_file("sounds.json", `{"code_length":2,"vowels":"a","rules":[` + rule + "]}")
    start([])
    sign_in("jan")
    expect publish("jan", "line-1", person(surname: "Bzik")) == published(2)
    expect publish("jan", "line-2", person(surname: "Schwartz")) == published(3)
    expect watch("ann again") == ["case-1/1", "case-1/2"]
  })
}

test "every inquiry still matches after a restart, however many there are" {
  with_inquiry(() => {
    sign_in("bo")
    ids = List.filled_by(120, i => i.zero_pad(3))
    for id in ids { expect register("bo", id, chaja) == ok }
    send_sigterm()
    start([])
    sign_in("jan")
    expect publish("jan", "line-1", chaja) == published(1)
    expect watch("ann again") == ["case-1/1"]
    expect watch("bo again") == ids.map(id => "{id}/1")
  })
}

test "when archivists publish at once, every watcher gets each match once and in order" {
  with_inquiry(() => {
    sign_in("jan")
    expect watch("ann 0").is_empty()
    simulate(only: [], () => {
      (_, _, waiting) = tasks.all(
        () => publish("ida", "line-1", chaja),
        () => publish("jan", "line-1", chaja),
        () => watch("ann 1"),
      )
      expect new_matches("ann 0") == ["case-1/1", "case-1/2"]
      expect waiting + new_matches("ann 1") == ["case-1/1", "case-1/2"]
    })
  })
}

// This runs many times, with a crash, a power loss or a disk fault at each write in turn.
test "whatever fails, a confirmed entry has its match, and a retry doesn't double it" {
  with_inquiry(() => {
    reply = simulate(() => publish("ida", "line-1", chaja))
    waiting = watch("ann again")
    expect waiting == ["case-1/1"] or (waiting.is_empty() and reply != published(1))

    sign_in("ida again")
    expect publish("ida again", "line-1", chaja) == published(1)
    expect waiting + new_matches("ann again") == ["case-1/1"]
  })
}

// ## Acknowledging and withdrawing

test "a match is sent to each new watcher until it's acknowledged" {
  with_inquiry(() => {
    for number in 1..=3 {
      expect publish("ida", "line-{number}", chaja) == published(number)
    }

    expect watch("ann 1") == ["case-1/1", "case-1/2", "case-1/3"]
    expect acknowledge("ann 1", "case-1", 2) == ok
    expect error_code(acknowledge("ann 1", "case-1", 2)) == "not_found"
    expect publish("ida", "line-2", chaja) == published(2)

    power_loss()
    start([])
    expect watch("ann 2") == ["case-1/1", "case-1/3"]
  })
}

test "a withdrawn inquiry takes its matches with it, and its id can be used again" {
  with_inquiry(() => {
    expect register("ann", "case-2", chaja) == ok
    expect publish("ida", "line-1", chaja) == published(1)
    expect withdraw("ann", "case-1") == ok
    expect error_code(withdraw("ann", "case-1")) == "not_found"
    expect register("ann", "case-1", lejb) == ok
    expect publish("ida", "line-2", chaja) == published(2)
    expect publish("ida", "line-3", lejb) == published(3)
    expect watch("ann 1") == ["case-2/1", "case-2/2", "case-1/3"]
  })
}

test "an inquiry that's withdrawn as an entry is published leaves no match" {
  with_inquiry(() => {
    replies = simulate(
      only: [],
      () => tasks.all(() => withdraw("ann", "case-1"), () => publish("ida", "line-1", chaja)),
    )
    expect replies == (ok, published(1))
    expect watch("ann 1").is_empty()
  })
}

test "whatever fails, an inquiry is withdrawn with its match or keeps it and goes on matching" {
  with_inquiry(() => {
    expect publish("ida", "line-1", chaja) == published(1)
    reply = simulate(() => withdraw("ann", "case-1"))
    for connection in ["ann again", "ida again"] { sign_in(connection) }
    expect publish("ida again", "line-2", chaja) == published(2)
    if inquiry_ids("ann again").is_empty() {
      expect watch("ann 1").is_empty()
    } else {
      expect reply != ok and watch("ann 1") == ["case-1/1", "case-1/2"]
    }
  })
}

// ## Starting and stopping

test "the broker won't start if one token has both roles" {
  with_broker(() => {
    send_sigterm()
    since = checkpoint()
    start(["ARCHIVISTS=ida:ann-0123456789abcdef"])
    expect since.exit_codes() == [2]
  })
}

test "the broker won't start with faulty rules" {
  with_broker(() => {
    send_sigterm()
    since = checkpoint()
    rule = `{"letters":["a","a"],"at_start":["0"],"before_vowel":[""],"elsewhere":[""]}`
    (file, contents) = each(
      ("sounds.json", `{"code_length":6,"vowels":"a","rules":[` + rule + "]}"),
      ("sounds.json", Text("[]")),
      ("towns.json", Text(`[["Wien","?"]]`)),
    )
    write_file(file, contents)
    start([])
    expect since.exit_codes() == [2]
  })
}

test "a shutdown doesn't wait for an idle client" {
  with_broker(() => {
    sign_in("ida")
    expect publish("ida", "line-1", chaja) == published(1)
    expect watch("ann").is_empty()
    since = checkpoint()
    send_sigterm()
    expect since.exit_codes() == [0]
    expect checkpoint().at - since.at < 1000
  })
}

// ## Folders that earlier brokers wrote

// The last broker that couldn't search wrote this. Bo registered "y" and "x", both Kohn. Then came
// entry 1, Kohn, Ann's "e", Cohen, and entry 2, Kon.
const old_journal: [u8] = embed "before_searches.journal"

fn with_old_data(scene: fn()) { with_broker_on([("data/state.1", old_journal)], scene) }

test "an old folder's matches wait in their order, ahead of any new one" {
  with_old_data(() => {
    expect watch("bo") == ["x/1", "y/1", "x/2", "y/2"]
    expect acknowledge("bo", "y", 1) == ok
    power_loss()
    start([])
    sign_in("ida")
    expect publish("ida", "line-3", person(surname: "Kohn")) == published(3)
    expect watch("bo again") == ["x/1", "x/2", "y/2", "x/3", "y/3"]
    expect withdraw("bo again", "x") == ok
    expect watch("bo 1") == ["y/2", "y/3"]
  })
}

test "an old folder's inquiry isn't searched until it's asked for" {
  with_old_data(() => {
    listing = `{"type":"inquiries","inquiries":[{"id":"e","person":{"given_names":[],`
      + `"surname":"Cohen","former_surnames":[],"places":[]},"narrow":false,`
      + `"searched":false}],"has_more":false}`
    expect watch("ann") == ["e/2"]
    expect send("ann", list_request) == listing
    expect matches_after(searched(2, 1, 2), search("ann", "e")) == ["e/1"]
    expect send("ann", list_request) == listing.replace(`"searched":false`, `"searched":true`)
    expect watch("ann 1") == ["e/2", "e/1"]

    power_loss()
    start([])
    expect watch("ann 2") == ["e/2", "e/1"]
    expect send("ann 2", list_request).contains(`"searched":true`)
  })
}

// The last broker that had no narrow inquiries wrote this. Ann registered "e", Chaja Szwarc of
// Lwów, born 1921. Then came entry 1, Mosze Schwarz, born 1921.
const journal_before_narrow: [u8] = embed "before_narrow.journal"

test "an old folder's inquiry isn't narrow" {
  with_broker_on([("data/state.1", journal_before_narrow)], () => {
    expect watch("ann") == ["e/1"]
    expect send("ann", list_request)
      == `{"type":"inquiries","inquiries":[{"id":"e","person":{"given_names":["Chaja"],`
        + `"surname":"Szwarc","former_surnames":[],"places":["Lwów"],`
        + `"born":{"year":1921,"give_or_take":0}},"narrow":false,"searched":true}],"has_more":false}`
    sign_in("ida")
    who = person("Lejb", "Schwarz", born: 1920)
    expect matches_in(sent_for("2", who).lines()) == ["e/2"]

    expect register("ann", "n", lejb, narrow: "true") == ok
    power_loss()
    start([])
    expect watch("ann again") == ["e/1", "e/2"]
    expect narrowness("ann again") == [("e", false), ("n", true)]
  })
}

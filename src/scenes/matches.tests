// A match, from when it begins to wait until it stops.
import json
import tasks
import server/scenarios { power_loss, send_sigterm, start, wait, write_bytes, write_file }
import ../main { with_broker }
import ./helpers/client {
  acknowledge, inquiry_ids, new_matches, publish, publish_many, receive, register, search, send,
  sign_in, watch, withdraw,
}
import ./helpers/openings { with_inquiry, with_inquiry_as }
import ./helpers/people { chaja, lejb, person }
import ./helpers/replies { error_code, matches_after, ok, published, reports, searched }
import ./helpers/requests { sign_in_request, watch_request }

with scenarios

// ## Sending

test "a match is sent as a possibility, with its agreements and conflicts" {
  with_broker(() => {
    sign_in("ida")
    expect watch("ann").is_empty()
    expect register("ann", "case-1", person("Chaja", "Szwarc", "Lwów", 1921)) == ok
    expect publish("ida", "line-1", lejb) == published(1)
    expect receive("ann") == ""

    who = person("Lejb", "KATZ", "Lemberg", former_surname: "Schwartz")
    expect publish("ida", "line-2", who) == published(2)
    expect receive("ann")
      == `{"type":"possible_match",`
        + `"notice":"This is only a possibility. Check the original record before you tell the family.",`
        + `"inquiry":"case-1","entry":2,"archivist":"ida",`
        + `"transcription":{"id":"line-2","source":"A list","person":`
        + who
        + `,"notes":""},`
        + `"report":{"agreements":[`
        + `{"about":"surname","explanation":"The entry's former surname “Schwartz” sounds like the inquiry's surname “Szwarc”."},`
        + `{"about":"place","explanation":"The entry's place “Lemberg” can be the same town as the inquiry's place “Lwów”."}`
        + `],"conflicts":[`
        + `{"about":"given_name","explanation":"The entry has “Lejb”, but the inquiry has “Chaja”."}`
        + `],"not_compared":["birth_year"]}}`
  })
}

test "names arrive byte for byte, after a restart too" {
  with_inquiry(() => {
    names: List<Text> = [" cHAJA  ", "Mu\u{308}ller", "Müller", "חיה", "Ry[w?]ka \"R\"\n\\", "?"]
    who = `{"surname":" SZWARĆ","given_names":` + json.encode(names) + "}"
    expect publish("ida", "line-1", who) == published(1)
    power_loss()
    start([])
    sign_in("ann again")
    message = json.parse(send("ann again", watch_request).lines()[1])
    sent = message.at("transcription").at("person")
    expect sent.at("surname").text() == " SZWARĆ"
    expect sent.at("given_names").decode<List<Text>>() == names
  })
}

test "a report quotes each name byte for byte" {
  with_inquiry(() => {
    (surname, given) = (" SZWARC\u{301}\t", "Le[i?]b \"Mu\u{308}\"\n")
    who = person(given, surname)
    expect publish("ida", "line-1", who) == published(1)
    report = json.parse(send("ann", watch_request).lines()[1]).at("report")
    expect report.at("agreements").item(0).at("explanation").text().contains("“{surname}”")
    expect report.at("conflicts").item(0).at("explanation").text().contains("“{given}”")
  })
}

// Reading any of these would mean changing a name, or dropping one.
test "a name that can't be kept exactly is refused" {
  with_inquiry(() => {
    (fields, code) = each(
      (concat([`"surname":"Szwarc M`, [0xFC], `ller"`]), "not_a_request"),  // Latin-1
      (concat([`"surname":"Szwarc\ud800"`]), "invalid"),
      (concat([`"surname":"Szwarc","surname":"Blum"`]), "not_a_request"),
    )
    line = concat([`{"type":"publish","id":"1","source":"A list","person":{`, fields, "}}\n"])
    expect error_code(write_bytes("ida", line, 1s).bytes().utf8_lossy()) == code
    expect watch("ann 1").is_empty()
  })
}

test "matches wait in order for a caseworker who is away, and each is sent once" {
  with_inquiry(() => {
    for number in 1..=40 {
      expect publish("ida", "line-{number}", chaja) == published(number)
    }

    expect publish("ida", "line-1", chaja) == published(1)
    expect watch("ann later") == List.filled_by(40, i => "case-1/{i + 1}")

    wait(24h)
    sign_in("jan")
    expect publish("jan", "line-1", chaja) == published(41)
    expect new_matches("ann later") == ["case-1/41"]
  })
}

test "new rules apply to old inquiries, and a match that was waiting is still sent" {
  with_inquiry(() => {
    expect publish("ida", "line-1", person(surname: "Schwartz")) == published(1)
    send_sigterm()
    rule = `{"letters":["s","b"],"at_start":["7"],"before_vowel":["7"],"elsewhere":["7"]}`
    write_file("sounds.json", `{"code_length":2,"vowels":"a","rules":[` + rule + "]}")
    start([])
    sign_in("jan")
    expect publish("jan", "line-1", person(surname: "Bzik")) == published(2)
    expect publish("jan", "line-2", person(surname: "Schwartz")) == published(3)
    expect watch("ann again") == ["case-1/1", "case-1/2"]
  })
}

test "a match that new rules wouldn't find goes on waiting, with a report by the new rules" {
  with_inquiry_as("c", () => {
    expect register("ann", "k", person("Rywka", "Katz", "Lwów")) == ok
    expect publish("ida", "1", person("Mosze", "Katz", "Lemberg")) == published(1)
    write_file("towns.json", "[]")
    start([])
    sign_in("ann 1")
    lines = send("ann 1", watch_request)
    expect matches_after(ok, lines) == ["k/1"]
    expect reports(lines.lines()[1], "surname", "given_name place", "birth_year")
    expect search("ann 1", "k") == searched(1, 0, 1)
  })
}

test "an inquiry collects matches while its caseworker has no token" {
  with_inquiry_as("c", () => {
    start(["CASEWORKERS=bo:bo-0123456789abcdef"])
    expect error_code(send("ann 1", sign_in_request("ann"))) == "not_signed_in"
    publish_many(1, 1, chaja)
    expect watch("bo").is_empty()
    start(["CASEWORKERS=ann:ann-0123456789abcdef,bo:bo-0123456789abcdef"])
    expect watch("ann 2") == ["c/1"]
  })
}

test "every inquiry still matches after a restart, however many there are" {
  with_inquiry(() => {
    sign_in("bo")
    ids = List.filled_by(120, i => i.zero_pad(3))
    for id in ids { expect register("bo", id, chaja) == ok }
    send_sigterm()
    start([])
    sign_in("jan")
    expect publish("jan", "line-1", chaja) == published(1)
    expect watch("ann again") == ["case-1/1"]
    expect watch("bo again") == ids.map(id => "{id}/1")
  })
}

test "when archivists publish at once, every watcher gets each match once and in order" {
  with_inquiry(() => {
    sign_in("jan")
    expect watch("ann 0").is_empty()
    simulate(only: [], () => {
      (_, _, waiting) = tasks.all(
        () => publish("ida", "line-1", chaja),
        () => publish("jan", "line-1", chaja),
        () => watch("ann 1"),
      )
      expect new_matches("ann 0") == ["case-1/1", "case-1/2"]
      expect waiting + new_matches("ann 1") == ["case-1/1", "case-1/2"]
    })
  })
}

// This runs many times, with a crash, a power loss or a disk fault at each write in turn.
test "whatever fails, a confirmed entry has its match, and a retry doesn't double it" {
  with_inquiry(() => {
    reply = simulate(() => publish("ida", "line-1", chaja))
    waiting = watch("ann again")
    expect waiting == ["case-1/1"] or (waiting.is_empty() and reply != published(1))

    sign_in("ida again")
    expect publish("ida again", "line-1", chaja) == published(1)
    expect waiting + new_matches("ann again") == ["case-1/1"]
  })
}

// ## Acknowledging and withdrawing

test "a match is sent to each new watcher until it's acknowledged" {
  with_inquiry(() => {
    for number in 1..=3 {
      expect publish("ida", "line-{number}", chaja) == published(number)
    }

    expect watch("ann 1") == ["case-1/1", "case-1/2", "case-1/3"]
    expect acknowledge("ann 1", "case-1", 2) == ok
    expect error_code(acknowledge("ann 1", "case-1", 2)) == "not_found"
    expect publish("ida", "line-2", chaja) == published(2)

    power_loss()
    start([])
    expect watch("ann 2") == ["case-1/1", "case-1/3"]
  })
}

test "a second watch on one connection starts again, and doubles no new match" {
  with_inquiry_as("c", () => {
    publish_many(1, 3, chaja)
    expect watch("ann 1") == ["c/1", "c/2", "c/3"]
    expect acknowledge("ann 1", "c", 2) == ok
    expect matches_after(ok, send("ann 1", watch_request)) == ["c/1", "c/3"]
    expect publish("ida", "4", chaja) == published(4)
    expect new_matches("ann 1") == ["c/4"]
  })
}

test "a withdrawn inquiry takes its matches with it, and its id can be used again" {
  with_inquiry(() => {
    expect register("ann", "case-2", chaja) == ok
    expect publish("ida", "line-1", chaja) == published(1)
    expect withdraw("ann", "case-1") == ok
    expect error_code(withdraw("ann", "case-1")) == "not_found"
    expect register("ann", "case-1", lejb) == ok
    expect publish("ida", "line-2", chaja) == published(2)
    expect publish("ida", "line-3", lejb) == published(3)
    expect watch("ann 1") == ["case-2/1", "case-2/2", "case-1/3"]
  })
}

test "an inquiry that's withdrawn as an entry is published leaves no match" {
  with_inquiry(() => {
    replies = simulate(
      only: [],
      () => tasks.all(() => withdraw("ann", "case-1"), () => publish("ida", "line-1", chaja)),
    )
    expect replies == (ok, published(1))
    expect watch("ann 1").is_empty()
  })
}

test "whatever fails, an inquiry is withdrawn with its match or keeps it and goes on matching" {
  with_inquiry(() => {
    expect publish("ida", "line-1", chaja) == published(1)
    reply = simulate(() => withdraw("ann", "case-1"))
    for connection in ["ann again", "ida again"] { sign_in(connection) }
    expect publish("ida again", "line-2", chaja) == published(2)
    if inquiry_ids("ann again").is_empty() {
      expect watch("ann 1").is_empty()
    } else {
      expect reply != ok and watch("ann 1") == ["case-1/1", "case-1/2"]
    }
  })
}

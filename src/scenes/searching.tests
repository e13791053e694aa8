// Comparing an inquiry with the entries that came before it.
import json
import tasks
import server/scenarios {
  kill, power_loss, send_sigterm, set_disk_fault, start, wait, write_bytes, write_file,
}
import ../samples
import ../main { with_broker }
import ./helpers/client {
  acknowledge, inquiry_ids, new_matches, publish, publish_many, receive, register, search, send,
  sent_for, sign_in, watch, withdraw,
}
import ./helpers/generated { Someone }
import ./helpers/openings { with_inquiry, with_long_search, with_watcher }
import ./helpers/people { chaja, lejb, person }
import ./helpers/replies { error_code, matches_after, matches_in, ok, published, reports, searched }
import ./helpers/requests { list_request, register_request, watch_request, withdraw_request }

with scenarios

test "an inquiry is matched with entries that came before it" {
  with_inquiry(() => {
    expect publish("ida", "line-1", lejb) == published(1)
    expect register("ann", "case-2", lejb) == ok
    expect watch("ann later") == ["case-2/1"]
  })
}

// The inquiry, the entry and the report of README.md's example.
const readme_chaja = person("Chaja", "Szwarc", "Lwów", 1921, give_or_take: 2)
const readme_haya = person("Haya", "KATZ", "Wien", former_surname: "Schwartz")

const readme_report = `"report":{"agreements":[`
  + `{"about":"surname","explanation":"The entry's former surname “Schwartz” sounds like the inquiry's surname “Szwarc”."},`
  + `{"about":"given_name","explanation":"The entry's given name “Haya” sounds like the inquiry's given name “Chaja”."}`
  + `],"conflicts":[`
  + `{"about":"place","explanation":"The entry has “Wien”, but the inquiry has “Lwów”."}`
  + `],"not_compared":["birth_year"]}}`

// Ann is watching, and has no inquiry yet. Entries 1 and 3 could be README.md's Chaja.
fn with_four_entries(scene: fn()) {
  with_watcher(() => {
    for at, who in [
      readme_haya,
      person("Mosze", "Szwarc", "Wien", 1890),
      person("Хая", "Шварц"),
      person("Chaja", "Adler"),
    ] {
      expect publish("ida", "{at + 1}", who) == published(at + 1)
    }

    scene()
  })
}

// She has also asked about Chaja as "a" and Adler as "b", with entry 5 published in between.
fn with_two_inquiries(scene: fn()) {
  with_four_entries(() => {
    expect matches_after(ok, register("ann", "a", readme_chaja)) == ["a/1", "a/3"]
    expect matches_in(sent_for("5", person("Ch.", "Schwarz")).lines()) == ["a/5"]
    expect matches_after(ok, register("ann", "b", person(surname: "Adler"))) == ["b/4"]
    scene()
  })
}

test "registering finds earlier entries" {
  with_four_entries(() => {
    lines = register("ann", "a", readme_chaja)
    expect matches_after(ok, lines) == ["a/1", "a/3"] and lines.lines()[1].ends_with(readme_report)
    expect send("ann", list_request).contains(`"searched":true`)
  })
}

test "matches come in the order in which they began to wait" {
  with_two_inquiries(() => { expect watch("ann 1") == ["a/1", "a/3", "a/5", "b/4"] })
}

test "no search brings an acknowledged match back, even after a crash" {
  with_two_inquiries(() => {
    _ = watch("ann 1")
    expect acknowledge("ann", "a", 1) == ok
    expect register("ann", "a", readme_chaja) == ok
    expect search("ann", "a") == searched(5, 0, 2)
    expect error_code(acknowledge("ann", "a", 1)) == "not_found"
    expect receive("ann 1") == ""

    kill()
    start([])
    sign_in("ann 2")
    expect search("ann 2", "a") == searched(5, 0, 2)
    expect matches_after(ok, send("ann 2", watch_request)) == ["a/3", "a/5", "b/4"]
  })
}

test "searches and acknowledgments are each caseworker's own" {
  with_two_inquiries(() => {
    expect acknowledge("ann", "a", 1) == ok
    sign_in("bo")
    expect error_code(search("bo", "a")) == "not_found" and search("bo", "a") == search("bo", "z")
    expect error_code(search("ida", "a")) == "not_allowed"
    expect register("bo", "a", readme_chaja) == ok
    expect matches_after(ok, send("bo", watch_request)) == ["a/1", "a/3", "a/5"]
    expect receive("ann") == ""
  })
}

test "an id that's withdrawn and registered again starts afresh, between restarts" {
  with_two_inquiries(() => {
    expect acknowledge("ann", "a", 1) == ok
    kill()
    start([])
    expect watch("ann 1") == ["a/3", "a/5", "b/4"]

    expect withdraw("ann 1", "a") == ok
    expect matches_after(ok, register("ann 1", "a", person(surname: "Szwarc")))
      == ["a/1", "a/2", "a/3", "a/5"]
    expect search("ann 1", "a") == searched(5, 0, 4)
    expect watch("ann 2") == ["b/4", "a/1", "a/2", "a/3", "a/5"]

    send_sigterm()
    start([])
    expect watch("ann 3") == ["b/4", "a/1", "a/2", "a/3", "a/5"]
  })
}

test "new rules reach an earlier entry only by a search" {
  with_two_inquiries(() => {
    expect publish("ida", "6", person("Mosze", "Levin", "Gutenau")) == published(6)
    expect register("ann", "c", person("Sara", "Lewin", "Dobrowa")) == ok
    send_sigterm()
    towns = json.decode<List<List<Text>>>(samples.towns_file) + [["Dobrowa", "Gutenau"]]
    write_file("towns.json", json.encode(towns))
    start([])
    expect watch("ann 1") == ["a/1", "a/3", "a/5", "b/4"]
    lines = search("ann 1", "c")
    expect matches_after(searched(6, 1, 1), lines) == ["c/6"]
    expect reports(lines.lines()[1], "surname place", "given_name", "birth_year")
  })
}

test "entries that are published during a search are matched once" {
  set_time_limit(120s)
  with_two_inquiries(() => {
    publish_many(6, 3_000, person(surname: "Fuchs"))
    (_, reply) = tasks.all(
      () => publish_many(3_006, 200, person(surname: "Fuchs")),
      () => register("ann", "d", person(surname: "Fuks")),
    )
    expect (matches_after(ok, reply) + new_matches("ann")).sorted()
      == List.filled_by(3_200, i => "d/{i + 6}").sorted()
    expect search("ann", "d") == searched(3_205, 0, 3_200)
  })
}

type FewPeople = List<Someone> where it.size <= 3

test "the same lines are sent, whether the inquiry or the entries came first" (
  asked: Someone,
  is_narrow: Bool,
  entries: FewPeople,
) {
  set_time_limit(120s)
  var sent = List<Text>()
  for earlier in 0..=entries.size {
    with_broker(() => {
      for user in ["ann", "ida"] { sign_in(user) }
      for at in 0..=entries.size {
        if at == earlier {
          expect register("ann", "a", asked.json, narrow: "{is_narrow}") == ok
        }

        if at < entries.size {
          expect publish("ida", "{at}", entries[at].json) == published(at + 1)
        }
      }

      sent.push(send("ann", watch_request))
    })
  }

  expect sent.all(lines => lines == sent[0])
}

test "whatever fails, a confirmed inquiry has its matches, and a retry completes it" {
  with_broker(() => {
    for user in ["ann", "ida"] { sign_in(user) }
    for number in 1..=2 {
      expect publish("ida", "{number}", chaja) == published(number)
    }

    reply = simulate(() => register("ann", "a", chaja))
    waiting = watch("ann again")
    listing = send("ann again", list_request)
    if listing.contains(`"searched":true`) {
      expect waiting == ["a/1", "a/2"]
    } else {
      expect waiting.is_empty() and reply != ok
    }

    if error_code(reply) == "try_later" { expect inquiry_ids("ann again").is_empty() }
    expect waiting + matches_after(ok, register("ann again", "a", chaja)) == ["a/1", "a/2"]
  })
}

test "whatever fails in a withdrawal, an acknowledgment lasts just as long as its inquiry" {
  with_inquiry(() => {
    expect publish("ida", "line-1", chaja) == published(1)
    expect acknowledge("ann", "case-1", 1) == ok
    _ = simulate(() => withdraw("ann", "case-1"))
    expect watch("ann again").is_empty()
    is_gone = inquiry_ids("ann again").is_empty()
    sent = matches_after(ok, register("ann again", "case-1", chaja))
    expect sent.size == if is_gone { 1 } else { 0 }
  })
}

test "two searches at once give every watcher each match once and in order" {
  set_time_limit(120s)
  with_long_search(() => {
    for connection in ["ann 2", "ann 3"] { expect watch(connection).is_empty() }
    expect tasks.map_index(2, i => register("ann {i}", "a", person(surname: "Fuks"))) == [ok, ok]
    for connection in ["ann 2", "ann 3"] {
      expect new_matches(connection) == List.filled_by(2_100, i => "a/{i + 1}")
    }
  })
}

test "an inquiry that's withdrawn during a search keeps nothing of it" {
  set_time_limit(120s)
  successor = each("Adler", "Fuks")
  with_long_search(() => {
    (reply, replies) = tasks.all(
      () => register("ann 0", "a", person(surname: "Fuks")),
      () => {
        wait(10ms)
        send(
          "ann 1",
          withdraw_request("a") + "\n" + register_request("a", person(surname: successor)),
        )
      },
    )

    expect error_code(reply) == "not_found"
    expect (replies + "\n" + receive("ann 1")).trim_end() == "{ok}\n{ok}"
    expect watch("ann 2")
      == List.filled_by(if successor == "Fuks" { 2_100 } else { 0 }, i => "a/{i + 1}")
  })
}

test "a search that's cut short leaves its first matches, and sending it again adds the rest" {
  set_time_limit(120s)
  with_long_search(() => {
    _ = write_bytes("ann 0", register_request("a", person(surname: "Fuks")) + "\n", 50ms)
    power_loss()
    set_disk_fault(:ok)
    start([])
    waiting = watch("ann 2")
    expect 0 < waiting.size < 2_100 and send("ann 2", list_request).contains(`"searched":false`)
    rest = matches_after(searched(2_100, 2_100 - waiting.size, 2_100), search("ann 2", "a"))
    expect waiting + rest == List.filled_by(2_100, i => "a/{i + 1}")
  })
}

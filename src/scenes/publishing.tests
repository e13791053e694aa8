// Publishing entries.
import server/scenarios { power_loss, set_disk_fault, start }
import ../main { with_broker }
import ./helpers/client { publish, send, sign_in }
import ./helpers/openings { with_inquiry_as }
import ./helpers/people { chaja, lejb, person }
import ./helpers/replies { error_code, published }

with scenarios

test "each archivist has their own ids" {
  with_broker(() => {
    for archivist in ["ida", "jan"] { sign_in(archivist) }
    expect publish("ida", "line-1", chaja) == published(1)
    expect publish("jan", "line-1", lejb) == published(2)
  })
}

test "an entry is published once, and is kept through a power failure" {
  with_broker(() => {
    sign_in("ida")
    expect publish("ida", "line-1", chaja) == published(1)
    power_loss()
    start([])
    sign_in("ida again")
    expect publish("ida again", "line-2", lejb) == published(2)
    expect publish("ida again", "line-1", chaja) == published(1)
    expect error_code(publish("ida again", "line-1", lejb)) == "id_taken"
  })
}

test "a field that's empty or zero is the same as one that's left out" {
  with_broker(() => {
    sign_in("ida")
    in_full = `{"given_names":[],"surname":"Szwarc","former_surnames":[],"places":[],`
      + `"born":{"year":1921,"give_or_take":0}}`
    expect publish("ida", "line-1", in_full) == published(1)
    expect publish("ida", "line-1", person(surname: "Szwarc", born: 1921)) == published(1)
  })
}

test "a faulty entry is refused, and the connection stays open" {
  with_broker(() => {
    sign_in("ida")
    for (who, field) in [
      (`{"given_names":["Chaja"]}`, "surname"),
      (`{"surname":""}`, "surname"),
      (`{"surname":"?","former_surnames":["-"]}`, "surname"),
      (`{"surname":"Szwarc","former_surname":["Blum"]}`, "former_surname"),
      (`{"surname":"Szwarc","born":{"year":0}}`, "year"),
      (`{"surname":"Szwarc","born":{"year":9999}}`, "year"),
      (`{"surname":"Szwarc","born":{"year":1921,"give_or_take":-1}}`, "give_or_take"),
      (`{"surname":"Szwarc","places":["a","b","c","d","e","f","g","h","i"]}`, "places"),
    ] {
      reply = publish("ida", "line-1", who)
      expect error_code(reply) == "invalid" and reply.contains(field)
    }

    expect publish("ida", "line-1", chaja) == published(1)
  })
}

fn publish_fields(id: Str, source: Str = "A list", notes: Str = "", surname: Str = "Katz") -> Text {
  fields = "\"id\":\"{id}\",\"source\":\"{source}\",\"notes\":\"{notes}\""
  send("ida", `{"type":"publish",` + fields + `,"person":` + person(surname: surname) + "}")
}

test "limits count bytes" {
  with_inquiry_as("c", () => {
    expect error_code(publish_fields("ł".repeat(32) + "a")) == "invalid"
    expect publish_fields("ł".repeat(32)) == published(1)
    expect error_code(publish_fields("2", source: "ł".repeat(500) + "a")) == "invalid"
    expect publish_fields("2", source: "ł".repeat(500)) == published(2)
    expect error_code(publish_fields("3", notes: "ł".repeat(2_000) + "a")) == "invalid"
    expect publish_fields("3", notes: "ł".repeat(2_000)) == published(3)
    expect error_code(publish_fields("4", surname: "ł".repeat(100) + "a")) == "invalid"
    expect publish_fields("4", surname: "ł".repeat(100)) == published(4)
  })
}

test "a full disk is reported, and the entry can be sent again" {
  with_broker(() => {
    sign_in("ida")
    expect publish("ida", "line-1", chaja) == published(1)
    set_disk_fault(:full)
    expect error_code(publish("ida", "line-2", lejb)) == "try_later"
    set_disk_fault(:ok)
    expect publish("ida", "line-2", lejb) == published(2)
  })
}

// Narrow inquiries.
import tasks
import server/scenarios { kill, power_loss, start }
import ../records { Year }
import ../main { with_broker }
import ./helpers/client {
  acknowledge, narrowness, publish, receive, register, search, send, sent_for, sent_for_each,
  sign_in, watch, withdraw,
}
import ./helpers/openings { with_watcher }
import ./helpers/people { chaja, chaja_of_lwow, person }
import ./helpers/replies { error_code, matches_after, matches_in, ok, published, reports, searched }
import ./helpers/requests { watch_request }

with scenarios

test "being narrow is part of an inquiry, and is kept through a power failure" {
  with_broker(() => {
    sign_in("ann")
    expect register("ann", "n", chaja, narrow: "true") == ok
    expect register("ann", "w", chaja) == ok
    power_loss()
    start([])
    sign_in("ann again")
    expect register("ann again", "n", chaja, narrow: "true") == ok
    expect error_code(register("ann again", "n", chaja, narrow: "false")) == "id_taken"
    expect error_code(register("ann again", "w", chaja, narrow: "true")) == "id_taken"
    for value in ["1", "null", `"true"`] {
      expect error_code(register("ann again", "x", chaja, narrow: value)) == "invalid"
    }

    expect narrowness("ann again") == [("n", true), ("w", false)]
  })
}

// Ann has asked about Chaja narrowly as "n" and widely as "w", and has watched seven entries being
// published. The scene gets the lines that she was sent.
fn with_narrow_and_wide(scene: fn([Str])) {
  with_watcher(() => {
    expect register("ann", "n", chaja_of_lwow, narrow: "true") == ok
    expect register("ann", "w", chaja_of_lwow) == ok
    sent = sent_for_each([
      person("Haya", "Schwarz", "Wien", 1890),
      person("Mosze", "Schwarz", "Lemberg", 1922),
      person("Mosze", "Schwarz", born: 1921),
      person(surname: "Schwarz", place: "Wien", born: 1921),
      person("Mosze", "Schwarz", "Wien", 1921),
      person("Ch.", "Schwarz", born: 1890),
      person("Mosze", "Schwarz"),
    ])
    scene(sent.lines())
  })
}

test "a narrow inquiry gets another given name only with the place and the year" {
  with_narrow_and_wide(lines => {
    expect matches_in(lines)
      == ["n/1", "w/1", "n/2", "w/2", "w/3", "n/4", "w/4", "n/6", "w/6", "w/7"]
    expect reports(lines[2], "surname place birth_year", "given_name", "")
    expect lines[2].replace(`"inquiry":"n"`, `"inquiry":"w"`) == lines[3]
  })
}

test "what's passed over never waits" {
  with_narrow_and_wide(_ => {
    expect search("ann", "n") == searched(7, 0, 4)
    expect error_code(acknowledge("ann", "n", 3)) == "not_found"
  })
}

test "a search passes over the same entries as publishing does" {
  with_narrow_and_wide(sent_to_ann => {
    sign_in("bo")
    expect register("bo", "n", chaja_of_lwow, narrow: "true") == ok
    lines = send("bo", watch_request)
    expect matches_after(ok, lines) == ["n/1", "n/2", "n/4", "n/6"]
    expect lines.lines()[1..] == sent_to_ann.filter(line => line.contains(`"inquiry":"n"`))
  })
}

test "an inquiry that's sent again with the other setting is refused, and finds no more" {
  with_narrow_and_wide(_ => {
    expect error_code(register("ann", "n", chaja_of_lwow)) == "id_taken"
    expect register("ann", "w", chaja_of_lwow, narrow: "false") == ok
    expect error_code(register("ann", "x", chaja_of_lwow, narrow: `"yes"`)) == "invalid"
    expect receive("ann") == ""
  })
}

test "an inquiry stays narrow through a crash, until it's withdrawn" {
  with_narrow_and_wide(_ => {
    kill()
    start([])
    for connection in ["ann 1", "ida 1"] { sign_in(connection) }
    expect narrowness("ann 1") == [("n", true), ("w", false)]
    expect publish("ida 1", "8", person("Lejb", "Schwarz", born: 1920)) == published(8)
    expect search("ann 1", "n") == searched(8, 0, 4)
    expect search("ann 1", "w") == searched(8, 0, 7)
    expect withdraw("ann 1", "n") == ok
    expect register("ann 1", "n", chaja_of_lwow) == ok
    expect search("ann 1", "n") == searched(8, 0, 7)
  })
}

test "a narrow inquiry gets another given name from its place if either side has no date" {
  years: List<(Year?, Year?)> = [(1921, none), (none, 1921), (none, none)]
  (asked, found) = each(years)
  with_watcher(() => {
    expect sent_for("1", person("Mosze", "Schwarz", "Lemberg", found)) == ""
    earlier = register("ann", "n", person("Chaja", "Schwarz", "Lwów", asked), narrow: "true")
    expect matches_after(ok, earlier) == ["n/1"]
    later = sent_for("2", person("Mosze", "Schwarz", "Lemberg", found))
    expect matches_in(later.lines()) == ["n/2"]
    expect reports(later, "surname place", "given_name", "birth_year")
  })
}

test "of a narrow and a wide inquiry that are sent at once with one id, one gets its matches" {
  with_broker(() => {
    for connection in ["ann 0", "ann 1", "ida"] { sign_in(connection) }
    (narrow, wide, _) = simulate(
      only: [],
      () => tasks.all(
        () => register("ann 0", "a", chaja, narrow: "true"),
        () => register("ann 1", "a", chaja),
        () => publish("ida", "1", person("Mosze", "Schwarz")),
      ),
    )
    is_narrow = narrow == ok
    (taken, refused) = if is_narrow { (narrow, wide) } else { (wide, narrow) }
    expect taken == ok and error_code(refused) == "id_taken"
    expect narrowness("ann 0") == [("a", is_narrow)]
    expect watch("ann 2") == if is_narrow { [] } else { ["a/1"] }
  })
}

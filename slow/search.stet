// Times searches of 200,000 entries, for the table in README.md. Run it in an empty folder, with
// the built broker's path in PROGRAM and a free port in PORT.
import exec
import net
import tasks
import ../test/broker { as_user, ask, publish, register, require_that, start_broker }

const entries = 200_000
const publishers = 100

// This is the script's own alarm, well above the measured times. The broker promises no limit.
const too_slow = 1s

fn main() {
  port = broker.prepare()
  first = start_broker(port)
  publish_all(port)
  _ = exec.stop(first, :kill, 10s)

  began = Clock.monotonic()
  second = start_broker(port)
  Console.print("start: {Clock.monotonic() - began}")

  rare = time_search(port, "rare", `{"surname":"Adler"}`, 100)
  sura = `{"given_names":["Sura"],"surname":"Fuks","places":["Wien"],"born":{"year":1920}}`
  common = time_search(port, "common", sura, 100)
  narrow =
    time_search(port, "narrow", `{"given_names":["Sura"],"surname":"Fuks"}`, 100, is_narrow: true)
  require_that(
    rare < too_slow and common < too_slow and narrow < too_slow,
    "a hundred matches are found quickly",
  )
  _ = time_search(port, "broad", `{"surname":"Fuks"}`, entries / 2)
  require_that(exec.stop(second, :term, 10s) is :exited(0), "the broker stops cleanly")
}

// None of these sounds like a name that's searched for.
fn invented(number: Int) -> Text {
  parts = ["ber", "gold", "man", "pin", "tar", "nus", "mel", "dor", "kin", "lam"]
  "Mo" + "{number}".bytes.map(digit => Text(parts[digit - '0'])).join("")
}

// Half are Fuchs, of whom a hundred are Sura, and a hundred others are Adler.
fn person(number: Int) -> Text {
  surname = if number % 2 == 1 {
    Text("Fuchs")
  } else if number % 2_000 == 0 {
    Text("Adler")
  } else {
    invented(number % 9_973)
  }

  given = if number % 2_000 == 1 { Text("Sura") } else { invented(number % 1_999) }
  "\{\"given_names\":[\"{given}\"],\"surname\":\"{surname}\","
    + "\"places\":[\"{invented(number % 2_999)}\"],\"born\":\{\"year\":{1870 + number % 71}}}"
}

fn publish_all(port: net.Port) {
  _ = tasks.map_index(publishers, client => as_user(port, "ida", ida => {
    for number in client..entries by publishers {
      ask(edit ida, publish("{number}", person(number)), `"published"`)
    }
  }))
}

// Returns how long Ann's registering takes. Ida publishes meanwhile, and mustn't be held up.
fn time_search(
  port: net.Port,
  id: Str,
  asked: Str,
  matches: Int,
  is_narrow: Bool = false,
) -> Duration {
  var longest_wait = 0s
  took = tasks.cancel_when_with(
    edit longest_wait,
    () => time_registering(port, id, register(id, asked, is_narrow), matches),
    longest => keep_publishing(port, id, edit longest) catch _ {},  // It fails when it's canceled.
  )
  Console.print("{id}: {matches} matches in {took}, and Ida waited {longest_wait} at most")
  require_that(longest_wait < too_slow, "a search holds up nobody for long")
  took
}

fn time_registering(port: net.Port, id: Str, request: Str, matches: Int) -> Duration {
  var took = 0s
  as_user(port, "ann", ann => {
    began = Clock.monotonic()
    ask(edit ann, request, `"ok"`)
    took = Clock.monotonic() - began
    ask(edit ann, `{"type":"search","id":"` + id + `"}`, "\"added\":0,\"waiting\":{matches}}")
  })

  took
}

fn keep_publishing(port: net.Port, id: Str, edit longest_wait: Duration) {
  as_user(port, "ida", ida => {
    for i in 0..entries {
      began = Clock.monotonic()
      ida.send(publish("{id}-{i}", `{"surname":"Blum"}`) + "\n")
      _ = broker.receive(edit ida)
      longest_wait = max(longest_wait, Clock.monotonic() - began)
    }
  })
}

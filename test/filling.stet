// Fills a broker's memory and restarts it, for the scripts here and in slow/.
import exec
import net
import tasks
import server/listener
import ./broker { as_user, ask, publish, receive, register, require_that, start_broker }

const small = [exec.Variable { name: "STET_MEMORY", value: "64M" }]
const clients = 40
const rywka = `{"given_names":["Rywka"],"surname":"Katz"}`

pub const chaja =
  `{"given_names":["Chaja"],"surname":"Szwarc","places":["Lwów"],"born":{"year":1921}}`

pub const mosze = `{"given_names":["Mosze"],"surname":"Adler"}`

// Starts a broker on a new folder, where Ann and Bo each have entry 1 waiting.
pub fn start_small(port: net.Port, data: Str) -> exec.Child {
  child = start_broker(port, data, small)
  for name in ["ann", "bo"] {
    as_user(port, name, client => ask(edit client, register("r", rywka), `"ok"`))
  }

  as_user(port, "ida", ida => ask(edit ida, publish("first", rywka), `"published"`))
  child
}

pub type Load = inquiries | entries

// Each client sends people under new ids, until it has had only refusals for `patience`. Returns
// the last refusals.
pub fn fill(
  port: net.Port,
  load: Load,
  patience: Duration,
  person: concurrent fn() -> Text,
) -> List<Text> {
  tasks.map_index(clients, number => {
    var refusal = ""
    name = if load is :entries { Text("ida") } else { "other{number % broker.others}" }
    as_user(port, name, client => refusal = send_until_refused(edit client, load, patience, person))
    refusal
  })
}

fn send_until_refused(
  edit client: listener.Connection,
  load: Load,
  patience: Duration,
  person: fn() -> Text,
) -> Text {
  var last_taken = Clock.monotonic()
  loop {
    id = "{Clock.now().ms()}-{Random.below(1 << 40)}"
    client.send(
      (if load is :entries { publish(id, person()).bytes } else { register(id, person()).bytes })
        + "\n"
    )
    reply = receive(edit client)
    if not reply.contains(`"type":"error"`) {
      is_taken = if load is :entries {
        reply.contains(`"published"`)
      } else {
        reply == `{"type":"ok"}`
      }

      require_that(is_taken, "a request is either taken or refused")
      last_taken = Clock.monotonic()
    } else if Clock.monotonic() - last_taken >= patience {
      return reply
    } else {
      _ = tasks.sleep(250ms)
    }
  }
}

pub fn require_full(refusals: [Text]) {
  for reply in refusals {
    if not (reply.contains("try_later") and reply.contains("memory is full")) {
      panic("expected to be told that memory is full, but got {reply}")
    }
  }
}

// It has to start with the same settings, and send Ann her match.
pub fn restart(take child: exec.Child, port: net.Port, data: Str, by_kill: Bool) -> exec.Child {
  ending = exec.stop(child, if by_kill { :kill } else { :term }, 10s)
  require_that(by_kill or ending is :exited(0), "the broker stops cleanly")
  next = start_broker(port, data, small)
  as_user(port, "ann", ann => {
    ask(edit ann, `{"type":"list"}`, `"id":"r"`)
    ask(edit ann, `{"type":"watch"}`, `"ok"`)
    require_that(receive(edit ann).contains(`"inquiry":"r","entry":1,`), "the match still waits")
  })

  next
}

// Ann acknowledges her match, she and Bo withdraw their inquiries, and then the broker is stopped.
pub fn finish(take child: exec.Child, port: net.Port) {
  as_user(port, "ann", ann => {
    ask(edit ann, `{"type":"acknowledge","inquiry":"r","entry":1}`, `"ok"`)
    ask(edit ann, `{"type":"withdraw","id":"r"}`, `"ok"`)
  })

  as_user(port, "bo", bo => ask(edit bo, `{"type":"withdraw","id":"r"}`, `"ok"`))
  _ = exec.stop(child, :kill, 10s)
}

// Fills it with Chaja's inquiries if `has_inquiries`, then with Mosze's entries, and restarts it
// three times.
pub fn fill_and_restart(port: net.Port, data: Str, has_inquiries: Bool, patience: Duration) {
  var child = start_small(port, data), refusals = List<Text>()
  if has_inquiries { refusals = fill(port, :inquiries, 0s, () => chaja) }
  refusals.append(fill(port, :entries, patience, () => mosze))
  for by_kill in [false, true, false] { child = restart(child, port, data, by_kill) }
  finish(child, port)
  require_full(refusals)
}

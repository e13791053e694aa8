// Starts the built broker and talks to it, for the scripts here and in slow/.
import exec
import io
import net
import settings
import server/listener

const sounds: [u8] = embed "../rules/sounds.json"
const towns: [u8] = embed "../rules/towns.json"

// Besides Ann and Bo, there are this many caseworkers, from "other0" on.
pub const others = 10

// Writes the rule files, and returns the port to use.
pub fn prepare() -> net.Port {
  io.save("sounds.json", sounds)
  io.save("towns.json", towns)
  settings.port("PORT") else panic("PORT isn't set")
}

pub fn require_that(holds: Bool, what: Literal) {
  if not holds { panic("it isn't so that {what}") }
}

pub fn start_broker(
  port: net.Port,
  data: Str = "data",
  more_env: [exec.Variable] = [],
) -> exec.Child {
  program = Env.get("PROGRAM") else panic("PROGRAM isn't set")
  command = exec.any_program(program, [
    "--listen=127.0.0.1:{port}",
    "--data={data}",
    "--sounds=sounds.json",
    "--towns=towns.json",
  ])
  caseworkers = List.filled_by(others, i => "other{i}") + ["ann", "bo"]
  options = exec.Start {
    output: :pipe,
    error: :inherit,
    env: [
      exec.Variable {
        name: "CASEWORKERS",
        value: caseworkers.map(name => "{name}:{name}-0123456789abcdef").join(","),
      },
      exec.Variable { name: "ARCHIVISTS", value: "ida:ida-0123456789abcdef" },
    ] + more_env,
  }

  :started(child) = exec.start(command, options) else panic("the broker didn't start")
  require_that(Exec.stream(child, :output)?.next() is not none, "the broker starts")
  child
}

pub fn as_user<E>(port: net.Port, name: Str, work: fn(edit listener.Connection) fails E) {
  socket = net.connect("127.0.0.1", port)
  var client = listener.wrap_outgoing(socket.id(), 60s)
  ask(edit client, `{"type":"sign_in","token":"` + name + `-0123456789abcdef"}`, "signed_in")
  work(edit client)
}

pub fn receive(edit client: listener.Connection) -> Text { client.read_line(1 << 20).utf8_lossy() }

pub fn ask(edit client: listener.Connection, request: Str, expected: Str) {
  client.send("{request}\n")
  reply = receive(edit client)
  if not reply.contains(expected) { panic("expected {expected}, but got {reply}") }
}

pub fn register(id: Str, person: Str, is_narrow: Bool = false) -> Text {
  setting = if is_narrow { `,"narrow":true` } else { "" }
  `{"type":"register","id":"` + id + `","person":` + person + setting + "}"
}

pub fn publish(id: Str, person: Str, source: Str = "A list", notes: Str = "") -> Text {
  more = if notes.is_empty() { Text("") } else { `,"notes":"` + notes + `"` }
  `{"type":"publish","id":"` + id + `","source":"` + source + `","person":` + person + more + "}"
}

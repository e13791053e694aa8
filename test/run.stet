// Runs the built broker on real sockets, with the largest entry and a full quota of inquiries.
//
// It starts in an empty folder, with the program's path in PROGRAM and a free port in PORT.
import exec
import json
import net
import tasks
import ./broker { as_user, ask, publish, receive, register, require_that, start_broker }
import ./filling

const quota = 5_000

fn main() {
  port = broker.prepare()
  first = start_broker(port)
  register_full_quota(port)
  publish_largest_entry(port)
  _ = exec.stop(first, :kill, 10s)

  second = start_broker(port)
  receive_largest_entry(port)
  work_through_backlog(port)
  withdraw_broad_inquiry(port)
  search_broad_inquiry(port)
  acknowledge_without_reading(port)
  read_on_after_full_reads(port)
  require_that(exec.stop(second, :term, 10s) is :exited(0), "the broker stops cleanly")

  fill_with_largest_inquiries(port)
}

// ## The largest entry

// Two letters, each written in the longest way. "cj" branches at both, and "kz" is one way to read
// it.
const cj = `\u0063\u006a`
const kz = `\u006b\u007a`

// What goes between the quotes of a JSON string of this many bytes.
fn escaped(size: Size, pair: Str = cj) -> Text { pair.repeat(size / 2) }

fn largest_person(pair: Str) -> Text {
  name = "\"{escaped(200, pair)}\""
  names = "[" + List.filled(8, name).join(",") + "]"
  "\{\"given_names\":{names},\"surname\":{name},\"former_surnames\":{names},\"places\":{names},"
    + `"born":{"year":2100,"give_or_take":100}}`
}

fn publish_largest_entry(port: net.Port) {
  as_user(port, "bo", bo => {
    ask(edit bo, register("largest", largest_person(cj)), "too many ways")
    ask(edit bo, register("largest", largest_person(kz)), `"ok"`)
  })

  request = publish(escaped(64), largest_person(cj), escaped(1_000), notes: escaped(4_000))
  as_user(port, "ida", ida => ask(edit ida, request, `"published"`))
}

fn receive_largest_entry(port: net.Port) {
  as_user(port, "bo", bo => {
    ask(edit bo, `{"type":"watch"}`, `"ok"`)
    line = receive(edit bo)
    message = json.parse(line)
    person = message.at("transcription").at("person")
    require_that(person.at("places").item(7).text() == "cj".repeat(100), "names arrive whole")
    require_that(message.at("report").at("agreements").items().count() == 26, "everything agrees")

    ask(edit bo, `{"type":"withdraw","id":"largest"}`, `"ok"`)
    ask(edit bo, register("largest", largest_person(kz)), `"ok"`)
    require_that(receive(edit bo) == line, "a search finds it too, with the same report")

    ask(edit bo, `{"type":"withdraw","id":"largest"}`, `"ok"`)
    ask(edit bo, register("largest", largest_person(kz), is_narrow: true), `"ok"`)
    require_that(receive(edit bo) == line, "a narrow inquiry gets the same report")
  })
}

// ## A full quota

fn register_full_quota(port: net.Port) {
  person = `{"surname":"Szwarc"}`
  _ = tasks.map_index(50, client => as_user(port, "ann", ann => {
    for i in 0..quota / 50 { ask(edit ann, register("{client}-{i}", person), `"ok"`) }
  }))

  as_user(port, "ann", ann => ask(edit ann, register("one more", person), `"too_many"`))
}

// Ann acknowledges each match as it arrives, so both sides write at once.
fn work_through_backlog(port: net.Port) {
  request = publish("1", `{"surname":"Schwartz"}`)
  as_user(port, "ida", ida => ask(edit ida, request, `"published"`))
  as_user(port, "ann", ann => {
    ask(edit ann, `{"type":"watch"}`, `"ok"`)
    var matched = Set<Text>(), acknowledged = 0
    while acknowledged < quota {
      line = receive(edit ann)
      if line == `{"type":"ok"}` {
        acknowledged += 1
        continue
      }

      inquiry = json.parse(line).at("inquiry").text()
      require_that(matched.add(inquiry), "each match is sent once")
      ann.send(`{"type":"acknowledge","entry":2,"inquiry":"` + inquiry + "\"}\n")
    }
  })
}

// ## A broad inquiry

// It has more matches than one change removes.
fn withdraw_broad_inquiry(port: net.Port) {
  person = `{"surname":"Blum"}`
  as_user(port, "bo", bo => ask(edit bo, register("broad", person), `"ok"`))
  _ = tasks.map_index(50, client => as_user(port, "ida", ida => {
    for i in 0..100 {
      ask(edit ida, publish("{client}-{i}", person), `"published"`)
    }
  }))

  as_user(port, "bo", bo => {
    ask(edit bo, `{"type":"withdraw","id":"broad"}`, `"ok"`)
    ask(edit bo, `{"type":"withdraw","id":"broad"}`, `"not_found"`)
    ask(edit bo, `{"type":"acknowledge","inquiry":"broad","entry":5002}`, `"not_found"`)
  })
}

// It has more matches than one change adds, and more acknowledgments than one forgets.
fn search_broad_inquiry(port: net.Port) {
  request = register("broad", `{"surname":"Blum"}`)
  search = `{"type":"search","id":"broad"}`
  as_user(port, "bo", bo => ask(edit bo, request, `"ok"`))
  _ = tasks.map_index(50, client => as_user(port, "bo", bo => {
    for i in 0..90 {
      entry = 3 + client * 90 + i
      ask(edit bo, `{"type":"acknowledge","inquiry":"broad","entry":` + "{entry}}", `"ok"`)
    }
  }))

  as_user(port, "bo", bo => {
    ask(edit bo, search, `"entries":5002,"added":0,"waiting":500}`)
    ask(edit bo, `{"type":"withdraw","id":"broad"}`, `"ok"`)
    ask(edit bo, request, `"ok"`)
    ask(edit bo, search, `"entries":5002,"added":0,"waiting":5000}`)
  })
}

// Its 5,000 matches are far more than a socket holds.
fn acknowledge_without_reading(port: net.Port) {
  as_user(port, "bo", watcher => {
    ask(edit watcher, `{"type":"watch"}`, `"ok"`)
    _ = tasks.sleep(500ms)
    for entry in 3..103 {
      watcher.send(`{"type":"acknowledge","inquiry":"broad","entry":` + "{entry}}\n")
    }

    watcher.flush()
    as_user(port, "bo", bo => {
      for _ in 0..300 {
        bo.send(`{"type":"search","id":"broad"}` + "\n")
        if receive(edit bo).contains(`"waiting":4900}`) { return }
        _ = tasks.sleep(100ms)
      }

      panic("the acknowledgments weren't carried out")
    })
  })
}

// A request that just fills the broker's read mustn't leave it waiting for more.
fn read_on_after_full_reads(port: net.Port) {
  for size in [4 << 10, 16 << 10, 64 << 10] {
    as_user(port, "bo", watcher => {
      ask(edit watcher, `{"type":"watch"}`, `"ok"`)
      _ = tasks.sleep(200ms)
      watcher.send(`{"type":"list"}`.pad_end(size - 1) + "\n")
      watcher.flush()
      for _ in 0..4_900 + 1 { _ = receive(edit watcher) }
    })
  }
}

// ## Full memory

// There's no restart, so memory is still full as `finish` acknowledges and withdraws.
fn fill_with_largest_inquiries(port: net.Port) {
  child = filling.start_small(port, "small")
  refusals = filling.fill(port, :inquiries, 0s, () => largest_person(kz))
  filling.finish(child, port)
  filling.require_full(refusals)
}

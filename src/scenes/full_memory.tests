// What's refused when memory is full, and what goes on.
import runtime
import tasks
import server/scenarios { checkpoint, send_sigterm, start, wait }
import ./helpers/client { acknowledge, inquiry_ids, publish, register, search, watch, withdraw }
import ./helpers/openings { with_inquiry, with_long_search }
import ./helpers/people { chaja, lejb, person, too_many_codes }
import ./helpers/replies { error_code, ok, published, searched }

with scenarios

fn is_refused_for_memory(reply: Str, code: Str) -> Bool {
  error_code(reply) == code and reply.contains("memory is full")
}

test "with memory full, only what's new is refused" {
  with_inquiry(() => {
    expect publish("ida", "1", chaja) == published(1)
    runtime.simulate_memory_shortage(true)
    expect is_refused_for_memory(publish("ida", "2", chaja), "try_later")
    expect is_refused_for_memory(register("ann", "case-2", lejb), "try_later")
    expect publish("ida", "1", chaja) == published(1)
    expect error_code(publish("ida", "1", lejb)) == "id_taken"
    expect register("ann", "case-1", chaja) == ok
    expect search("ann", "case-1") == searched(1, 0, 1)
    expect inquiry_ids("ann") == ["case-1"] and watch("ann 1") == ["case-1/1"]
    expect acknowledge("ann", "case-1", 1) == ok
    expect withdraw("ann", "case-1") == ok

    runtime.simulate_memory_shortage(false)
    expect publish("ida", "2", chaja) == published(2)
  })
}

test "a request that could never be taken isn't told to try later" {
  with_inquiry(() => {
    runtime.simulate_memory_shortage(true)
    expect error_code(publish("ida", "1", person(surname: "?"))) == "invalid"
    expect error_code(register("ann", "case-2", person(surname: "?"))) == "invalid"
    expect error_code(register("ann", "case-2", too_many_codes)) == "invalid"
    expect error_code(register("ann", "case-1", lejb)) == "id_taken"
  })
}

test "a search that fills the memory says so, and can be finished later" {
  set_time_limit(120s)
  with_long_search(() => {
    (reply, _) = tasks.all(
      () => register("ann 0", "a", person(surname: "Fuks")),
      () => {
        wait(30ms)
        runtime.simulate_memory_shortage(true)
      },
    )
    expect is_refused_for_memory(reply, "unconfirmed")
    expect is_refused_for_memory(search("ann 0", "a"), "unconfirmed")

    runtime.simulate_memory_shortage(false)
    expect register("ann 0", "a", person(surname: "Fuks")) == ok
    expect search("ann 0", "a") == searched(2_100, 0, 2_100)
  })
}

test "a start that needs more memory says that nothing is lost, and how to give it more" {
  with_inquiry(() => {
    expect publish("ida", "1", chaja) == published(1)
    send_sigterm()
    since = checkpoint()
    runtime.simulate_memory_shortage(true)
    start([])
    expect since.exit_codes() == [1]
    expect since.was_logged("nothing is lost") and since.was_logged("STET_MEMORY")

    runtime.simulate_memory_shortage(false)
    start([])
    expect watch("ann again") == ["case-1/1"]
  })
}

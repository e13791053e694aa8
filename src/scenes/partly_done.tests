// What a request of several changes is told when the store fails between two of them.
import runtime
import tasks
import server/scenarios { set_disk_fault, wait }
import ./helpers/client { inquiry_ids, publish_many, register, search, send_and_finish, withdraw }
import ./helpers/openings { with_inquiry }
import ./helpers/people { chaja }
import ./helpers/replies { error_code, ok, searched }
import ./helpers/requests { acknowledge_request }

with scenarios

// Ann's "case-1" has more matches than one change adds or removes.
fn with_broad_inquiry(scene: fn()) {
  with_inquiry(() => {
    publish_many(1, 2_100, chaja)
    scene()
  })
}

// Returns the refusal's code.
fn withdraw_with_fault(fault: scenarios.DiskFault) -> Text {
  set_disk_fault(fault)
  reply = withdraw("ann", "case-1")
  set_disk_fault(:ok)
  wait(10s)  // The store recovers.
  error_code(reply)
}

test "a withdrawal that fails is unconfirmed only once it has removed something" {
  set_time_limit(120s)
  with_broad_inquiry(() => {
    expect withdraw_with_fault(:full) == "try_later"
    expect withdraw_with_fault(:error_after(1)) == "unconfirmed"
    expect search("ann", "case-1") == searched(2_100, 2_000, 2_100)
  })
}

test "clearing away a withdrawn inquiry's acknowledgments doesn't count as part of registering" {
  set_time_limit(120s)
  with_broad_inquiry(() => {
    for first in 1..=2_100 by 700 {
      requests = List.filled_by(700, i => acknowledge_request("case-1", first + i))
      expect send_and_finish("ann", requests) == List.filled(700, Text(ok))
    }

    expect withdraw_with_fault(:error_after(1)) == "unconfirmed"

    // Memory fills while the first of them are being forgotten.
    set_disk_fault(:slow(1s))
    (reply, _) = tasks.all(
      () => register("ann", "case-1", chaja),
      () => {
        wait(500ms)
        runtime.simulate_memory_shortage(true)
      },
    )
    expect error_code(reply) == "try_later" and inquiry_ids("ann").is_empty()

    set_disk_fault(:ok)
    runtime.simulate_memory_shortage(false)
    expect register("ann", "case-1", chaja) == ok
    expect search("ann", "case-1") == searched(2_100, 0, 2_100)
  })
}

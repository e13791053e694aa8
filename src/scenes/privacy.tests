// Nobody else can tell what a caseworker has asked.
import server/scenarios { checkpoint, power_loss, start }
import ../main { with_broker }
import ./helpers/client { acknowledge, publish, receive, register, send, sign_in, watch, withdraw }
import ./helpers/generated { Ask, Case, EarlyEntry, Someone }
import ./helpers/people { chaja, person }
import ./helpers/replies { ok }
import ./helpers/requests { list_request, watch_request }

with scenarios

// Returns all that Bo and Ida are sent, and all that's logged, as they probe for Ann's inquiry.
fn seen_by_others(does_ann_ask: Bool) -> List<Text> {
  var seen = List<Text>()
  with_broker(() => {
    since = checkpoint()
    for user in ["ann", "bo", "ida"] { sign_in(user) }
    if does_ann_ask { expect register("ann", "case-1", chaja) == ok }
    seen = [
      publish("ida", "line-1", chaja),
      send("bo", watch_request),
      send("bo", list_request),
      acknowledge("bo", "case-1", 1),
      withdraw("bo", "case-1"),
      register("bo", "case-1", person(surname: "Schwartz")),
      publish("ida", "line-2", chaja),
      receive("bo"),
      acknowledge("bo", "case-1", 2),
      withdraw("bo", "case-1"),
    ]
    seen.append(since.log_lines())
    if does_ann_ask { expect watch("ann 1") == ["case-1/1", "case-1/2"] }
  })

  seen
}

test "nobody else can tell that Ann has an inquiry, or can disturb it" {
  expect seen_by_others(true) == seen_by_others(false)
}

type Caseworker = ann | bo

type Step = ask(Caseworker, Ask) | publish(EarlyEntry, Someone) | restart
type Steps = List<Step> where it.size <= 12

// Returns all that `viewer` and Ida are sent. Unless `has_company`, the other caseworker does
// nothing.
fn seen_by(viewer: Caseworker, steps: [Step], has_company: Bool) -> List<Text> {
  var seen = List<Text>(), restarts = 0
  with_broker(() => {
    for user in ["ann", "bo", "ida"] { sign_in("{user} 0") }
    for step in steps {
      match step {
        :ask(caseworker, request) => if caseworker == viewer or has_company {
          reply = send("{caseworker.name} {restarts}", request.line())
          if caseworker == viewer { seen.push(reply) }
        }
        :publish(id, someone) => seen.push(publish("ida {restarts}", "{id}", someone.json))
        :restart => {
          power_loss()
          start([])
          restarts += 1
          for user in ["ann", "bo", "ida"] { sign_in("{user} {restarts}") }
        }
      }

      seen.push(receive("{viewer.name} {restarts}"))
    }

    // Whatever the steps were, the viewer ends by looking, and by trying for each kind of refusal.
    var probes: List<Ask> = [:list, :watch]
    for case in Case.all {
      probes.append([
        :register(case, :lejb),
        :register(case, :chaja),
        :register_narrow(case, :chaja),
        :search(case),
        :withdraw(case),
        :withdraw(case),
        :search(case),
        :acknowledge(case, 1),
      ])
    }

    for probe in probes { seen.push(send("{viewer.name} {restarts}", probe.line())) }
  })

  seen
}

test "whatever one caseworker does, the others are sent the same bytes" (
  viewer: Caseworker,
  steps: Steps,
) {
  set_time_limit(120s)

  // Few short runs would reach a match by themselves.
  opening: List<Step> = [
    :ask(:ann, :register(:first, :chaja)),
    :ask(:bo, :register(:first, :haya)),
    :publish(1, :chaja),
  ]
  expect seen_by(viewer, opening + steps, true) == seen_by(viewer, opening + steps, false)
}

test "another's full page of inquiries and batches of matches don't show either" {
  (other, viewer) = each(("ann", "bo"), ("bo", "ann"))
  seen = [true, false].map(has_company => {
    var lines = List<Text>()
    with_broker(() => {
      for user in [other, viewer, "ida"] { sign_in(user) }
      if has_company {
        for i in 0..60 { expect register(other, "case-{i}", chaja) == ok }
      }

      lines = [
        register(viewer, "case-1", chaja),
        publish("ida", "line-1", chaja),
        publish("ida", "line-2", chaja),
        send(viewer, list_request),
        send(viewer, watch_request),
        withdraw(viewer, "case-1"),
        send(viewer, watch_request),
      ]
      if has_company { expect watch("{other} 1").size == 120 }
    })

    lines
  })

  expect seen[0] == seen[1]
}

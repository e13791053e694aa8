// Registering and listing inquiries.
import json
import tasks
import server/scenarios { power_loss, start }
import ../main { with_broker }
import ./helpers/client { inquiry_ids, register, send, sign_in }
import ./helpers/openings { with_inquiry_as }
import ./helpers/people { chaja, lejb, person, too_many_codes }
import ./helpers/replies { error_code, ok }
import ./helpers/requests { list_request }

with scenarios

test "each caseworker has their own inquiries, which are kept through a power failure" {
  with_broker(() => {
    for caseworker in ["ann", "bo"] { sign_in(caseworker) }
    expect register("ann", "case-1", chaja) == ok
    expect register("ann", "case-1", chaja) == ok
    expect register("ann", "case-2", chaja) == ok
    expect error_code(register("ann", "case-1", lejb)) == "id_taken"
    expect error_code(register("ann", "case-3", person(surname: "?"))) == "invalid"
    expect register("bo", "case-1", lejb) == ok

    power_loss()
    start([])
    for connection in ["ann again", "bo again"] { sign_in(connection) }
    expect inquiry_ids("ann again") == ["case-1", "case-2"]
    expect inquiry_ids("bo again") == ["case-1"]
  })
}

test "of two different inquiries that are sent at once with one id, only one is taken" {
  with_broker(() => {
    for connection in ["ann 0", "ann 1"] { sign_in(connection) }
    replies = simulate(
      only: [],
      () => tasks.map_index(2, i => register("ann {i}", "case-1", [chaja, lejb][i])),
    )
    expect replies.count(reply => reply == ok) == 1
    expect replies.count(reply => error_code(reply) == "id_taken") == 1
  })
}

test "an inquiry is refused for the codes of its given names" {
  with_broker(() => {
    sign_in("ann")
    expect error_code(register("ann", "g", too_many_codes)) == "invalid"
  })
}

fn list_request_after(id: Str) -> Text { `{"type":"list","after":"` + id + `"}` }

test "inquiries are listed in the order of their ids' bytes, after any id" {
  with_inquiry_as("c", () => {
    for id in ["c9", "c10", "D"] { expect register("ann", id, chaja) == ok }
    for (request, ids) in [
      (Text(list_request), "D c c10 c9"),
      (list_request_after("c"), "c10 c9"),
      (list_request_after("c2"), "c9"),
      (list_request_after("z"), ""),
    ] {
      page = json.parse(send("ann", request))
      expect page.at("inquiries").items().map(item => item.at("id").text()).join(" ") == ids
      expect not page.at("has_more").decode<Bool>()
    }

    expect error_code(send("ann", list_request_after(""))) == "invalid"
  })
}

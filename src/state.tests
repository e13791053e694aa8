import ./protocol { Refusal }

fn inquiry(number: Int) -> Inquiry {
  Inquiry { id: number.zero_pad(4), person: Person { surname: "Szwarc" } }
}

test "one caseworker's full quota doesn't affect another" {
  var state = State {}
  for number in 0..5_000 { state.register(access.caseworker("ann"), inquiry(number)) }
  expect state.register(access.caseworker("ann"), inquiry(5_000)) fails Refusal {
    code: :too_many,
    ..,
  }

  state.register(access.caseworker("ann"), inquiry(0))
  state.register(access.caseworker("anna"), inquiry(5_000))
}

test "inquiries are listed 50 at a time, and a page never runs into the next caseworker's" {
  var state = State {}
  ann = access.caseworker("ann")
  for number in 0..100 { state.register(ann, inquiry(number)) }
  for other in ["an", "anna"] { state.register(access.caseworker(other), inquiry(500)) }

  expect state.inquiry_page(ann, none)
    == InquiryPage { inquiries: List.filled_by(50, i => inquiry(i)), has_more: true }
  expect state.inquiry_page(ann, "0049")
    == InquiryPage { inquiries: List.filled_by(50, i => inquiry(50 + i)), has_more: false }
  expect state.inquiry_page(ann, "0099") == InquiryPage { inquiries: [], has_more: false }
}

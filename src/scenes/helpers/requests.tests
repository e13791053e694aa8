// The line of each request.

pub const list_request = `{"type":"list"}`
pub const watch_request = `{"type":"watch"}`

pub fn sign_in_request(user: Str) -> Text {
  `{"type":"sign_in","token":"` + user + `-0123456789abcdef"}`
}

pub fn publish_request(id: Str, person: Str) -> Text {
  `{"type":"publish","source":"A list","id":"` + id + `","person":` + person + "}"
}

// `narrow` is the JSON of that field, if it's to be sent.
pub fn register_request(id: Str, person: Str, narrow: Str? = none) -> Text {
  setting = narrow.map(value => `,"narrow":` + value) else ""
  `{"type":"register","id":"` + id + `","person":` + person + setting + "}"
}

pub fn search_request(id: Str) -> Text { `{"type":"search","id":"` + id + `"}` }

pub fn acknowledge_request(inquiry: Str, entry: Int) -> Text {
  `{"type":"acknowledge","inquiry":"` + inquiry + `","entry":` + "{entry}}"
}

pub fn withdraw_request(id: Str) -> Text { `{"type":"withdraw","id":"` + id + `"}` }

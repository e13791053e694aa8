// The people and the requests that generated scenes choose from. There are few of each, so that
// requests often use the same id and ask about the same person.
import ./people { chaja, lejb, person }
import ./requests {
  acknowledge_request, list_request, register_request, search_request, watch_request,
  withdraw_request,
}

pub type Case = first | second
pub type EarlyEntry = Int where 1 <= it <= 3

pub table Someone | json: Str {
  chaja           | chaja
  haya            | person("Haya", "Katz", former_surname: "Schwartz")
  lejb            | lejb
  mosze           | person("Mosze", "Schwarz")
}

pub type Ask =
  | register(Case, Someone)
  | register_narrow(Case, Someone)
  | search(Case)
  | list
  | watch
  | acknowledge(Case, EarlyEntry)
  | withdraw(Case)

pub fn Ask.line(self) -> Text {
  match self {
    :register(case, someone) => register_request(case.name, someone.json)
    :register_narrow(case, someone) => register_request(case.name, someone.json, narrow: "true")
    :search(case) => search_request(case.name)
    :list => list_request
    :watch => watch_request
    :acknowledge(case, entry) => acknowledge_request(case.name, entry)
    :withdraw(case) => withdraw_request(case.name)
  }
}

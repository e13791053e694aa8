import json
import random
import ./protocol { Refusal }
import ./records { Name }
import ./samples
import ./sounds { RuleFile, Sounds }

fn listed(number: Int) -> ListedInquiry {
  ListedInquiry {
    id: inquiry(number).id,
    person: inquiry(number).person,
    narrow: false,
    searched: false,
  }
}

test "one caseworker's full quota doesn't affect another" {
  lexicon = samples.lexicon()
  var state = State {}
  for number in 0..5_000 {
    state.register(lexicon, access.caseworker("ann"), inquiry(number))
  }

  expect state.register(lexicon, access.caseworker("ann"), inquiry(5_000)) fails Refusal {
    code: :too_many,
    ..,
  }

  state.register(lexicon, access.caseworker("ann"), inquiry(0))
  state.register(lexicon, access.caseworker("anna"), inquiry(5_000))
}

test "inquiries are listed 50 at a time, and a page never runs into the next caseworker's" {
  lexicon = samples.lexicon()
  var state = State {}
  ann = access.caseworker("ann")
  for number in 0..100 { state.register(lexicon, ann, inquiry(number)) }
  for other in ["an", "anna"] {
    state.register(lexicon, access.caseworker(other), inquiry(500))
  }

  expect state.inquiry_page(ann, none)
    == InquiryPage { inquiries: List.filled_by(50, i => listed(i)), has_more: true }
  expect state.inquiry_page(ann, "0049")
    == InquiryPage { inquiries: List.filled_by(50, i => listed(50 + i)), has_more: false }
  expect state.inquiry_page(ann, "0099") == InquiryPage { inquiries: [], has_more: false }
}

test "an inquiry stands until the last part of its withdrawal" {
  var state = state_with_matches(6)
  for (is_gone, left) in [(false, 4), (false, 2), (true, 0)] {
    expect state.withdraw_part(access.caseworker("ann"), "0000", 2) == is_gone
    expect state.matches.size() == left and (state.inquiries.size() == 0) == is_gone
  }
}

test "acknowledgments are forgotten in parts, and only once their inquiry is gone" {
  ann = access.caseworker("ann")
  var state = state_with_matches(7)
  for number in 1..=5 { state.acknowledge(ann, "0000", number) }
  expect not state.withdraw_part(ann, "0000", 1)
  expect state.forget_part(ann, "0000", 2) and state.acknowledged.size() == 5

  expect state.withdraw_part(ann, "0000", 1)
  expect state.forget_part(access.caseworker("an"), "0000", 2)
  expect state.forget_part(ann, "000", 2)
  for (is_done, left) in [(false, 3), (false, 1), (true, 0)] {
    expect state.forget_part(ann, "0000", 2) == is_done and state.acknowledged.size() == left
  }
}

test "the first part of a withdrawal ends a search, and if it's cut short a new one mends it" {
  (lexicon, ann) = (samples.lexicon(), access.caseworker("ann"))
  var state = state_with_matches(6)
  state.acknowledge(ann, "0000", 1)
  running = state.compare_next(lexicon, state.begin_search(ann, "0000"), 100)
  expect not state.withdraw_part(ann, "0000", 2)
  expect state.finish_search(ann, running) fails Refusal { code: :not_found, .. }

  again = state.compare_next(lexicon, state.begin_search(ann, "0000"), 100)
  expect state.finish_search(ann, again) == Searched { entries: 6, added: 2, waiting: 5 }
  expect state.all_matches(ann).map(waiting => waiting.number) == [4, 5, 6, 2, 3]
}

// ## The size of an inquiry

// Polish names branch the most, and this has as many of them as an inquiry may.
const fullest_person = Person {
  given_names: [
    "Chaja Cywia", "Jochewet Jachet", "Cecylia Rachela", "Czarna Chana", "Jadwiga Krzysztofa",
    "Bracha Necha", "Małgorzata Józefa", "Cyrla Michla",
  ],
  surname: "Jackowska-Czechowicz",
  former_surnames: [
    "Rajchman vel Cukierkorn",
    "Wajcberg-Dąbrowska",
    "Chęcińska-Jędrzejczak",
    "Herszkowicz-Lachs",
    "Majerczyk-Rzeszowska",
    "Ajchenbaum-Cwajgenberg",
    "Zacharjasz-Jachimowicz",
    "Szwarc-Wierzbicka",
  ],
  places: [
    "Częstochowa",
    "Jędrzejów",
    "Ciechocinek",
    "Międzyrzec Podlaski",
    "Chęciny",
    "Sochaczew",
    "Dąbrowa Górnicza",
    "Ostrowiec Świętokrzyski",
  ],
}

// Each of these words branches at nearly every letter, and in its own way.
fn branching_name(seed: Int) -> Name {
  var rng = random.new(seed)
  parts = ["cj", "rs", "ck", "ą", "ţ", "d", "l", "m"]
  List.filled_by(18, _ => List.filled_by(5, _ => parts[rng.below(parts.size)]).join("")).join(" ")
}

fn branching_person() -> Person {
  names = List.filled_by(8, i => branching_name(i))
  Person { given_names: names, surname: branching_name(8), former_surnames: names, places: names }
}

test "an inquiry whose names branch thousands of ways is refused, and the fullest real one isn't" {
  lexicon = samples.lexicon()
  ann = access.caseworker("ann")
  var state = State {}
  state.register(lexicon, ann, Inquiry { id: "real", person: fullest_person })
  expect state.register(lexicon, ann, Inquiry {
    id: "huge",
    person: branching_person(),
  }) fails Refusal { code: :invalid, .. }
}

// The name "a" has 100 codes: a branch for each of 99 sounds, and its letter. "b" has 101.
fn counting_lexicon() -> Lexicon {
  rules = [("a", 99), ("b", 100)].map(((letter, count)) => {
    branches = json.encode(List.filled_by(count, i => "{i}"))
    "\{\"letters\":[\"{letter}\"],\"at_start\":{branches},"
      + `"before_vowel":[""],"elsewhere":[""]}`
  })

  file = `{"code_length":2,"vowels":"","rules":[` + rules.join(",") + "]}"
  Lexicon { ..samples.lexicon(), sounds: Sounds(json.decode_strict<RuleFile>(file)) }
}

test "an inquiry may have 500 codes and not 501, whichever kinds of name have them" {
  (lexicon, ann) = (counting_lexicon(), access.caseworker("ann"))
  var state = State {}
  for given in 0..=4 {
    for former in 0..=4 - given {
      person = Person {
        given_names: List.filled(given, "a"),
        surname: "a",
        former_surnames: List.filled(former, "a"),
        places: List.filled(4 - given - former, "a"),
      }

      state.register(lexicon, ann, Inquiry { id: "{given} {former}", person })
      over = Inquiry { id: "over", person: Person { ..person, surname: "b" } }
      expect state.register(lexicon, ann, over) fails Refusal { code: :invalid, .. }
    }
  }
}

test "a saved inquiry that has too many codes by today's rules goes on matching" {
  lexicon = samples.lexicon()
  (ann, person) = (access.caseworker("ann"), branching_person())
  var state = State {}
  state.inquiries.put(("ann", "old"), SavedInquiry { person })
  _ = state.restore_queries(lexicon, none)
  state.register(lexicon, ann, Inquiry { id: "old", person })
  _ = state.publish(lexicon, access.archivist("ida"), Entry { id: "1", source: "A list", person })
  expect state.all_matches(ann).size == 1
}

import ./records { Person }
import ./samples

const chaja = Person {
  given_names: ["Chaja", "Sura"],
  surname: "Szwarc",
  former_surnames: ["Blum"],
  places: ["Lwów"],
  born: Birth { year: 1921, give_or_take: 1 },
}

test "what is and isn't a possible match" {
  lexicon = samples.lexicon()
  late = Birth { year: 1940 }
  for (found, is_match) in [
    (chaja, true),
    (Person { surname: "Schwartz" }, true),
    (Person { surname: "Bloom" }, true),
    (Person { surname: "Katz", former_surnames: ["Adler", "Schwarz"] }, true),
    (Person { surname: "Szwarc", given_names: ["Sara"], places: ["Wien"], born: late }, true),
    (Person { surname: "Szwarc", given_names: ["Lejb"], places: ["Lemberg"] }, true),
    (Person { surname: "Szwarc", given_names: ["Lejb"], born: late }, false),
    (Person { surname: "Szwarc", given_names: ["Lejb"], places: ["Wien"] }, false),
    (Person { surname: "Szwarc", places: ["Wien"], born: late }, false),
    (Person { ..chaja, surname: "Katz", former_surnames: [] }, false),
    (Person { ..chaja, surname: "?", former_surnames: [] }, false),
  ] {
    expect compare(lexicon.profile(chaja), lexicon.profile(found)).is_possible_match() == is_match
  }
}

fn matches_narrowly(asked: Person, found: Person) -> Bool {
  lexicon = samples.lexicon()
  Query { profile: lexicon.profile(asked), is_narrow: true }.matches(lexicon.profile(found))
}

const lejb = Person { ..chaja, given_names: ["Lejb"] }

test "what a narrow inquiry passes over" {
  late = Birth { year: 1940 }
  for (found, is_match) in [
    (lejb, true),
    (Person { ..lejb, places: ["Wien", "Lemberg"] }, true),
    (Person { ..lejb, places: ["Wien"] }, false),
    (Person { ..lejb, places: [] }, false),
    (Person { ..lejb, places: ["?"] }, false),
    (Person { ..lejb, born: late }, false),
    (Person { ..lejb, places: [], born: none }, false),
    (Person { ..lejb, surname: "Katz", former_surnames: [] }, false),
    (Person { surname: "Szwarc", given_names: ["Lejb", "S."], places: ["Wien"], born: late }, true),
    (Person { surname: "Szwarc", given_names: ["?"], places: ["Wien"] }, true),
    (Person { surname: "Szwarc", places: ["Wien"], born: late }, false),
  ] {
    expect matches_narrowly(chaja, found) == is_match
  }
}

test "a missing date on either side costs a narrow inquiry no match" {
  asked = Person { ..chaja, born: each(none, chaja.born) }
  expect matches_narrowly(asked, Person { ..lejb, born: each(none, lejb.born) })
}

test "birth years agree within both margins and two years more" {
  for year in 1910..1935 {
    expected: Outcome = if 1915 <= year <= 1927 { :agrees } else { :conflicts }
    expect compare_births(chaja.born, Birth { year, give_or_take: 3 }) == expected
  }

  expect compare_births(Birth { year: 1800 }, Birth { year: 2100 }) == :conflicts
  expect compare_births(none, each(none, chaja.born)) == :unknown
  expect compare_births(chaja.born, none) == :unknown
}

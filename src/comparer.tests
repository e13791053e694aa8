import ./records { Birth }
import ./samples

// Any of these can be any kind of name, and they're alike in different ways as each.
table Sample | text: Str {
  chaja      | "Chaja"
  haya       | "Haya"
  initial    | "Ch."
  lwow       | "Lwów"
  lemberg    | "Lemberg"
  unread     | "?"
}

type FewSamples = List<Sample> where it.size <= 2

data Sketch {
  given: FewSamples,
  surname: Sample,
  former: FewSamples,
  places: FewSamples,
  born: Birth?,
}

fn Sketch.person(self) -> Person {
  Person {
    given_names: @given.map(name => Name(name.text)),
    surname: @surname.text,
    former_surnames: @former.map(name => Name(name.text)),
    places: @places.map(name => Name(name.text)),
    born: @born,
  }
}

test "what it remembers never changes an answer" (
  asked: Sketch,
  is_narrow: Bool,
  entries: List<Sketch>,
) {
  lexicon = samples.lexicon()
  query = Query { profile: lexicon.profile(asked.person()), is_narrow }
  var comparer = Comparer(query)
  for entry in entries {
    expect comparer.matches(lexicon, entry.person())
      == query.matches(lexicon.profile(entry.person()))
  }
}

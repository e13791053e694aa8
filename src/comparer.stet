// Compares one inquiry with many entries. Nearly all the work is in reading a name's sounds, and
// the same names keep coming up, so this remembers how each one compared.
import ./comparison { Comparison, Outcome }
import ./profiles { Kind, Lexicon, Profile, Term }
import ./records { Name, Person }

const max_known = 50_000  // It then starts again, so that a long search doesn't fill the memory.

pub type Comparer { pub readonly asked: Profile, known: Map<(Kind, Name), Outcome> = Map() }

pub fn Comparer.new(take asked: Profile) -> Comparer { Comparer { asked } }

pub fn Comparer.is_possible_match(edit self, lexicon: Lexicon, found: Person) -> Bool {
  // **Searching.** It decides just as publishing does.
  claim identical(@asked, old @asked)
  claim if (old self).is_for(lexicon) {
    @is_for(lexicon)
      and result == comparison.compare(@asked, lexicon.profile(found)).is_possible_match()
  }

  if @compare_names(lexicon, :surname, [found.surname]) is not :agrees
      and @compare_names(lexicon, :former_surname, found.former_surnames) is not :agrees {
    return false
  }

  without_place = Comparison {
    surname: :agrees,
    given_name: @compare_names(lexicon, :given_name, found.given_names),
    place: :unknown,
    birth_year: comparison.compare_births(@asked.born, found.born),
  }

  without_place.is_possible_match()
    and Comparison {
      ..without_place,
      place: @compare_names(lexicon, :place, found.places),
    }.is_possible_match()
}

fn Comparer.compare_names(edit self, lexicon: Lexicon, kind: Kind, names: [Name]) -> Outcome {
  var outcome = Outcome.unknown
  for name in names {
    match @compare_name(lexicon, kind, name) {
      :agrees => return :agrees
      :conflicts => outcome = :conflicts
      :unknown => {}
    }
  }

  outcome
}

fn Comparer.compare_name(edit self, lexicon: Lexicon, kind: Kind, name: Name) -> Outcome {
  if @known.get((kind, name)) is some(outcome) { return outcome }

  outcome = outcome_of(lexicon, @asked, kind, name)
  if @known.size >= max_known { @known.clear() }
  @known[(kind, name)] = outcome
  outcome
}

fn outcome_of(lexicon: Lexicon, asked: Profile, kind: Kind, name: Name) -> Outcome {
  comparison.compare_terms(terms_like(asked, kind), lexicon.terms(kind, [name]))
}

fn terms_like(profile: Profile, kind: Kind) -> [Term] {
  match kind {
    :surname | :former_surname => profile.surnames
    :given_name => profile.given_names
    :place => profile.places
  }
}

// Whether all that it remembers is so by these rules.
pub spec fn Comparer.is_for(self, lexicon: Lexicon) -> Bool {
  every key, outcome in @known { outcome == outcome_of(lexicon, @asked, key.0, key.1) }
}

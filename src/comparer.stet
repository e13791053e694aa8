// Compares one inquiry with many entries. Nearly all the work is in reading a name's sounds, and
// the same names keep coming up, so this remembers how each one compared.
import ./comparison { Comparison, Outcome, Query }
import ./profiles { Kind, Lexicon, Profile, Term }
import ./records { Name, Person }

const max_known = 50_000  // It then starts again, so that a long search doesn't fill the memory.

pub type Comparer { pub readonly query: Query, known: Map<(Kind, Name), Outcome> = Map() }

pub fn Comparer.new(take query: Query) -> Comparer {
  claim identical(result.query, old query) and every lexicon: Lexicon { result.is_for(lexicon) }

  Comparer { query }
}

pub fn Comparer.matches(edit self, lexicon: Lexicon, found: Person) -> Bool {
  // **Searching.** It decides just as publishing does.
  claim identical(@query, old @query)
  claim if (old self).is_for(lexicon) {
    @is_for(lexicon) and result == @query.matches(lexicon.profile(found))
  }

  proof one_kind_at_a_time(lexicon, @query.profile, found)

  if @compare_names(lexicon, :surname, [found.surname]) is not :agrees
      and @compare_names(lexicon, :former_surname, found.former_surnames) is not :agrees {
    return false
  }

  // The places aren't compared if it's no match even with one that agrees.
  at_best = Comparison {
    surname: :agrees,
    given_name: @compare_names(lexicon, :given_name, found.given_names),
    place: :agrees,
    birth_year: comparison.compare_births(@query.profile.born, found.born),
  }

  proof no_place_does_better(@query, at_best)
  if not @query.accepts(at_best) { return false }

  place = @compare_names(lexicon, :place, found.places)
  @query.accepts(Comparison { ..at_best, place })
}

fn Comparer.compare_names(edit self, lexicon: Lexicon, kind: Kind, names: [Name]) -> Outcome {
  claim identical(@query, old @query)
  claim if (old self).is_for(lexicon) { @is_for(lexicon) }
  claim if (old self).is_for(lexicon) {
    result == outcome_of_all(lexicon, @query.profile, kind, names)
  }

  proof one_name_at_a_time(lexicon, @query.profile, kind, names)
  var outcome = Outcome.unknown
  for at, name in names {
    invariant identical(@query, old @query) and outcome is not :agrees
    invariant if (old self).is_for(lexicon) { @is_for(lexicon) }
    invariant if (old self).is_for(lexicon) {
      (every done in names[..at] {
        outcome_of(lexicon, @query.profile, kind, done) is not :agrees
      })
        and (outcome is :unknown) == every done in names[..at] {
          outcome_of(lexicon, @query.profile, kind, done) is :unknown
        }
    }

    match @compare_name(lexicon, kind, name) {
      :agrees => return :agrees
      :conflicts => outcome = :conflicts
      :unknown => {}
    }
  }

  outcome
}

fn Comparer.compare_name(edit self, lexicon: Lexicon, kind: Kind, name: Name) -> Outcome {
  claim identical(@query, old @query)
  claim if (old self).is_for(lexicon) {
    @is_for(lexicon)
      and outcome_of(lexicon, @query.profile, kind, name) returns _
      and result == outcome_of(lexicon, @query.profile, kind, name)
  }

  if @known.get((kind, name)) is some(outcome) { return outcome }

  outcome = outcome_of(lexicon, @query.profile, kind, name)
  if @known.size >= max_known { @known.clear() }
  @known[(kind, name)] = outcome
  outcome
}

fn outcome_of(lexicon: Lexicon, asked: Profile, kind: Kind, name: Name) -> Outcome {
  term = lexicon.term(kind, name)
  if term.spelling.is_empty() { return :unknown }
  comparison.compare_terms(terms_like(asked, kind), [term])
}

fn terms_like(profile: Profile, kind: Kind) -> [Term] {
  match kind {
    :surname | :former_surname => profile.surnames
    :given_name => profile.given_names
    :place => profile.places
  }
}

// Whether all that it remembers is so by these rules.
pub spec fn Comparer.is_for(self, lexicon: Lexicon) -> Bool {
  every key, outcome in @known {
    outcome_of(lexicon, @query.profile, key.0, key.1) returns _
      and outcome == outcome_of(lexicon, @query.profile, key.0, key.1)
  }
}

// Only claims use this. It isn't a spec function, since they then suppose that it returns.
fn outcome_of_all(lexicon: Lexicon, asked: Profile, kind: Kind, names: [Name]) -> Outcome {
  comparison.compare_terms(terms_like(asked, kind), lexicon.terms(kind, names))
}

proof fn no_place_does_better(query: Query, at_best: Comparison) {
  require at_best.place is :agrees

  claim every place: Outcome {
    if query.accepts(Comparison { ..at_best, place }) { query.accepts(at_best) }
  }
}

proof fn one_name_at_a_time(lexicon: Lexicon, asked: Profile, kind: Kind, names: [Name]) {
  claim (outcome_of_all(lexicon, asked, kind, names) is :agrees)
    == any name in names { outcome_of(lexicon, asked, kind, name) is :agrees }
  claim (outcome_of_all(lexicon, asked, kind, names) is :unknown)
    == every name in names { outcome_of(lexicon, asked, kind, name) is :unknown }
}

proof fn one_kind_at_a_time(lexicon: Lexicon, asked: Profile, found: Person) {
  spec whole = comparison.compare(asked, lexicon.profile(found))
  claim (whole.surname is :agrees)
    == (outcome_of_all(lexicon, asked, :surname, [found.surname]) is :agrees
      or outcome_of_all(lexicon, asked, :former_surname, found.former_surnames) is :agrees)
  claim whole.given_name == outcome_of_all(lexicon, asked, :given_name, found.given_names)
  claim whole.place == outcome_of_all(lexicon, asked, :place, found.places)
  claim whole.birth_year == comparison.compare_births(asked.born, found.born)
}

// Decides what agrees between an inquiry and an entry, and whether they're a possible match.
// Here and elsewhere, `asked` and `found` are the inquiry's and the entry's side of the same thing.
import ./profiles { Lexicon, Profile, Term, likeness }
import ./records { Birth, Name, Person }
import ./spelling

// Recorded ages were often wrong, by accident or on purpose, so even dates that are given as exact
// may be this many years apart.
pub const years_of_slack = 2

// `unknown` means that one side doesn't say, or that neither does.
pub type Outcome = agrees | conflicts | unknown

pub data Comparison { surname: Outcome, given_name: Outcome, place: Outcome, birth_year: Outcome }

pub fn compare(asked: Profile, found: Profile) -> Comparison {
  // **Missing dates.** A missing date is never a conflict.
  claim (result.birth_year is :unknown) == (asked.born is none or found.born is none)

  // Dates that both allow some year never conflict.
  claim every year: Int {
    if allows(asked.born, year) and allows(found.born, year) { result.birth_year is not :conflicts }
  }

  // Dates agree only if they allow years that are at most two apart.
  claim if asked.born is some(a) and found.born is some(b) and result.birth_year is :agrees {
    a.year - a.give_or_take <= b.year + b.give_or_take + 2
      and b.year - b.give_or_take <= a.year + a.give_or_take + 2
  }

  // Each kind of name is judged by the two sides' names of that kind.
  claim is_outcome_for(result.surname, asked.surnames, found.surnames)
  claim is_outcome_for(result.given_name, asked.given_names, found.given_names)
  claim is_outcome_for(result.place, asked.places, found.places)

  Comparison {
    surname: compare_terms(asked.surnames, found.surnames),
    given_name: compare_terms(asked.given_names, found.given_names),
    place: compare_terms(asked.places, found.places),
    birth_year: compare_births(asked.born, found.born),
  }
}

// One pair that's alike is enough, since people had several names and lived in several places.
pub fn compare_terms(asked: [Term], found: [Term]) -> Outcome {
  if asked.is_empty() or found.is_empty() { return :unknown }
  if asked.any(a => found.any(b => likeness(a, b) is not none)) { :agrees } else { :conflicts }
}

pub fn compare_births(asked: Birth?, found: Birth?) -> Outcome {
  a = asked else return :unknown
  b = found else return :unknown
  allowed_gap = a.give_or_take + b.give_or_take + years_of_slack
  if (a.year - b.year).abs() <= allowed_gap { :agrees } else { :conflicts }
}

pub spec fn is_outcome_for(outcome: Outcome, asked: [Term], found: [Term]) -> Bool {
  (outcome is :unknown) == (asked.is_empty() or found.is_empty())
    and (outcome is :agrees) == any a in asked {
      any b in found { likeness(a, b) is not none }
    }
}

spec fn allows(born: Birth?, year: Int) -> Bool {
  birth = born else return true
  birth.year - birth.give_or_take <= year <= birth.year + birth.give_or_take
}

// A missed relative costs more than a false lead. So a whole name that agrees is always enough, and
// a surname is enough with one conflict, as for a sibling or someone who took a new given name.
pub fn Comparison.is_possible_match(self) -> Bool {
  claim if result { @surname is :agrees }

  conflicts = [@given_name, @place, @birth_year].count(outcome => outcome is :conflicts)
  @surname is :agrees and (@given_name is :agrees or conflicts <= 1)
}

// An inquiry, prepared for comparing.
pub data Query { profile: Profile, is_narrow: Bool }

pub fn Query.matches(self, found: Profile) -> Bool { @accepts(compare(@profile, found)) }

// People did change their given names, so even a narrow inquiry takes another one if the place and
// the birth year agree. A missing date will do for that, since it must never cost a match.
pub fn Query.accepts(self, outcomes: Comparison) -> Bool {
  // **Narrow inquiries.** Being narrow adds no match, and only loses one to another given name.
  claim if result { outcomes.is_possible_match() }
  claim if not @is_narrow or outcomes.given_name is :agrees | :unknown {
    result == outcomes.is_possible_match()
  }

  claim if @is_narrow and outcomes.given_name is :conflicts {
    result
      == (outcomes.surname is :agrees
        and outcomes.place is :agrees
        and outcomes.birth_year is :agrees | :unknown)
  }

  is_passed_over = @is_narrow
    and outcomes.given_name is :conflicts
    and (outcomes.place is not :agrees or outcomes.birth_year is :conflicts)
  outcomes.is_possible_match() and not is_passed_over
}

// **Narrow inquiries.** Each match of a narrow inquiry is a match without that too, and it only
// misses those whose given name conflicts. Any other inquiry gets every possible match.
pub proof fn being_narrow_only_passes_over_other_given_names(asked: Profile, found: Profile) {
  spec outcomes = compare(asked, found)
  spec narrow = Query { profile: asked, is_narrow: true }.matches(found)
  spec wide = Query { profile: asked, is_narrow: false }.matches(found)
  claim wide == outcomes.is_possible_match()
  claim if narrow { wide }
  claim (wide and not narrow)
    == (wide and outcomes.given_name is :conflicts and outcomes.place is :unknown | :conflicts)
}

// A match is still a match if the date is missing from either side, or from both.
pub proof fn a_missing_date_costs_no_match(query: Query, found: Profile) {
  require query.matches(found)

  claim Query { ..query, profile: Profile { ..query.profile, born: none } }.matches(found)
  claim query.matches(Profile { ..found, born: none })
}

// If a surname and a given name each share a code with the other side's, no place or date can stop
// the match, and nor can being narrow. People's names, unlike places, are in no town.
pub proof fn a_name_that_sounds_alike_is_a_match(query: Query, found: Profile) {
  require share_a_code(query.profile.surnames, found.surnames)
  require share_a_code(query.profile.given_names, found.given_names)

  claim query.matches(found)
}

spec fn share_a_code(asked: [Term], found: [Term]) -> Bool {
  any a in asked {
    any b in found {
      not a.is_listed() and any code in a.codes { b.codes.has(code) }
    }
  }
}

// **Sounds.** The same, from the names as they were sent: any surname or former surname will do on
// either side, and any given name.
pub proof fn people_whose_names_sound_alike_match(
  lexicon: Lexicon,
  asked: Person,
  is_narrow: Bool,
  found: Person,
  surnames: (Name, Name),
  given_names: (Name, Name),
) {
  require asked.surname == surnames.0 or asked.former_surnames.has(surnames.0)
  require found.surname == surnames.1 or found.former_surnames.has(surnames.1)
  require asked.given_names.has(given_names.0) and found.given_names.has(given_names.1)
  require sound_alike(lexicon, surnames.0, surnames.1)
  require sound_alike(lexicon, given_names.0, given_names.1)

  claim Query { profile: lexicon.profile(asked), is_narrow }.matches(lexicon.profile(found))

  (a, b) = (lexicon.profile(asked), lexicon.profile(found))
  prove any term in a.surnames { term.written == surnames.0 }
  prove any term in b.surnames { term.written == surnames.1 }
  prove any term in a.given_names { term.written == given_names.0 }
  prove any term in b.given_names { term.written == given_names.1 }  // So all four have a term.
  a_name_that_sounds_alike_is_a_match(Query { profile: a, is_narrow }, b)
}

spec fn sound_alike(lexicon: Lexicon, a: Name, b: Name) -> Bool {
  not spelling.key(a).is_empty()
    and not spelling.key(b).is_empty()
    and any code in lexicon.sounds.codes_by_word(a) { lexicon.sounds.codes_by_word(b).has(code) }
}

// **Initials.** If a shortened word of any given name begins a word of any on the other side, the
// given names agree, whatever other words and names there are.
pub proof fn a_shortened_word_never_conflicts(
  lexicon: Lexicon,
  asked: Person,
  found: Person,
  names: (Name, Name),
) {
  require asked.given_names.has(names.0) and found.given_names.has(names.1)
  require shortens_a_word(lexicon, names.0, names.1) or shortens_a_word(lexicon, names.1, names.0)

  claim compare(lexicon.profile(asked), lexicon.profile(found)).given_name is :agrees

  (a, b) = (lexicon.profile(asked), lexicon.profile(found))
  prove any term in a.given_names { term.written == names.0 }
  prove any term in b.given_names { term.written == names.1 }  // So both names have a term.
  if a.given_names.first_where(term => term.written == names.0) is some(first)
      and b.given_names.first_where(term => term.written == names.1) is some(second)
      and first.details is :given_name(x)
      and second.details is :given_name(y) {
    prove every word in spelling.shortened_keys(names.0) { x.shortened_keys.words.has(word) }
    prove every word in spelling.shortened_keys(names.1) { y.shortened_keys.words.has(word) }
    prove every word in lexicon.sounds.main_keys(names.0) { x.main_keys.words.has(word) }
    prove every word in lexicon.sounds.main_keys(names.1) { y.main_keys.words.has(word) }
    prove if shortens_a_word(lexicon, names.0, names.1) { x.shortened_keys.begins_any(y.main_keys) }

    prove if shortens_a_word(lexicon, names.1, names.0) { y.shortened_keys.begins_any(x.main_keys) }

    prove likeness(first, second) is not none
  }
}

spec fn shortens_a_word(lexicon: Lexicon, short: Name, long: Name) -> Bool {
  not spelling.key(short).is_empty()
    and not spelling.key(long).is_empty()
    and any start in spelling.shortened_keys(short) {
      any word in lexicon.sounds.main_keys(long) { word.starts_with(start) }
    }
}

// **Initials.** So they do if it begins that word by its sound, in whatever script or spelling.
pub proof fn a_shortened_sound_never_conflicts(
  lexicon: Lexicon,
  asked: Person,
  found: Person,
  names: (Name, Name),
) {
  require asked.given_names.has(names.0) and found.given_names.has(names.1)
  require not spelling.key(names.0).is_empty() and not spelling.key(names.1).is_empty()
  require lexicon.sounds.shortens_a_sound(names.0, names.1)
    or lexicon.sounds.shortens_a_sound(names.1, names.0)

  claim compare(lexicon.profile(asked), lexicon.profile(found)).given_name is :agrees

  (a, b) = (lexicon.profile(asked), lexicon.profile(found))
  if a.given_names.first_where(term => term.written == names.0) is some(first)
      and b.given_names.first_where(term => term.written == names.1) is some(second)
      and first.details is :given_name(x)
      and second.details is :given_name(y) {
    prove lexicon.sounds.has_shortened_codes(x.shortened_codes.words, names.0)
    prove lexicon.sounds.has_shortened_codes(y.shortened_codes.words, names.1)
    prove lexicon.sounds.has_main_codes(x.main_codes.words, names.0)
    prove lexicon.sounds.has_main_codes(y.main_codes.words, names.1)
    prove if lexicon.sounds.shortens_a_sound(names.0, names.1) {
      x.shortened_codes.begins_any(y.main_codes)
    }

    prove if lexicon.sounds.shortens_a_sound(names.1, names.0) {
      y.shortened_codes.begins_any(x.main_codes)
    }

    prove likeness(first, second) is not none
  }
}

// This is why the index of surnames misses no match.
pub proof fn a_match_shares_a_surname_key(asked: Profile, found: Profile) {
  require asked.has_plain_surnames() and found.has_plain_surnames()
  require compare(asked, found).is_possible_match()

  claim any key: Text { asked.has_surname_key(key) and found.has_surname_key(key) }

  if asked.surnames.first_where(a => found.surnames.any(b => likeness(a, b) is not none))
      is some(a) {
    if found.surnames.first_where(b => likeness(a, b) is not none) is some(b) {
      prove asked.has_surname_key(a.spelling) and found.has_surname_key(b.spelling)
      prove every code in a.codes { asked.has_surname_key(code) }
      prove every code in b.codes { found.has_surname_key(code) }
    }
  }
}

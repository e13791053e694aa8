// A person's details, prepared for comparing, and the ways in which two names can be alike.
import ./records { Birth, Name, Person }
import ./sounds { Sounds }
import ./spelling
import ./towns { TownId, Towns }
import ./word_list { WordList }

// All that the operator supplies for comparing names.
pub data Lexicon { sounds: Sounds, towns: Towns }

pub table Kind   | label: Str {
  given_name     | "given name"
  surname        | "surname"
  former_surname | "former surname"
  place          | "place"
}

// One name of a person or a place. Only `written` is ever shown.
pub data Term { written: Name, spelling: Text, codes: Set<Text>, details: Details }

// A term's kind, with what only that kind is compared by.
pub type Details = given_name(Starts) | surname | former_surname | place(Location)

pub fn Term.kind(self) -> Kind {
  match @details {
    :given_name(_) => :given_name
    :surname => :surname
    :former_surname => :former_surname
    :place(_) => :place
  }
}

// What a given name could be short for, and what could be short for it.
pub data Starts {
  is_shortened: Bool,  // as a whole
  main_keys: WordList,
  shortened_keys: WordList,
  main_codes: WordList,
  shortened_codes: WordList,
}

pub data Location {
  towns: Set<TownId>,
  is_listed: Bool,  // The table has this place, so its towns aren't just guessed from its words.
}

pub spec fn Term.is_listed(self) -> Bool { @details is :place(location) and location.is_listed }

// `surnames` has the former ones too. A name with no letters, such as "?", is left out, so that it
// counts as missing and not as a conflict.
pub data Profile { surnames: List<Term>, given_names: List<Term>, places: List<Term>, born: Birth? }

pub fn Lexicon.profile(self, person: Person) -> Profile {
  // **Names.** A profile has each of the person's names that has a letter, as it was written, and
  // no others.
  claim has_just(result.surnames, [person.surname] + person.former_surnames)
  claim has_just(result.given_names, person.given_names)
  claim has_just(result.places, person.places)
  claim result.born == person.born

  // **Sounds.** Each surname and given name has all of its codes, and is in no town.
  claim every term in result.surnames { @has_all_codes(term) }
  claim every term in result.given_names { @has_all_codes(term) }
  claim result.has_plain_surnames()

  // **Initials.** Each given name has its shortened words, and each word that they might begin.
  claim every term in result.given_names { @has_all_words(term) }
  claim every term in result.given_names { @has_all_word_codes(term) }

  // **Searching.** A name's term doesn't depend on the rest of the person.
  claim identical(
    result.surnames,
    @terms(:surname, [person.surname]) + @terms(:former_surname, person.former_surnames),
  )
  claim identical(result.given_names, @terms(:given_name, person.given_names))
  claim identical(result.places, @terms(:place, person.places))

  Profile {
    surnames: @surnames(person),
    given_names: @terms(:given_name, person.given_names),
    places: @terms(:place, person.places),
    born: person.born,
  }
}

spec fn Lexicon.has_all_codes(self, term: Term) -> Bool {
  identical(term.codes, @sounds.codes_by_word(term.written)) and term.details is not :place(_)
}

spec fn Lexicon.has_all_words(self, term: Term) -> Bool {
  :given_name(starts) = term.details else return false
  (every word in spelling.shortened_keys(term.written) { starts.shortened_keys.words.has(word) })
    and every word in @sounds.main_keys(term.written) { starts.main_keys.words.has(word) }
}

spec fn Lexicon.has_all_word_codes(self, term: Term) -> Bool {
  :given_name(starts) = term.details else return false
  @sounds.has_shortened_codes(starts.shortened_codes.words, term.written)
    and @sounds.has_main_codes(starts.main_codes.words, term.written)
}

// Whether its surnames can only be alike by their letters or their codes.
pub spec fn Profile.has_plain_surnames(self) -> Bool {
  every term in @surnames { term.details is :surname | :former_surname }
}

pub spec fn Profile.has_surname_key(self, key: Text) -> Bool {
  any term in @surnames { term.spelling == key or term.codes.has(key) }
}

spec fn has_just(terms: [Term], names: [Name]) -> Bool {
  (every term in terms {
    names.has(term.written) and not spelling.key(term.written).is_empty()
  })
    and every name in names {
      spelling.key(name).is_empty() or any term in terms { term.written == name }
    }
}

// Each code takes memory, and time to compare. A name can have hundreds, if it's made to branch.
pub fn Profile.code_count(self) -> Int {
  // **Size.** Every name counts, of whatever kind.
  claim result == (@surnames + @given_names + @places).sum(term => term.codes.size)

  count_codes(@surnames) + count_codes(@given_names) + count_codes(@places)
}

fn count_codes(terms: [Term]) -> Int { terms.sum(term => term.codes.size) }

// Two profiles whose surnames are alike have one of these in common.
pub fn Profile.surname_keys(self) -> Set<Text> {
  claim every key: Text { result.has(key) == @has_surname_key(key) }

  var keys = Set<Text>()
  for term in @surnames {
    keys.add(term.spelling)
    keys.add_all(term.codes)
  }

  keys
}

// The same keys, without the work of profiling the person's other names.
pub fn Lexicon.surname_keys(self, person: Person) -> Set<Text> {
  claim every key: Text { result.has(key) == @profile(person).has_surname_key(key) }

  Profile { surnames: @surnames(person), given_names: [], places: [], born: none }.surname_keys()
}

fn Lexicon.surnames(self, person: Person) -> List<Term> {
  @terms(:surname, [person.surname]) + @terms(:former_surname, person.former_surnames)
}

pub fn Lexicon.terms(self, kind: Kind, names: [Name]) -> List<Term> {
  names.map(name => @term(kind, name)).filter(term => not term.spelling.is_empty())
}

pub fn Lexicon.term(self, kind: Kind, name: Name) -> Term {
  claim result.kind() == kind

  // **Places.** A town among its words doesn't make a place count as one that the table has.
  claim result.is_listed() == (kind is :place and not @towns.named(name).is_empty())

  key = spelling.key(name)
  (codes, details) = match kind {
    :given_name => (@sounds.codes_by_word(name), Details.given_name(@starts(name, key)))
    :surname => (@sounds.codes_by_word(name), Details.surname)
    :former_surname => (@sounds.codes_by_word(name), Details.former_surname)
    :place =>
      (@sounds.codes_and_letters(towns.without_region(name)), Details.place(@location(name)))
  }

  Term { written: name, spelling: key, codes, details }
}

fn Lexicon.starts(self, name: Name, key: Str) -> Starts {
  Starts {
    is_shortened: key.char_count() == 1 or ends_in_period(name),
    main_keys: WordList(@sounds.main_keys(name)),
    shortened_keys: WordList(spelling.shortened_keys(name)),
    main_codes: WordList(@sounds.main_codes(name)),
    shortened_codes: WordList(@sounds.shortened_codes(name)),
  }
}

fn Lexicon.location(self, place: Name) -> Location {
  listed = @towns.named(place)
  if listed.is_empty() {
    return Location { towns: @towns.among_words(place), is_listed: false }
  }

  Location { towns: listed, is_listed: true }
}

// Other marks may follow it, as in "[Ch.]".
fn ends_in_period(name: Str) -> Bool {
  name.cut_last('.').1 is some(rest) and spelling.key(rest).is_empty()
}

// The closest comes first.
pub table Likeness | phrase: Str {
  same_letters     | "has the same letters as"
  same_town        | "can be the same town as"
  sounds_alike     | "sounds like"
  same_start       | "begins the same way as"
  same_word_start  | "has a word that begins the same way as one in"
  same_first_sound | "has a word that begins with the same sound as one in"
}

pub fn likeness(a: Term, b: Term) -> Likeness? {
  // **Places.** A town that's found among a place's words never takes an agreement away.
  claim if a.codes.has_any(b.codes) and not (a.is_listed() and b.is_listed()) { result is not none }

  if a.spelling == b.spelling { return :same_letters }
  if a.details is :place(here) and b.details is :place(there) {
    if here.towns.has_any(there.towns) { return :same_town }

    // The table knows these as different towns, however alike they sound.
    if here.is_listed and there.is_listed { return none }
  }

  if a.codes.has_any(b.codes) { return :sounds_alike }
  if a.details is :given_name(x) and b.details is :given_name(y) {
    if x.is_shortened and b.spelling.starts_with(a.spelling) { return :same_start }
    if y.is_shortened and a.spelling.starts_with(b.spelling) { return :same_start }
    if begins_a_word(x, y) or begins_a_word(y, x) { return :same_word_start }
    if begins_a_sound(x, y) or begins_a_sound(y, x) { return :same_first_sound }
  }

  none
}

fn begins_a_word(short: Starts, long: Starts) -> Bool {
  short.shortened_keys.begins_any(long.main_keys)
}

fn begins_a_sound(short: Starts, long: Starts) -> Bool {
  short.shortened_codes.begins_any(long.main_codes)
}

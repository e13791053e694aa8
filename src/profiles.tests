import ./samples

fn check_likenesses(kind: Kind, cases: [(Name, Name, Likeness?)]) {
  lexicon = samples.lexicon()
  for (a, b, expected) in cases {
    expect likeness(lexicon.term(kind, a), lexicon.term(kind, b)) == expected
    expect likeness(lexicon.term(kind, b), lexicon.term(kind, a)) == expected
  }
}

test "places are compared by the table first, and then by sound" {
  check_likenesses(:place, [
    ("Łódź", "LODZ", :same_letters),
    ("Lwów", "Lemberg", :same_town),
    ("Lwów, Poland", "Львов", :same_town),
    ("Lemberg", "Lembergh", :sounds_alike),
    ("Zabludow (Poland)", "Zabludove", :sounds_alike),
    ("Lwów, Poland", "Kraków, Poland", none),
    ("Nowy Sącz", "Nowy Targ", none),
    ("Tarnów", "Turnov", none),
    ("Lwow Poland", "Lwów", :same_town),
    ("Ghetto Litzmannstadt", "Łódź", :same_town),
    ("Poland, Lwów", "Poland, Kraków", :sounds_alike),
  ])
}

test "a name that two towns share agrees with both, and doesn't join them" {
  check_likenesses(:place, [
    ("Brześć", "Brisk", :same_town),
    ("Brześć", "Brisk Kuyavsk", :same_town),
    ("Brisk", "Brisk Kuyavsk", none),
    ("Frankfurt (Oder)", "Frankfurt (Main)", none),
  ])
}

test "only a given name can be shortened" {
  check_likenesses(:given_name, [
    ("M", "Mojżesz", :same_start),
    ("Ch.", "Chaim", :same_start),
    ("Ch. ", "Chaim", :same_start),
    ("[Ch.]", "Chaim", :same_start),
    ("Ch.", "Lejb", none),
    ("Mo", "Mojżesz", none),
    ("Ch. S.", "Chaja Sura", :same_word_start),
    ("Chaja M.", "Rywka M.", :same_word_start),
    ("Ben. Lejb", "Benjamin", :same_word_start),
    ("ΚΩΣ. Μ.", "Κωστής", :same_word_start),
    ("Mo Le.", "Mojżesz", none),
    ("B.", "ben Abram", :same_start),
    ("B.", "Mosze ben Abram", none),
    ("М.", "Maria", :same_first_sound),
    ("Sz.", "Schmuel", :same_first_sound),
    ("Й.", "Yosef", :same_first_sound),
    ("Č.", "Karl", none),
    ("Ь.", "Chaja", none),
  ])
  check_likenesses(:place, [("N. Targ", "Nowy Sącz", none)])
  check_likenesses(:surname, [
    ("M.", "Moskowicz", none),
    ("M. Blum", "Moskowicz", none),
    ("Sz.", "Schwarz", none),
    ("Wien", "Vienna", :sounds_alike),
    ("Lemberg", "Lwów", none),
  ])
}

// README.md warns of these false leads.
test "a transcriber's word counts as a surname" {
  check_likenesses(:surname, [
    ("Katz [sic]", "Szwarc [sic]", :sounds_alike),
    ("Katz z domu Adler", "Szwarc z domu Blum", :sounds_alike),
  ])
}

test "a word is recognized without its accents, even one that has a sound rule of its own" {
  check_likenesses(:surname, [("geb. Kořínek", "Korinek", :sounds_alike)])
  check_likenesses(:given_name, [("Bedřich Josef", "Bedrich", :sounds_alike)])
  check_likenesses(:place, [("Přerov, Moravia", "Prerov", :sounds_alike)])
}

test "a name with no letters is left out of a profile" {
  person = Person { given_names: ["?"], surname: "—", former_surnames: [" Blüm"], places: ["..."] }
  profile = samples.lexicon().profile(person)
  expect profile.surnames.map(term => term.written) == [" Blüm"]
  expect profile.given_names.is_empty() and profile.places.is_empty()
}

type Picks = List<u8> where 2 <= it.size <= 5

// Its letters include each accent that has a rule. No particle ends in "k".
fn word_from(picks: [u8]) -> Text {
  letters = "aąbcčćeęhklnrřsšśtţțzаеёийї".char_list()
  picks.map(pick => "{letters[Int(pick) % letters.size]}").join("") + "k"
}

test "names that agree still do when one has another word, or a place has its region" (
  picks: Picks,
  other: Picks,
) {
  lexicon = samples.lexicon()
  (word, extra) = (word_from(picks), word_from(other))
  bare = spelling.key(word)
  for (a, b) in [(word, bare), (bare, word)] {
    for (kind, longer) in [
      (Kind.surname, "{a}-{extra}"),
      (Kind.given_name, "{extra} {a}"),
      (Kind.place, "{a}, {extra}"),
    ] {
      expect likeness(lexicon.term(kind, longer), lexicon.term(kind, b)) is not none
    }
  }
}

table Mark | written: Str {
  space    | " "
  tab      | "\t"
  no_break | "\u{a0}"
  opening  | "["
  closing  | "]"
  query    | "?"
  quote    | "\""
  dash     | "-"
}

type Marks = List<Mark> where it.size <= 3

test "spaces and marks around a name make no difference to how it's compared" (
  before: Marks,
  after: Marks,
) {
  lexicon = samples.lexicon()
  for name in ["Ch.", "M", "Mo", "Chaja Sura", "van Dam", "Ščerba", "Lwów, Poland"] {
    marked =
      before.map(mark => mark.written).join("") + name + after.map(mark => mark.written).join("")
    for kind in Kind.all {
      expect Term { ..lexicon.term(kind, marked), written: name } == lexicon.term(kind, name)
    }
  }
}

// These are a straight, a curly and a modifier apostrophe, a soft hyphen, and an accent that has no
// combined form.
test "an apostrophe or a silent mark anywhere in a name makes no difference to how it's compared" {
  lexicon = samples.lexicon()
  mark = each("'", "’", "\u{2bc}", "\u{ad}", "\u{359}")
  for name in ["Ben Yaakov", "Ch. S.", "Lwów, Poland"] {
    for at in 0..=name.char_count() {
      var chars = name.char_list().map(char => "{char}")
      chars.insert(at, mark)
      for kind in Kind.all {
        expect Term { ..lexicon.term(kind, chars.join("")), written: name }
          == lexicon.term(kind, name)
      }
    }
  }
}

// ## Shortened words

// Some of these begin others, by letter or by sound, and some are inside others or at their end.
// The codes were worked out by hand, and "Ь" is silent.
table Part | written: Str | bare: Str  | codes: Str   | is_particle: Bool {
  a        | "A"          | "a"        | "0"          | false
  abram    | "ABRAM"      | "abram"    | "0796"       | false
  b        | "b"          | "b"        | "7"          | false
  be       | "Б"          | "б"        | "7"          | false
  ben      | "ben"        | "ben"      | "76"         | true
  benjamin | "Benjamin"   | "benjamin" | "7666 76466" | false
  ch       | "Ch"         | "ch"       | "4 5"        | false
  cha      | "Č"          | "c"        | "4"          | false
  chaja    | "Chaja"      | "chaja"    | "41 51"      | false
  h        | "H"          | "h"        | "5"          | false
  khaya    | "Хая"        | "хая"      | "5 51"       | false
  l        | "Ł"          | "l"        | "8"          | false
  laja     | "Łaja"       | "laja"     | "81"         | false
  lejb     | "Lejb"       | "lejb"     | "87"         | false
  m        | "М"          | "м"        | "6"          | false
  n        | "N"          | "n"        | "6"          | false
  nee      | "née"        | "nee"      | "6"          | true
  ram      | "Ram"        | "ram"      | "96"         | false
  short_i  | "Й"          | "и"        | "1"          | false
  soft     | "Ь"          | "ь"        | ""           | false
  sz       | "Sz"         | "sz"       | "4"          | false
  yosef    | "Yosef"      | "yosef"    | "147"        | false
}

// What follows a word.
table Gap   | written: Str | has_period: Bool {
  space     | " "          | false
  dash      | "-"          | false
  comma     | ", "         | false
  period    | "."          | true
  spaced    | " . "        | true
  bracketed | "].["        | true
}

type Parts = List<(Part, Gap)> where 1 <= it.size <= 3

fn name_from(parts: Parts) -> Name {
  parts.map(((part, gap)) => part.written + gap.written).join("")
}

// Whether a shortened word of `short` begins a word of `long` that isn't a particle.
fn model_begins_a_word(short: Parts, long: Parts) -> Bool {
  short.any(((part, gap)) => {
    (part.bare.char_count() == 1 or gap.has_period)
      and long.any(((other, _)) => not other.is_particle and other.bare.starts_with(part.bare))
  })
}

// The same, by any of the two words' codes.
fn model_begins_a_sound(short: Parts, long: Parts) -> Bool {
  starts = short.filter(((part, gap)) => part.bare.char_count() == 1 or gap.has_period)
  words = long.filter(((part, _)) => not part.is_particle)
  starts.any(((part, _)) => part.codes.words().any(start => {
    words.any(((other, _)) => other.codes.words().any(code => code.starts_with(start)))
  }))
}

// Whether the whole of `short` is shortened, and begins the whole of `long`.
fn model_begins_the_name(short: Parts, long: Parts) -> Bool {
  start = short.map(((part, _)) => part.bare).join("")
  (start.char_count() == 1 or short[short.size - 1].1.has_period)
    and long.map(((part, _)) => part.bare).join("").starts_with(start)
}

test "given names that don't sound alike agree just if a shortened name or word is a start" (
  a: Parts,
  b: Parts,
) {
  lexicon = samples.lexicon()
  (x, y) = (lexicon.term(:given_name, name_from(a)), lexicon.term(:given_name, name_from(b)))
  expected: Likeness? = if x.spelling == y.spelling {
    :same_letters
  } else if x.codes.has_any(y.codes) {
    :sounds_alike
  } else if model_begins_the_name(a, b) or model_begins_the_name(b, a) {
    :same_start
  } else if model_begins_a_word(a, b) or model_begins_a_word(b, a) {
    :same_word_start
  } else if model_begins_a_sound(a, b) or model_begins_a_sound(b, a) {
    :same_first_sound
  } else {
    none
  }

  expect likeness(x, y) == expected
}

// ## Places

// With the shipped table's towns for each word. Tarnów sounds like Turnov, and Lemburg like
// Lemberg.
table Spot | written: Str | towns: Str {
  lwow     | "Lwów"       | "lviv"
  lemberg  | "LEMBERG"    | "lviv"
  lemburg  | "Lemburg"    | ""
  lvov     | "Львов"      | "lviv"
  brest    | "Brest"      | "brest"
  brzesc   | "Brzesc"     | "brest kujawski"
  kujawski | "Kujawski"   | ""
  tarnow   | "Tarnów"     | "tarnow"
  turnov   | "Turnov"     | "turnov"
  poland   | "Poland"     | ""
}

table Break   | written: Str | begins_region: Bool {
  space       | " "          | false
  dash        | "-"          | false
  bracket     | " ["         | false
  comma       | ", "         | true
  slash       | "/"          | true
  parenthesis | " ("         | true
}

type Spots = List<(Spot, Break)> where 1 <= it.size <= 3

fn place_from(spots: Spots) -> Name {
  spots.map(((spot, gap)) => spot.written + gap.written).join("")
}

fn model_whole_name(spots: [(Spot, Break)]) -> Set<Text> {
  match spots {
    [(only, _)] => Set.of(only.towns.words().map(town => Text(town)))
    [(:brzesc, _), (:kujawski, _)] => Set.of([Text("kujawski")])
    else => Set()
  }
}

// The towns that have this name, with its region or else without.
fn model_listed(spots: Spots) -> Set<Text> {
  whole = model_whole_name(spots)
  region = spots.find_where(((_, gap)) => gap.begins_region) else return whole
  if whole.is_empty() { model_whole_name(spots[..region + 1]) } else { whole }
}

fn model_towns(spots: Spots) -> Set<Text> {
  var towns = model_listed(spots)
  if towns.is_empty() {
    for spot in spots { towns.add_all(model_whole_name([spot])) }
  }

  towns
}

test "a place can be any town among its words, which never stops it from sounding alike" (
  a: Spots,
  b: Spots,
) {
  lexicon = samples.lexicon()
  (x, y) = (lexicon.term(:place, place_from(a)), lexicon.term(:place, place_from(b)))
  is_unlisted = model_listed(a).is_empty() or model_listed(b).is_empty()
  expected: Likeness? = if x.spelling == y.spelling {
    :same_letters
  } else if model_towns(a).has_any(model_towns(b)) {
    :same_town
  } else if is_unlisted and x.codes.has_any(y.codes) {
    :sounds_alike
  } else {
    none
  }

  expect likeness(x, y) == expected
}

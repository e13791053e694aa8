// Sound-alike rules in the style of Daitch and Mokotoff's. They turn a word into codes, and two
// words sound alike if they share one. A rule may give several sounds for the same letters, as "ch"
// has in Chaim and in Charles, and then the word has a code for each branch.
import json { Json }
import ./alphabet { Alphabet }
import ./spelling

// The rules as the operator supplies them.
pub data RuleFile is Json {
  code_length: CodeLength,
  vowels: Text,
  particles: List<Letters> = [],
  rules: List<Rule>,
}

type CodeLength = Int where 1 <= it <= 8
type Letters = Text where spelling.words(it) == [it], "must be lower-case letters"

// Each branch is the digits of one sound, or "" if the letters may be silent.
type Branches = List<Digits> where not it.is_empty(), "needs at least one branch"
type Digits = Text where it.bytes.all(byte => byte.is_digit()), "must be digits"

data Rule {
  letters: List<Letters>,
  at_start: Branches,
  before_vowel: Branches,
  elsewhere: Branches,
}

pub data RepeatedRule { letters: Text }

pub type Sounds {
  code_length: CodeLength,
  vowels: Set<Char>,
  particles: Set<Text>,
  rules: Map<List<Char>, Rule>,
  longest_rule: Size,
  alphabet: Alphabet,
}
  claim every letters, _ in @rules { letters.size <= @longest_rule }

pub fn Sounds.new(file: RuleFile) -> Sounds fails RepeatedRule {
  // **Sounds.** No rule in the file is left out, and a name that has just its letters finds it.
  claim if succeeds {
    every rule in file.rules {
      every letters in rule.letters {
        result.rules.get(result.alphabet.letters_of(letters)) == rule
      }
    }
  }

  vowels = spelling.words(file.vowels).join("")
  known = Alphabet(file.rules.flat_map(rule => rule.letters), vowels)
  var rules = Map<List<Char>, Rule>(), longest_rule: Size = 0
  for rule in file.rules {
    for letters in rule.letters {
      chars = known.letters_of(letters)
      if rules.has(chars) { fail RepeatedRule { letters } }
      rules[chars] = rule
      longest_rule = max(longest_rule, chars.size)
    }
  }

  Sounds {
    code_length: file.code_length,
    vowels: Set.of(vowels.char_list()),
    particles: Set.of(file.particles.map(particle => spelling.key(particle))),
    rules,
    longest_rule,
    alphabet: known,
  }
}

// One word of a name. Its `letters` have their accents, and its `key` doesn't.
data MainWord { letters: Text, key: Text }

// A name's words, apart from particles such as "ben".
fn Sounds.main_words(self, name: Str) -> List<MainWord> {
  claim every word in spelling.words(name) {
    @is_particle(word)
      or any kept in result { kept.letters == word and kept.key == spelling.key(word) }
  }

  var words = List<MainWord>()
  for letters in take spelling.words(name) {
    key = spelling.key(letters)
    if not @particles.has(key) { words.push(MainWord { letters, key }) }
  }

  words
}

// The codes of a person's name, both as one word and word by word, so that Rosen-Blum is found by
// Rosenblum and by Blum. A particle such as "van" or an initial says too little to count by itself.
pub fn Sounds.codes_by_word(self, name: Str) -> Set<Text> {
  // **Sounds.** It has the codes of the whole name, and of each word that counts.
  claim every code in @codes_and_letters(name) { result.has(code) }
  claim every word in spelling.words(name) {
    if spelling.key(word).char_count() > 1 and not @is_particle(word) {
      every code in @codes_and_letters(word) { result.has(code) }
    }
  }

  var codes = @codes_and_letters(name)
  words = @main_words(name)
  for at, word in words {
    invariant every done in words[..at] {
      if done.key.char_count() > 1 {
        every code in @codes_and_letters(done.letters) { codes.has(code) }
      }
    }

    if word.key.char_count() > 1 { codes.add_all(@codes_and_letters(word.letters)) }
  }

  codes
}

pub fn Sounds.main_keys(self, name: Str) -> List<Text> {
  // **Initials.** Only a particle's is left out.
  claim every word in spelling.words(name) { @is_particle(word) or result.has(spelling.key(word)) }

  @main_words(name).map(word => word.key)
}

pub fn Sounds.main_codes(self, name: Str) -> List<Text> {
  // **Initials.** Only a particle's are left out.
  claim @has_main_codes(result, name)

  @audible_codes(@main_words(name).map(word => word.letters))
}

// The codes of a name's shortened words. An accent can change a sound, so they keep theirs.
pub fn Sounds.shortened_codes(self, name: Str) -> List<Text> {
  claim @has_shortened_codes(result, name)

  @audible_codes(spelling.shortened_words(name))
}

// An empty code is left out, since it would begin every other.
fn Sounds.audible_codes(self, words: [Text]) -> List<Text> {
  claim every word in words { @has_codes_of(result, word) }
  claim every code in result { not code.is_empty() }

  var audible = List<Text>()
  for word in words {
    audible.append(@codes(word).keys().filter(code => not code.is_empty()))
  }

  audible
}

// A name's letters count as one more code, since an accent can change all the others, and Kořínek
// still has to be found by Korinek.
pub fn Sounds.codes_and_letters(self, name: Str) -> Set<Text> {
  // **Sounds.** It has every code of the name, and its letters if it has any.
  claim every code in @codes(name) { result.has(code) }
  claim spelling.key(name).is_empty() or result.has(spelling.key(name))

  var codes = @codes(name)
  key = spelling.key(name)
  if not key.is_empty() { codes.add(key) }
  codes
}

// One way to read the letters so far: its code, and the sound of the last of them.
data Reading { code: Text, last_sound: Text }

// The codes of a name that's read as one word. Readings that agree are merged as they arise, and
// one ends when its code is full, so a long name doesn't take exponential time.
fn Sounds.codes(self, name: Str) -> Set<Text> {
  // **Sounds.** Whichever branch is taken at each rule, the code that it leads to is here.
  claim every heard: Text {
    if not @alphabet.letters_of(name).is_empty()
        and @can_hear(@alphabet.letters_of(name), 0, "", "", heard) {
      @has_code_for(result, heard)
    }
  }

  letters = @alphabet.letters_of(name)
  var codes = Set<Text>()
  if letters.is_empty() { return codes }

  var readings = Set.of([Reading { code: "", last_sound: "" }]), at: Size = 0
  while at < letters.size and not readings.is_empty() {
    invariant every reading in readings { not @is_full(reading.code) }
    invariant every heard: Text {
      if @can_hear(letters, 0, "", "", heard) {
        (@is_full(heard) and @has_code_for(codes, heard)) or any reading in readings {
          @can_hear(letters, at, reading.code, reading.last_sound, heard)
        }
      }
    }

    (size, branches) = @sounds_at(letters, at)
    readings = @read_on(readings, branches, edit codes)
    at += size
  }

  spec full_codes = codes
  for reading in readings { codes.add(reading.code) }
  prove every code in full_codes { codes.has(code) }
  prove every reading in readings { codes.has(reading.code) }
  codes
}

// Takes each reading down each branch. Returns those that go on, and adds the full ones to `codes`.
fn Sounds.read_on(
  self,
  readings: Set<Reading>,
  branches: [Text],
  edit codes: Set<Text>,
) -> Set<Reading> {
  claim every code in old codes { codes.has(code) }
  claim every reading in result { not @is_full(reading.code) }
  claim every reading in readings {
    every sound in branches {
      if not @is_full(with_sound(reading.code, reading.last_sound, sound)) {
        any kept in result {
          kept.code == with_sound(reading.code, reading.last_sound, sound)
            and kept.last_sound == sound
        }
      }
    }
  }

  claim every reading in readings {
    every sound in branches {
      if @is_full(with_sound(reading.code, reading.last_sound, sound)) {
        @has_code_for(codes, with_sound(reading.code, reading.last_sound, sound))
      }
    }
  }

  var next = Set<Reading>()
  for reading in readings {
    for sound in branches {
      // A sound that's written twice in a row is heard once.
      code = if reading.last_sound.ends_with(sound) { reading.code } else { reading.code + sound }
      if code.char_count() >= @code_length {
        codes.add(first_chars(code, @code_length))
      } else {
        next.add(Reading { code, last_sound: sound })
      }
    }
  }

  next
}

// Finds the longest rule that applies here, and returns how many letters it covers and their
// sounds. A letter with no rule stands for itself, or all names in its script would sound alike.
fn Sounds.sounds_at(self, letters: [Char], at: Size) -> (Size, List<Text>) {
  require at < letters.size
  claim 1 <= result.0 <= letters.size - at

  // No longer rule applies, and a rule gives all of its branches for this position.
  claim every size in result.0 + 1..=letters.size - at { @rule_for(letters[at..at + size]) is none }
  claim if @rule_for(letters[at..at + result.0]) is some(rule) {
    result.1
      == if at == 0 {
        rule.at_start
      } else if letters.get(at + result.0) is some(next) and @is_vowel(next) {
        rule.before_vowel
      } else {
        rule.elsewhere
      }
  }

  // With no rule, one letter stands for itself.
  claim if @rule_for(letters[at..at + result.0]) is none {
    result.0 == 1 and result.1 == ["{@alphabet.plain(letters[at])}"]
  }

  for size in reverse 1..=min(@longest_rule, letters.size - at) {
    rule = @rule_for(letters[at..at + size]) else continue
    is_before_vowel = letters.get(at + size) is some(next) and @is_vowel(next)
    if at == 0 { return (size, rule.at_start) }
    return (size, if is_before_vowel { rule.before_vowel } else { rule.elsewhere })
  }

  (1, ["{@alphabet.plain(letters[at])}"])
}

// The rule for these letters as they're written, or else for their plain forms.
fn Sounds.rule_for(self, letters: [Char]) -> read Rule? {
  // The claims of `sounds_at` use this too, so they wouldn't notice if it passed over a rule.
  claim if @rules.has(letters) { result == @rules.get(letters) }

  @rules.get(letters) else @rules.get(letters.map(letter => @alphabet.plain(letter)))
}

fn Sounds.is_vowel(self, letter: Char) -> Bool {
  @vowels.has(letter) or @vowels.has(@alphabet.plain(letter))
}

fn first_chars(text: Str, count: Size) -> Text {
  claim if text.char_count() >= count { is_start(result, text, count) }

  var start = ""
  for at, char in text.char_list().first_items(count) {
    invariant utf8_chars(start) == utf8_chars(text)[..at]

    start.push_char(char)
  }

  start
}

// ## Terms for the claims

spec fn Sounds.is_particle(self, word: Str) -> Bool { @particles.has(spelling.key(word)) }

spec fn Sounds.has_codes_of(self, codes: [Text], word: Str) -> Bool {
  every code in @codes(word) { code.is_empty() or codes.has(code) }
}

pub spec fn Sounds.has_main_codes(self, codes: [Text], name: Str) -> Bool {
  every word in spelling.words(name) { @is_particle(word) or @has_codes_of(codes, word) }
}

pub spec fn Sounds.has_shortened_codes(self, codes: [Text], name: Str) -> Bool {
  every word in spelling.shortened_words(name) { @has_codes_of(codes, word) }
}

// Whether a code of a shortened word of `short` begins a code of a word of `long`, particles aside.
pub spec fn Sounds.shortens_a_sound(self, short: Str, long: Str) -> Bool {
  any start in spelling.shortened_words(short) {
    any word in spelling.words(long) {
      not @is_particle(word) and any first in @codes(start) {
        any code in @codes(word) { not first.is_empty() and code.starts_with(first) }
      }
    }
  }
}

// Whether some choice of branches for the letters from `at` on takes `so_far` to `heard`. This
// follows each branch by itself, and merges none.
spec fn Sounds.can_hear(
  self,
  letters: [Char],
  at: Size,
  so_far: [u8],
  last_sound: [u8],
  heard: [u8],
) -> Bool {
  decreases letters.size - at

  if @is_full(so_far) or at >= letters.size { return heard == so_far }
  (size, branches) = @sounds_at(letters, at)
  any sound in branches {
    @can_hear(letters, at + size, with_sound(so_far, last_sound, sound), sound, heard)
  }
}

spec fn with_sound(so_far: [u8], last_sound: [u8], sound: [u8]) -> [u8] {
  if last_sound.ends_with(sound) { so_far } else { so_far + sound }
}

spec fn Sounds.is_full(self, heard: [u8]) -> Bool { heard.char_count() >= @code_length }

// Whether one of the codes is what was heard, cut to a code's length.
spec fn Sounds.has_code_for(self, codes: Set<Text>, heard: [u8]) -> Bool {
  any code in codes {
    if @is_full(heard) { is_start(code, heard, @code_length) } else { code == heard }
  }
}

spec fn is_start(start: [u8], text: [u8], count: Int) -> Bool {
  utf8_chars(start).is_prefix_of(utf8_chars(text)) and utf8_chars(start).size == count
}

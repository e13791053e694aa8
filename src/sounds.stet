// Sound-alike rules in the style of Daitch and Mokotoff's. They turn a word into codes, and two
// words sound alike if they share one. A rule may give several sounds for the same letters, as "ch"
// has in Chaim and in Charles, and then the word has a code for each branch.
import json { Json }
import text_search
import ./spelling

// The rules as the operator supplies them.
pub data RuleFile is Json {
  code_length: CodeLength,
  vowels: Text,
  particles: List<Letters> = [],
  rules: List<Rule>,
}

type CodeLength = Int where 1 <= it <= 8
type Letters = Text where spelling.words(it) == [it], "must be lower-case letters"

// Each branch is the digits of one sound, or "" if the letters may be silent.
type Branches = List<Digits> where not it.is_empty(), "needs at least one branch"
type Digits = Text where it.bytes.all(byte => byte.is_digit()), "must be digits"

data Rule {
  letters: List<Letters>,
  at_start: Branches,
  before_vowel: Branches,
  elsewhere: Branches,
}

pub data RepeatedRule { letters: Text }

pub type Sounds {
  code_length: CodeLength,
  vowels: Set<Char>,
  particles: Set<Text>,
  rules: Map<List<Char>, Rule>,
  longest_rule: Size,
  letters_with_rules: Set<Char>,
}

pub fn Sounds.new(file: RuleFile) -> Sounds fails RepeatedRule {
  var rules = Map<List<Char>, Rule>(), longest_rule: Size = 0, letters_with_rules = Set<Char>()
  for rule in file.rules {
    for letters in rule.letters {
      chars = letters.char_list()
      if rules.has(chars) { fail RepeatedRule { letters } }
      rules[chars] = rule
      longest_rule = max(longest_rule, chars.size)
      if chars is [letter] { letters_with_rules.add(letter) }
    }
  }

  Sounds {
    code_length: file.code_length,
    vowels: Set.of(file.vowels.char_list()),
    particles: Set.of(file.particles.map(particle => spelling.key(particle))),
    rules,
    longest_rule,
    letters_with_rules,
  }
}

// The codes of a person's name, both as one word and word by word, so that Rosen-Blum is found by
// Rosenblum and by Blum. A particle such as "van" or an initial says too little to count by itself.
pub fn Sounds.codes_by_word(self, name: Str) -> Set<Text> {
  var codes = @codes(name)
  for word in spelling.words(name) {
    key = spelling.key(word)
    if key.char_count() > 1 and not @particles.has(key) { codes.add_all(@codes(word)) }
  }

  codes
}

// One way to read the letters so far: its code, and the sound of the last of them.
data Reading { code: Text, last_sound: Text }

// The codes of a name that's read as one word. Readings that agree are merged as they arise, and
// one ends when its code is full, so a long name doesn't take exponential time.
pub fn Sounds.codes(self, name: Str) -> Set<Text> {
  letters = @letters_of(name)
  var codes = Set<Text>()
  if letters.is_empty() { return codes }

  var readings = Set.of([Reading { code: "", last_sound: "" }]), at: Size = 0
  while at < letters.size and not readings.is_empty() {
    (size, branches) = @sounds_at(letters, at)
    var next = Set<Reading>()
    for reading in readings {
      for sound in branches {
        // A sound that's written twice in a row is heard once.
        code = if reading.last_sound.ends_with(sound) { reading.code } else { reading.code + sound }
        if code.char_count() >= @code_length {
          codes.add(first_chars(code, @code_length))
        } else {
          next.add(Reading { code, last_sound: sound })
        }
      }
    }

    readings = next
    at += size
  }

  for reading in readings { codes.add(reading.code) }
  codes
}

// An accented letter loses its accent, unless it has a rule of its own.
fn Sounds.letters_of(self, name: Str) -> List<Char> {
  var letters = List<Char>()
  for letter in spelling.words(name).join("").chars {
    if @letters_with_rules.has(letter) {
      letters.push(letter)
    } else {
      letters.extend(text_search.fold("{letter}").char_list())
    }
  }

  letters
}

// Finds the longest rule that applies here, and returns how many letters it covers and their
// sounds. A letter with no rule stands for itself, or all names in its script would sound alike.
fn Sounds.sounds_at(self, letters: [Char], at: Size) -> (Size, List<Text>) {
  for size in reverse 1..=min(@longest_rule, letters.size - at) {
    rule = @rules.get(letters[at..at + size]) else continue
    is_before_vowel = letters.get(at + size) is some(next) and @vowels.has(next)
    if at == 0 { return (size, rule.at_start) }
    return (size, if is_before_vowel { rule.before_vowel } else { rule.elsewhere })
  }

  (1, ["{letters[at]}"])
}

fn first_chars(text: Str, count: Size) -> Text {
  var start = ""
  for char in text.char_list().first_items(count) { start.push_char(char) }
  start
}

// Which accents matter to the sound-alike rules. A letter such as "ř" has a rule of its own. One
// such as "š" is only part of a rule, for "šč", and is read as "s" anywhere else.
import text_search
import ./spelling

pub type Alphabet { with_own_rule: Set<Char>, plain_forms: Map<Char, Char> }

// `spellings` has the letters of each rule.
pub fn Alphabet.new(spellings: [Text], vowels: Str) -> Alphabet {
  var with_own_rule = Set<Char>(), plain_forms = Map<Char, Char>()
  for letters in spellings {
    if letters.char_list() is [letter] { with_own_rule.add(letter) }
  }

  for letter in (spellings.join("") + vowels).chars {
    if not with_own_rule.has(letter) and folded(letter) is [plain] { plain_forms[letter] = plain }
  }

  Alphabet { with_own_rule, plain_forms }
}

// A letter keeps its accent only if the rules mention it. "ß" is "ss", unless it has its own rule.
pub fn Alphabet.letters_of(self, name: Str) -> List<Char> {
  var letters = List<Char>()
  for letter in spelling.words(name).join("").chars {
    if @with_own_rule.has(letter) or @plain_forms.has(letter) {
      letters.push(letter)
    } else {
      letters.extend(folded(letter))
    }
  }

  letters
}

// What one of those letters is read as where no rule fits it as it's written.
pub fn Alphabet.plain(self, letter: Char) -> Char { @plain_forms.get(letter) else letter }

fn folded(letter: Char) -> List<Char> { text_search.fold("{letter}").char_list() }

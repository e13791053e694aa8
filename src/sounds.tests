import ./samples

fn sorted_codes(sounds: Sounds, name: Str) -> Text { sounds.codes(name).keys().sorted().join(" ") }

fn sound_alike(sounds: Sounds, a: Str, b: Str) -> Bool {
  sounds.codes_by_word(a).has_any(sounds.codes_by_word(b))
}

// These are the well-known Daitch-Mokotoff codes, without the zeros that pad them.
test "names get a code for each branch" {
  sounds = samples.sounds()
  for (name, codes) in [
    ("Moskowitz", "64574"),
    ("Lipshitz", "8744"),
    ("Kleinman", "58666"),
    ("Auerbach", "0974 0975"),
    ("Peters", "734 7394"),
    ("Jackson", "14546 1546 44546 4546"),
    ("Schwarzenegger", "474659 479465"),
    ("?", ""),
  ] {
    expect sorted_codes(sounds, name) == codes
  }
}

test "a name is recognized across languages, scripts and ways of dividing it" {
  sounds = samples.sounds()
  for (a, b) in [
    ("Szwarc", "Schwartz"),
    ("Шварц", "Schwarz"),
    ("Chaja", "Haya"),
    ("Dąbrowski", "Dombrovsky"),
    ("Dąbrowski", "Dabrowski"),
    ("Ščerba", "Szczerba"),
    ("Ščerba", "Щерба"),
    ("Weiß", "VAJS"),
    ("Rosen-Blum", "Rozenblum"),
    ("Rosen-Blum", "Bloom"),
    ("van Dam", "Vandamm"),
    ("כהן", "כֹּהֵן"),
  ] {
    expect sound_alike(sounds, a, b)
  }

  for (a, b) in [
    ("Szwarc", "Blum"),
    ("van Dam", "van Gelder"),
    ("Chaja M.", "Rywka M."),
    ("כהן", "לוי"),
    ("?", "?"),
  ] {
    expect not sound_alike(sounds, a, b)
  }
}

test "everyday spellings of a name sound alike" {
  (a, b) = each(
    ("Chaja", "Хая"),
    ("Haya", "Хая"),
    ("Majer", "Маер"),
    ("Bojarski", "Боярский"),
    ("Josef", "Иосиф"),
    ("Jofe", "Иоффе"),
    ("Goldstein", "Гольдштейн"),
    ("Rotsztajn", "Ротштейн"),
    ("Kohn", "Cohen"),
    ("Ester", "Esther"),
    ("Itzhak", "Yitzhak"),
  )
  sounds = samples.sounds()
  expect sound_alike(sounds, a, b) and sound_alike(sounds, b, a)
}

// Each list has ways to write the same sounds. The rules don't mind if a name mixes scripts.
const name_starts: List<List<Text>> = [
  ["I", "Yi", "И"],
  ["Je", "Ye", "Ie", "Е", "Ие"],
  ["Jo", "Yo", "Io", "Ио", "Іо"],
  ["Ju", "Yu", "Iu", "Ю", "Иу"],
  ["Cha", "Ha", "Ха"],
]

const name_middles: List<List<Text>> = [
  ["aja", "aya", "ая"],
  ["aje", "aye", "ае", "ає", "айе"],
  ["aju", "ayu", "аю"],
  ["eja", "eya", "ея"],
  ["eje", "eye", "ее", "ейе", "эйе"],
  ["oja", "oya", "оя"],
  ["ojo", "oyo", "оё"],
  ["uje", "uye", "уе"],
  ["ahe", "ah", "аэ"],
  ["ohe", "oh", "оэ"],
  ["este", "esthe", "есте"],
  ["odste", "odszte", "odshte", "odschte", "одште"],
  ["otste", "otszte", "otshte", "otschte", "othste", "отште"],
  ["odsche", "odsze", "odshe", "одше"],
  ["otschi", "otszi", "otshi", "отши"],
]

test "made-up names sound alike, however each of their parts is spelled" {
  sounds = samples.sounds()
  for starts in name_starts {
    for middles in name_middles {
      names = starts.flat_map(start => middles.map(middle => "{start}l{middle}n"))
      for a in names {
        expect (a, names.filter(b => not sound_alike(sounds, a, b))) == (a, [])
      }
    }
  }
}

// A rule for more letters takes them from the shorter rules, so adding one can lose a reading.
const first_sounds_file: [u8] = embed "first_sounds.json"

test "the shipped rules keep every reading of the first ones that were shipped" {
  set_time_limit(120s)
  (first, sounds) = (Sounds(json.decode_strict<RuleFile>(first_sounds_file)), samples.sounds())
  (letters, longest) = each(("aeijuy", 6), ("abcdhstz", 5), ("абеийуя", 6), ("еёєіїйою", 4))
  var words: List<Text> = [""]
  for _ in 0..longest {
    words = words.flat_map(word => letters.char_list().map(letter => "{word}{letter}"))
    expect words.first_where(word => not sounds.codes(word).has_all(first.codes(word))) is none
  }
}

// These are the rules that README.md suggests.
test "an office can add women's endings to the shipped rules" {
  var file = json.decode<RuleFile>(samples.sounds_file)
  file.rules.append([
    Rule { letters: ["ova"], at_start: ["07"], before_vowel: ["7"], elsewhere: ["7", ""] },
    Rule { letters: ["owna"], at_start: ["076"], before_vowel: ["76"], elsewhere: ["76", ""] },
  ])
  (shipped, extended) = (samples.sounds(), Sounds(file))
  for (hers, his) in [("Kohnová", "Kohn"), ("Schwarzová", "Szwarc"), ("Katzówna", "Katz")] {
    expect sound_alike(extended, hers, his) and not sound_alike(shipped, hers, his)
  }
}

test "a name that branches at every letter has few codes" {
  expect samples.sounds().codes("cj".repeat(100)).size < 200
}

fn small_file(rules: Str) -> RuleFile {
  json.decode_strict<RuleFile>(`{"code_length":3,"vowels":"a","rules":[` + rules + "]}")
}

fn rule(letters: Str, branches: Str) -> Text {
  `{"letters":["`
    + letters
    + `"],"at_start":["0"],"before_vowel":["0"],"elsewhere":`
    + branches
    + "}"
}

test "faulty rules are refused" {
  expect small_file(
    each(rule("CH", `["4"]`), rule("", `["4"]`), rule("c", "[]"), rule("c", `["k"]`))
  ) fails json.Error { .. }
  expect Sounds(small_file(rule("c", `["4"]`) + "," + rule("c", `["5"]`))) fails RepeatedRule {
    letters: "c",
  }
}

const model_rules = `{"letters":["a"],"at_start":["0"],"before_vowel":[""],"elsewhere":[""]},`
  + `{"letters":["b"],"at_start":["1","2"],"before_vowel":["2"],"elsewhere":["","2"]},`
  + `{"letters":["c"],"at_start":["3"],"before_vowel":["3","12"],"elsewhere":["3"]},`
  + `{"letters":["cb"],"at_start":["4"],"before_vowel":["4"],"elsewhere":["4","2"]}`

// Follows every branch of `model_rules` to the end of the word, with no merging.
fn model_codes(rest: Str, code: Str, last: Str, is_start: Bool) -> List<Text> {
  if rest.is_empty() { return [code.first_bytes(3)] }
  letters = if rest.starts_with("cb") { "cb" } else { rest[..1] }
  after = rest[letters.size..]
  branches: List<Text> = match (letters, is_start, after.starts_with("a")) {
    ("a", true, _) => ["0"]
    ("a", _, _) => [""]
    ("b", true, _) => ["1", "2"]
    ("b", _, true) => ["2"]
    ("b", _, _) => ["", "2"]
    ("c", false, true) => ["3", "12"]
    ("c", _, _) => ["3"]
    (_, false, false) => ["4", "2"]
    else => ["4"]
  }

  branches.flat_map(sound => {
    model_codes(after, if last.ends_with(sound) { "{code}" } else { code + sound }, sound, false)
  })
}

test "merging readings loses no branch, in any word of up to seven letters" {
  sounds = Sounds(small_file(model_rules))
  var words: List<Text> = [""]
  for _ in 0..7 {
    words = words.flat_map(word => ["a", "b", "c"].map(letter => word + letter))
    for word in words {
      expect sounds.codes(word) == Set.of(model_codes(word, "", "", true))
    }
  }
}

table Letter | written: Str | bare: Str {
  a          | "a"          | "a"
  a_acute    | "á"          | "a"
  s          | "s"          | "s"
  s_caron    | "š"          | "s"
  s_acute    | "ś"          | "s"
}

type Word = List<Letter> where 1 <= it.size <= 3
type FewWords = List<Word> where it.size <= 5

fn written(word: [Letter]) -> Text { word.map(letter => letter.written).join("") }

// Each of these rules has a digit of its own, and adds a 9 before a vowel.
fn numbered_rules(rules: [Text], vowel: Letter) -> Sounds {
  Sounds(RuleFile {
    code_length: 8,
    vowels: vowel.written,
    rules: List.filled_by(rules.size, i => Rule {
      letters: [rules[i]],
      at_start: ["{i}"],
      before_vowel: ["{i}9"],
      elsewhere: ["{i}"],
    }),
  })
}

// The code that `numbered_rules` should give a word.
fn model_code(rules: [Text], vowel: Letter, word: [Letter]) -> Text {
  mentioned = rules.join("") + vowel.written
  exact = word.map(letter => if mentioned.contains(letter.written) {
    letter.written
  } else {
    letter.bare
  })

  plain = word.map(letter => if rules.has(letter.written) { letter.written } else { letter.bare })
  var code = "", last = "", at: Size = 0
  while at < word.size {
    var sound: Text = plain[at], next: Size = at + 1
    for end in at + 1..=word.size {
      number =
        rules.find(exact[at..end].join("")) else rules.find(plain[at..end].join("")) else continue
      is_before_vowel = end < word.size and [exact[end], plain[end]].has(vowel.written)
      sound = if at > 0 and is_before_vowel { "{number}9" } else { "{number}" }
      next = end
    }

    if not last.ends_with(sound) { code.add(sound) }
    last = sound
    at = next
  }

  code
}

test "a rule or a vowel fits letters as they're written, or else without their accents" (
  words: FewWords,
  vowel: Letter,
  start: Word,
) {
  rules = Set.of(words.map(word => written(word))).keys()
  sounds = numbered_rules(rules, vowel)
  for word in words + [start] {
    for name in [word, start[..1] + word] {
      expect sounds.codes(written(name)) == Set.of([model_code(rules, vowel, name)])
    }
  }
}

test "a rule may have a letter that stands for two, and the vowels may be capitals" {
  rules = [
    Rule { letters: ["ßt"], at_start: ["1"], before_vowel: ["2"], elsewhere: ["3"] },
    Rule { letters: ["s"], at_start: ["4"], before_vowel: ["4"], elsewhere: ["4"] },
  ]
  sounds = Sounds(RuleFile { code_length: 6, vowels: "A", rules })
  for (name, codes) in [("ßt", "1"), ("Aßta", "a2a"), ("ASST", "a3"), ("Aß", "a4")] {
    expect sorted_codes(sounds, name) == codes
  }
}

test "any name with a letter has a code" (name: Text) {
  expect samples.sounds().codes_by_word(name).is_empty() == spelling.key(name).is_empty()
}

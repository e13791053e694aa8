// Reduces a name to its letters, for comparing. Nothing that's made here is ever sent to a client.
import text_search
import unicode

// The name's letters, in lower case and without accents.
pub fn key(name: Str) -> Text { words(text_search.fold(name)).join("") }

// The name's words in lower case, with their accents. An apostrophe doesn't end a word, and nor
// does an accent that has no combined form.
pub fn words(name: Str) -> List<Text> {
  var found = List<Text>(), word = ""
  for char in unicode.lower(unicode.nfkc(name)).chars {
    if is_silent(char) { continue }
    if unicode.is_letter(char) {
      word.push_char(char)
    } else if not word.is_empty() {
      found.push(replace(edit word, ""))
    }
  }

  if not word.is_empty() { found.push(word) }
  found
}

// The words that have one letter, or that a period follows before any other word.
pub fn shortened_words(name: Str) -> List<Text> {
  initials = words(name).filter(word => word.char_count() == 1)
  pieces = name.split('.').list()
  before_periods = pieces[..pieces.size - 1].filter_map(piece => words(piece).last())
  initials + before_periods
}

pub fn shortened_keys(name: Str) -> List<Text> { shortened_words(name).map(word => key(word)) }

fn is_silent(char: Char) -> Bool {
  char is '\'' | '’' or unicode.category(char) is :nonspacing_mark | :modifier_letter | :format
}

expect key(" Łódź ") == "lodz"
expect key("ROSEN-Blüm") == "rosenblum"
expect key("[?] ...") == ""
expect words("Ya'akov  Da\u{328}b-Mu\u{ad}ller") == ["yaakov", "dąb", "muller"]
expect shortened_keys(".Sura [Ch].. Æ Mo Łaj.") == ["ae", "ch", "laj"]

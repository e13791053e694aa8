// A name's words or their codes in order, so that two lists are compared in one pass. A name can
// have a hundred, and trying every pair would hold up publishing.

pub type WordList { pub readonly words: List<Text> }
  claim @words.is_sorted()

pub fn WordList.new(take words: List<Text>) -> WordList {
  claim every word: Text { result.words.has(word) == (old words).has(word) }

  words.sort()
  words.dedup()
  WordList { words }
}

// Whether one of these words begins one of the other's.
pub fn WordList.begins_any(self, other: WordList) -> Bool {
  claim result == any start in @words {
    any word in other.words { word.starts_with(start) }
  }

  var i: Size = 0, j: Size = 0
  while i < @words.size and j < other.words.size {
    invariant every a in 0..@words.size {
      every b in 0..other.words.size {
        if a < i or b < j { not other.words[b].starts_with(@words[a]) }
      }
    }

    if other.words[j].starts_with(@words[i]) { return true }
    if other.words[j] < @words[i] { j += 1 } else { i += 1 }
  }

  false
}

// Comparing a standing inquiry with the entries that are already published.
part of state

const entries_per_change = 100  // at startup. One entry can have thousands of surname keys.

// ## The index of surnames

fn State.index_entry(edit self, number: EntryNumber, keys: Set<Text>) {
  claim identical(self, State { ..old self, surnames: @surnames })
  claim every key: (Text, EntryNumber) {
    (@surnames.row(key) is not none)
      == ((old @surnames).row(key) is not none or (key.1 == number and keys.has(key.0)))
  }

  for key in keys { @surnames.put((key, number), Mark {}) }
}

// Indexes the next few saved entries. Returns the number to go on after, or none once they're all
// indexed, which has to be before any search.
pub fn State.restore_surnames(edit self, lexicon: Lexicon, after: EntryNumber?) -> EntryNumber? {
  // **Searching.** These calls skip no entry.
  claim if (old self).is_indexed_through(lexicon, after) {
    if result is none { @is_indexed(lexicon) } else { @is_indexed_through(lexicon, result) }
  }

  // **Waiting.** A restart changes nothing that's saved.
  claim identical(self, State { ..old self, surnames: @surnames })

  rows = @entries.all().after(after).limit(entries_per_change).to_list()
  for (number, publication) in rows {
    @index_entry(number, lexicon.surname_keys(publication.entry.person))
  }

  rows.last()?.0
}

// Returns the entries from `first` to `last` that could answer this inquiry, in order.
fn State.entries_matching(
  self,
  lexicon: Lexicon,
  asked: Profile,
  first: EntryNumber,
  last: EntryNumber,
) -> List<EntryNumber> {
  // **Searching.** The index finds just what comparing with every entry would.
  claim every number in result { first <= number <= last and @answers(lexicon, number, asked) }
  claim if @is_indexed(lexicon) and asked.has_plain_surnames() {
    every number: EntryNumber {
      if first <= number <= last and @answers(lexicon, number, asked) { result.has(number) }
    }
  }

  var candidates = Set<EntryNumber>()
  for surname in asked.surname_keys() {
    for (_, number) in @surnames.all().from((surname, first)).through((surname, last)).keys() {
      candidates.add(number)
    }
  }

  var matching = List<EntryNumber>()
  for number in candidates.keys().sorted() {
    publication = @entries.get(number) else panic("an entry is never removed")
    if comparison.compare(asked, lexicon.profile(publication.entry.person)).is_possible_match() {
      matching.push(number)
    }
  }

  matching
}

// ## Terms for the claims

// Whether this entry is a possible match. It doesn't read the index.
spec fn State.answers(self, lexicon: Lexicon, number: EntryNumber, asked: Profile) -> Bool {
  @entries.row(number) is some(publication)
    and comparison.compare(asked, lexicon.profile(publication.entry.person)).is_possible_match()
}

// Whether each entry is indexed under all of its surnames' keys, by these rules.
spec fn State.is_indexed(self, lexicon: Lexicon) -> Bool {
  every number: EntryNumber { @has_indexed(lexicon, number) }
}

// The same, but for the entries that come after `last`. With none, it's true at each start.
spec fn State.is_indexed_through(self, lexicon: Lexicon, last: EntryNumber?) -> Bool {
  every number: EntryNumber {
    if last is some(end) and number <= end { @has_indexed(lexicon, number) }
  }
}

spec fn State.has_indexed(self, lexicon: Lexicon, number: EntryNumber) -> Bool {
  publication = @entries.row(number) else return true
  every key: Text {
    if lexicon.profile(publication.entry.person).has_surname_key(key) {
      @surnames.row((key, number)) is not none
    }
  }
}

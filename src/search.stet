// Comparing a standing inquiry with the entries that are already published.
//
// A search takes many steps, and other requests go on between them. It only covers the entries that
// were there when it began, since publishing matches the later ones.
part of state

const entries_per_change = 100  // at startup. One entry can have thousands of surname keys.

// What's saved about one inquiry's searches. An inquiry from before there were any has the default.
data Searches {
  has_finished: Bool = false,
  since: Turn = 0,  // One that began in an earlier turn has been ended by a withdrawal.
}

fn State.searches_of(self, key: InquiryKey) -> Searches { @searches.get(key) else Searches {} }

// A search that's under way.
pub type Search {
  inquiry: InquiryKey,
  asked: Profile,
  began_in: Turn,
  newest: Size,                   // the last entry that it has to compare
  compared: Size = 0,             // the last that it has compared
  found: List<EntryNumber> = [],  // its matches that aren't saved yet
  added: Size = 0,
}

pub fn Search.has_compared_all(self) -> Bool { @compared >= @newest }

pub fn State.begin_search(self, caseworker: Caseworker, id: Id) -> Search {
  key: InquiryKey = (caseworker.name, id)
  if not @inquiries.has(key) { fail no_such_inquiry() }

  Search {
    inquiry: key,
    asked: @profiles.get(key) else panic("a standing inquiry has its profile"),
    began_in: @turn(caseworker.name),
    newest: newest_number(@entries),
  }
}

// Compares `stride` entries at a time, until it has found that many matches or reached the end. An
// entry never changes, so this needn't be in a change, where it would hold up everyone else's.
pub fn State.compare_next(
  self,
  lexicon: Lexicon,
  take search: Search,
  stride: EntryNumber,
) -> Search {
  var comparer = Comparer(search.asked)
  while not search.has_compared_all() and search.found.size < stride {
    last = min(search.compared + stride, search.newest)
    search.found.append(@entries_matching(lexicon, edit comparer, search.compared + 1, last))
    search.compared = last
  }

  search
}

// Has what the search found begin to wait, unless it's waiting already or was acknowledged.
pub fn State.save_found(edit self, search: Search) -> Search {
  (name, id) = search.inquiry
  if not @inquiries.has(search.inquiry) or @searches_of(search.inquiry).since > search.began_in {
    fail no_such_inquiry()
  }

  fresh = search.found.filter(
    number => not @matches.has((name, id, number)) and not @acknowledged.has((name, id, number))
  )
  if not fresh.is_empty() { @start_turn(name) }
  for number in fresh { @add_match((name, id, number)) }
  Search { ..search, found: [], added: search.added + fresh.size }
}

pub fn State.finish_search(edit self, search: Search) -> Searched {
  require search.has_compared_all()

  added = @save_found(search).added
  searches = @searches_of(search.inquiry)
  if not searches.has_finished {
    @searches.put(search.inquiry, Searches { ..searches, has_finished: true })
  }

  Searched {
    entries: newest_number(@entries),
    added,
    waiting: @matches.count_under(search.inquiry),
  }
}

// ## The index of surnames

fn State.index_entry(edit self, number: EntryNumber, keys: Set<Text>) {
  claim identical(self, State { ..old self, surnames: @surnames })
  claim every key: (Text, EntryNumber) {
    (@surnames.row(key) is not none)
      == ((old @surnames).row(key) is not none or (key.1 == number and keys.has(key.0)))
  }

  for key in keys { @surnames.put((key, number), Mark {}) }
}

// Indexes the next few saved entries. Returns the number to go on after, or none once they're all
// indexed, which has to be before any search.
pub fn State.restore_surnames(edit self, lexicon: Lexicon, after: EntryNumber?) -> EntryNumber? {
  // **Searching.** These calls skip no entry.
  claim if (old self).is_indexed_through(lexicon, after) {
    if result is none { @is_indexed(lexicon) } else { @is_indexed_through(lexicon, result) }
  }

  // **Waiting.** A restart changes nothing that's saved.
  claim identical(self, State { ..old self, surnames: @surnames })

  rows = @entries.all().after(after).limit(entries_per_change).to_list()
  for (number, publication) in rows {
    @index_entry(number, lexicon.surname_keys(publication.entry.person))
  }

  rows.last()?.0
}

// Returns the entries from `first` to `last` that could answer this inquiry, in order.
fn State.entries_matching(
  self,
  lexicon: Lexicon,
  edit comparer: Comparer,
  first: EntryNumber,
  last: EntryNumber,
) -> List<EntryNumber> {
  // **Searching.** The index finds just what comparing with every entry would.
  spec asked = (old comparer).asked
  claim identical(comparer.asked, asked)
  claim if (old comparer).is_for(lexicon) { comparer.is_for(lexicon) }
  claim if (old comparer).is_for(lexicon) and @is_indexed(lexicon) and asked.has_plain_surnames() {
    every number: EntryNumber {
      result.has(number) == (first <= number <= last and @answers(lexicon, number, asked))
    }
  }

  var candidates = Set<EntryNumber>()
  for surname in comparer.asked.surname_keys() {
    for (_, number) in @surnames.all().from((surname, first)).through((surname, last)).keys() {
      candidates.add(number)
    }
  }

  var matching = List<EntryNumber>()
  for number in candidates.keys().sorted() {
    publication = @entries.get(number) else panic("an entry is never removed")
    if comparer.is_possible_match(lexicon, publication.entry.person) { matching.push(number) }
  }

  matching
}

// ## Terms for the claims

// Whether this entry is a possible match. It doesn't read the index.
spec fn State.answers(self, lexicon: Lexicon, number: EntryNumber, asked: Profile) -> Bool {
  @entries.row(number) is some(publication)
    and comparison.compare(asked, lexicon.profile(publication.entry.person)).is_possible_match()
}

// Whether each entry is indexed under all of its surnames' keys, by these rules.
spec fn State.is_indexed(self, lexicon: Lexicon) -> Bool {
  every number: EntryNumber { @has_indexed(lexicon, number) }
}

// The same, but for the entries that come after `last`. With none, it's true at each start.
spec fn State.is_indexed_through(self, lexicon: Lexicon, last: EntryNumber?) -> Bool {
  every number: EntryNumber {
    if last is some(end) and number <= end { @has_indexed(lexicon, number) }
  }
}

spec fn State.has_indexed(self, lexicon: Lexicon, number: EntryNumber) -> Bool {
  publication = @entries.row(number) else return true
  every key: Text {
    if lexicon.profile(publication.entry.person).has_surname_key(key) {
      @surnames.row((key, number)) is not none
    }
  }
}

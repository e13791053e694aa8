// The saved data. Its parts have the ways to read and change it.
part inquiries, privacy, search, startup, store_rules

import server/saved_state
import server/store
import ./access { Archivist, Caseworker }
import ./comparer { Comparer }
import ./comparison { Query }
import ./profiles { Lexicon, Profile }
import ./protocol { InquiryPage, ListedInquiry, Refusal, Searched, refusal }
import ./records { Entry, EntryNumber, Id, Inquiry, Person, Publication }

// A caseworker's name, and their id for the inquiry.
pub type InquiryKey = (Text, Id)

// A caseworker's name, one of their inquiries and an entry.
pub type MatchKey = (Text, Id, EntryNumber)

// Each caseworker's matches wait in turns, and within a turn by entry and then by inquiry. A new
// entry has the highest number, so its matches can join the latest turn. An earlier one's need a
// new turn. No number counts anyone else's.
pub type Turn = Int where 0 <= it
type QueueKey = (Text, Turn, EntryNumber, Id)

// A match's report is written when it's sent, which keeps the change small when one entry matches
// many inquiries.
data Unacknowledged { turn: Turn = 0 }

data SavedInquiry { person: Person, is_narrow: Bool = false }

SavedInquiry is store.Row {
  version = 2

  // Before an inquiry could be narrow, just its person was saved.
  fn upgrade(take person: Person) -> SavedInquiry { SavedInquiry { person } }
}

fn SavedInquiry.new(inquiry: Inquiry) -> SavedInquiry {
  SavedInquiry { person: inquiry.person, is_narrow: inquiry.narrow }
}

fn SavedInquiry.query(self, lexicon: Lexicon) -> Query {
  claim identical(result.profile, lexicon.profile(@person)) and result.is_narrow == @is_narrow

  Query { profile: lexicon.profile(@person), is_narrow: @is_narrow }
}

// The row of a table whose keys say all that's needed.
data Mark {}

pub type State {
  // The entries and the matches have no limit, so they're kept on disk.
  entries: store.Table<EntryNumber, Publication, store.OnDisk, EntryIndexes> = store.Table(),
  matches: store.Table<MatchKey, Unacknowledged, store.OnDisk> = store.Table(),
  inquiries: store.Table<InquiryKey, SavedInquiry> = store.Table(),
  searches: store.Table<InquiryKey, Searches> = store.Table(),

  // The same matches, in the order that they're sent. A proof couldn't see into an index on disk.
  queue: store.Table<QueueKey, Mark, store.OnDisk> = store.Table(),
  turns: store.Table<Text, Turn> = store.Table(),  // each caseworker's latest, unless it's 0

  // These outlast their inquiry until `forget_part` has removed them, so that a withdrawal that's
  // cut short can't bring a match back.
  acknowledged: store.Table<MatchKey, Mark, store.OnDisk> = store.Table(),

  // Each inquiry's profile, and each entry's number under its surnames' keys. These depend on the
  // operator's rules, so each start makes them afresh.
  profiles: store.Table<InquiryKey, Query, store.Unsaved, ProfileIndexes> = store.Table(),
  surnames: store.Table<(Text, EntryNumber), Mark, store.Unsaved> = store.Table(),
}

pub State is store.Tables { matches as store.key_version(2, by: inquiry_first) }

fn inquiry_first(key: (Text, EntryNumber, Id)) -> MatchKey? { (key.0, key.2, key.1) }

data EntryIndexes { id: store.Index<(Text, Id)> }  // by archivist and id

EntryIndexes is store.Indexes<EntryNumber, Publication> {
  fn add_keys(edit self, _number: EntryNumber, publication: Publication) {
    @id.add_unique((publication.archivist, publication.entry.id))
  }
}

data ProfileIndexes { surname: store.Index<Text> }

ProfileIndexes is store.Indexes<InquiryKey, Query> {
  fn add_keys(edit self, _key: InquiryKey, query: Query) {
    claim every key: Text {
      @surname.has(key) == ((old @surname).has(key) or query.profile.has_surname_key(key))
    }

    for key in query.profile.surname_keys() { @surname.add(key) }
  }
}

pub const database = saved_state.Database<State>.new()

fn check_surname(person: Person) {
  claim succeeds == person.has_readable_surname()

  if not person.has_readable_surname() {
    fail refusal(:invalid, "a surname or a former surname needs at least one letter")
  }
}

// ## Entries

// Saves an entry along with its matches, and returns its number. Sending the same entry again
// changes nothing, so a client that got no reply can safely retry.
pub fn State.publish(
  edit self,
  lexicon: Lexicon,
  archivist: Archivist,
  entry: Entry,
) -> EntryNumber {
  // **Names.** The entry that has this number is just what was sent.
  claim if succeeds { @entries.row(result)?.entry == entry }
  claim if succeeds { @entries.row(result)?.archivist == archivist.name }

  // Any valid entry is accepted, unless its archivist has used its id for a different one.
  claim if fails and entry.person.has_readable_surname() {
    any number: EntryNumber {
      @entries.row(number) is some(earlier)
        and earlier.archivist == archivist.name
        and earlier.entry.id == entry.id
        and earlier.entry != entry
    }
  }

  // **Matching.** A new entry gets a match for each inquiry that it could answer, and for no other.
  claim if succeeds and (old self).is_profiled(lexicon) and (old @entries).row(result) is none {
    every key: MatchKey {
      @is_waiting(key)
        == ((old self).is_waiting(key)
          or (key.2 == result and @asks_about(lexicon, (key.0, key.1), entry.person)))
    }
  }

  // **Searching.** A later search can find it.
  claim if (old self).is_indexed(lexicon) { @is_indexed(lexicon) }

  // **Waiting.** It leaves every inquiry as it was, and the matches of every earlier entry.
  claim identical(self, State {
    ..old self,
    entries: @entries,
    matches: @matches,
    queue: @queue,
    surnames: @surnames,
  })

  claim if succeeds {
    every key: MatchKey {
      @keeps_or_adds(old self, key)
        and (key.2 == result or @is_waiting(key) == (old self).is_waiting(key))
    }
  }

  claim if (old self).is_queued() { @is_queued() }
  claim if succeeds and (old @entries).row(result) is not none { identical(self, old self) }
  claim if fails { identical(self, old self) }

  // Entries are numbered in order, and no earlier one is changed.
  claim if succeeds { @entries.differs_only_at(old @entries, result) }
  claim if succeeds and (old @entries).row(result) is none {
    (result == 1 or (old @entries).row(result - 1) is not none) and every number: EntryNumber {
      if (old @entries).row(number) is not none { number < result }
    }
  }

  number = number_for(@entries, archivist, entry)
  if @entries.has(number) { return number }

  @entries.insert(number, Publication { archivist: archivist.name, entry })
  found = lexicon.profile(entry.person)
  @index_entry(number, found.surname_keys())
  @add_matches(number, @inquiries_matching(found))
  number
}

// It fails if `publish` would.
pub fn State.is_new_entry(self, archivist: Archivist, entry: Entry) -> Bool {
  not @entries.has(number_for(@entries, archivist, entry))
}

// Returns the number that this entry has already, or else the next one. It isn't given the rest of
// the state, so the number can't depend on anyone's inquiries.
fn number_for(
  entries: store.Table<EntryNumber, Publication, store.OnDisk, EntryIndexes>,
  archivist: Archivist,
  entry: Entry,
) -> EntryNumber {
  check_surname(entry.person)

  // This isn't `find`, whose answers on disk a proof can't compare.
  if entries.all_with_key(it => it.id, (archivist.name, entry.id)).keys().first() is some(number) {
    earlier = entries.get(number) else panic("an index finds only saved rows")
    if (earlier.archivist, earlier.entry.id) != (archivist.name, entry.id) {
      panic("an index finds only the rows that have the key")
    }

    if earlier.entry != entry {
      fail refusal(:id_taken, "you've published a different entry with this id")
    }

    return number
  }

  newest_number(entries) + 1
}

fn newest_number(
  entries: store.Table<EntryNumber, Publication, store.OnDisk, EntryIndexes>,
) -> Int {
  claim result == 0 or (result > 0 and entries.row(result) is not none)
  claim every number: EntryNumber {
    if entries.row(number) is not none { number <= result }
  }

  entries.all().reversed().limit(1).keys().first() else 0
}

fn State.add_matches(edit self, number: EntryNumber, inquiries: [InquiryKey]) {
  claim identical(self, State { ..old self, matches: @matches, queue: @queue })
  claim if (old self).is_queued() { @is_queued() }
  claim every key: MatchKey { @keeps_or_adds(old self, key) }
  claim if succeeds {
    every key: MatchKey {
      @is_waiting(key)
        == ((old self).is_waiting(key) or (key.2 == number and inquiries.has((key.0, key.1))))
    }
  }

  for (name, id) in inquiries { @add_match((name, id, number)) }
}

fn State.inquiries_matching(self, found: Profile) -> List<InquiryKey> {
  proved require found.has_plain_surnames()

  // **Matching.** The index finds just what comparing with every profile would.
  claim every key in result { @is_match(key, found) }
  claim every key: InquiryKey {
    if @is_match(key, found)
        and @profiles.row(key) is some(asked)
        and asked.profile.has_plain_surnames() {
      result.has(key)
    }
  }

  var compared = Set<InquiryKey>(), matching = List<InquiryKey>()
  surnames = found.surname_keys().keys()
  for at, surname in surnames {
    // Only matches are kept, and none that was compared is left out.
    invariant every key in matching { @is_match(key, found) }
    invariant every key in compared {
      if @is_match(key, found) { matching.has(key) }
    }

    invariant every done in surnames[..at] {
      every key: InquiryKey {
        if @has_surname_key(key, done) { compared.has(key) }
      }
    }

    spec earlier = compared
    for row in @profiles.all_with_key(it => it.surname, surname) {
      invariant every key in matching { @is_match(key, found) }

      invariant every key in earlier { compared.has(key) }
      invariant every key: InquiryKey {
        if @has_surname_key(key, surname) { compared.has(key) or _rest.rows_left().has(key) }
      }

      if compared.add(row.key()) and row.value().matches(found) { matching.push(row.key()) }
    }
  }

  prove every key: InquiryKey {
    if @is_match(key, found)
        and @profiles.row(key) is some(asked)
        and asked.profile.has_plain_surnames() {
      compared.has(key)
    }
  } by {
    if @profiles.row(key) is some(asked) {
      comparison.a_match_shares_a_surname_key(asked.profile, found)
    }
  }

  matching
}

spec fn State.is_match(self, key: InquiryKey, found: Profile) -> Bool {
  @profiles.row(key) is some(asked) and asked.matches(found)
}

spec fn State.has_surname_key(self, key: InquiryKey, surname: Text) -> Bool {
  @profiles.row(key) is some(asked) and asked.profile.has_surname_key(surname)
}

// ## Matches

pub data Match { inquiry: Inquiry, number: EntryNumber, publication: Publication, turn: Turn }

// A place among one caseworker's matches. The default comes before them all.
pub data Position { last: (Turn, EntryNumber, Id)? = none }

fn Position.key(self, name: Text) -> QueueKey? {
  (turn, number, id) = try @last
  (name, turn, number, id)
}

pub fn Match.position(self) -> Position { Position { last: (@turn, @number, @inquiry.id) } }

fn State.turn(self, name: Text) -> Turn { @turns.get(name) else 0 }

fn State.start_turn(edit self, name: Text) { @turns.put(name, @turn(name) + 1) }

fn State.add_match(edit self, key: MatchKey) {
  (name, id, number) = key
  turn = @turn(name)
  @matches.insert(key, Unacknowledged { turn })
  @queue.put((name, turn, number, id), Mark {})
}

// Returns false if it wasn't waiting.
fn State.remove_match(edit self, key: MatchKey) -> Bool {
  (name, id, number) = key
  waiting = @matches.get(key) else return false
  @matches.remove(key)
  @queue.remove((name, waiting.turn, number, id))
  true
}

// Returns a caseworker's next matches. A new match always comes after the position of any earlier
// one.
pub fn State.matches_after(
  self,
  caseworker: Caseworker,
  position: Position,
  limit: Size,
) -> List<Match> {
  // **Privacy, and names.** Each match is this caseworker's, for an inquiry of their own, and has
  // the entry as it was saved.
  claim every waiting in result {
    @queue.row(waiting.key(caseworker.name)) is not none
      and @has_inquiry(caseworker, waiting.inquiry)
      and @entries.row(waiting.number) == waiting.publication
  }

  // **Nothing is skipped.** They're the next ones in order, and fewer than `limit` only at the end.
  // The prover doesn't know that `after` is `>` for keys of four parts, so that's only tested.
  spec later = @queue.all().after(position.key(caseworker.name)).rows_left()
  claim result.size <= limit
  claim every waiting in result { later.has(waiting.key(caseworker.name)) }
  claim every j in 0..result.size {
    every i in 0..j {
      result[i].key(caseworker.name) < result[j].key(caseworker.name)
    }
  }

  claim every key: QueueKey {
    if @is_in_queue_of(caseworker, key) and (position.last is none or later.has(key)) {
      (any waiting in result { waiting.key(caseworker.name) == key })
        or (result.size == limit and every waiting in result { waiting.key(caseworker.name) < key })
    }
  }

  var found = List<Match>()
  keys =
    @queue.all().after(position.key(caseworker.name)).under(caseworker.name).limit(limit).keys()
  prove every key in keys { @is_in_queue_of(caseworker, key) }
  prove every key in keys { later.has(key) }
  prove every j in 0..keys.size {
    every i in 0..j { keys[i] < keys[j] }
  }

  prove every key: QueueKey {
    if @is_in_queue_of(caseworker, key) and (position.last is none or later.has(key)) {
      keys.has(key) or (keys.size == limit and every earlier in keys { earlier < key })
    }
  }

  for at, (_, turn, number, id) in keys {
    invariant found.size == at
    invariant every i in 0..at { found[i].key(caseworker.name) == keys[i] }
    invariant every waiting in found {
      @has_inquiry(caseworker, waiting.inquiry)
        and @entries.row(waiting.number) == waiting.publication
    }

    saved = @inquiries.get((caseworker.name, id)) else panic("a match's inquiry is kept")
    inquiry = Inquiry { id, person: saved.person, narrow: saved.is_narrow }
    publication = @entries.get(number) else panic("an entry is never removed")
    found.push(Match { inquiry, number, publication, turn })
  }

  found
}

pub fn State.acknowledge(edit self, caseworker: Caseworker, inquiry: Id, entry: EntryNumber) {
  // **Waiting.** Acknowledging a match leaves every other one waiting.
  claim @matches.differs_only_at(old @matches, (caseworker.name, inquiry, entry))
  claim @acknowledged.differs_only_at(old @acknowledged, (caseworker.name, inquiry, entry))
  claim identical(self, State {
    ..old self,
    matches: @matches,
    queue: @queue,
    acknowledged: @acknowledged,
  })

  claim if (old self).is_queued() { @is_queued() }

  // Any waiting match can be acknowledged, and then it's gone and remembered.
  claim if succeeds { @is_acknowledged((caseworker.name, inquiry, entry)) }
  claim succeeds == (old self).is_waiting((caseworker.name, inquiry, entry))
  claim not @is_waiting((caseworker.name, inquiry, entry))

  key: MatchKey = (caseworker.name, inquiry, entry)
  if not @remove_match(key) { fail refusal(:not_found, "you have no such match waiting") }
  @acknowledged.put(key, Mark {})
}

// ## Terms for the claims of several parts

spec fn State.has_inquiry(self, caseworker: Caseworker, inquiry: Inquiry) -> Bool {
  @inquiries.row((caseworker.name, inquiry.id))
    == SavedInquiry { person: inquiry.person, is_narrow: inquiry.narrow }
}

spec fn State.is_waiting(self, key: MatchKey) -> Bool { @matches.row(key) is not none }

// Whether this match is as it was, or else is new and waits in its caseworker's latest turn.
spec fn State.keeps_or_adds(self, earlier: State, key: MatchKey) -> Bool {
  @matches.row(key) == earlier.matches.row(key)
    or (not earlier.is_waiting(key) and @matches.row(key)?.turn == @turn(key.0))
}

spec fn State.is_acknowledged(self, key: MatchKey) -> Bool { @acknowledged.row(key) is not none }

// Whether the queue has each waiting match once, and nothing else.
spec fn State.is_queued(self) -> Bool {
  every key: QueueKey {
    (@queue.row(key) is not none) == (@matches.row((key.0, key.3, key.2))?.turn == key.1)
  }
}

spec fn State.is_in_queue_of(self, caseworker: Caseworker, key: QueueKey) -> Bool {
  key.0 == caseworker.name and @queue.row(key) is not none
}

spec fn Match.key(self, name: Text) -> QueueKey { (name, @turn, @number, @inquiry.id) }

// Whether this person is a possible match for the inquiry. It doesn't read the saved profiles.
spec fn State.asks_about(self, lexicon: Lexicon, key: InquiryKey, found: Person) -> Bool {
  @inquiries.row(key) is some(asked) and asked.query(lexicon).matches(lexicon.profile(found))
}

// Whether the profiles are just those of the standing inquiries, by these rules.
spec fn State.is_profiled(self, lexicon: Lexicon) -> Bool {
  every key: InquiryKey { @has_profile(lexicon, key) }
}

spec fn State.has_profile(self, lexicon: Lexicon, key: InquiryKey) -> Bool {
  saved = @inquiries.row(key) else return @profiles.row(key) is none
  saved.query(lexicon) returns _ and identical(@profiles.row(key), some(saved.query(lexicon)))
}

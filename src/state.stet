// The saved data. Its parts have the ways to read and change it.
part inquiries, privacy, publishing, queue, search, startup, store_rules

import server/saved_state
import server/store
import ./access { Archivist, Caseworker }
import ./comparer { Comparer }
import ./comparison { Query }
import ./profiles { Lexicon, Profile }
import ./protocol { InquiryPage, ListedInquiry, Refusal, Searched, refusal }
import ./records { Entry, EntryNumber, Id, Inquiry, Person, Publication }

// A caseworker's name, and their id for the inquiry.
pub type InquiryKey = (Text, Id)

// A caseworker's name, one of their inquiries and an entry.
pub type MatchKey = (Text, Id, EntryNumber)

// Each caseworker's matches wait in turns, and within a turn by entry and then by inquiry. A new
// entry has the highest number, so its matches can join the latest turn. An earlier one's need a
// new turn. No number counts anyone else's.
pub type Turn = Int where 0 <= it
type QueueKey = (Text, Turn, EntryNumber, Id)

// A match's report is written when it's sent, which keeps the change small when one entry matches
// many inquiries.
data Unacknowledged { turn: Turn = 0 }

data SavedInquiry { person: Person, is_narrow: Bool = false }

SavedInquiry is store.Row {
  version = 2

  // Before an inquiry could be narrow, just its person was saved.
  fn upgrade(take person: Person) -> SavedInquiry { SavedInquiry { person } }
}

fn SavedInquiry.new(inquiry: Inquiry) -> SavedInquiry {
  SavedInquiry { person: inquiry.person, is_narrow: inquiry.narrow }
}

fn SavedInquiry.query(self, lexicon: Lexicon) -> Query {
  claim identical(result.profile, lexicon.profile(@person)) and result.is_narrow == @is_narrow

  Query { profile: lexicon.profile(@person), is_narrow: @is_narrow }
}

// The row of a table whose keys say all that's needed.
data Mark {}

pub type State {
  // The entries and the matches have no limit, so they're kept on disk.
  entries: store.Table<EntryNumber, Publication, store.OnDisk, EntryIndexes> = store.Table(),
  matches: store.Table<MatchKey, Unacknowledged, store.OnDisk> = store.Table(),
  inquiries: store.Table<InquiryKey, SavedInquiry> = store.Table(),
  search_statuses: store.Table<InquiryKey, SearchStatus> = store.Table(),

  // The same matches, in the order that they're sent. A proof couldn't see into an index on disk.
  queue: store.Table<QueueKey, Mark, store.OnDisk> = store.Table(),
  turns: store.Table<Text, Turn> = store.Table(),  // each caseworker's latest, unless it's 0

  // These outlast their inquiry until `forget_part` has removed them, so that a withdrawal that's
  // cut short can't bring a match back.
  acknowledged: store.Table<MatchKey, Mark, store.OnDisk> = store.Table(),

  // Each inquiry's query, and each entry's number under its surnames' keys. These depend on the
  // operator's rules, so each start makes them afresh.
  queries: store.Table<InquiryKey, Query, store.Unsaved, QueryIndexes> = store.Table(),
  surnames: store.Table<(Text, EntryNumber), Mark, store.Unsaved> = store.Table(),
}

pub State is store.Tables {
  matches as store.key_version(2, by: inquiry_first)
  search_statuses as "searches"
}

fn inquiry_first(key: (Text, EntryNumber, Id)) -> MatchKey? { (key.0, key.2, key.1) }

data EntryIndexes { id: store.Index<(Text, Id)> }  // by archivist and id

EntryIndexes is store.Indexes<EntryNumber, Publication> {
  fn add_keys(edit self, _number: EntryNumber, publication: Publication) {
    @id.add_unique((publication.archivist, publication.entry.id))
  }
}

data QueryIndexes { surname: store.Index<Text> }

QueryIndexes is store.Indexes<InquiryKey, Query> {
  fn add_keys(edit self, _key: InquiryKey, query: Query) {
    claim every key: Text {
      @surname.has(key) == ((old @surname).has(key) or query.profile.has_surname_key(key))
    }

    for key in query.profile.surname_keys() { @surname.add(key) }
  }
}

pub const database = saved_state.Database<State>.new()

fn check_surname(person: Person) {
  claim succeeds == person.has_readable_surname()

  if not person.has_readable_surname() {
    fail refusal(:invalid, "a surname or a former surname needs at least one letter")
  }
}

// ## Terms for the claims of several parts

spec fn State.has_inquiry(self, caseworker: Caseworker, inquiry: Inquiry) -> Bool {
  @inquiries.row((caseworker.name, inquiry.id))
    == SavedInquiry { person: inquiry.person, is_narrow: inquiry.narrow }
}

spec fn State.is_waiting(self, key: MatchKey) -> Bool { @matches.row(key) is not none }

// Whether this match is as it was, or else is new and waits in its caseworker's latest turn.
spec fn State.keeps_or_adds(self, earlier: State, key: MatchKey) -> Bool {
  @matches.row(key) == earlier.matches.row(key)
    or (not earlier.is_waiting(key) and @matches.row(key)?.turn == @turn(key.0))
}

spec fn State.is_acknowledged(self, key: MatchKey) -> Bool { @acknowledged.row(key) is not none }

// Whether the queue has each waiting match once, and nothing else.
spec fn State.is_queued(self) -> Bool {
  every key: QueueKey {
    (@queue.row(key) is not none) == (@matches.row((key.0, key.3, key.2))?.turn == key.1)
  }
}

// Whether the queries are just those of the standing inquiries, by these rules.
spec fn State.has_queries(self, lexicon: Lexicon) -> Bool {
  every key: InquiryKey { @has_query(lexicon, key) }
}

spec fn State.has_query(self, lexicon: Lexicon, key: InquiryKey) -> Bool {
  saved = @inquiries.row(key) else return @queries.row(key) is none
  saved.query(lexicon) returns _ and identical(@queries.row(key), some(saved.query(lexicon)))
}

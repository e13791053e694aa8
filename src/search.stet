// Comparing a standing inquiry with the entries that are already published.
//
// A search takes many steps, and other requests go on between them. It only covers the entries that
// were there when it began, since publishing matches the later ones.
part of state

// What's saved about one inquiry's searches. An inquiry from before there were any has the default.
data SearchStatus {
  has_finished: Bool = false,
  since: Turn = 0,  // One that began in an earlier turn has been ended by a withdrawal.
}

fn State.search_status(self, key: InquiryKey) -> SearchStatus {
  @search_statuses.get(key) else SearchStatus {}
}

// A search that's under way.
pub type Search {
  id: Id,
  query: Query,
  began_in: Turn,
  newest: Size,                   // the last entry that it has to compare
  compared: Size = 0,             // the last that it has compared
  found: List<EntryNumber> = [],  // its matches that aren't saved yet
  added: Size = 0,
}

pub fn Search.has_compared_all(self) -> Bool { @compared >= @newest }

pub fn State.begin_search(self, caseworker: Caseworker, id: Id) -> Search {
  // **Searching.** Any standing inquiry can be searched, from the first entry to the last.
  claim succeeds == (@inquiries.row((caseworker.name, id)) is not none)
  claim if fails Refusal(reason) { reason == no_such_inquiry() }
  claim if succeeds {
    result.id == id
      and identical(@queries.row((caseworker.name, id)), some(result.query))
      and result.began_in == @turn(caseworker.name)
      and result.compared == 0
      and result.found.is_empty()
      and every number: EntryNumber {
        if @entries.row(number) is not none { number <= result.newest }
      }
  }

  key: InquiryKey = (caseworker.name, id)
  if not @inquiries.has(key) { fail no_such_inquiry() }

  Search {
    id,
    query: @queries.get(key) else panic("a standing inquiry has its query"),
    began_in: @turn(caseworker.name),
    newest: newest_number(@entries),
  }
}

// Compares `stride` entries at a time, until it has found that many matches or reached the end. An
// entry never changes, so this needn't be in a change, where it would hold up everyone else's.
pub fn State.compare_next(
  self,
  lexicon: Lexicon,
  take search: Search,
  stride: EntryNumber,
) -> Search {
  // **Searching.** It finds every match among the entries that it passes, and nothing else.
  claim identical(result, Search { ..old search, compared: result.compared, found: result.found })
  claim (old search).compared <= result.compared
  claim if @is_indexed(lexicon) and (old search).query.profile.has_plain_surnames() {
    every number: EntryNumber {
      result.found.has(number)
        == ((old search).found.has(number)
          or ((old search).compared < number <= result.compared
            and @answers(lexicon, number, (old search).query)))
    }
  }

  var comparer = Comparer(search.query)
  while not search.has_compared_all() and search.found.size < stride {
    invariant comparer.is_for(lexicon) and identical(comparer.query, search.query)

    last = min(search.compared + stride, search.newest)
    search.found.append(@entries_matching(lexicon, edit comparer, search.compared + 1, last))
    search.compared = last
  }

  search
}

// Whether `save_found` would add anything.
pub fn State.has_new_matches(self, caseworker: Caseworker, search: Search) -> Bool {
  search.found.any(number => @is_new_match((caseworker.name, search.id, number)))
}

fn State.is_new_match(self, key: MatchKey) -> Bool {
  not @matches.has(key) and not @acknowledged.has(key)
}

// Has what the search found begin to wait, unless it's waiting already or was acknowledged.
pub fn State.save_found(edit self, caseworker: Caseworker, search: Search) -> Search {
  claim succeeds == (old self).is_running(caseworker, search)
  claim if fails { identical(self, old self) }
  claim if succeeds { @has_saved(old self, caseworker, search) }
  claim if succeeds {
    identical(result, Search { ..search, found: [], added: result.added })
  }

  claim identical(self, State { ..old self, matches: @matches, queue: @queue, turns: @turns })
  claim if (old self).is_queued() { @is_queued() }

  (name, id) = (caseworker.name, search.id)
  if not @inquiries.has((name, id)) or @search_status((name, id)).since > search.began_in {
    fail no_such_inquiry()
  }

  var added: Size = 0
  for at, number in search.found {
    invariant if (old self).is_queued() { @is_queued() }
    invariant @turns.differs_only_at(old @turns, name)
    invariant (added > 0) == any done in search.found[..at] { (old self).is_new((name, id, done)) }
    invariant @turn(name) == (old self).turn(name) + min(added, 1)
    invariant if added == 0 { identical(self, old self) }
    invariant every key: MatchKey { @keeps_or_adds(old self, key) }
    invariant every key: MatchKey {
      @is_waiting(key)
        == ((old self).is_waiting(key)
          or ((key.0, key.1) == (name, id)
            and search.found[..at].has(key.2)
            and not @is_acknowledged(key)))
    }

    if not @is_new_match((name, id, number)) { continue }
    if added == 0 { @start_turn(name) }
    @add_match((name, id, number))
    added += 1
  }

  Search { ..search, found: [], added: search.added + added }
}

// Saves the last of what the search found.
pub fn State.finish_search(edit self, caseworker: Caseworker, search: Search) -> Searched {
  require search.has_compared_all()

  claim succeeds == (old self).is_running(caseworker, search)
  claim if fails { identical(self, old self) }
  claim if succeeds { @has_saved(old self, caseworker, search) }
  claim identical(self, State {
    ..old self,
    matches: @matches,
    queue: @queue,
    turns: @turns,
    search_statuses: @search_statuses,
  })

  claim if (old self).is_queued() { @is_queued() }

  // The inquiry has been searched, and the reply counts all of its waiting matches.
  claim @search_statuses.differs_only_at(old @search_statuses, (caseworker.name, search.id))
  claim if succeeds {
    @search_statuses.row((caseworker.name, search.id)) == SearchStatus {
      ..(old self).search_status((caseworker.name, search.id)),
      has_finished: true,
    } and result.waiting == @matches.count_in(:under((caseworker.name, search.id)))
  }

  added = @save_found(caseworker, search).added
  key: InquiryKey = (caseworker.name, search.id)
  status = @search_status(key)
  if not status.has_finished {
    @search_statuses.put(key, SearchStatus { ..status, has_finished: true })
  }

  Searched { entries: newest_number(@entries), added, waiting: @matches.count_under(key) }
}

// **Withdrawing.** Once a withdrawal has touched its inquiry, a search can never save anything
// again, whatever any caseworker does next, even if that's to register the same id. Nothing calls
// this code.
pub fn a_withdrawn_search_stays_ended(
  edit state: State,
  lexicon: Lexicon,
  owner: Caseworker,
  search: Search,
  caller: Caseworker,
  change: Change,
) -> ProofOnly<Bool> fails nothing {
  claim result

  spec has_begun = search.began_in <= state.turn(owner.name)
  spec was_ended = state.has_ended(owner, search)
  is_done = response_to(() => state.apply(lexicon, caller, change)) is :replied(_)
  spec is_withdrawn =
    is_done and caller.name == owner.name and change is :withdraw_part(id, _) and id == search.id
  proof_only(
    if has_begun {
      search.began_in <= state.turn(owner.name)
        and if was_ended or is_withdrawn { state.has_ended(owner, search) }
    }
  )
}

// ## The index of surnames

fn State.index_entry(edit self, number: EntryNumber, keys: Set<Text>) {
  claim identical(self, State { ..old self, surnames: @surnames })
  claim every key: (Text, EntryNumber) {
    (@surnames.row(key) is not none)
      == ((old @surnames).row(key) is not none or (key.1 == number and keys.has(key.0)))
  }

  for surname in keys {
    invariant every key: (Text, EntryNumber) {
      (@surnames.row(key) is not none)
        == ((old @surnames).row(key) is not none
          or (key.1 == number and keys.has(key.0) and not _rest.has(key.0)))
    }

    @surnames.put((surname, number), Mark {})
  }
}

// Returns the entries from `first` to `last` that could answer this inquiry, in order.
fn State.entries_matching(
  self,
  lexicon: Lexicon,
  edit comparer: Comparer,
  first: EntryNumber,
  last: EntryNumber,
) -> List<EntryNumber> {
  // **Searching.** The index finds just what comparing with every entry would.
  spec query = (old comparer).query
  claim identical(comparer.query, query)
  claim if (old comparer).is_for(lexicon) { comparer.is_for(lexicon) }
  claim if (old comparer).is_for(lexicon)
      and @is_indexed(lexicon)
      and query.profile.has_plain_surnames() {
    every number: EntryNumber {
      result.has(number) == (first <= number <= last and @answers(lexicon, number, query))
    }
  }

  candidates = @entries_with_any(comparer.query.profile.surname_keys(), first, last)
  var matching = List<EntryNumber>()
  for at, number in candidates {
    invariant if (old comparer).is_for(lexicon) { comparer.is_for(lexicon) }
    invariant if (old comparer).is_for(lexicon) {
      every other: EntryNumber {
        matching.has(other) == (candidates[..at].has(other) and @answers(lexicon, other, query))
      }
    }

    publication = @entries.get(number) else panic("an entry is never removed")
    if comparer.matches(lexicon, publication.entry.person) { matching.push(number) }
  }

  prove every number: EntryNumber {
    if @is_indexed(lexicon)
        and query.profile.has_plain_surnames()
        and first <= number <= last
        and @answers(lexicon, number, query) {
      candidates.has(number)
    }
  } by {
    if @entries.row(number) is some(publication) {
      comparison.a_match_shares_a_surname_key(
        query.profile,
        lexicon.profile(publication.entry.person),
      )
    }
  }

  matching
}

// Returns those that are indexed under any of these keys, in order.
fn State.entries_with_any(
  self,
  surnames: Set<Text>,
  first: EntryNumber,
  last: EntryNumber,
) -> List<EntryNumber> {
  claim every number in result { first <= number <= last }
  claim every key: (Text, EntryNumber) {
    if @surnames.row(key) is not none and surnames.has(key.0) and first <= key.1 <= last {
      result.has(key.1)
    }
  }

  var numbers = Set<EntryNumber>()
  for surname in surnames {
    invariant every number in numbers { first <= number <= last }
    invariant every key: (Text, EntryNumber) {
      if @surnames.row(key) is not none
          and surnames.has(key.0)
          and not _rest.has(key.0)
          and first <= key.1 <= last {
        numbers.has(key.1)
      }
    }

    keys = @surnames.all().from((surname, first)).through((surname, last)).keys()
    numbers.extend(keys.map(key => key.1))
  }

  numbers.keys().sorted()
}

// ## Terms for the claims

// Whether its inquiry stands, and no withdrawal has touched it since the search began.
spec fn State.is_running(self, caseworker: Caseworker, search: Search) -> Bool {
  @inquiries.row((caseworker.name, search.id)) is not none
    and @search_status((caseworker.name, search.id)).since <= search.began_in
}

spec fn State.has_ended(self, caseworker: Caseworker, search: Search) -> Bool {
  not @is_running(caseworker, search) and search.began_in < @turn(caseworker.name)
}

// Whether each match that the search found is waiting, unless it was acknowledged, and no other has
// come or gone. Those that are new wait in a new turn.
spec fn State.has_saved(self, earlier: State, caseworker: Caseworker, search: Search) -> Bool {
  (every key: MatchKey {
    @is_waiting(key)
      == (earlier.is_waiting(key)
        or ((key.0, key.1) == (caseworker.name, search.id)
          and search.found.has(key.2)
          and not earlier.is_acknowledged(key)))
  })
    and (every key: MatchKey { @keeps_or_adds(earlier, key) })
    and @turns.differs_only_at(earlier.turns, caseworker.name)
    and @turn(caseworker.name)
      == earlier.turn(caseworker.name)
        + if any number in search.found { earlier.is_new((caseworker.name, search.id, number)) } {
          1
        } else {
          0
        }
}

spec fn State.is_new(self, key: MatchKey) -> Bool {
  not @is_waiting(key) and not @is_acknowledged(key)
}

// Whether this entry is a possible match. It doesn't read the index.
spec fn State.answers(self, lexicon: Lexicon, number: EntryNumber, query: Query) -> Bool {
  @entries.row(number) is some(publication)
    and query.matches(lexicon.profile(publication.entry.person))
}

// Whether each entry is indexed under all of its surnames' keys, by these rules.
spec fn State.is_indexed(self, lexicon: Lexicon) -> Bool {
  every number: EntryNumber { @has_indexed(lexicon, number) }
}

spec fn State.has_indexed(self, lexicon: Lexicon, number: EntryNumber) -> Bool {
  publication = @entries.row(number) else return true
  if lexicon.profile(publication.entry.person) returns found {
    every key: Text {
      if found.has_surname_key(key) { @surnames.row((key, number)) is not none }
    }
  }
}

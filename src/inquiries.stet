// Registering, withdrawing and listing inquiries.
part of state

// Each caseworker has their own quota, since a shared one would tell them about the others.
const max_inquiries = 5_000
const max_codes = 500  // in one inquiry. 25 long Polish names have about half as many.
const inquiries_per_page = 50

fn no_such_inquiry() -> Refusal { refusal(:not_found, "you have no inquiry with this id") }

// Sending the same inquiry again changes nothing.
pub fn State.register(edit self, lexicon: Lexicon, caseworker: Caseworker, inquiry: Inquiry) {
  // **Matching.** The inquiry is saved as it was sent, and with its query.
  claim if succeeds { @has_inquiry(caseworker, inquiry) }
  claim if (old self).has_queries(lexicon) { @has_queries(lexicon) }

  // **Waiting.** It changes no match, no entry and no other inquiry.
  claim identical(self, State {
    ..old self,
    inquiries: @inquiries,
    search_statuses: @search_statuses,
    queries: @queries,
  })

  claim @inquiries.differs_only_at(old @inquiries, (caseworker.name, inquiry.id))

  // **Searching.** A new inquiry hasn't been searched, and takes over no search of an earlier turn.
  claim @search_statuses.differs_only_at(old @search_statuses, (caseworker.name, inquiry.id))
  claim if succeeds and (old @inquiries).row((caseworker.name, inquiry.id)) is none {
    @search_statuses.row((caseworker.name, inquiry.id))
      == SearchStatus { has_finished: false, since: @turn(caseworker.name) }
  } else {
    identical(self, old self)
  }

  // **Size.** It adds no query of more than 500 codes, since everyone shares the memory.
  claim every key: InquiryKey {
    if (old @queries).row(key) is none and @queries.row(key) is some(added) {
      added.profile.code_count() <= 500
    }
  }

  // Any other valid inquiry is accepted, if its id is free and its caseworker has under 5,000.
  claim succeeds
    == (inquiry.person.has_readable_surname()
      and match (old @inquiries).row((caseworker.name, inquiry.id)) {
        some(earlier) => earlier.person == inquiry.person and earlier.is_narrow == inquiry.narrow
        none => (old @inquiries).count_in(:under(caseworker.name)) < 5_000
          and lexicon.profile(inquiry.person).code_count() <= 500
      })

  query = @query_if_new(lexicon, caseworker, inquiry) else return
  key: InquiryKey = (caseworker.name, inquiry.id)
  @inquiries.insert(key, SavedInquiry(inquiry))
  @search_statuses.put(key, SearchStatus { since: @turn(caseworker.name) })
  @queries.insert(key, query)
}

// It fails if `register` would.
pub fn State.is_new_inquiry(
  self,
  lexicon: Lexicon,
  caseworker: Caseworker,
  inquiry: Inquiry,
) -> Bool {
  @query_if_new(lexicon, caseworker, inquiry) is not none
}

// Returns none if this inquiry stands already, and fails if it can't be registered.
fn State.query_if_new(self, lexicon: Lexicon, caseworker: Caseworker, inquiry: Inquiry) -> Query? {
  check_surname(inquiry.person)
  saved = SavedInquiry(inquiry)
  if @inquiries.get((caseworker.name, inquiry.id)) is some(earlier) {
    if earlier != saved {
      fail refusal(:id_taken, "you have a different inquiry with this id")
    }

    return none
  }

  if @inquiries.count_under(caseworker.name) >= max_inquiries {
    fail refusal(:too_many, "a caseworker may have {max_inquiries} inquiries")
  }

  query = saved.query(lexicon)
  if query.profile.code_count() > max_codes {
    fail refusal(:invalid, "these names can be read in too many ways, so use several inquiries")
  }

  query
}

// Removes up to `limit` of an inquiry's matches, and the inquiry too once it has none. Returns
// whether the inquiry is gone. A broad one can have more matches than one change should remove.
pub fn State.withdraw_part(edit self, caseworker: Caseworker, id: Id, limit: Size) -> Bool {
  // **Matching.** An inquiry keeps its query for as long as it stands.
  claim every lexicon: Lexicon {
    if (old self).has_queries(lexicon) { @has_queries(lexicon) }
  }

  // **Waiting.** It changes no entry, no acknowledgment, no other inquiry and no other inquiry's
  // matches.
  claim identical(@entries, old @entries) and identical(@acknowledged, old @acknowledged)
  claim @inquiries.differs_only_at(old @inquiries, (caseworker.name, id))
  claim every key: MatchKey {
    identical(@matches.row(key), (old @matches).row(key))
      or ((key.0, key.1) == (caseworker.name, id) and not @is_waiting(key))
  }

  claim if (old self).is_queued() { @is_queued() }

  // **Searching.** Each part begins a turn, which ends every search of the inquiry so far.
  claim identical(@surnames, old @surnames)
  claim @turns.differs_only_at(old @turns, caseworker.name)
  claim @search_statuses.differs_only_at(old @search_statuses, (caseworker.name, id))
  claim if fails { identical(self, old self) }
  claim if succeeds {
    @turn(caseworker.name) == (old self).turn(caseworker.name) + 1
      and (result or @search_status((caseworker.name, id)).since == @turn(caseworker.name))
  }

  // Any standing inquiry can be withdrawn, and it's gone when this says so.
  claim succeeds == ((old @inquiries).row((caseworker.name, id)) is not none)
  claim if succeeds { result == (@inquiries.row((caseworker.name, id)) is none) }

  key: InquiryKey = (caseworker.name, id)
  if not @inquiries.has(key) { fail no_such_inquiry() }

  waiting = @matches.all().under(key).limit(limit + 1).keys()
  for (_, _, number) in waiting.first_items(limit) {
    invariant if (old self).is_queued() { @is_queued() }

    _ = @remove_match((caseworker.name, id, number))
  }

  // Even the first part ends any search, which would otherwise go on adding matches.
  @start_turn(caseworker.name)
  if waiting.size > limit {
    @search_statuses.put(key, SearchStatus { ..@search_status(key), since: @turn(caseworker.name) })
    return false
  }

  @inquiries.remove(key)
  @search_statuses.remove(key)
  @queries.remove(key)
  true
}

// Removes up to `limit` of the acknowledgments that a withdrawn inquiry left under this id. Returns
// whether there are no more, which has to be so before the id is registered again.
pub fn State.forget_part(edit self, caseworker: Caseworker, id: Id, limit: Size) -> Bool {
  // **Acknowledging.** It forgets nothing of a standing inquiry's, or of any other id's.
  claim identical(self, State { ..old self, acknowledged: @acknowledged })
  claim every key: MatchKey {
    @is_acknowledged(key) == (old self).is_acknowledged(key)
      or ((key.0, key.1) == (caseworker.name, id)
        and @inquiries.row((caseworker.name, id)) is none
        and not @is_acknowledged(key))
  }

  claim result
    == (@inquiries.row((caseworker.name, id)) is not none
      or @acknowledged.count_in(:under((caseworker.name, id))) == 0)

  key: InquiryKey = (caseworker.name, id)
  if @inquiries.has(key) { return true }

  for (_, _, number) in @acknowledged.all().under(key).limit(limit).keys() {
    @acknowledged.remove((caseworker.name, id, number))
  }

  @acknowledged.count_under(key) == 0
}

// Lists a caseworker's inquiries in the order of their ids.
pub fn State.inquiry_page(self, caseworker: Caseworker, after: Id?) -> InquiryPage {
  // **Privacy.** A caseworker is shown only their own inquiries.
  claim every inquiry in result.inquiries {
    @inquiries.row((caseworker.name, inquiry.id))
        == SavedInquiry { person: inquiry.person, is_narrow: inquiry.narrow }
      and inquiry.searched == @search_status((caseworker.name, inquiry.id)).has_finished
  }

  // **Nothing is skipped.** They're the next ones in order, and only a full page has more after it.
  claim every inquiry in result.inquiries { follows(inquiry.id, after) }
  claim every j in 0..result.inquiries.size {
    every i in 0..j { result.inquiries[i].id < result.inquiries[j].id }
  }

  claim result.inquiries.size <= 50
  claim if result.has_more {
    result.inquiries.size == 50 and any id: Id {
      @inquiries.row((caseworker.name, id)) is not none and result.inquiries[49].id < id
    }
  }

  claim every id: Id {
    if @inquiries.row((caseworker.name, id)) is not none and follows(id, after) {
      (any inquiry in result.inquiries { inquiry.id == id })
        or (result.has_more and every inquiry in result.inquiries { inquiry.id < id })
    }
  }

  start: InquiryKey? = if after is some(id) { (caseworker.name, id) } else { none }
  rows =
    @inquiries.all().under(caseworker.name).after(start).limit(inquiries_per_page + 1).to_list()
  prove every row in rows { row.0.0 == caseworker.name }
  prove every j in 0..rows.size {
    every i in 0..j { rows[i].0.1 < rows[j].0.1 }
  }

  prove every id: Id {
    if @inquiries.row((caseworker.name, id)) is not none and follows(id, after) {
      (any row in rows { row.0.1 == id }) or (rows.size == 51 and rows[50].0.1 < id)
    }
  }

  InquiryPage {
    inquiries: rows.first_items(inquiries_per_page).map(((key, saved)) => ListedInquiry {
      id: key.1,
      person: saved.person,
      narrow: saved.is_narrow,
      searched: @search_status(key).has_finished,
    }),
    has_more: rows.size > inquiries_per_page,
  }
}

spec fn follows(id: Id, after: Id?) -> Bool { not (after is some(last) and id <= last) }

// What a start does to the state before any client is served. Each step takes many small changes.
part of state

const old_matches_per_change = 5_000
const inquiries_per_change = 50
const entries_per_change = 100

// A change copies each part of an index that it adds to. So at a start, one ends with the inquiry
// or the entry that brings it to this many surname keys, or it could need the index's memory twice
// over.
const keys_per_change = 250

// How far a start has come. Each step holds the key to go on after.
pub type StartStep =
  | queue_old_matches(MatchKey?)
  | restore_queries(InquiryKey?)
  | restore_surnames(EntryNumber?)
  | ready

pub const first_start_step = StartStep.queue_old_matches(none)

// Does one change's worth of this step, and returns what to do next.
pub fn State.continue_start(edit self, lexicon: Lexicon, step: StartStep) -> StartStep {
  // **Waiting.** A start changes no entry, inquiry, match or acknowledgment.
  claim identical(self, State { ..old self, queue: @queue, queries: @queries, surnames: @surnames })

  match step {
    :queue_old_matches(after) => match @queue_old_matches(after) {
      some(last) => :queue_old_matches(last)
      none => :restore_queries(none)
    }
    :restore_queries(after) => match @restore_queries(lexicon, after) {
      some(last) => :restore_queries(last)
      none => :restore_surnames(none)
    }
    :restore_surnames(after) => match @restore_surnames(lexicon, after) {
      some(last) => :restore_surnames(last)
      none => :ready
    }
    :ready => :ready
  }
}

// Queues the next few matches that were saved before there was a queue. They're all in turn 0,
// which keeps their order. Returns the key to go on after, or none once they're all there.
pub fn State.queue_old_matches(edit self, after: MatchKey?) -> MatchKey? {
  // **Waiting.** It changes nothing but the queue.
  claim identical(self, State { ..old self, queue: @queue })
  claim if (old self).is_queued() { @is_queued() }

  if @queue.size() == @matches.size() { return none }

  rows = @matches.all().after(after).limit(old_matches_per_change).to_list()
  for ((name, id, number), row) in rows { @queue.put((name, row.turn, number, id), Mark {}) }
  rows.last()?.0
}

// Makes the queries of the next few saved inquiries. Returns the key to go on after, or none once
// they're all made, which has to be before any entry is published.
pub fn State.restore_queries(edit self, lexicon: Lexicon, after: InquiryKey?) -> InquiryKey? {
  // **Matching.** These calls skip no inquiry.
  claim if (old self).has_queries_through(lexicon, after) {
    if result is none { @has_queries(lexicon) } else { @has_queries_through(lexicon, result) }
  }

  // **Waiting.** A restart changes nothing that's saved.
  claim identical(self, State { ..old self, queries: @queries })

  rows = @inquiries.all().after(after).limit(inquiries_per_change).to_list()
  prove every key: InquiryKey {
    if @inquiries.row(key) is not none
        and not (after is some(start) and key <= start)
        and (rows.size == 0 or key <= rows[rows.size - 1].0) {
      any row in rows { row.0 == key }
    }
  }

  var key_count = 0
  for at, (key, saved) in rows {
    invariant every other: InquiryKey {
      if (old self).has_query(lexicon, other) { @has_query(lexicon, other) }
    }

    invariant every row in rows[..at] { @has_query(lexicon, row.0) }

    query = saved.query(lexicon)
    key_count += query.profile.surname_keys().size
    @queries.put(key, query)
    if key_count >= keys_per_change { return key }
  }

  rows.last()?.0
}

// Indexes the next few saved entries. Returns the number to go on after, or none once they're all
// indexed, which has to be before any search.
pub fn State.restore_surnames(edit self, lexicon: Lexicon, after: EntryNumber?) -> EntryNumber? {
  // **Searching.** These calls skip no entry.
  claim if (old self).is_indexed_through(lexicon, after) {
    if result is none { @is_indexed(lexicon) } else { @is_indexed_through(lexicon, result) }
  }

  // **Waiting.** A restart changes nothing that's saved.
  claim identical(self, State { ..old self, surnames: @surnames })

  rows = @entries.all().after(after).limit(entries_per_change).to_list()
  prove every number: EntryNumber {
    if @entries.row(number) is not none
        and not (after is some(start) and number <= start)
        and (rows.size == 0 or number <= rows[rows.size - 1].0) {
      any row in rows { row.0 == number }
    }
  }

  var key_count = 0
  for at, (number, publication) in rows {
    invariant every other: EntryNumber {
      if (old self).has_indexed(lexicon, other) { @has_indexed(lexicon, other) }
    }

    invariant every row in rows[..at] { @has_indexed(lexicon, row.0) }

    keys = lexicon.surname_keys(publication.entry.person)
    @index_entry(number, keys)
    key_count += keys.size
    if key_count >= keys_per_change { return number }
  }

  rows.last()?.0
}

// ## Terms for the claims

// `has_queries`, but for the inquiries after `last`. With none, it's true at each start.
spec fn State.has_queries_through(self, lexicon: Lexicon, last: InquiryKey?) -> Bool {
  every key: InquiryKey {
    if @inquiries.row(key) is none or (last is some(end) and key <= end) {
      @has_query(lexicon, key)
    }
  }
}

// `is_indexed`, but for the entries after `last`. With none, it's true at each start.
spec fn State.is_indexed_through(self, lexicon: Lexicon, last: EntryNumber?) -> Bool {
  every number: EntryNumber {
    if last is some(end) and number <= end { @has_indexed(lexicon, number) }
  }
}

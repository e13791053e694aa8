// The rules that every change has to follow. The store refuses a change that breaks one, and each
// `proved require` shows that no request can.
part of state

pub State is saved_state.Stored {
  fn rules(before: State, after: State, edit tx: saved_state.Tx) {
    // This is read once and not for each match, which made publishing 15% slower.
    next_entry: EntryNumber = newest_number(before.entries) + 1

    entries_are_fixed(before, after, edit tx)
    matches_come_last(before, after, next_entry, edit tx)
    acknowledgments_last(before, after, edit tx)
    acknowledged_stay_away(before, after, next_entry, edit tx)
    inquiries_start_afresh(before, after, edit tx)
    matches_have_inquiries(before, after, edit tx)
    inquiries_are_fixed(before, after, edit tx)
    queries_are_ready(before, after, edit tx)

    // This is proved and never run, since checking it slowed down every change to a match.
    if not tx.skips_proof {
      proved require if before.is_queued() { after.is_queued() }
    }
  }
}

fn entries_are_fixed(before: State, after: State, edit tx: saved_state.Tx) {
  holds = after.entries.all_old_rows(before.entries, _ => false)
  kept = tx.keeps_rule("a published entry is never changed or removed", holds)
  proved require kept
}

// A watcher only looks past the last match that it sent, so it would miss one that came in earlier,
// and be sent one again that moved.
fn matches_come_last(
  before: State,
  after: State,
  next_entry: EntryNumber,
  edit tx: saved_state.Tx,
) {
  is_publishing = after.entries.has(next_entry)
  holds = after.matches.all_changes(
    before.matches,
    ((name, _, number), earlier, row) => row is none
      or (earlier is none
        and row?.turn == after.turn(name)
        and (after.turn(name) > before.turn(name) or (is_publishing and number == next_entry))),
  ) and after.turns.all_changes(before.turns, (name, _, _) => after.turn(name) > before.turn(name))
  kept = tx.keeps_rule("a match begins to wait behind all the others", holds)
  proved require kept
}

fn acknowledgments_last(before: State, after: State, edit tx: saved_state.Tx) {
  holds = after.acknowledged.all_changes(
    before.acknowledged,
    ((name, id, _), _, row) => row is not none
      or not (before.inquiries.has((name, id)) and after.inquiries.has((name, id))),
  )
  kept = tx.keeps_rule("an acknowledgment lasts as long as its inquiry", holds)
  proved require kept
}

// Nobody can have acknowledged a new entry, so its matches aren't looked up.
fn acknowledged_stay_away(
  before: State,
  after: State,
  next_entry: EntryNumber,
  edit tx: saved_state.Tx,
) {
  holds = after.matches.all_changes(
    before.matches,
    (key, _, row) => row is none or key.2 >= next_entry or not after.acknowledged.has(key),
  )
  kept = tx.keeps_rule("an acknowledged match never waits again", holds)
  proved require kept
}

fn inquiries_start_afresh(before: State, after: State, edit tx: saved_state.Tx) {
  holds = after.inquiries.all_changes(
    before.inquiries,
    (key, earlier, _) => earlier is not none or after.acknowledged.count_under(key) == 0,
  )
  kept = tx.keeps_rule("a new inquiry has no acknowledgments", holds)
  proved require kept
}

fn matches_have_inquiries(before: State, after: State, edit tx: saved_state.Tx) {
  holds = after.matches.all_changes(
    before.matches,
    ((name, id, _), _, row) => row is none or after.inquiries.has((name, id)),
  )
    and after.inquiries.all_changes(
      before.inquiries,
      (key, _, row) => row is not none or after.matches.count_under(key) == 0,
    )
  tx.guard_rule("a match is for an inquiry of its own caseworker's", holds)
}

// A changed inquiry's query and its waiting matches would no longer be about the same person.
fn inquiries_are_fixed(before: State, after: State, edit tx: saved_state.Tx) {
  holds = after.inquiries.all_changes(
    before.inquiries,
    (_, earlier, row) => earlier is none or row is none,
  )
  kept = tx.keeps_rule("a standing inquiry is never changed", holds)
  proved require kept
}

// An inquiry with no query would miss the entry for good.
fn queries_are_ready(before: State, after: State, edit tx: saved_state.Tx) {
  holds = after.entries.all_changes(
    before.entries,
    (_, _, _) => before.queries.size() == before.inquiries.size(),
  )
  tx.guard_rule("an entry isn't published until every inquiry has a query", holds)
}

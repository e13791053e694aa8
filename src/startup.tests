import ./samples

test "old matches are all queued, even if a start is cut short" {
  var state = State {}
  for number in 1..=12_000 { state.matches.put(("ann", "a", number), Unacknowledged {}) }
  _ = state.queue_old_matches(none)
  var after = state.queue_old_matches(none)
  while after is not none { after = state.queue_old_matches(after) }
  expect state.queue.count_under(("ann", 0)) == 12_000
  expect state.queue_old_matches(none) is none
}

test "a start indexes every entry, however many there are" {
  lexicon = samples.lexicon()
  var state = state_with_matches(250)
  state.restart(lexicon)
  var comparer = Comparer(SavedInquiry { person: inquiry(0).person }.query(lexicon))
  expect state.entries_matching(lexicon, edit comparer, 1, 250).size == 250
}

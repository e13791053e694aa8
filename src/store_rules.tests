import ./samples

fn is_allowed(make_edit: fn(edit State)) -> Bool {
  is_allowed_from(state_with_matches(1), make_edit)
}

fn is_allowed_from(before: State, make_edit: fn(edit State)) -> Bool {
  var after = copy before, tx = saved_state.fake_tx("", Moment.epoch())
  make_edit(edit after)
  saved_state.run_rules(before, after, edit tx)
  tx.broken_rule is none
}

test "the store refuses to change an entry, or to keep a match without its owner's inquiry" {
  expect is_allowed(state => _ = state.remove_match(("ann", "0000", 1)))
  expect not is_allowed(
    state => _ = state.entries.update(1, row => row.entry.person.surname = "Schwartz")
  )
  expect not is_allowed(state => {
    state.turns.put("bo", 1)
    state.add_match(("bo", "0000", 1))
  })

  expect not is_allowed(state => state.inquiries.remove(("ann", "0000")))
}

test "the store refuses to change an inquiry, or to save a match without a new entry or turn" {
  expect not is_allowed(state => state.add_match(("ann", "0000", 2)))
  expect not is_allowed(
    state => _ = state.inquiries.update(("ann", "0000"), row => row.person.surname = "Blum")
  )
  expect not is_allowed(
    state => _ = state.inquiries.update(("ann", "0000"), row => row.is_narrow = true)
  )
  for is_new_turn in [false, true] {
    expect is_new_turn == is_allowed(state => {
      state.register(samples.lexicon(), access.caseworker("ann"), inquiry(1))
      if is_new_turn { state.turns.put("ann", 1) }
      state.add_match(("ann", "0001", 1))
    })
  }
}

test "the store refuses to move a match" {
  expect not is_allowed(state => {
    _ = state.remove_match(("ann", "0000", 1))
    state.turns.put("ann", 1)
    state.add_match(("ann", "0000", 1))
  })
}

test "the store refuses to undo an acknowledgment, or to pass one on to a new inquiry" {
  (lexicon, ann) = (samples.lexicon(), access.caseworker("ann"))
  var seen = state_with_matches(1)
  seen.acknowledge(ann, "0000", 1)
  expect not is_allowed_from(seen, state => state.acknowledged.remove(("ann", "0000", 1)))
  expect not is_allowed_from(seen, state => {
    state.turns.put("ann", 1)
    state.add_match(("ann", "0000", 1))
  })

  expect seen.withdraw_part(ann, "0000", 1)
  expect not is_allowed_from(seen, state => state.register(lexicon, ann, inquiry(0)))
  expect is_allowed_from(seen, state => {
    _ = state.forget_part(ann, "0000", 1)
    state.register(lexicon, ann, inquiry(0))
  })
}

test "after a start, the store refuses an entry until the queries have been restored" {
  lexicon = samples.lexicon()
  ida = access.archivist("ida")
  entry = Entry { id: "late", source: "A list", person: inquiry(0).person }
  var started = state_with_matches(1)
  started.queries.clear()
  expect not is_allowed_from(started, state => _ = state.publish(lexicon, ida, entry))

  _ = started.restore_queries(lexicon, none)
  expect is_allowed_from(started, state => _ = state.publish(lexicon, ida, entry))
}

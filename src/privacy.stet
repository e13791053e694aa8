// Proves that nothing that a client is told depends on another caseworker's inquiries or matches.
// Nothing calls this code, and a new kind of request needs a function here, or a case of `Change`.
//
// Take two states that look alike to a caseworker, and differ in any other way. Each of their
// requests gets the same reply or refusal in both, and each change leaves the two looking alike.
part of state

type Response<T> = replied(T) | refused(Refusal)

fn response_to<T>(request: fn() -> T fails Refusal) -> Response<T> {
  :replied(request() catch reason { return :refused(reason) })
}

// Whether the two have the same entries, and this caseworker has the same inquiries, searches,
// matches and acknowledgments.
spec fn look_alike_to(name: Text, a: State, b: State) -> Bool {
  (every number: EntryNumber { a.entries.row(number) == b.entries.row(number) })
    and a.inquiries.count_in(:under(name)) == b.inquiries.count_in(:under(name))
    and (every id: Id { a.inquiries.row((name, id)) == b.inquiries.row((name, id)) })
    and (every id: Id {
      a.search_statuses.row((name, id)) == b.search_statuses.row((name, id))
    })
    and a.turn(name) == b.turn(name)
    and every key: MatchKey {
      if key.0 == name {
        a.matches.row(key) == b.matches.row(key)
          and a.is_acknowledged(key) == b.is_acknowledged(key)
      }
    }
}

pub type Change =
  | register(Inquiry)
  | acknowledge(Id, EntryNumber)
  | withdraw_part(Id, Size)
  | forget_part(Id, Size)
  | save_found(Search)
  | finish_search(Search)

fn State.apply(edit self, lexicon: Lexicon, caseworker: Caseworker, change: Change) fails Refusal {
  match change {
    :register(inquiry) => @register(lexicon, caseworker, inquiry)
    :acknowledge(id, entry) => @acknowledge(caseworker, id, entry)
    :withdraw_part(id, limit) => _ = @withdraw_part(caseworker, id, limit)
    :forget_part(id, limit) => _ = @forget_part(caseworker, id, limit)
    :save_found(search) => _ = @save_found(caseworker, search)
    :finish_search(search) => _ = @finish_search(caseworker, search)
  }
}

// **Privacy.** What one caseworker does makes no difference to how the state looks to another.
pub fn a_change_is_hidden_from_others(
  edit state: State,
  lexicon: Lexicon,
  asker: Caseworker,
  change: Change,
  other: Text,
) -> ProofOnly<Bool> fails nothing {
  claim result

  spec before = state
  state.apply(lexicon, asker, change) catch _ {}
  proof_only(other == asker.name or look_alike_to(other, before, state))
}

// **Privacy.** A caseworker's change is accepted in both, or refused in the same words.
// - That a withdrawal removes the same rows from both, in as many parts, is only tested.
pub fn a_change_tells_nothing(
  edit a: State,
  edit b: State,
  lexicon: Lexicon,
  caller: Caseworker,
  change: Change,
) -> ProofOnly<Bool> fails nothing {
  claim result

  spec were_alike = look_alike_to(caller.name, a, b)
  in_a = response_to(() => a.apply(lexicon, caller, change))
  in_b = response_to(() => b.apply(lexicon, caller, change))
  proof_only(
    if were_alike {
      in_a == in_b
        and (change is :withdraw_part(_, _) | :forget_part(_, _)
          or look_alike_to(caller.name, a, b))
    }
  )
}

// **Privacy.** With memory full, this answer decides a `register`'s refusal. It's the same in both.
pub fn being_new_tells_nothing(
  a: State,
  b: State,
  lexicon: Lexicon,
  caller: Caseworker,
  inquiry: Inquiry,
) -> ProofOnly<Bool> fails nothing {
  claim result

  in_a = response_to(() => a.is_new_inquiry(lexicon, caller, inquiry))
  in_b = response_to(() => b.is_new_inquiry(lexicon, caller, inquiry))
  proof_only(if look_alike_to(caller.name, a, b) { in_a == in_b })
}

// **Privacy.** An archivist's number or refusal is worked out from the entries alone.
pub fn publishing_tells_nothing(
  edit state: State,
  lexicon: Lexicon,
  caller: Archivist,
  entry: Entry,
) -> Bool fails nothing {
  claim result

  from_entries_alone = response_to(() => number_for(state.entries, caller, entry))
  response_to(() => state.publish(lexicon, caller, entry)) == from_entries_alone
}

// **Privacy.** Which matches an entry gives a caseworker doesn't depend on anyone else's inquiries.
pub fn publishing_keeps_them_alike(
  edit a: State,
  edit b: State,
  lexicon: Lexicon,
  caller: Archivist,
  entry: Entry,
  name: Text,
) -> ProofOnly<Bool> fails nothing {
  claim result

  spec were_alike = look_alike_to(name, a, b) and a.has_queries(lexicon) and b.has_queries(lexicon)
  in_a = a.publish(lexicon, caller, entry) catch _ { return proof_only(true) }
  in_b = b.publish(lexicon, caller, entry) catch _ { return proof_only(true) }
  proof_only(if were_alike and in_a == in_b { look_alike_to(name, a, b) })
}

// **Privacy.** A search begins in both, or is refused in the same words. What it then finds depends
// on just its inquiry and the entries, by the claim of `compare_next`, and saving that is a
// `Change`.
// - That its reply has the same counts is only tested.
pub fn searching_tells_nothing(a: State, b: State, caller: Caseworker, id: Id) -> ProofOnly<Bool>
    fails nothing {
  claim result

  in_a = response_to(() => a.begin_search(caller, id).began_in)
  in_b = response_to(() => b.begin_search(caller, id).began_in)
  proof_only(if look_alike_to(caller.name, a, b) { in_a == in_b })
}

// **Privacy.** A page of inquiries is the same in both, and so is whether more follow.
pub fn listing_tells_nothing(a: State, b: State, caller: Caseworker, after: Id?) -> ProofOnly<Bool>
    fails nothing {
  claim result

  in_a = a.inquiry_page(caller, after)
  in_b = b.inquiry_page(caller, after)
  prove if look_alike_to(caller.name, a, b) { in_a == in_b } by {
    (xs, ys) = (in_a.inquiries, in_b.inquiries)
    prove every i in 0..min(xs.size, ys.size) { xs[i].id == ys[i].id }
    prove xs.size == ys.size
    prove every i in 0..xs.size { xs[i] == ys[i] }
    prove in_a.has_more == in_b.has_more
  }

  proof_only(if look_alike_to(caller.name, a, b) { in_a == in_b })
}

// **Privacy.** The next matches to send are the same in both.
pub fn watching_tells_nothing(
  a: State,
  b: State,
  caller: Caseworker,
  position: Position,
  limit: Size,
) -> ProofOnly<Bool> fails nothing {
  claim result

  spec are_alike = look_alike_to(caller.name, a, b) and a.is_queued() and b.is_queued()
  in_a = a.matches_after(caller, position, limit)
  in_b = b.matches_after(caller, position, limit)
  prove if are_alike { in_a == in_b } by {
    prove every key: QueueKey {
      a.is_in_queue_of(caller, key) == b.is_in_queue_of(caller, key)
    }

    later_a = a.queue.all().after(position.key(caller.name)).rows_left()
    later_b = b.queue.all().after(position.key(caller.name)).rows_left()
    prove every key: QueueKey {
      if key.0 == caller.name { later_a.has(key) == later_b.has(key) }
    }

    prove every waiting in in_a {
      b.is_in_queue_of(caller, waiting.key(caller.name)) and later_b.has(waiting.key(caller.name))
    }

    prove every waiting in in_b {
      a.is_in_queue_of(caller, waiting.key(caller.name)) and later_a.has(waiting.key(caller.name))
    }

    prove every i in 0..min(in_a.size, in_b.size) {
      in_a[i].key(caller.name) == in_b[i].key(caller.name)
    }

    if in_b.get(in_a.size) is some(extra) {
      prove a.is_in_queue_of(caller, extra.key(caller.name)) and later_a.has(extra.key(caller.name))
      prove every i in 0..in_a.size { in_a[i].key(caller.name) < extra.key(caller.name) }

      prove in_a.size == limit
    }

    if in_a.get(in_b.size) is some(extra) {
      prove b.is_in_queue_of(caller, extra.key(caller.name)) and later_b.has(extra.key(caller.name))
      prove every i in 0..in_b.size { in_b[i].key(caller.name) < extra.key(caller.name) }

      prove in_b.size == limit
    }

    prove in_a.size == in_b.size
    prove every i in 0..in_a.size { in_a[i] == in_b[i] }
  }

  proof_only(if are_alike { in_a == in_b })
}

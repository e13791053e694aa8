// Each caseworker's waiting matches, in the order that they're sent, until they're acknowledged.
part of state

pub data Match { inquiry: Inquiry, number: EntryNumber, publication: Publication, turn: Turn }

// A place among one caseworker's matches. The default comes before them all.
pub data Position { last: (Turn, EntryNumber, Id)? = none }

fn Position.key(self, name: Text) -> QueueKey? {
  (turn, number, id) = try @last
  (name, turn, number, id)
}

pub fn Match.position(self) -> Position { Position { last: (@turn, @number, @inquiry.id) } }

fn State.turn(self, name: Text) -> Turn { @turns.get(name) else 0 }

fn State.start_turn(edit self, name: Text) { @turns.put(name, @turn(name) + 1) }

fn State.add_match(edit self, key: MatchKey) {
  (name, id, number) = key
  turn = @turn(name)
  @matches.insert(key, Unacknowledged { turn })
  @queue.put((name, turn, number, id), Mark {})
}

// Returns false if it wasn't waiting.
fn State.remove_match(edit self, key: MatchKey) -> Bool {
  (name, id, number) = key
  waiting = @matches.get(key) else return false
  @matches.remove(key)
  @queue.remove((name, waiting.turn, number, id))
  true
}

// Returns a caseworker's next matches. A new match always comes after the position of any earlier
// one.
pub fn State.matches_after(
  self,
  caseworker: Caseworker,
  position: Position,
  limit: Size,
) -> List<Match> {
  // **Privacy, and names.** Each match is this caseworker's, for an inquiry of their own, and has
  // the entry as it was saved.
  claim every waiting in result {
    @queue.row(waiting.key(caseworker.name)) is not none
      and @has_inquiry(caseworker, waiting.inquiry)
      and @entries.row(waiting.number) == waiting.publication
  }

  // **Nothing is skipped.** They're the next ones in order, and fewer than `limit` only at the end.
  // The prover doesn't know that `after` is `>` for keys of four parts, so that's only tested.
  spec later = @queue.all().after(position.key(caseworker.name)).rows_left()
  claim result.size <= limit
  claim every waiting in result { later.has(waiting.key(caseworker.name)) }
  claim every j in 0..result.size {
    every i in 0..j {
      result[i].key(caseworker.name) < result[j].key(caseworker.name)
    }
  }

  claim every key: QueueKey {
    if @is_in_queue_of(caseworker, key) and (position.last is none or later.has(key)) {
      (any waiting in result { waiting.key(caseworker.name) == key })
        or (result.size == limit and every waiting in result { waiting.key(caseworker.name) < key })
    }
  }

  var found = List<Match>()
  keys =
    @queue.all().after(position.key(caseworker.name)).under(caseworker.name).limit(limit).keys()
  prove every key in keys { @is_in_queue_of(caseworker, key) }
  prove every key in keys { later.has(key) }
  prove every j in 0..keys.size {
    every i in 0..j { keys[i] < keys[j] }
  }

  prove every key: QueueKey {
    if @is_in_queue_of(caseworker, key) and (position.last is none or later.has(key)) {
      keys.has(key) or (keys.size == limit and every earlier in keys { earlier < key })
    }
  }

  for at, (_, turn, number, id) in keys {
    invariant found.size == at
    invariant every i in 0..at { found[i].key(caseworker.name) == keys[i] }
    invariant every waiting in found {
      @has_inquiry(caseworker, waiting.inquiry)
        and @entries.row(waiting.number) == waiting.publication
    }

    saved = @inquiries.get((caseworker.name, id)) else panic("a match's inquiry is kept")
    inquiry = Inquiry { id, person: saved.person, narrow: saved.is_narrow }
    publication = @entries.get(number) else panic("an entry is never removed")
    found.push(Match { inquiry, number, publication, turn })
  }

  found
}

pub fn State.acknowledge(edit self, caseworker: Caseworker, inquiry: Id, entry: EntryNumber) {
  // **Waiting.** Acknowledging a match leaves every other one waiting.
  claim @matches.differs_only_at(old @matches, (caseworker.name, inquiry, entry))
  claim @acknowledged.differs_only_at(old @acknowledged, (caseworker.name, inquiry, entry))
  claim identical(self, State {
    ..old self,
    matches: @matches,
    queue: @queue,
    acknowledged: @acknowledged,
  })

  claim if (old self).is_queued() { @is_queued() }

  // Any waiting match can be acknowledged, and then it's gone and remembered.
  claim if succeeds { @is_acknowledged((caseworker.name, inquiry, entry)) }
  claim succeeds == (old self).is_waiting((caseworker.name, inquiry, entry))
  claim not @is_waiting((caseworker.name, inquiry, entry))

  key: MatchKey = (caseworker.name, inquiry, entry)
  if not @remove_match(key) { fail refusal(:not_found, "you have no such match waiting") }
  @acknowledged.put(key, Mark {})
}

// ## Terms for the claims

spec fn State.is_in_queue_of(self, caseworker: Caseworker, key: QueueKey) -> Bool {
  key.0 == caseworker.name and @queue.row(key) is not none
}

spec fn Match.key(self, name: Text) -> QueueKey { (name, @turn, @number, @inquiry.id) }

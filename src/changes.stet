// How a request changes the store, and what its client is told if it can't.
import error
import server/rules
import ./memory
import ./protocol { Refusal, refusal }
import ./state { State, database }

// One request's changes. It may take several, so a failure after the first leaves it partly done.
pub type Changes { has_saved: Bool = false }

pub fn Changes.new() -> Changes { Changes {} }

// Makes a change that may add an inquiry, an entry or a match.
//
// With memory full, only what's new is refused, so a request that's sent again gets its usual
// reply. `is_new` is asked first, since just working out a change can take a lot of memory. It
// should fail on a request that could never be taken, or the client would be told to try later.
pub fn Changes.add<T: Copy + Owned, E: Copy + Owned>(
  edit self,
  is_new: fn(State) -> Bool fails E,
  make: fn(edit State) -> T fails E,
) -> T {
  is_full = memory.is_full()
  value = database.change(rules.no_caller(), (state, _) => {
    if is_full and is_new(state) { fail memory.full() }
    make(edit state)
  })

  @has_saved = true
  value
}

// Makes a change that removes more than it adds, which full memory doesn't stop.
pub fn Changes.remove<T: Copy + Owned, E: Copy + Owned>(
  edit self,
  make: fn(edit State) -> T fails E,
) -> T {
  value = database.change(rules.no_caller(), (state, tx) => {
    tx.allow_when_full()
    make(edit state)
  })

  @has_saved = true
  value
}

pub fn Changes.refusal_for(self, failure: error.Error) -> Refusal {
  storage_refusal(if @has_saved { failure.as_partly_done() } else { failure })
}

fn storage_refusal(failure: error.Error) -> Refusal {
  Log.line("the store failed: {failure}")
  match (failure.had_no_effect(), failure.cause is :no_memory) {
    (true, true) => refusal(:try_later, "the broker's memory is full, so nothing was changed")
    (true, false) =>
      refusal(:try_later, "the broker can't use its store just now, and nothing was changed")
    (false, true) =>
      refusal(:unconfirmed, "the broker's memory is full, so send this again later to finish it")
    (false, false) => refusal(:unconfirmed, "this may not have been saved, so send it again")
  }
}

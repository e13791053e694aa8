// How a request changes the store.
import server/rules
import ./memory
import ./state { State, database }

// Makes a change that may add an inquiry, an entry or a match.
//
// With memory full, only what's new is refused, so a request that's sent again gets its usual
// reply. `is_new` is asked first, since just working out a change can take a lot of memory. It has
// to fail as `make` would, or a client would be told to try later with what can never be taken.
pub fn add<T: Copy + Owned, E: Copy + Owned>(
  is_new: fn(State) -> Bool fails E,
  make: fn(edit State) -> T fails E,
) -> T {
  is_full = memory.is_full()
  database.change(rules.no_caller(), (state, _) => {
    if is_full and is_new(state) { fail memory.full() }
    make(edit state)
  })
}

// The saved data, and the rules that every change to it has to follow.
import server/saved_state
import server/store
import ./protocol { refusal }
import ./records { Entry, EntryNumber, Id }

pub type State {
  // The archive only grows, so it's kept on disk.
  entries: store.Table<EntryNumber, Entry, store.OnDisk, EntryIndexes> = store.Table(),
  entry_count: Size = 0,
}

pub State is store.Tables

data EntryIndexes { id: store.Index<Id> }

EntryIndexes is store.Indexes<EntryNumber, Entry> {
  fn add_keys(edit self, _number: EntryNumber, entry: Entry) { @id.add_unique(entry.id) }
}

pub const database = saved_state.Database<State>.new()

pub State is saved_state.Stored {
  fn rules(before: State, after: State, edit tx: saved_state.Tx) {
    entries_are_fixed = after.entries.all_old_rows(before.entries, _ => false)
    tx.guard_rule("a published entry is never changed or removed", entries_are_fixed)
  }
}

// Returns the entry's number. Sending the same entry again changes nothing, so a client that got no
// reply can safely retry.
pub fn State.publish(edit self, entry: Entry) -> EntryNumber {
  if @entries.find(it => it.id, entry.id) is some((number, earlier)) {
    if earlier != entry { fail refusal(:id_taken, "a different entry has this id") }
    return number
  }

  number = @entry_count + 1
  @entry_count = number
  @entries.insert(number, entry)
  number
}

// The saved data, and the rules that every change to it has to follow.
import server/saved_state
import server/store
import ./access { Archivist }
import ./protocol { refusal }
import ./records { Entry, EntryNumber, Id, Publication }

pub type State {
  // The archive only grows, so it's kept on disk.
  entries: store.Table<EntryNumber, Publication, store.OnDisk, EntryIndexes> = store.Table(),
  entry_count: Size = 0,
}

pub State is store.Tables

data EntryIndexes { id: store.Index<(Text, Id)> }  // by archivist and id

EntryIndexes is store.Indexes<EntryNumber, Publication> {
  fn add_keys(edit self, _number: EntryNumber, publication: Publication) {
    @id.add_unique((publication.archivist, publication.entry.id))
  }
}

pub const database = saved_state.Database<State>.new()

pub State is saved_state.Stored {
  fn rules(before: State, after: State, edit tx: saved_state.Tx) {
    entries_are_fixed = after.entries.all_old_rows(before.entries, _ => false)
    tx.guard_rule("a published entry is never changed or removed", entries_are_fixed)
  }
}

// Returns the entry's number. Sending the same entry again changes nothing, so a client that got no
// reply can safely retry.
pub fn State.publish(edit self, archivist: Archivist, entry: Entry) -> EntryNumber {
  if @entries.find(it => it.id, (archivist.name, entry.id)) is some((number, earlier)) {
    if earlier.entry != entry {
      fail refusal(:id_taken, "you've published a different entry with this id")
    }

    return number
  }

  number = @entry_count + 1
  @entry_count = number
  @entries.insert(number, Publication { archivist: archivist.name, entry })
  number
}

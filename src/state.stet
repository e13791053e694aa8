// The saved data, and the rules that every change to it has to follow.
import server/saved_state
import server/store
import ./access { Archivist, Caseworker }
import ./protocol { InquiryPage, refusal }
import ./records { Entry, EntryNumber, Id, Inquiry, Person, Publication }

// Each caseworker has their own quota, since a shared one would tell them about the others.
const max_inquiries = 5_000
const inquiries_per_page = 50

// A caseworker's name, and their id for the inquiry.
type InquiryKey = (Text, Id)

pub type State {
  // The archive only grows, so it's kept on disk.
  entries: store.Table<EntryNumber, Publication, store.OnDisk, EntryIndexes> = store.Table(),
  entry_count: Size = 0,
  inquiries: store.Table<InquiryKey, Person> = store.Table(),
}

pub State is store.Tables

data EntryIndexes { id: store.Index<(Text, Id)> }  // by archivist and id

EntryIndexes is store.Indexes<EntryNumber, Publication> {
  fn add_keys(edit self, _number: EntryNumber, publication: Publication) {
    @id.add_unique((publication.archivist, publication.entry.id))
  }
}

pub const database = saved_state.Database<State>.new()

pub State is saved_state.Stored {
  fn rules(before: State, after: State, edit tx: saved_state.Tx) {
    entries_are_fixed = after.entries.all_old_rows(before.entries, _ => false)
    tx.guard_rule("a published entry is never changed or removed", entries_are_fixed)
  }
}

fn check_surname(person: Person) {
  if not person.has_readable_surname() {
    fail refusal(:invalid, "a surname or a former surname needs at least one letter")
  }
}

// ## Inquiries

// Sending the same inquiry again changes nothing.
pub fn State.register(edit self, caseworker: Caseworker, inquiry: Inquiry) {
  check_surname(inquiry.person)
  key: InquiryKey = (caseworker.name, inquiry.id)
  if @inquiries.get(key) is some(earlier) {
    if earlier != inquiry.person {
      fail refusal(:id_taken, "you have a different inquiry with this id")
    }

    return
  }

  if @inquiries.count_under(caseworker.name) >= max_inquiries {
    fail refusal(:too_many, "a caseworker may have {max_inquiries} inquiries")
  }

  @inquiries.insert(key, inquiry.person)
}

// Lists a caseworker's inquiries in the order of their ids.
pub fn State.inquiry_page(self, caseworker: Caseworker, after: Id?) -> InquiryPage {
  start: (Text, Text) = (caseworker.name, if after is some(id) { id } else { "" })
  rows =
    @inquiries.all().under(caseworker.name).after(start).limit(inquiries_per_page + 1).to_list()
  InquiryPage {
    inquiries: rows.first_items(inquiries_per_page)
      .map((((_, id), person)) => Inquiry { id, person }),
    has_more: rows.size > inquiries_per_page,
  }
}

// ## Entries

// Returns the entry's number. Sending the same entry again changes nothing, so a client that got no
// reply can safely retry.
pub fn State.publish(edit self, archivist: Archivist, entry: Entry) -> EntryNumber {
  check_surname(entry.person)
  if @entries.find(it => it.id, (archivist.name, entry.id)) is some((number, earlier)) {
    if earlier.entry != entry {
      fail refusal(:id_taken, "you've published a different entry with this id")
    }

    return number
  }

  number = @entry_count + 1
  @entry_count = number
  @entries.insert(number, Publication { archivist: archivist.name, entry })
  number
}

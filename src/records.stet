// What clients tell the broker. Each limit is part of a type, so it's checked once, where a request
// is read.
import json { Json }
import ./spelling

// A client's own label for something that it sends.
pub type Id = Text where 1 <= it.size <= 64, "must be 1 to 64 bytes"

// A name of a person or a place, exactly as it was written.
pub type Name = Text where 1 <= it.size <= 200, "must be 1 to 200 bytes"
pub type Names = List<Name> where it.size <= 8, "may have at most 8 names"

// The range keeps out placeholders such as 0 and 9999, which would turn a missing date into a
// conflict.
pub type Year = Int where 1800 <= it <= 2100
pub type Margin = Int where 0 <= it <= 100

pub data Birth is Json { year: Year, give_or_take: Margin = 0 }

pub data Person is Json {
  given_names: Names = [],
  surname: Name,
  former_surnames: Names = [],
  places: Names = [],
  born: Birth? = none,
}

// Without one, a person could never be matched.
pub fn Person.has_readable_surname(self) -> Bool {
  not spelling.key(@surname).is_empty()
    or @former_surnames.any(name => not spelling.key(name).is_empty())
}

// Someone whom a caseworker is looking for. A narrow inquiry passes over most other given names.
pub data Inquiry is Json { id: Id, person: Person, narrow: Bool = false }

pub type Source = Text where 1 <= it.size <= 1_000, "must be 1 to 1000 bytes"
pub type Notes = Text where it.size <= 4_000, "may be at most 4000 bytes"

// One person on a transcribed page. `source` says where to find the page.
pub data Entry is Json { id: Id, source: Source, person: Person, notes: Notes = "" }

// Entries are numbered from 1, in the order that they were published.
pub type EntryNumber = Int where 1 <= it

pub data Publication is Json { archivist: Text, entry: Entry }

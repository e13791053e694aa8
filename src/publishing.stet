// Publishing an entry, and comparing it with the standing inquiries.
part of state

// Saves an entry along with its matches, and returns its number. Sending the same entry again
// changes nothing, so a client that got no reply can safely retry.
pub fn State.publish(
  edit self,
  lexicon: Lexicon,
  archivist: Archivist,
  entry: Entry,
) -> EntryNumber {
  // **Names.** The entry that has this number is just what was sent.
  claim if succeeds { @entries.row(result)?.entry == entry }
  claim if succeeds { @entries.row(result)?.archivist == archivist.name }

  // Any valid entry is accepted, unless its archivist has used its id for a different one.
  claim if fails and entry.person.has_readable_surname() {
    any number: EntryNumber {
      @entries.row(number) is some(earlier)
        and earlier.archivist == archivist.name
        and earlier.entry.id == entry.id
        and earlier.entry != entry
    }
  }

  // **Matching.** A new entry gets a match for each inquiry that it could answer, and for no other.
  claim if succeeds and (old self).has_queries(lexicon) and (old @entries).row(result) is none {
    every key: MatchKey {
      @is_waiting(key)
        == ((old self).is_waiting(key)
          or (key.2 == result and @asks_about(lexicon, (key.0, key.1), entry.person)))
    }
  }

  // **Searching.** A later search can find it.
  claim if (old self).is_indexed(lexicon) { @is_indexed(lexicon) }

  // **Waiting.** It leaves every inquiry as it was, and the matches of every earlier entry.
  claim identical(self, State {
    ..old self,
    entries: @entries,
    matches: @matches,
    queue: @queue,
    surnames: @surnames,
  })

  claim if succeeds {
    every key: MatchKey {
      @keeps_or_adds(old self, key)
        and (key.2 == result or @is_waiting(key) == (old self).is_waiting(key))
    }
  }

  claim if (old self).is_queued() { @is_queued() }
  claim if succeeds and (old @entries).row(result) is not none { identical(self, old self) }
  claim if fails { identical(self, old self) }

  // Entries are numbered in order, and no earlier one is changed.
  claim if succeeds { @entries.differs_only_at(old @entries, result) }
  claim if succeeds and (old @entries).row(result) is none {
    (result == 1 or (old @entries).row(result - 1) is not none) and every number: EntryNumber {
      if (old @entries).row(number) is not none { number < result }
    }
  }

  number = number_for(@entries, archivist, entry)
  if @entries.has(number) { return number }

  @entries.insert(number, Publication { archivist: archivist.name, entry })
  found = lexicon.profile(entry.person)
  @index_entry(number, found.surname_keys())
  @add_matches(number, @inquiries_matching(found))
  number
}

// It fails if `publish` would.
pub fn State.is_new_entry(self, archivist: Archivist, entry: Entry) -> Bool {
  not @entries.has(number_for(@entries, archivist, entry))
}

// Returns the number that this entry has already, or else the next one. It isn't given the rest of
// the state, so the number can't depend on anyone's inquiries.
fn number_for(
  entries: store.Table<EntryNumber, Publication, store.OnDisk, EntryIndexes>,
  archivist: Archivist,
  entry: Entry,
) -> EntryNumber {
  check_surname(entry.person)

  // This isn't `find`, whose answers on disk a proof can't compare.
  if entries.all_with_key(it => it.id, (archivist.name, entry.id)).keys().first() is some(number) {
    earlier = entries.get(number) else panic("an index finds only saved rows")
    if (earlier.archivist, earlier.entry.id) != (archivist.name, entry.id) {
      panic("an index finds only the rows that have the key")
    }

    if earlier.entry != entry {
      fail refusal(:id_taken, "you've published a different entry with this id")
    }

    return number
  }

  newest_number(entries) + 1
}

fn newest_number(
  entries: store.Table<EntryNumber, Publication, store.OnDisk, EntryIndexes>,
) -> Int {
  claim result == 0 or (result > 0 and entries.row(result) is not none)
  claim every number: EntryNumber {
    if entries.row(number) is not none { number <= result }
  }

  entries.all().reversed().limit(1).keys().first() else 0
}

fn State.add_matches(edit self, number: EntryNumber, inquiries: [InquiryKey]) {
  claim identical(self, State { ..old self, matches: @matches, queue: @queue })
  claim if (old self).is_queued() { @is_queued() }
  claim every key: MatchKey { @keeps_or_adds(old self, key) }
  claim if succeeds {
    every key: MatchKey {
      @is_waiting(key)
        == ((old self).is_waiting(key) or (key.2 == number and inquiries.has((key.0, key.1))))
    }
  }

  for (name, id) in inquiries { @add_match((name, id, number)) }
}

fn State.inquiries_matching(self, found: Profile) -> List<InquiryKey> {
  proved require found.has_plain_surnames()

  // **Matching.** The index finds just what comparing with every query would.
  claim every key in result { @is_match(key, found) }
  claim every key: InquiryKey {
    if @is_match(key, found)
        and @queries.row(key) is some(query)
        and query.profile.has_plain_surnames() {
      result.has(key)
    }
  }

  var compared = Set<InquiryKey>(), matching = List<InquiryKey>()
  surnames = found.surname_keys().keys()
  for at, surname in surnames {
    // Only matches are kept, and none that was compared is left out.
    invariant every key in matching { @is_match(key, found) }
    invariant every key in compared {
      if @is_match(key, found) { matching.has(key) }
    }

    invariant every done in surnames[..at] {
      every key: InquiryKey {
        if @has_surname_key(key, done) { compared.has(key) }
      }
    }

    spec earlier = compared
    for row in @queries.all_with_key(it => it.surname, surname) {
      invariant every key in matching { @is_match(key, found) }

      invariant every key in earlier { compared.has(key) }
      invariant every key: InquiryKey {
        if @has_surname_key(key, surname) { compared.has(key) or _rest.rows_left().has(key) }
      }

      if compared.add(row.key()) and row.value().matches(found) { matching.push(row.key()) }
    }
  }

  prove every key: InquiryKey {
    if @is_match(key, found)
        and @queries.row(key) is some(query)
        and query.profile.has_plain_surnames() {
      compared.has(key)
    }
  } by {
    if @queries.row(key) is some(query) {
      comparison.a_match_shares_a_surname_key(query.profile, found)
    }
  }

  matching
}

// ## Terms for the claims

// Whether this person is a possible match for the inquiry. It doesn't read the saved queries.
spec fn State.asks_about(self, lexicon: Lexicon, key: InquiryKey, found: Person) -> Bool {
  @inquiries.row(key) is some(saved) and saved.query(lexicon).matches(lexicon.profile(found))
}

spec fn State.is_match(self, key: InquiryKey, found: Profile) -> Bool {
  @queries.row(key) is some(query) and query.matches(found)
}

spec fn State.has_surname_key(self, key: InquiryKey, surname: Text) -> Bool {
  @queries.row(key) is some(query) and query.profile.has_surname_key(surname)
}

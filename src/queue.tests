// The proof of `matches_after` takes this on trust. The numbers differ in length, and the ids and
// the names begin with one another or hold the bytes that might end a part of a key.
test "from any position, the matches that come next are those with a greater key" {
  numbers: List<EntryNumber> = [1, 2, 10, 255, 256, 65_536, 1 << 40]
  ids: List<Id> = ["\u{0}", "a", "a\u{0}", "a\u{0}b", "a\u{1}", "ab", "é", "\u{10ffff}"]
  turns: List<Turn> = [0, 1, 256]
  places = turns.flat_map(turn => numbers.flat_map(number => ids.map(id => (turn, number, id))))
  person = inquiry(0).person
  var state = State {}
  for (turn, number, id) in places {
    entry = Entry { id: "{number}", source: "A list", person }
    state.entries.put(number, Publication { archivist: "ida", entry })
    for name in ["an", "ann", "ann\u{0}", "anna"] {
      state.inquiries.put((name, id), SavedInquiry { person })
      state.queue.put((name, turn, number, id), Mark {})
    }
  }

  ann = access.caseworker("ann")
  for at, last in places {
    for is_acknowledged in [false, true] {
      if is_acknowledged { state.queue.remove(("ann", last.0, last.1, last.2)) }
      later = state.matches_after(ann, Position { last }, 200)
      expect later.map(waiting => waiting.position())
        == places[at + 1..].map(place => Position { last: place })
    }
  }
}

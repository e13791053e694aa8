// Which names and places agree, and how a report explains it.
import server/scenarios
import ./helpers/client { publish, register, send, sent_for, sent_for_each, sign_in, watch }
import ./helpers/openings { with_inquiry, with_watcher }
import ./helpers/people { chaja_of_lwow, person }
import ./helpers/replies { matches_after, matches_in, ok, published, reports }
import ./helpers/requests { watch_request }

with scenarios

// ## Surnames

test "a surname is found in another script or spelling" {
  with_watcher(() => {
    for (id, name) in [("d", "Goldstein"), ("e", "Иоффе"), ("f", "Kohn")] {
      expect register("ann", id, person(surname: name)) == ok
    }

    for (name, sent) in [("Гольдштейн", "d/1"), ("Jofe", "e/2"), ("Cohen", "f/3")] {
      expect matches_in(sent_for(name, person(surname: name)).lines()) == [sent]
    }

    expect sent_for("Goldberg", person(surname: "Goldberg")) == ""
  })
}

test "a word of a surname is found across a curly apostrophe" {
  with_watcher(() => {
    expect register("ann", "i", person(surname: "Jakob")) == ok
    expect matches_in(sent_for("line-1", person(surname: "Ben Ya’akov")).lines()) == ["i/1"]
  })
}

// ﷺ is three bytes that stand for fifteen letters, and a key in the store's index has a limit.
test "a surname that grows the most when it's normalized still matches" {
  with_inquiry(() => {
    who = person(surname: "ﷺ".repeat(66))
    expect register("ann", "case-2", who) == ok
    expect publish("ida", "line-1", who) == published(1)
    expect watch("ann 1") == ["case-2/1"]
  })
}

// ## Initials and shortened names

// The places conflict, so the given name decides whether it's a match.
test "a double name is found by the initials of either of its words" {
  with_watcher(() => {
    expect register("ann", "a", person("Chaja Sura", "Szwarc", "Lwów")) == ok
    for at, name in ["Ch. S.", "Ch.S.", "S."] {
      line = sent_for(name, person(name, "Schwartz", "Wien"))
      expect matches_in(line.lines()) == ["a/{at + 1}"]
      expect reports(line, "surname given_name", "place", "birth_year")
      expect line.contains(
        "\"The entry's given name “{name}” has a word that begins the same way as one in the "
          + "inquiry's given name “Chaja Sura”.\""
      )
    }

    for name in ["R. L.", "Su"] {
      expect sent_for(name, person(name, "Schwartz", "Wien")) == ""
    }

    expect sent_for("Хая", person("Хая", "Schwartz", "Wien"))
      .contains("The entry's given name “Хая” sounds like the inquiry's given name “Chaja Sura”.")
  })
}

test "a shortened word is explained differently from a whole name that's shortened" {
  with_watcher(() => {
    expect register("ann", "b", person("Chaim", "Fuks")) == ok
    for (name, phrase) in [
      ("Ch. Mosze", "has a word that begins the same way as one in"),
      ("Ch.", "begins the same way as"),
    ] {
      line = sent_for(name, person(name, "Fuchs"))
      expect reports(line, "surname given_name", "", "place birth_year")
      expect line.contains(
        "The entry's given name “{name}” {phrase} the inquiry's given name “Chaim”."
      )
    }
  })
}

test "an initial doesn't stand for a particle" {
  with_watcher(() => {
    expect register("ann", "c", person(each("B.", "Б."), "Adler")) == ok
    with_particle = sent_for("line-1", person("Mosze ben Abram", "Adler"))
    expect reports(with_particle, "surname", "given_name", "place birth_year")
    with_name = sent_for("line-2", person("Mosze Ber", "Adler"))
    expect reports(with_name, "surname given_name", "", "place birth_year")
  })
}

test "an initial doesn't stand for a letter inside a name" {
  with_watcher(() => {
    expect register("ann", "h", person("Chaja", "Katz")) == ok
    line = sent_for("line-1", person("A.", "Katz"))
    expect reports(line, "surname", "given_name", "place birth_year")
  })
}

// The place conflicts with Chaja of Lwów's, so the given name decides whether each is a match.
const entries_with_initials =
  ["Х.", "H.", "Ch.", "R.", "Ha", "Ь."].map(name => person(name, "Schwarz", "Wien", 1921))

test "an initial is found in another script or spelling" {
  with_watcher(() => {
    expect register("ann", "c", chaja_of_lwow) == ok
    sent = sent_for_each(entries_with_initials)
    expect matches_in(sent.lines()) == ["c/1", "c/2", "c/3"]
    by_sound = "has a word that begins with the same sound as one in"
    for at, (name, phrase) in [
      ("Х.", by_sound),
      ("H.", by_sound),
      ("Ch.", "begins the same way as"),
    ] {
      expect sent.lines()[at]
        .contains("\"The entry's given name “{name}” {phrase} the inquiry's given name “Chaja”.\"")
    }
  })
}

// ## Towns

// The given name conflicts with Chaja of Lwów's, so the place decides whether each is a match.
const entries_with_wordy_places = [
  "Lemberg [Lwów]",
  "Poland, Lwów",
  "Ghetto Litzmannstadt",
  "Poland",
].map(place => person("Helena", "Szwarc", place, 1921))

test "a town is found among other words" {
  with_watcher(() => {
    expect register("ann", "c", chaja_of_lwow) == ok
    sent = sent_for_each(entries_with_wordy_places)
    expect matches_in(sent.lines()) == ["c/1", "c/2"]
    expect sent.lines()[0].contains(
      "\"The entry's place “Lemberg [Lwów]” can be the same town as the inquiry's place “Lwów”.\""
    )
  })
}

test "a place that the table has isn't taken for a town that one of its words names" {
  with_watcher(() => {
    expect register("ann", "k", person(surname: "Katz", place: "Brest")) == ok
    line = sent_for("1", person(surname: "Katz", place: "Brześć Kujawski, Poland"))
    expect reports(line, "surname", "place", "given_name birth_year")
  })
}

test "a narrow search finds the same initials and towns as publishing does" {
  with_watcher(() => {
    expect register("ann", "c", chaja_of_lwow) == ok
    undated = person("Mosze", "Schwarz", "Lemberg")
    sent_to_ann = sent_for_each(entries_with_initials + entries_with_wordy_places + [undated])
    sign_in("bo")
    expect register("bo", "n", chaja_of_lwow, narrow: "true") == ok
    lines = send("bo", watch_request)
    expect matches_after(ok, lines) == ["n/1", "n/2", "n/3", "n/7", "n/8", "n/11"]
    expect lines.replace(`"inquiry":"n"`, `"inquiry":"c"`) == "{ok}\n{sent_to_ann}"
  })
}

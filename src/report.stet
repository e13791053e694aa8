// Spells out a comparison for the caseworker.
import json { Json }
import ./comparison { Comparison, Outcome }
import ./profiles { Profile, Term, likeness }
import ./records { Birth }

pub type Topic = surname | given_name | place | birth_year

pub data Finding { about: Topic, explanation: Text }

pub data Report is Json {
  agreements: List<Finding>,
  conflicts: List<Finding>,
  not_compared: List<Topic>,
}

pub fn explain(asked: Profile, found: Profile) -> Report {
  // **Missing dates.** The caseworker is told that the date wasn't compared, and not that it
  // conflicts.
  claim if asked.born is none or found.born is none {
    result.not_compared.has(:birth_year)
      and every finding in result.conflicts { finding.about is not :birth_year }
  }

  // **The report.** Each topic is under the heading that the comparison gives it, and no other.
  claim result.shows(comparison.compare(asked, found))

  // **Names.** Each finding quotes both sides' names for its topic, just as they were written.
  claim result.quotes_from(asked, found)

  outcomes = comparison.compare(asked, found)
  var report = Report { agreements: [], conflicts: [], not_compared: [] }
  report.add_terms(:surname, outcomes.surname, asked.surnames, found.surnames)
  report.add_terms(:given_name, outcomes.given_name, asked.given_names, found.given_names)
  report.add_terms(:place, outcomes.place, asked.places, found.places)
  report.add_births(outcomes.birth_year, asked.born, found.born)
  report
}

fn Report.add_terms(edit self, about: Topic, outcome: Outcome, asked: [Term], found: [Term]) {
  proved require comparison.is_outcome_for(outcome, asked, found)
  claim @adds_topic(old self, about, outcome)
  claim every finding in @agreements {
    (old @agreements).has(finding)
      or (finding.about == about and quotes_alike(finding.explanation, asked, found))
  }

  claim every finding in @conflicts {
    (old @conflicts).has(finding)
      or (finding.about == about
        and quotes_all(finding.explanation, asked)
        and quotes_all(finding.explanation, found))
  }

  match outcome {
    :agrees => for explanation in found.filter_map(term => closest_likeness(term, asked)) {
      @agreements.push(Finding { about, explanation })
    }
    :conflicts => @conflicts.push(Finding {
      about,
      explanation: "The entry has {quoted(found)}, but the inquiry has {quoted(asked)}.",
    })
    :unknown => @not_compared.push(about)
  }
}

// Says which of the inquiry's names is most like this one of the entry's, if any is.
fn closest_likeness(found: Term, asked: [Term]) -> Text? {
  claim (result is not none) == any term in asked { likeness(term, found) is not none }
  claim if result is some(text) {
    quotes(text, found)
      and any term in asked { likeness(term, found) is not none and quotes(text, term) }
  }

  alike = asked.filter_map(term => likeness(term, found).map(how => (how, described(term))))
  (how, closest) = try alike.min_by(((how, _)) => Int(how))
  "The entry's {described(found)} {how.phrase} the inquiry's {closest}."
}

fn described(term: Term) -> Text {
  claim quotes(result, term)

  "{term.kind().label} “{term.written}”"
}

fn quoted(terms: [Term]) -> Text {
  claim quotes_all(result, terms)

  terms.map(term => "“{term.written}”").join(" and ")
}

fn Report.add_births(edit self, outcome: Outcome, asked: Birth?, found: Birth?) {
  proved require (outcome is :unknown) == (asked is none or found is none)
  claim @adds_topic(old self, :birth_year, outcome)
  claim every finding in @agreements {
    (old @agreements).has(finding) or finding.about is :birth_year
  }

  claim every finding in @conflicts {
    (old @conflicts).has(finding) or finding.about is :birth_year
  }

  (some(a), some(b)) = (asked, found) else return @not_compared.push(:birth_year)
  gap = (a.year - b.year).abs()
  relation = if gap == 0 { "the same as" } else { "{gap.with_noun("year", "years")} from" }
  finding = Finding {
    about: :birth_year,
    explanation: "The entry's birth year, {years(b)}, is {relation} the inquiry's, {years(a)}.",
  }

  if outcome is :conflicts { @conflicts.push(finding) } else { @agreements.push(finding) }
}

fn years(birth: Birth) -> Text {
  if birth.give_or_take == 0 {
    "{birth.year}"
  } else {
    "{birth.year} give or take {birth.give_or_take}"
  }
}

// ## Terms for the claims

pub spec fn Report.shows(self, outcomes: Comparison) -> Bool {
  every heading: Outcome {
    @has_under(heading, :surname) == (heading == outcomes.surname)
      and @has_under(heading, :given_name) == (heading == outcomes.given_name)
      and @has_under(heading, :place) == (heading == outcomes.place)
      and @has_under(heading, :birth_year) == (heading == outcomes.birth_year)
  }
}

spec fn Report.has_under(self, heading: Outcome, topic: Topic) -> Bool {
  match heading {
    :agrees => any finding in @agreements { finding.about == topic }
    :conflicts => any finding in @conflicts { finding.about == topic }
    :unknown => @not_compared.has(topic)
  }
}

spec fn Report.adds_topic(self, earlier: Report, about: Topic, outcome: Outcome) -> Bool {
  every heading: Outcome {
    every topic: Topic {
      @has_under(heading, topic)
        == (earlier.has_under(heading, topic) or (heading == outcome and topic == about))
    }
  }
}

pub spec fn Report.quotes_from(self, asked: Profile, found: Profile) -> Bool {
  (every finding in @agreements {
    finding.about is :birth_year
      or quotes_alike(
        finding.explanation,
        terms_about(asked, finding.about),
        terms_about(found, finding.about),
      )
  })
    and every finding in @conflicts {
      quotes_all(finding.explanation, terms_about(asked, finding.about))
        and quotes_all(finding.explanation, terms_about(found, finding.about))
    }
}

spec fn terms_about(profile: Profile, topic: Topic) -> [Term] {
  match topic {
    :surname => profile.surnames
    :given_name => profile.given_names
    :place => profile.places
    :birth_year => []
  }
}

spec fn quotes_alike(text: [u8], asked: [Term], found: [Term]) -> Bool {
  any a in asked {
    any b in found {
      likeness(a, b) is not none and quotes(text, a) and quotes(text, b)
    }
  }
}

spec fn quotes_all(text: [u8], terms: [Term]) -> Bool {
  every term in terms { quotes(text, term) }
}

spec fn quotes(text: [u8], term: Term) -> Bool { text.contains("“{term.written}”") }

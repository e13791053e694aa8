// Spells out a comparison for the caseworker.
import json { Json }
import ./comparison { Outcome }
import ./profiles { Profile, Term, likeness }
import ./records { Birth }

pub type Topic = surname | given_name | place | birth_year

pub data Finding { about: Topic, explanation: Text }

pub data Report is Json {
  agreements: List<Finding>,
  conflicts: List<Finding>,
  not_compared: List<Topic>,
}

pub fn explain(asked: Profile, found: Profile) -> Report {
  // **Missing dates.** The caseworker is told that the date wasn't compared, and not that it
  // conflicts.
  claim if asked.born is none or found.born is none {
    result.not_compared.has(:birth_year)
      and every finding in result.conflicts { finding.about is not :birth_year }
  }

  outcomes = comparison.compare(asked, found)
  var report = Report { agreements: [], conflicts: [], not_compared: [] }
  report.add_terms(:surname, outcomes.surname, asked.surnames, found.surnames)
  report.add_terms(:given_name, outcomes.given_name, asked.given_names, found.given_names)
  report.add_terms(:place, outcomes.place, asked.places, found.places)
  report.add_births(outcomes.birth_year, asked.born, found.born)
  report
}

fn Report.add_terms(edit self, about: Topic, outcome: Outcome, asked: [Term], found: [Term]) {
  match outcome {
    :agrees => for explanation in found.filter_map(term => closest_likeness(term, asked)) {
      @agreements.push(Finding { about, explanation })
    }
    :conflicts => @conflicts.push(Finding {
      about,
      explanation: "The entry has {quoted(found)}, but the inquiry has {quoted(asked)}.",
    })
    :unknown => @not_compared.push(about)
  }
}

// Says which of the inquiry's names is most like this one of the entry's, if any is.
fn closest_likeness(found: Term, asked: [Term]) -> Text? {
  alike = asked.filter_map(term => likeness(term, found).map(how => (how, described(term))))
  (how, closest) = try alike.min_by(((how, _)) => Int(how))
  "The entry's {described(found)} {how.phrase} the inquiry's {closest}."
}

fn described(term: Term) -> Text { "{term.kind.label} “{term.written}”" }

fn quoted(terms: [Term]) -> Text { terms.map(term => "“{term.written}”").join(" and ") }

fn Report.add_births(edit self, outcome: Outcome, asked: Birth?, found: Birth?) {
  (some(a), some(b)) = (asked, found) else return @not_compared.push(:birth_year)
  gap = (a.year - b.year).abs()
  relation = if gap == 0 { "the same as" } else { "{gap.with_noun("year", "years")} from" }
  finding = Finding {
    about: :birth_year,
    explanation: "The entry's birth year, {years(b)}, is {relation} the inquiry's, {years(a)}.",
  }

  if outcome is :conflicts { @conflicts.push(finding) } else { @agreements.push(finding) }
}

fn years(birth: Birth) -> Text {
  if birth.give_or_take == 0 {
    "{birth.year}"
  } else {
    "{birth.year} give or take {birth.give_or_take}"
  }
}

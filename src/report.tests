import ./records { Person }
import ./samples

fn report_on(asked: Person, found: Person) -> Report {
  lexicon = samples.lexicon()
  explain(lexicon.profile(asked), lexicon.profile(found))
}

fn lines(findings: [Finding]) -> List<Text> {
  findings.map(finding => "{finding.about.name}: {finding.explanation}")
}

test "each of the entry's names that agrees is set beside the closest of the inquiry's" {
  report = report_on(
    Person {
      given_names: ["Chaja"],
      surname: "Bloom",
      former_surnames: ["Blum", "Szwarc"],
      places: ["Lwów"],
      born: Birth { year: 1921, give_or_take: 2 },
    },
    Person {
      given_names: ["Ch.", "Rywka"],
      surname: "BLÜM",
      former_surnames: ["Schwartz"],
      places: ["Wien", "Lemberg"],
      born: Birth { year: 1922 },
    },
  )
  expect lines(report.agreements) == [
    "surname: The entry's surname “BLÜM” has the same letters as the inquiry's former surname “Blum”.",
    "surname: The entry's former surname “Schwartz” sounds like the inquiry's former surname “Szwarc”.",
    "given_name: The entry's given name “Ch.” begins the same way as the inquiry's given name “Chaja”.",
    "place: The entry's place “Lemberg” can be the same town as the inquiry's place “Lwów”.",
    "birth_year: The entry's birth year, 1922, is 1 year from the inquiry's, 1921 give or take 2.",
  ]
  expect report.conflicts.is_empty() and report.not_compared.is_empty()
}

test "conflicts show both sides, and what's missing is listed apart" {
  report = report_on(
    Person {
      given_names: ["Chaja"],
      surname: "Blum",
      places: ["Lwów"],
      born: Birth { year: 1921 },
    },
    Person { surname: "Blum", places: ["Wien", "Praha"], born: Birth { year: 1911 } },
  )
  expect lines(report.conflicts) == [
    "place: The entry has “Wien” and “Praha”, but the inquiry has “Lwów”.",
    "birth_year: The entry's birth year, 1911, is 10 years from the inquiry's, 1921.",
  ]
  expect report.not_compared == [:given_name]
}

test "each topic is reported under exactly one heading" (asked: Person, found: Person) {
  report = report_on(asked, found)
  for topic in Topic.all {
    headings = [
      report.agreements.any(finding => finding.about == topic),
      report.conflicts.any(finding => finding.about == topic),
      report.not_compared.has(topic),
    ]
    expect headings.count(is_there => is_there) == 1
  }
}

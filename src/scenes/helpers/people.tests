// The people in the scenes. Everyone is invented.
import json

// A person's JSON, with just the fields that are given.
pub fn person(
  given_name: Str? = none,
  surname: Str,
  place: Str? = none,
  born: Int? = none,
  give_or_take: Int? = none,
  former_surname: Str? = none,
) -> Text {
  var fields = List<Text>()
  if given_name is some(name) { fields.push(`"given_names":` + list_of(name)) }
  fields.push(`"surname":` + json.encode(Text(surname)))
  if former_surname is some(name) { fields.push(`"former_surnames":` + list_of(name)) }
  if place is some(name) { fields.push(`"places":` + list_of(name)) }
  if born is some(year) {
    margin = give_or_take.map(years => `,"give_or_take":` + "{years}") else ""
    fields.push(`"born":{"year":` + "{year}{margin}}")
  }

  "\{{fields.join(",")}}"
}

fn list_of(name: Str) -> Text { "[{json.encode(Text(name))}]" }

pub const chaja = person("Chaja", "Szwarc")
pub const chaja_of_lwow = person("Chaja", "Szwarc", "Lwów", 1921)
pub const lejb = person("Lejb", "Moskowicz")

// The given names can be read in more ways than an inquiry's may.
pub const too_many_codes = `{"surname":"Lewin","given_names":`
  + json.encode(List.filled(8, Text("cjrsdcjrsl cjrsmcjrsd")))
  + "}"

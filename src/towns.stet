// The table of town names. A town has had several names, and a name may belong to several towns.
import ./spelling

// The table as the operator supplies it, with a list of names for each town.
pub type TownFile = List<List<TownName>>
type TownName = Text where not spelling.key(it).is_empty(), "needs a letter"

// A town's position in the file.
pub type TownId = Size

pub type Towns { by_spelling: Map<Text, Set<TownId>> }

pub fn Towns.new(file: TownFile) -> Towns {
  var by_spelling = Map<Text, Set<TownId>>()
  for id, names in file {
    for name in names { by_spelling.get_or_insert(spelling.key(name), Set()).add(id) }
  }

  Towns { by_spelling }
}

// Every town that has this name, with its region or else without.
pub fn Towns.named(self, place: Str) -> Set<TownId> {
  if @by_spelling.get(spelling.key(place)) is some(towns) { return towns }
  @by_spelling.get(spelling.key(without_region(place))) else Set()
}

// Every town that one of this place's words is a name of.
pub fn Towns.among_words(self, place: Str) -> Set<TownId> {
  var found = Set<TownId>()
  for word in spelling.words(place) {
    if @by_spelling.get(spelling.key(word)) is some(towns) { found.add_all(towns) }
  }

  found
}

const region_marks = ascii_set(",(/")

// "Lwów, Poland" has nothing in common with "Kraków, Poland".
pub fn without_region(place: Str) -> Str {
  town = place[..place.find_in(region_marks) else place.size]
  if spelling.key(town).is_empty() { place } else { town }
}

expect without_region("Lwów, Poland") == "Lwów"
expect without_region("(Lwów)") == "(Lwów)"

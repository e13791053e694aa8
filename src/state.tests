// Helpers for the tests of each part, and a model that they're all compared with together.
import ./protocol { Refusal }
import ./samples

fn inquiry(number: Int) -> Inquiry {
  Inquiry { id: number.zero_pad(4), person: Person { surname: "Szwarc" } }
}

// Ann has one inquiry, which has matched this many entries.
fn state_with_matches(count: Size) -> State {
  lexicon = samples.lexicon()
  var state = State {}
  state.register(lexicon, access.caseworker("ann"), inquiry(0))
  for number in 0..count {
    entry = Entry { id: "{number}", source: "A list", person: inquiry(0).person }
    _ = state.publish(lexicon, access.archivist("ida"), entry)
  }

  state
}

// ## A model of matching

// The model doesn't use the rules. It's told which names are alike by their groups here.
table Surname | spelling: Str | group: Int {
  szwarc      | "Szwarc"      | 1
  schwartz    | "Schwartz"    | 1
  chajt       | "Chajt"       | 2
  hait        | "Hait"        | 2
  blum        | "Blum"        | 3
}

table Given | spelling: Str | group: Int {
  chaja     | "Chaja"       | 1
  haya      | "Haya"        | 1
  lejb      | "Lejb"        | 2
}

table Town | spelling: Str | group: Int {
  lwow     | "Lwów"        | 1
  lemberg  | "Lemberg"     | 1
  wien     | "Wien"        | 2
}

type NearYear = Int where 1920 <= it <= 1925
data Sketch { surname: Surname, former: Surname?, given: Given?, town: Town?, year: NearYear? }

fn Sketch.person(self) -> Person {
  var person = Person { surname: @surname.spelling }
  if @former is some(former) { person.former_surnames = [former.spelling] }
  if @given is some(given) { person.given_names = [given.spelling] }
  if @town is some(town) { person.places = [town.spelling] }
  if @year is some(year) { person.born = records.Birth { year } }
  person
}

fn Sketch.groups(self) -> List<Int> { [@surname.group, (@former else @surname).group] }

data Asked { sketch: Sketch, is_narrow: Bool = false }

fn Asked.inquiry(self, id: Id) -> Inquiry {
  Inquiry { id, person: @sketch.person(), narrow: @is_narrow }
}

fn model_matches(asked: Asked, b: Sketch) -> Bool {
  a = asked.sketch
  if not a.groups().any(group => b.groups().has(group)) { return false }
  var conflicts = 0
  if a.given is some(x) and b.given is some(y) {
    if x.group == y.group { return true }
    if asked.is_narrow { return is_worth_a_look(a, b) }
    conflicts += 1
  }

  if a.town is some(x) and b.town is some(y) and x.group != y.group { conflicts += 1 }
  if a.year is some(x) and b.year is some(y) and (x - y).abs() > 2 { conflicts += 1 }
  conflicts < 2
}

// The place and the birth year both agree, or they would but for a missing date.
fn is_worth_a_look(a: Sketch, b: Sketch) -> Bool {
  (some(here), some(there)) = (a.town, b.town) else return false
  if here.group != there.group { return false }

  (some(x), some(y)) = (a.year, b.year) else return true
  (x - y).abs() <= 2
}

// Forgets all that isn't saved, and makes it again as a start does.
fn State.restart(edit self, lexicon: Lexicon) {
  @queries.clear()
  @surnames.clear()
  var step = first_start_step
  while step is not :ready { step = @continue_start(lexicon, step) }
}

test "the index finds just the entries that the model does, after a restart too" (
  asked: Asked,
  entries: List<Sketch>,
) {
  lexicon = samples.lexicon()
  var state = State {}
  for at, sketch in entries {
    entry = Entry { id: "{at}", source: "A list", person: sketch.person() }
    _ = state.publish(lexicon, access.archivist("ida"), entry)
  }

  expected = List
    .filled_by(entries.size, at => EntryNumber(at + 1))
    .filter(number => model_matches(asked, entries[number - 1]))
  saved = SavedInquiry { person: asked.sketch.person(), is_narrow: asked.is_narrow }
  var comparer = Comparer(saved.query(lexicon))
  for _ in 0..2 {
    expect state.entries_matching(lexicon, edit comparer, 1, 1_000) == expected
    expect state.entries_matching(lexicon, edit comparer, 2, 4) == expected.filter(n => 2 <= n <= 4)
    state.restart(lexicon)
  }
}

// Few generated pairs would have a surname in common and every other detail.
test "publishing and searching pass over just what the model does, for every mix of details" {
  (lexicon, ann) = (samples.lexicon(), access.caseworker("ann"))
  var sketches = List<Sketch>()
  for given in [none, some(Given.chaja), some(Given.lejb)] {
    for town in [none, some(Town.lwow), some(Town.wien)] {
      for year in [none, some(NearYear(1920)), some(NearYear(1925))] {
        sketches.push(Sketch { ..szwarc, given, town, year })
      }
    }
  }

  asked = Asked { sketch: each(sketches), is_narrow: each(false, true) }
  var state = State {}
  state.register(lexicon, ann, asked.inquiry("a"))
  if each(false, true) { state.restart(lexicon) }
  var expected = List<EntryNumber>()
  for at, sketch in sketches {
    entry = Entry { id: "{at}", source: "A list", person: sketch.person() }
    number = state.publish(lexicon, access.archivist("ida"), entry)
    if model_matches(asked, sketch) { expected.push(number) }
  }

  expect state.all_matches(ann).map(waiting => waiting.number) == expected
  expect state.compare_next(lexicon, state.begin_search(ann, "a"), 100).found == expected
}

// One name begins with the other, to show up any lookup by prefix.
type Worker = ann | anna
type Case = first | second
type EarlyEntry = Int where 1 <= it <= 3

// A search is begun by `register` or `search`, and gets one match further at each `resume`. So
// there can be any other steps, and other searches, in the middle of it.
type Step =
  | register(Worker, Case, Asked)
  | search(Worker, Case)
  | resume
  | publish(Sketch)
  | withdraw(Worker, Case)
  | acknowledge(Worker, Case, EarlyEntry)
  | restart

data ModelSearch {
  worker: Worker,
  case: Case,
  left: List<Int>,
  added: Int = 0,
  is_ended: Bool = false,
}

data Model {
  inquiries: Map<(Worker, Case), Asked> = Map(),
  entries: List<Sketch> = [],
  matches: List<(Worker, Int, Case)> = [],
  acknowledged: List<(Worker, Int, Case)> = [],
  searched: Set<(Worker, Case)> = Set(),
  searches: List<ModelSearch> = [],
  replies: List<Searched?> = [],  // none for a search whose inquiry was withdrawn
}

fn Model.take_step(edit self, step: Step) {
  match step {
    :register(worker, case, asked) => {
      _ = @inquiries.get_or_insert((worker, case), asked)
      if @inquiries.get((worker, case)) == asked { @take_step(:search(worker, case)) }
    }
    :search(worker, case) => if @inquiries.get((worker, case)) is some(asked) {
      numbers = List.filled_by(@entries.size, at => at + 1)
      left = numbers.filter(number => model_matches(asked, @entries[number - 1]))
      @searches.push(ModelSearch { worker, case, left })
    }
    :resume => if not @searches.is_empty() { @resume(@searches.remove(0)) }
    :restart => @searches.clear()
    :withdraw(worker, case) => {
      @inquiries.swap_remove((worker, case))
      @searched.swap_remove((worker, case))
      @matches.retain(((owner, _, inquiry)) => (owner, inquiry) != (worker, case))
      @acknowledged.retain(((owner, _, inquiry)) => (owner, inquiry) != (worker, case))
      for edit search in @searches {
        if (search.worker, search.case) == (worker, case) { search.is_ended = true }
      }
    }
    :acknowledge(worker, case, entry) => if @matches.find((worker, Int(entry), case)) is some(at) {
      @acknowledged.push(@matches.remove(at))
    }
    :publish(sketch) => {
      @entries.push(sketch)
      for worker in Worker.all {
        for case in Case.all {
          asked = @inquiries.get((worker, case)) else continue
          if model_matches(asked, sketch) { @matches.push((worker, @entries.size, case)) }
        }
      }
    }
  }
}

fn Model.resume(edit self, take search: ModelSearch) {
  if search.is_ended { return @replies.push(none) }

  (worker, case) = (search.worker, search.case)
  if search.left.is_empty() {
    @searched.add((worker, case))
    waiting = @matches.count(((owner, _, inquiry)) => (owner, inquiry) == (worker, case))
    return @replies.push(Searched { entries: @entries.size, added: search.added, waiting })
  }

  found = (worker, search.left.remove(0), case)
  if not @matches.has(found) and not @acknowledged.has(found) {
    @matches.push(found)
    search.added += 1
  }

  @searches.push(search)
}

data Broker {
  state: State = State {},
  searches: List<(Worker, Search)> = [],
  replies: List<Searched?> = [],
}

fn Broker.take_step(edit self, lexicon: Lexicon, step: Step, id: Id) {
  match step {
    :register(worker, case, asked) => {
      caseworker = access.caseworker(worker.name)
      while not @state.forget_part(caseworker, case.name, 1) {}
      @state.register(lexicon, caseworker, asked.inquiry(case.name))
      @searches.push((worker, @state.begin_search(caseworker, case.name)))
    }
    :search(worker, case) =>
      @searches.push((worker, @state.begin_search(access.caseworker(worker.name), case.name)))
    :resume => if not @searches.is_empty() {
      (worker, paused) = @searches.remove(0)
      (caseworker, search) =
        (access.caseworker(worker.name), @state.compare_next(lexicon, paused, 1))
      if search.found.is_empty() {
        @replies.push(some(@state.finish_search(caseworker, search)) catch _ { none })
      } else {
        saved = @state.save_found(caseworker, search) catch _ { return @replies.push(none) }
        @searches.push((worker, saved))
      }
    }
    :restart => {
      @searches.clear()
      @state.restart(lexicon)
    }
    :withdraw(worker, case) => while not @state.withdraw_part(
      access.caseworker(worker.name),
      case.name,
      1,
    ) {}
    :acknowledge(worker, case, entry) =>
      @state.acknowledge(access.caseworker(worker.name), case.name, entry)
    :publish(sketch) => {
      _ = @state.publish(lexicon, access.archivist("ida"), Entry {
        id,
        source: "A list",
        person: sketch.person(),
      })
    }
  }
}

// Reads two at a time, to try the positions too.
fn State.all_matches(self, caseworker: Caseworker) -> List<Match> {
  var found = List<Match>()
  loop {
    next = @matches_after(caseworker, found.last()?.position() else Position {}, 2)
    if next.is_empty() { return found }
    found.append(next)
  }
}

// Few runs would reach a search with several matches by themselves.
const szwarc = Sketch { surname: :szwarc, former: none, given: none, town: none, year: none }

const busy_opening: List<Step> = [
  :publish(szwarc),
  :publish(szwarc),
  :publish(szwarc),
  :register(:ann, :first, Asked { sketch: szwarc }),
  :resume,
  :register(:ann, :second, Asked { sketch: szwarc }),
]

test "each caseworker has just the matches that a plain model gives them" (
  is_busy: Bool,
  steps: List<Step>,
) {
  lexicon = samples.lexicon()
  var broker = Broker {}, model = Model {}
  for at, step in if is_busy { busy_opening + steps } else { steps } {
    model.take_step(step)
    broker.take_step(lexicon, step, "{at}") catch Refusal { code: :id_taken | :not_found, .. } {}
  }

  while not model.searches.is_empty() {
    model.take_step(:resume)
    broker.take_step(lexicon, :resume, "none")
  }

  expect broker.replies == model.replies
  for worker in Worker.all {
    page = broker.state.inquiry_page(access.caseworker(worker.name), none)
    expect page.inquiries.filter(listed => listed.searched).map(listed => copy listed.id)
      == Case.all.filter(case => model.searched.has((worker, case))).map(case => Id(case.name))

    expected = model.matches.filter(((owner, _, _)) => owner == worker)
    found = broker.state.all_matches(access.caseworker(worker.name))
    expect found.size == expected.size
    for at, (_, number, case) in expected {
      expect found[at].number == number and found[at].inquiry.id == case.name
      expect found[at].inquiry == model.inquiries.get((worker, case))?.inquiry(case.name)
      expect found[at].publication.entry.person == model.entries[number - 1].person()
    }
  }
}

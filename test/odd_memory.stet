// Whatever fills the built broker's memory, it has to start again, even if it's then filled
// further.
//
// It starts in an empty folder, with the program's path in PROGRAM and a free port in PORT.
import json
import net
import tasks
import ./broker
import ./filling { Load }

// What the names are made of. No name begins with a sound of Katz, which Ann asks about.
table Style           | load: Load | pieces: Str          | names: Size | words: Size | word_size: Size {
  long_inquiries      | :inquiries | "b d l m r"          | 8           | 1           | 190
  branching_inquiries | :inquiries | "cj j cl cm cb"      | 2           | 4           | 5
  many_surnames       | :entries   | "b d f k l m r s a"  | 8           | 4           | 6
  branching_entries   | :entries   | "cj j c jd cl jm cb" | 8           | 11          | 7
}

fn main() {
  port = broker.prepare()
  tasks.each_index(Style.all.size, at => {
    fill_twice(
      net.Port.of(Int(port) + at) else panic("the next few ports are free too"),
      Style.all[at],
    )
  })
}

fn fill_twice(port: net.Port, style: Style) {
  var child = filling.start_small(port, style.name), refusals = List<Text>()
  for by_kill in [true, false] {
    refusals.append(filling.fill(port, style.load, 0s, () => style.draw_person()))
    child = filling.restart(child, port, style.name, by_kill)
  }

  filling.finish(child, port)
  filling.require_full(refusals)
}

fn Style.draw_person(self) -> Text {
  former = json.encode(List.filled_by(@names, _ => @draw_name()))
  "\{\"surname\":\"{@draw_name()}\",\"former_surnames\":{former}}"
}

fn Style.draw_name(self) -> Text { List.filled_by(@words, _ => @draw_word()).join(" ") }

fn Style.draw_word(self) -> Text {
  pieces = @pieces.words().list()
  "M" + List.filled_by(@word_size, _ => pieces[Random.below(pieces.size)]).join("")
}

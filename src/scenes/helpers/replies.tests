// The replies to expect, and ways to read those that come.
import json

pub const ok = `{"type":"ok"}`

pub fn published(number: Int) -> Text { `{"type":"published","entry":` + "{number}}" }

pub fn searched(entries: Int, added: Int, waiting: Int) -> Text {
  "\{\"type\":\"searched\",\"entries\":{entries},\"added\":{added},\"waiting\":{waiting}}"
}

pub fn error_code(reply: Str) -> Text {
  json.parse(reply).at("code").text() catch _ { "not an error: {reply}" }
}

// The inquiry and the entry of each match in these lines, as in "case-1/3".
pub fn matches_in(lines: [Str]) -> List<Text> {
  lines.map(line => {
    message = json.parse(line)
    expect message.at("type").text() == "possible_match"
    "{message.at("inquiry").text()}/{message.at("entry").int()}"
  })
}

// The matches that follow the first of these lines, which has to be this reply.
pub fn matches_after(reply: Str, lines: Str) -> List<Text> {
  expect lines.lines()[0] == reply
  matches_in(lines.lines()[1..])
}

// Whether a match's report has just these topics under each heading.
pub fn reports(line: Str, agreements: Str, conflicts: Str, not_compared: Str) -> Bool {
  report = json.parse(line).at("report")
  report.at("agreements").items().map(item => item.at("about").text()).join(" ") == agreements
    and report.at("conflicts").items().map(item => item.at("about").text()).join(" ") == conflicts
    and report.at("not_compared").decode<List<Text>>().join(" ") == not_compared
}

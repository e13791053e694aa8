// Writes a match as its caseworker is sent it.
import json
import ./comparison
import ./profiles { Lexicon }
import ./protocol { PossibleMatch, Reply }
import ./records { Inquiry }
import ./report
import ./state { Match }

const notice = "This is only a possibility. Check the original record before you tell the family."

pub fn line(lexicon: Lexicon, waiting: Match) -> Text {
  // **Names, and possibilities.** Whoever reads the line finds a possible match, with the notice
  // and with the entry exactly as it was published.
  claim json.try_decode<Reply>(result) is some(:possible_match(sent))
    and sent.notice == notice
    and sent.transcription == waiting.publication.entry

  // **The report.** The line says which inquiry and entry it's about, and its report shows how
  // those two compare.
  claim json.try_decode<Reply>(result) is some(:possible_match(sent))
    and sent.inquiry == waiting.inquiry.id
    and sent.entry == waiting.number
    and sent.archivist == waiting.publication.archivist
    and sent.report.shows(
      comparison.compare(
        lexicon.profile(waiting.inquiry.person),
        lexicon.profile(waiting.publication.entry.person),
      )
    )

  // **Names.** The report quotes the names of that inquiry and that entry.
  claim json.try_decode<Reply>(result) is some(:possible_match(sent))
    and sent.report.quotes_from(
      lexicon.profile(waiting.inquiry.person),
      lexicon.profile(waiting.publication.entry.person),
    )

  entry = waiting.publication.entry
  message = PossibleMatch {
    notice,
    inquiry: waiting.inquiry.id,
    entry: waiting.number,
    archivist: waiting.publication.archivist,
    transcription: entry,
    report: report.explain(lexicon.profile(waiting.inquiry.person), lexicon.profile(entry.person)),
  }

  Reply.possible_match(message).line()
}

// **Narrow inquiries.** A match has the same line either way, and so the same report.
pub proof fn being_narrow_changes_no_line(lexicon: Lexicon, waiting: Match, narrow: Bool) {
  spec other = Match { ..waiting, inquiry: Inquiry { ..waiting.inquiry, narrow } }
  claim line(lexicon, other) == line(lexicon, waiting)
}

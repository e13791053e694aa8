// The messages on the wire. Each is one line of JSON, and README.md has examples.
import json { Json }
import ./records { Entry, EntryNumber, Id, Inquiry, Person }
import ./report { Report }

// The largest entry fits, even with every byte written as a \u escape.
pub const max_line_size = 64 << 10

pub type Request =
  | sign_in(SignIn)
  | publish(Entry)
  | register(Inquiry)
  | search(SearchRequest)
  | list(Listing)
  | watch
  | acknowledge(Acknowledgment)
  | withdraw(Withdrawal)

pub Request is Json { tag = :member("type") }

pub data SignIn { token: Text }
pub data SearchRequest { id: Id }
pub data Listing { after: Id? = none }
pub data Acknowledgment { inquiry: Id, entry: EntryNumber }
pub data Withdrawal { id: Id }

pub type Reply =
  | signed_in(SignedIn)
  | published(Published)
  | ok
  | searched(Searched)
  | inquiries(InquiryPage)
  | possible_match(PossibleMatch)  // This isn't a reply to any one request, but follows `watch`.
  | error(Refusal)

pub Reply is Json { tag = :member("type") }

pub type Role = caseworker | archivist
pub data SignedIn { name: Text, role: Role }
pub data Published { entry: EntryNumber }
pub data Searched { entries: Int, added: Int, waiting: Int }
pub data ListedInquiry { id: Id, person: Person, narrow: Bool, searched: Bool }
pub data InquiryPage { inquiries: List<ListedInquiry>, has_more: Bool }

pub data PossibleMatch {
  notice: Text,
  inquiry: Id,
  entry: EntryNumber,
  archivist: Text,
  transcription: Entry,
  report: Report,
}

// Why a request wasn't carried out.
pub data Refusal { code: Code, message: Text }

pub type Code =
  | not_a_request  // The line isn't JSON, or is too long. The connection is closed.
  | not_signed_in  // The first request didn't give a valid token. The connection is closed.
  | not_allowed    // The request isn't for this client's role, or it has signed in already.
  | invalid        // A field is missing, unknown or out of range.
  | id_taken       // The client has used this id for something else.
  | not_found      // The caseworker has no such inquiry or match.
  | too_many       // The caseworker has as many inquiries as they may.
  | try_later      // Nothing was done.
  | unconfirmed    // The change may or may not have been saved.

pub fn refusal(code: Code, message: Str) -> Refusal { Refusal { code, message } }

// Unknown fields are refused, since a misspelled "former_surnames" would otherwise lose matches
// without anyone noticing.
pub fn parse(line: [u8]) -> Request fails Refusal {
  _ = json.parse(line) catch _ {
    fail refusal(:not_a_request, "a request is one line of JSON")
  }

  // allow(mass-assignment): these records hold only what their sender is meant to choose.
  json.decode_strict<Request>(line) catch e { fail refusal(:invalid, "{e}") }
}

pub fn Reply.line(self) -> Text { "{json.encode(self)}\n" }

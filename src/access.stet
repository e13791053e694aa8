// Who is calling. Only a valid token makes a Caseworker or an Archivist, and the state can't be
// read or changed for a client without one.
import net
import server/auth_throttle
import server/config
import ./protocol { Refusal, refusal }

pub check Caseworker { pub name: Text }
pub check Archivist { pub name: Text }
pub type User = caseworker(Caseworker) | archivist(Archivist)

// Everyone who may sign in.
pub type Staff { caseworkers: config.Tokens, archivists: config.Tokens }

pub fn staff_from_env() -> Staff {
  caseworkers = config.tokens_from_env("CASEWORKERS")
  archivists = config.tokens_from_env("ARCHIVISTS")
  if caseworkers.overlaps(archivists) {
    fail config.exit_error(2, "CASEWORKERS and ARCHIVISTS can't share a token")
  }

  Staff { caseworkers, archivists }
}

pub fn Staff.sign_in(self, socket: net.Conn, token: Str) -> User fails Refusal {
  if owner(socket, token, @caseworkers) is some(name) { return :caseworker(Caseworker { name }) }
  if owner(socket, token, @archivists) is some(name) { return :archivist(Archivist { name }) }
  fail refusal(:not_signed_in, "that token isn't valid")
}

fn owner(socket: net.Conn, token: Str, tokens: config.Tokens) -> Text? fails Refusal {
  match auth_throttle.verify_token_text(socket, token, tokens) {
    :valid(name) => name
    :invalid => none
    :try_later => fail refusal(:try_later, "too many wrong tokens have come from this address")
  }
}

pub fn User.as_archivist(self) -> Archivist fails Refusal {
  :archivist(archivist) = self else fail refusal(:not_allowed, "only an archivist can do that")
  archivist
}

pub fn User.as_caseworker(self) -> Caseworker fails Refusal {
  :caseworker(caseworker) = self else fail refusal(:not_allowed, "only a caseworker can do that")
  caseworker
}

// Who is calling. Only a valid token makes a Caseworker or an Archivist, and the state can't be
// read or changed for a client without one.
import net
import server/auth
import server/auth_throttle
import server/config
import ./protocol { Refusal, Role, refusal }

pub check Caseworker { pub name: Text }
pub check Archivist { pub name: Text }
pub type User = caseworker(Caseworker) | archivist(Archivist)

// Everyone who may sign in.
pub type Staff { caseworkers: config.Tokens, archivists: config.Tokens }

pub fn staff_from_env() -> Staff {
  caseworkers = config.tokens_from_env("CASEWORKERS")
  archivists = config.tokens_from_env("ARCHIVISTS")
  if caseworkers.overlaps(archivists) {
    fail config.exit_error(2, "CASEWORKERS and ARCHIVISTS can't share a token")
  }

  Staff { caseworkers, archivists }
}

// Both lists are searched in one attempt, or an archivist's token would count as a wrong guess at a
// caseworker's.
pub fn Staff.sign_in(self, socket: net.Conn, token: Str) -> User fails Refusal {
  source = auth_throttle.from_conn(socket).unless_long_token_text(token)
  match auth_throttle.attempt(source, () => @owner(token)) {
    :valid((:caseworker, name)) => :caseworker(Caseworker { name })
    :valid((:archivist, name)) => :archivist(Archivist { name })
    :invalid => fail refusal(:not_signed_in, "that token isn't valid")
    :try_later => fail refusal(:try_later, "too many wrong tokens have come from this address")
  }
}

fn Staff.owner(self, token: Str) -> (Role, Text)? {
  if auth.verify_token_text(token, @caseworkers) is some(owner) { return (:caseworker, owner.id) }
  if auth.verify_token_text(token, @archivists) is some(owner) { return (:archivist, owner.id) }
  none
}

pub fn User.as_archivist(self) -> Archivist fails Refusal {
  :archivist(archivist) = self else fail refusal(:not_allowed, "only an archivist can do that")
  archivist
}

pub fn User.as_caseworker(self) -> Caseworker fails Refusal {
  :caseworker(caseworker) = self else fail refusal(:not_allowed, "only a caseworker can do that")
  caseworker
}

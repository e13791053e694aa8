// Lets the other modules' tests act as a user without a token.
pub fn caseworker(name: Str) -> Caseworker { Caseworker { name } }
pub fn archivist(name: Str) -> Archivist { Archivist { name } }

// A benchmark checks its answers too, and exits with an error if one is wrong.

pub data WrongAnswer { what: Text }

pub fn verify(holds: Bool, what: Str) {
  if not holds { fail WrongAnswer { what } }
}

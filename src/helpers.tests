// Helpers that the tests of several modules share.
import ./preamble { Person, Preamble }
import ./schedule { Schedule }

// The line and the message of the file's mistake. The line is 0 if the mistake has none.
pub fn mistake_in(file: Str) -> Text {
  _ = Schedule.read(file) catch e { return "{e.line else 0}: {e.message}" }
  "no mistake"
}

// The top of a schedule for Maria and David, as it's read.
pub fn parents(marias_initial: Str = "M") -> Preamble {
  Preamble {
    year: 2027,
    first: Person { initial: marias_initial, name: "Maria" },
    second: Person { initial: "D", name: "David" },
    ranks: Map(),
  }
}

// The lines of a schedule file, and the mistakes that point at them.

pub data Line { number: Int, text: Str }

// `line` is none if the mistake is something that the whole file lacks.
pub data Mistake { line: Int?, message: Text }

pub fn Line.mistake(self, message: Str) -> Mistake { Mistake { line: @number, message } }

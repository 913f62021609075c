// The ways that a command can fail, apart from an `io.Error`.

// Something that the user gave is wrong, such as an edit, a position or a line of a text file.
pub data Refused { reason: Text }

// A file isn't one that this program wrote, or has changed since.
pub data Damaged { reason: Text }

pub fn Refused.on_line(self, line_number: Int) -> Refused {
  Refused { reason: "line {line_number}: {@reason}" }
}

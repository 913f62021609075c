// One change to a sequence of the reference.
import ./places { Span }

pub type Kind = substitution | insertion | deletion

// Puts `letters` in place of the reference's `span`. A substitution keeps the size, so that each of
// its letters stands for one of the reference's.
pub data Edit { span: Span, letters: List<u8> }
  where if span.start == span.end {
    letters.size > 0
  } else {
    letters.size == 0 or letters.size == span.end - span.start
  }

// Returns the edits that put any number of letters in place of a span.
pub fn replacing(span: Span, letters: [u8]) -> List<Edit> {
  require span.size() > 0 or letters.size > 0

  if span.size() == 0 or letters.is_empty() or letters.size == span.size() {
    [Edit { span, letters }]
  } else {
    [Edit { span, letters: [] }, Edit { span: Span { start: span.end, end: span.end }, letters }]
  }
}

pub fn Edit.kind(self) -> Kind {
  claim (result is :deletion) == (@letters.size < @span.size())
  claim (result is :insertion) == (@letters.size > @span.size())

  if @letters.is_empty() {
    :deletion
  } else if @span.size() == 0 {
    :insertion
  } else {
    :substitution
  }
}

// How many letters longer this edit makes the line.
pub fn Edit.growth(self) -> Int { @letters.size - @span.size() }

// Describes the edit by its place in the reference.
pub fn Edit.describe(self, sequence: Str) -> Text {
  match @kind() {
    :substitution | :deletion => "{@kind().name} of {sequence}:{@span.text()}"
    :insertion => {
      place = if @span.start == 0 {
        "before {sequence}:1"
      } else {
        "after {sequence}:{@span.start}"
      }

      "insertion of {@letters.size.with_noun("letter", "letters")} {place}"
    }
  }
}

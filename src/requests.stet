// Edits as a user writes them, one to a line:
//
//   substitute    chr1:5 ACG TTA
//   delete        chr1:5 ACG
//   insert-before chr1:5 ACG TT
//   insert-after  chr1:5 ACG TT
//
// Each gives a position in the reference, the letters that it expects to start there, and any new
// letters.
import ./alphabet
import ./edits { Edit }
import ./failures { Refused }
import ./places { Region, Span }

// The edit is private, so that the only way to get it is to `confirm` the expected letters.
pub type Request { pub readonly region: Region, pub readonly expected: List<u8>, change: Edit }

// Returns none for a blank line or a comment.
pub fn parse(line: [u8]) -> Request? {
  text = line.utf8() else fail Refused { reason: "the line isn't UTF-8" }
  words = text.words().list()
  if words.is_empty() or words[0].starts_with("#") { return none }

  (action, place, expected, letters) = match words {
    ["delete", place, expected] => ("delete", place, expected, "")
    [action, place, expected, letters] if action != "delete" => (action, place, expected, letters)
    else => fail Refused { reason: usage }
  }

  alphabet.check_letters(expected)
  alphabet.check_letters(letters)
  (sequence, start) = places.parse_position(place)
  end = Size.of(start + expected.size) else fail Refused { reason: "{place} is past the end" }
  span = match action {
    "substitute" | "delete" => Span { start, end }
    "insert-before" => Span { start, end: start }
    "insert-after" => Span { start: end, end }
    else => fail Refused { reason: usage }
  }

  if action == "substitute" { check_substitution(expected, letters) }
  Request {
    region: Region { sequence, span: Span { start, end } },
    expected: expected.bytes,
    change: Edit { span, letters: letters.bytes },
  }
}

const usage =
  "expected substitute, insert-before or insert-after PLACE OLD NEW, or delete PLACE OLD"

fn check_substitution(expected: Str, letters: Str) {
  if letters == expected { fail Refused { reason: "the substitution changes nothing" } }
  if letters.size != expected.size {
    fail Refused { reason: "a substitution has to keep the size, so delete and insert instead" }
  }
}

// Returns the edit, given the letters that the reference has in the request's region.
pub fn Request.confirm(self, found: [u8]) -> Edit {
  require found.size == @expected.size
  claim succeeds == (found == @expected)
  claim if succeeds { result == @change }

  for i, letter in found {
    if letter != @expected[i] {
      place = "{@region.sequence}:{@region.span.start + i + 1}"
      fail Refused {
        reason: "{place} is {Char(letter)} in the reference, not {Char(@expected[i])}",
      }
    }
  }

  @change
}

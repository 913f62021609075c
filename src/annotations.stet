// Annotated regions of the reference, in the BED format: a sequence, a start, an end and usually a
// name. Unlike the program's other input, BED counts from 0 and leaves out the end.
import ./failures { Refused }
import ./places { Region, Span }
import ./printable

pub data Annotation { name: Text, region: Region }

// Returns none for a line that's blank, a comment or a header. `names` are the reference's.
pub fn parse(line: [u8], names: Set<Text>) -> Annotation? {
  // A line that begins with a sequence's name is never skipped, which would pass for "not touched".
  claim if succeeds and result is none and line.word_list().size > 0 {
    every name in names { name.bytes != line.word_list()[0] }
  }

  claim if succeeds and result is some(annotation) {
    not annotation.name.chars.any(char => char.is_unsafe_to_print())
  }

  text = line.utf8() else fail Refused { reason: "the line isn't UTF-8" }
  words = text.words().list()
  first_word = try words.first()
  is_sequence = names.has(first_word)
  if text.starts_with("#") and not is_sequence { return none }

  fields = if text.has('\t') { text.split('\t').list() } else { words }
  if fields is [sequence, start, end, ..] and parse_span(start, end) is some(span) {
    name = fields.get(3) else "."
    printable.check_name(name)
    return Annotation { name, region: Region { sequence, span } }
  }

  if first_word is "track" | "browser" and not is_sequence { return none }
  fail Refused { reason: "expected a sequence, a start and an end that isn't before it" }
}

fn parse_span(start_digits: Str, end_digits: Str) -> Span? {
  start = try Size.of(try start_digits.parse_digits(10))
  end = try Size.of(try end_digits.parse_digits(10))
  if start <= end { Span { start, end } } else { none }
}

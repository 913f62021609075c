// Annotated regions of the reference, in the BED format: a sequence, a start, an end and usually a
// name. Unlike the program's other input, BED counts from 0 and leaves out the end.
import ./failures { Refused }
import ./places { Region, Span }

pub data Annotation { name: Text, region: Region }

// Returns none for a line that's blank, a comment or a header.
pub fn parse(line: [u8]) -> Annotation? {
  text = line.utf8() else fail Refused { reason: "the line isn't UTF-8" }
  if text.is_blank() or text.starts_with("#") { return none }

  fields = if text.has('\t') { text.split('\t').list() } else { text.words().list() }
  if fields is [sequence, start, end, ..] and parse_span(start, end) is some(span) {
    return Annotation { name: fields.get(3) else ".", region: Region { sequence, span } }
  }

  if text.words().first() is some("track" | "browser") { return none }
  fail Refused { reason: "expected a sequence, a start and an end that isn't before it" }
}

fn parse_span(start_digits: Str, end_digits: Str) -> Span? {
  start = try Size.of(try start_digits.parse_digits(10))
  end = try Size.of(try end_digits.parse_digits(10))
  if start <= end { Span { start, end } } else { none }
}

// Places in a sequence. Users count from 1 and include both ends, as in chr1:5-8. The rest of the
// program counts from 0 and leaves out the end, and this module converts between the two.
import ./failures { Refused }

// The letters from `start` up to but not including `end`. If it's empty, it's the gap before
// `start`.
pub data Span { start: Size, end: Size } where start <= end

pub fn Span.size(self) -> Size { @end - @start }

pub fn Span.contains(self, other: Span) -> Bool { @start <= other.start and other.end <= @end }

pub fn Span.text(self) -> Text {
  match @size() {
    0 => "{@start}^{@start + 1}"  // This is how GenBank writes the gap between two letters.
    1 => "{@end}"
    else => "{@start + 1}-{@end}"
  }
}

pub data Region { sequence: Text, span: Span }

// Whether the text is the position of the region's first letter, and then a dash and the number of
// its last. One letter needs no dash.
pub spec fn is_region(text: [u8], region: Region) -> Bool {
  (region.span.size() == 1 and is_position(text, region.sequence, region.span.start))
    or any dash in 0..text.size {
      text[dash] == '-'
        and is_position(text[..dash], region.sequence, region.span.start)
        and parsed_int(text[dash + 1..]) == region.span.end
    }
}

// Reads NAME:FIRST-LAST, or NAME:POSITION for one letter. The name may have colons of its own.
pub fn parse_region(text: Str) -> Region {
  claim if succeeds { is_region(text, result) }

  (sequence, range) = text.cut_last(':')
  (first, last) = (range else "").cut('-')
  if parse_index(first) is some(start)
      and parse_index(last else first) is some(last_index)
      and start <= last_index {
    return Region { sequence, span: Span { start, end: last_index + 1 } }
  }

  fail Refused { reason: "{text} isn't a region such as chr1:5-8, counted from 1" }
}

// Whether the text is the sequence's name, a colon, and a number that's one more than the index.
pub spec fn is_position(text: [u8], sequence: [u8], index: Int) -> Bool {
  sequence.size < text.size
    and text[..sequence.size] == sequence
    and text[sequence.size] == ':'
    and parsed_int(text[sequence.size + 1..]) == index + 1
}

// Reads NAME:POSITION, and returns the name and the index of that letter.
pub fn parse_position(text: Str) -> (Text, Size) {
  claim if succeeds { is_position(text, result.0, result.1) }

  (sequence, digits) = text.cut_last(':')
  index = parse_index(digits else "")
    else fail Refused { reason: "{text} isn't a position such as chr1:5, counted from 1" }
  (sequence, index)
}

pub fn parse_index(digits: Str) -> Size? {
  number = try Size.of(try digits.parse_digits(10))
  Size.of(number - 1)
}

// Refuses a region that runs past the end of a sequence of this size.
pub fn Region.check_within(self, size: Size) {
  if @span.end > size {
    letters = size.with_noun("letter", "letters")
    fail Refused { reason: "{@sequence}:{@span.end} is past the end: {@sequence} has {letters}" }
  }
}

// Two spans overlap if they share a letter, if one is a gap inside the other, or if they're the
// same gap. A gap at the edge of a span is outside it.
pub fn Span.overlaps(self, other: Span) -> Bool {
  claim result == any spot: Int { @has_spot(spot) and other.has_spot(spot) }

  spec shared = max(@first_spot(), other.first_spot())
  prove ((@start < other.end and other.start < @end) or self == other)
    == (@has_spot(shared) and other.has_spot(shared))
  (@start < other.end and other.start < @end) or self == other
}

// Spots number the gaps and letters in turn: 0 is the gap before the first letter, 1 is that
// letter, and so on. A span has its letters and the gaps between them, and an empty one has just
// its gap.
spec fn Span.has_spot(self, spot: Int) -> Bool {
  if @start == @end { spot == 2 * @start } else { 2 * @start < spot < 2 * @end }
}

spec fn Span.first_spot(self) -> Int { 2 * @start + Int(@start < @end) }

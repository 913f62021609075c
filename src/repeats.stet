// Follows a repeat of the reference back to its start.
import ./genome { Genome }
import ./places { Span }

// A span of the reference in which letters are the same if they're `unit_size` apart.
pub data Repeat { span: Span, unit_size: Size } where unit_size > 0

// A unit that's written end to end in both directions, with one copy beginning at `start`.
pub data Pattern { unit: List<u8>, start: Size } where unit.size > 0

pub fn Pattern.letter(self, at: Int) -> u8 { @unit[(at - @start).floor_mod(@unit.size)] }

// Returns where the reference begins to match the pattern, looking back from the pattern's start as
// far as the start of a repeat that's already known.
pub fn Pattern.find_start(self, edit reference: Genome, name: Str, known: Repeat) -> Size {
  proved require known.span.end <= @start, reference.has_span(name, Span { start: 0, end: @start })

  // A pattern that matches the known repeat for the size of both units matches all of it. Without
  // this, each of a million records in one long repeat would read the same letters again.
  enough = max(known.span.end - known.unit_size - @unit.size, known.span.start)
  var first = @start
  while first > enough {
    if reference.letter(name, first - 1) != @letter(first - 1) { return first }
    first -= 1
  }

  known.span.start
}

// Follows a repeat of the reference back to its start.
import ./genome { Genome }
import ./places { Span }

// A unit that's written end to end in both directions, with one copy beginning at `start`.
pub data Pattern { unit: List<u8>, start: Size } where unit.size > 0

pub fn Pattern.letter(self, at: Int) -> u8 { @unit[(at - @start).floor_mod(@unit.size)] }

// Returns where the reference begins to match the pattern, looking back from the pattern's start as
// far as `limit`.
pub fn Pattern.find_start(self, edit reference: Genome, name: Str, limit: Size) -> Size {
  proved require limit <= @start, reference.has_span(name, Span { start: 0, end: @start })

  var first = @start
  while first > limit and reference.letter(name, first - 1) == @letter(first - 1) { first -= 1 }
  first
}

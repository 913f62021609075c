// The reference's repeats, and following one back to its start.
import io
import ./genome { Genome, Source }
import ./patterns { Pattern }
import ./places { Span }

// A span of the reference in which letters are the same if they're `unit_size` apart.
pub data Repeat { span: Span, unit_size: Size } where unit_size > 0

pub spec fn Repeat.is_in(self, letters: [u8]) -> Bool {
  @span.end <= letters.size
    and every at in @span.start..@span.end - @unit_size { letters[at] == letters[at + @unit_size] }
}

// Returns where the reference begins to match the pattern, looking back from the pattern's start as
// far as the start of a repeat that's already known.
pub fn find_start_exact_case(
  pattern: Pattern,
  edit reference: Genome,
  name: Str,
  known: Repeat,
) -> Size {
  proved require known.span.end <= pattern.start,
    reference.has_span(name, Span { start: 0, end: pattern.start })
  claim reference.is_unchanged_from(old reference)
  claim if succeeds { known.span.start <= result <= pattern.start }
  claim every source: Source {
    if (old reference).has(source) and source.name == name { fails io.Error or succeeds }
  }

  claim every source: Source {
    if succeeds
        and (old reference).has(source)
        and source.name == name
        and known.is_in(source.letters) {
      pattern.matches_exact_case(source.letters, result, pattern.start)
        and (result == known.span.start
          or source.letters[result - 1] != pattern.letter_at(result - 1))
    }
  }

  // A pattern that matches the known repeat for the size of both units matches all of it. Without
  // this, each of a million records in one long repeat would read the same letters again.
  enough = max(known.span.end - known.unit_size - pattern.unit.size, known.span.start)
  var first = pattern.start
  while first > enough {
    invariant reference.is_unchanged_from(old reference)
    invariant enough <= first <= pattern.start
    invariant every source: Source {
      if (old reference).has(source) and source.name == name {
        pattern.matches_exact_case(source.letters, first, pattern.start)
      }
    }

    if reference.letter(name, first - 1) != pattern.letter(first - 1) { return first }
    first -= 1
  }

  prove every source: Source {
    if (old reference).has(source) and source.name == name and known.is_in(source.letters) {
      pattern.matches_exact_case(source.letters, known.span.start, pattern.start)
    }
  } by {
    matches_all(pattern, source.letters, known, first)
  }

  known.span.start
}

proof fn matches_all(pattern: Pattern, letters: [u8], known: Repeat, first: Int) {
  require known.is_in(letters), known.span.start <= first, known.span.end <= pattern.start
  require first <= max(known.span.end - known.unit_size - pattern.unit.size, known.span.start)
  require pattern.matches_exact_case(letters, first, pattern.start)
  claim pattern.matches_exact_case(letters, known.span.start, pattern.start)
  decreases first

  if first > known.span.start {
    // The letter is the same as the one that's `b` later, which is known to match. The repeat shows
    // that by steps of `a`, and the pattern by a step of `b` between them.
    (at, a, b) = (first - 1, known.unit_size, pattern.unit.size)
    prove letters[at] == letters[at + a]
    prove letters[at + a] == letters[at + a + b]
    prove letters[at + a + b] == letters[at + b]
    prove letters[at + b] == pattern.letter_at(at)
    matches_all(pattern, letters, known, at)
  }
}

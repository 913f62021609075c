// Follows a repeat along the reference, in one of two ways:
//
// - In exact case, `a` and `A` differ. A VCF record moves that way, to keep the line's case.
// - In any case, they're the same. Doubled edits are found that way, however they were typed.
import io
import ./genome { Genome, Source }
import ./patterns { Pattern }
import ./places { Span }

// A span of the reference whose letters have a pattern. To match in any case, that's in lowercase.
pub data Repeat { pattern: Pattern, span: Span }

// A repeat of no letters, at a sequence's start. Any pattern would do for it.
pub fn Repeat.empty() -> Repeat {
  Repeat { pattern: Pattern { unit: ['n'], start: 0 }, span: Span { start: 0, end: 0 } }
}

pub spec fn Repeat.matches_exact_case(self, letters: [u8]) -> Bool {
  @pattern.matches_exact_case(letters, @span.start, @span.end)
}

pub spec fn Repeat.matches_any_case(self, letters: [u8]) -> Bool {
  @pattern.matches_any_case(letters, @span.start, @span.end)
}

// Whether the repeat matches, and the letter on either side of it doesn't.
pub spec fn Repeat.is_whole_any_case(self, letters: [u8]) -> Bool {
  Span { start, end } = @span
  @matches_any_case(letters)
    and (start == 0 or letters[start - 1].lower_ascii() != @pattern.letter_at(start - 1))
    and (end == letters.size or letters[end].lower_ascii() != @pattern.letter_at(end))
}

// Widens the repeat in both directions, for as long as the reference has its pattern.
pub fn Repeat.widen_any_case(edit self, edit reference: Genome, name: Str) {
  proved require reference.has_span(name, @span)
  claim reference.is_unchanged_from(old reference)
  claim @pattern == old @pattern and @span.contains(old @span)
  claim every source: Source {
    if succeeds
        and (old reference).has(source)
        and source.name == name
        and (old self).matches_any_case(source.letters) {
      @is_whole_any_case(source.letters)
    }
  }

  size = reference.sequences[name].size
  var start = @span.start, end = @span.end
  while start > 0
      and reference.letter(name, start - 1).lower_ascii() == @pattern.letter(start - 1) {
    invariant reference.is_unchanged_from(old reference)
    invariant every source: Source {
      if (old reference).has(source) and source.name == name {
        @pattern.matches_any_case(source.letters, start, @span.start)
      }
    }

    start -= 1
  }

  while end < size and reference.letter(name, end).lower_ascii() == @pattern.letter(end) {
    invariant reference.is_unchanged_from(old reference)
    invariant every source: Source {
      if (old reference).has(source) and source.name == name {
        @pattern.matches_any_case(source.letters, @span.end, end)
      }
    }

    end += 1
  }

  @span = Span { start, end }
}

// Returns where the reference begins to have the repeat's pattern, looking back as far as the start
// of an earlier repeat that's already known.
pub fn Repeat.find_start_exact_case(
  self,
  edit reference: Genome,
  name: Str,
  known: Repeat,
) -> Size {
  proved require known.span.end <= @span.start, reference.has_span(name, @span)
  claim reference.is_unchanged_from(old reference)
  claim if succeeds { known.span.start <= result <= @span.start }
  claim every source: Source {
    if (old reference).has(source) and source.name == name { fails io.Error or succeeds }
  }

  claim every source: Source {
    if succeeds
        and (old reference).has(source)
        and source.name == name
        and known.matches_exact_case(source.letters) {
      @pattern.matches_exact_case(source.letters, result, @span.start)
        and (result == known.span.start
          or source.letters[result - 1] != @pattern.letter_at(result - 1))
    }
  }

  // A pattern that matches the known repeat for the size of both units matches all of it. Without
  // this, each of a million records in one long repeat would read the same letters again.
  enough = max(known.span.end - known.pattern.unit.size - @pattern.unit.size, known.span.start)
  var first = @span.start
  while first > enough {
    invariant reference.is_unchanged_from(old reference)
    invariant enough <= first <= @span.start
    invariant every source: Source {
      if (old reference).has(source) and source.name == name {
        @pattern.matches_exact_case(source.letters, first, @span.start)
      }
    }

    if reference.letter(name, first - 1) != @pattern.letter(first - 1) { return first }
    first -= 1
  }

  prove every source: Source {
    if (old reference).has(source)
        and source.name == name
        and known.matches_exact_case(source.letters) {
      @pattern.matches_exact_case(source.letters, known.span.start, @span.start)
    }
  } by {
    match_covers_known(@pattern, source.letters, known, first, @span.start)
  }

  known.span.start
}

proof fn match_covers_known(pattern: Pattern, letters: [u8], known: Repeat, first: Int, end: Int) {
  spec (a, b) = (known.pattern.unit.size, pattern.unit.size)

  require known.matches_exact_case(letters), known.span.start <= first, known.span.end <= end
  require first <= max(known.span.end - a - b, known.span.start)
  require pattern.matches_exact_case(letters, first, end)

  claim pattern.matches_exact_case(letters, known.span.start, end)

  decreases first

  if first > known.span.start {
    // The letter is the same as the one that's `b` later, which is known to match.
    at = first - 1
    prove letters[at] == letters[at + a]            // The known repeat allows a step of `a`.
    prove letters[at + a] == letters[at + a + b]    // The pattern allows a step of `b`.
    prove letters[at + a + b] == letters[at + b]    // The known repeat allows the step back.
    prove letters[at + b] == pattern.letter_at(at)  // The pattern has the same letter at both.
    match_covers_known(pattern, letters, known, at, end)
  }
}

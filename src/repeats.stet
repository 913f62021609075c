// The patterns that the reference's repeats have, and following one back to its start.
import io
import ./genome { Genome, Source }
import ./places { Span }

// A span of the reference in which letters are the same if they're `unit_size` apart.
pub data Repeat { span: Span, unit_size: Size } where unit_size > 0

pub spec fn Repeat.is_in(self, letters: [u8]) -> Bool {
  @span.end <= letters.size
    and every at in @span.start..@span.end - @unit_size { letters[at] == letters[at + @unit_size] }
}

// A unit that's written end to end in both directions, with one copy beginning at `start`.
pub data Pattern { unit: List<u8>, start: Size } where unit.size > 0

pub fn Pattern.letter(self, at: Size) -> u8 {
  claim result == @letter_at(at)

  proof wraps_around(self, at)
  @unit[(at - @start).floor_mod(@unit.size)]
}

// What a pattern means: it has its unit at `start`, and letters are the same if they're a unit
// apart.
pub spec fn Pattern.letter_at(self, at: Int) -> u8 {
  decreases if at < @start { @start - at + @unit.size } else { at - @start }

  if at < @start {
    @letter_at(at + @unit.size)
  } else if at < @start + @unit.size {
    @unit[at - @start]
  } else {
    @letter_at(at - @unit.size)
  }
}

proof fn wraps_around(pattern: Pattern, at: Int) {
  spec (offset, size) = (at - pattern.start, pattern.unit.size)
  claim pattern.letter_at(at) == pattern.unit[offset.floor_mod(size)]

  decreases if offset < 0 { size - offset } else { offset }

  if offset < 0 { wraps_around(pattern, at + size) }
  if offset >= size { wraps_around(pattern, at - size) }
}

// Returns the letters that the pattern has at a sequence's start.
pub fn Pattern.first_letters(self, count: Size) -> List<u8> {
  claim result.size == count and every at in 0..count { result[at] == @letter_at(at) }

  List.filled_by(count, at => @letter(at))
}

// Returns the pattern that has the same letters, with the shortest unit and a start of 0.
pub fn Pattern.simplest(self) -> Pattern {
  claim result.is_like(self)

  var size: Size = 1
  while size < @unit.size and not @repeats_every(size) { size += 1 }
  simple = Pattern { unit: @first_letters(size), start: 0 }
  proof one_period_decides(simple, self, size, 0)
  simple
}

fn Pattern.repeats_every(self, size: Size) -> Bool {
  require 0 < size <= @unit.size
  claim if result { @has_period(size) }

  rest = @unit.size - size
  if @unit.size % size != 0 or @unit[..size] != @unit[rest..] or @unit[size..] != @unit[..rest] {
    return false
  }

  prove every at in 0..furthest - size { @letter_at(at) == @letter_at(at + size) } by {
    rotation_is_period(self, size, at)
  }

  true
}

// No sequence is longer than this, even with an insertion.
const furthest = 1 << 57

pub spec fn Pattern.is_like(self, other: Pattern) -> Bool {
  every at in 0..furthest { @letter_at(at) == other.letter_at(at) }
}

pub spec fn Pattern.has_period(self, size: Int) -> Bool {
  every at in 0..furthest - size { @letter_at(at) == @letter_at(at + size) }
}

proof fn rotation_is_period(pattern: Pattern, size: Int, at: Int) {
  spec (unit, rest) = (pattern.unit, pattern.unit.size - size)

  require 0 < size <= unit.size, unit[..size] == unit[rest..], unit[size..] == unit[..rest]

  claim pattern.letter_at(at) == pattern.letter_at(at + size)

  decreases if at < pattern.start { pattern.start - at + unit.size } else { at - pattern.start }

  if at < pattern.start { rotation_is_period(pattern, size, at + unit.size) }
  if at >= pattern.start + unit.size { rotation_is_period(pattern, size, at - unit.size) }
}

// Patterns that share a period, and agree for the whole of one, agree everywhere.
pub proof fn one_period_decides(a: Pattern, b: Pattern, size: Int, start: Int) {
  require 0 <= start < start + size <= furthest, a.has_period(size), b.has_period(size)
  claim a.is_like(b) == every at in start..start + size { a.letter_at(at) == b.letter_at(at) }

  if (every at in start..start + size { a.letter_at(at) == b.letter_at(at) }) {
    prove every at in 0..furthest { a.letter_at(at) == b.letter_at(at) } by {
      agree_at(a, b, size, start, at)
    }
  }
}

proof fn agree_at(a: Pattern, b: Pattern, size: Int, start: Int, at: Int) {
  require 0 <= start < start + size <= furthest, a.has_period(size), b.has_period(size)
  require 0 <= at < furthest
  require every i in start..start + size { a.letter_at(i) == b.letter_at(i) }
  claim a.letter_at(at) == b.letter_at(at)
  decreases if at < start { start - at + size } else { at - start }

  if at < start { agree_at(a, b, size, start, at + size) }
  if at >= start + size { agree_at(a, b, size, start, at - size) }
}

pub spec fn Pattern.matches(self, letters: [u8], start: Int, end: Int) -> Bool {
  0 <= start and end <= letters.size and every at in start..end { letters[at] == @letter_at(at) }
}

// Returns where the reference begins to match the pattern, looking back from the pattern's start as
// far as the start of a repeat that's already known.
pub fn Pattern.find_start(self, edit reference: Genome, name: Str, known: Repeat) -> Size {
  proved require known.span.end <= @start, reference.has_span(name, Span { start: 0, end: @start })
  claim reference.is_unchanged_from(old reference)
  claim if succeeds { known.span.start <= result <= @start }
  claim every source: Source {
    if (old reference).has(source) and source.name == name { fails io.Error or succeeds }
  }

  claim every source: Source {
    if succeeds
        and (old reference).has(source)
        and source.name == name
        and known.is_in(source.letters) {
      @matches(source.letters, result, @start)
        and (result == known.span.start or source.letters[result - 1] != @letter_at(result - 1))
    }
  }

  // A pattern that matches the known repeat for the size of both units matches all of it. Without
  // this, each of a million records in one long repeat would read the same letters again.
  enough = max(known.span.end - known.unit_size - @unit.size, known.span.start)
  var first = @start
  while first > enough {
    invariant reference.is_unchanged_from(old reference)
    invariant enough <= first <= @start
    invariant every source: Source {
      if (old reference).has(source) and source.name == name {
        @matches(source.letters, first, @start)
      }
    }

    if reference.letter(name, first - 1) != @letter(first - 1) { return first }
    first -= 1
  }

  prove every source: Source {
    if (old reference).has(source) and source.name == name and known.is_in(source.letters) {
      @matches(source.letters, known.span.start, @start)
    }
  } by {
    matches_all(self, source.letters, known, first)
  }

  known.span.start
}

proof fn matches_all(pattern: Pattern, letters: [u8], known: Repeat, first: Int) {
  require known.is_in(letters), known.span.start <= first, known.span.end <= pattern.start
  require first <= max(known.span.end - known.unit_size - pattern.unit.size, known.span.start)
  require pattern.matches(letters, first, pattern.start)
  claim pattern.matches(letters, known.span.start, pattern.start)
  decreases first

  if first > known.span.start {
    // The letter is the same as the one that's `b` later, which is known to match. The repeat shows
    // that by steps of `a`, and the pattern by a step of `b` between them.
    (at, a, b) = (first - 1, known.unit_size, pattern.unit.size)
    prove letters[at] == letters[at + a]
    prove letters[at + a] == letters[at + a + b]
    prove letters[at + a + b] == letters[at + b]
    prove letters[at + b] == pattern.letter_at(at)
    matches_all(pattern, letters, known, at)
  }
}

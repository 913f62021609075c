// Letters that repeat without end, and the general facts about them.

// A unit that's written end to end in both directions, with one copy beginning at `start`.
pub data Pattern { unit: List<u8>, start: Size } where unit.size > 0

pub fn Pattern.letter(self, at: Size) -> u8 {
  claim result == @letter_at(at)

  proof wraps_around(self, at)
  @unit[(at - @start).floor_mod(@unit.size)]
}

// What a pattern means: it has its unit at `start`, and letters are the same if they're a unit
// apart.
pub spec fn Pattern.letter_at(self, at: Int) -> u8 {
  decreases if at < @start { @start - at + @unit.size } else { at - @start }

  if at < @start {
    @letter_at(at + @unit.size)
  } else if at < @start + @unit.size {
    @unit[at - @start]
  } else {
    @letter_at(at - @unit.size)
  }
}

// Returns the letters that the pattern has at a sequence's start.
pub fn Pattern.first_letters(self, count: Size) -> List<u8> {
  claim result.size == count and every at in 0..count { result[at] == @letter_at(at) }

  List.filled_by(count, at => @letter(at))
}

// Returns the pattern that has the same letters, with the shortest unit and a start of 0.
pub fn Pattern.simplest(self) -> Pattern {
  claim result.is_like(self)

  var size: Size = 1
  while size < @unit.size and not @repeats_every(size) { size += 1 }
  simple = Pattern { unit: @first_letters(size), start: 0 }
  proof one_period_decides(simple, self, size, 0)
  simple
}

fn Pattern.repeats_every(self, size: Size) -> Bool {
  require 0 < size <= @unit.size
  claim if result { @has_period(size) }

  rest = @unit.size - size
  if @unit.size % size != 0 or @unit[..size] != @unit[rest..] or @unit[size..] != @unit[..rest] {
    return false
  }

  prove every at in 0..furthest - size { @letter_at(at) == @letter_at(at + size) } by {
    rotation_is_period(self, size, at)
  }

  true
}

// No sequence is longer than this, even with an insertion.
const furthest = 1 << 57

pub spec fn Pattern.is_like(self, other: Pattern) -> Bool {
  every at in 0..furthest { @letter_at(at) == other.letter_at(at) }
}

pub spec fn Pattern.has_period(self, size: Int) -> Bool {
  every at in 0..furthest - size { @letter_at(at) == @letter_at(at + size) }
}

// Whether these letters have the pattern, where `a` and `A` differ.
pub spec fn Pattern.matches_exact_case(self, letters: [u8], start: Int, end: Int) -> Bool {
  0 <= start and end <= letters.size and every at in start..end { letters[at] == @letter_at(at) }
}

// Whether these letters have a lowercase pattern, whatever their own case.
pub spec fn Pattern.matches_any_case(self, letters: [u8], start: Int, end: Int) -> Bool {
  0 <= start
    and end <= letters.size
    and every at in start..end { letters[at].lower_ascii() == @letter_at(at) }
}

proof fn wraps_around(pattern: Pattern, at: Int) {
  spec (offset, size) = (at - pattern.start, pattern.unit.size)
  claim pattern.letter_at(at) == pattern.unit[offset.floor_mod(size)]

  decreases if offset < 0 { size - offset } else { offset }

  if offset < 0 { wraps_around(pattern, at + size) }
  if offset >= size { wraps_around(pattern, at - size) }
}

proof fn rotation_is_period(pattern: Pattern, size: Int, at: Int) {
  spec (unit, rest) = (pattern.unit, pattern.unit.size - size)

  require 0 < size <= unit.size, unit[..size] == unit[rest..], unit[size..] == unit[..rest]

  claim pattern.letter_at(at) == pattern.letter_at(at + size)

  decreases if at < pattern.start { pattern.start - at + unit.size } else { at - pattern.start }

  if at < pattern.start { rotation_is_period(pattern, size, at + unit.size) }
  if at >= pattern.start + unit.size { rotation_is_period(pattern, size, at - unit.size) }
}

// Patterns that share a period, and agree for the whole of one, agree everywhere.
pub proof fn one_period_decides(a: Pattern, b: Pattern, size: Int, start: Int) {
  require 0 <= start < start + size <= furthest, a.has_period(size), b.has_period(size)
  claim a.is_like(b) == every at in start..start + size { a.letter_at(at) == b.letter_at(at) }

  if (every at in start..start + size { a.letter_at(at) == b.letter_at(at) }) {
    prove every at in 0..furthest { a.letter_at(at) == b.letter_at(at) } by {
      agree_at(a, b, size, start, at)
    }
  }
}

proof fn agree_at(a: Pattern, b: Pattern, size: Int, start: Int, at: Int) {
  require 0 <= start < start + size <= furthest, a.has_period(size), b.has_period(size)
  require 0 <= at < furthest
  require every i in start..start + size { a.letter_at(i) == b.letter_at(i) }
  claim a.letter_at(at) == b.letter_at(at)
  decreases if at < start { start - at + size } else { at - start }

  if at < start { agree_at(a, b, size, start, at + size) }
  if at >= start + size { agree_at(a, b, size, start, at - size) }
}

// Whether each of these letters is the same as the one that's `size` later, in either case.
pub spec fn recur_in_any_case(letters: [u8], start: Int, end: Int, size: Int) -> Bool {
  0 <= start and 0 < size and end + size <= letters.size and every at in start..end {
    letters[at].lower_ascii() == letters[at + size].lower_ascii()
  }
}

// Letters that recur have a pattern throughout, if they have it for one period.
pub proof fn one_period_spreads(
  letters: [u8],
  start: Int,
  end: Int,
  pattern: Pattern,
  from: Int,
  size: Int,
) {
  require recur_in_any_case(letters, start, end, size),
    start <= from <= end <= 1 << 56,
    size <= 1 << 56
  require pattern.has_period(size), pattern.matches_any_case(letters, from, from + size)
  claim pattern.matches_any_case(letters, start, end + size)
  decreases end - start

  if start < from {
    one_period_spreads(letters, start + 1, end, pattern, from, size)
  } else if from < end {
    one_period_spreads(letters, start, end - 1, pattern, from, size)
  }
}

// Why two edits are the same exactly when they have one shape and one repeat. None of this runs.
part of doubles

proof fn repeat_decides(letters: [u8], new: Edit, saved: [Edit], repeat: Repeat) {
  require is_period_of(letters, new, repeat.pattern), overlay.fit_within(saved, letters.size)
  require repeat.is_whole_any_case(letters), repeat.span.contains(new.span)
  claim every had in saved {
    are_same(letters, new, had) == (shape(had) == shape(new) and repeat.span.contains(had.span))
  } by {
    same_means_one_repeat(letters, new, had, repeat.pattern)
  }
}

proof fn same_means_one_shape(letters: [u8], new: Edit, saved: [Edit]) {
  require new.span.end <= letters.size, overlay.fit_within(saved, letters.size)
  claim every had in saved {
    if are_same(letters, new, had) { shape(had) == shape(new) }
  }

  if new.growth() > 0 {
    pattern = Pattern { unit: new.letters.lower_ascii(), start: new.span.start }
    prove every had in saved {
      if are_same(letters, new, had) { shape(had) == shape(new) }
    } by {
      same_means_one_repeat(letters, new, had, pattern)
    }
  }
}

// Two edits are the same exactly when one pattern has both of them, and all that's between them.
proof fn same_means_one_repeat(letters: [u8], a: Edit, b: Edit, pattern: Pattern) {
  spec (start, end) = (min(a.span.start, b.span.start), max(a.span.end, b.span.end))

  require is_period_of(letters, a, pattern), b.span.end <= letters.size

  claim are_same(letters, a, b)
    == (a.growth() == b.growth()
      and inserts(b, pattern)
      and pattern.matches_any_case(letters, start, end))

  if a.growth() == b.growth() {
    if a.growth() < 0 {
      same_deletions(letters, a, b, pattern)
    } else {
      same_insertions(letters, a, b, pattern)
    }
  }
}

proof fn same_deletions(letters: [u8], a: Edit, b: Edit, pattern: Pattern) {
  spec (start, end) = (min(a.span.start, b.span.start), max(a.span.end, b.span.end))

  require is_period_of(letters, a, pattern),
    b.span.end <= letters.size,
    a.growth() == b.growth() < 0

  claim are_same(letters, a, b) == pattern.matches_any_case(letters, start, end)

  size = a.span.size()
  if are_same(letters, a, b) {
    // Between the two, one edit has shifted the letters by its size and the other hasn't.
    prove patterns.recur_in_any_case(letters, start, end - size, size)
    patterns.one_period_spreads(letters, start, end - size, pattern, a.span.start, size)
  }
}

proof fn same_insertions(letters: [u8], a: Edit, b: Edit, pattern: Pattern) {
  spec (start, end) = (min(a.span.start, b.span.start), max(a.span.end, b.span.end))

  require is_period_of(letters, a, pattern),
    b.span.end <= letters.size,
    a.growth() == b.growth() > 0

  claim are_same(letters, a, b)
    == (inserts(b, pattern) and pattern.matches_any_case(letters, start, end))

  (size, longer) = (a.letters.size, edited(letters, [a]))
  if are_same(letters, a, b) {
    patterns.one_period_spreads(longer, start, end, pattern, a.span.start, size)
  }
}

// Moves a record to the left end of its repeat, where variant callers report it.
part of vcf_records

// Returns the letters that the record inserts or deletes after its first, if that's all it does.
fn Record.unit(self) -> [u8]? {
  if @original[0] != @alternative[0] { return none }
  if @original.size == 1 { return @alternative[1..] }
  if @alternative.size == 1 { return @original[1..] }
  none
}

// Moves an insertion or a deletion to the left end of its repeat. `crossed` is what the last record
// moved across. It starts where that record ends, so this one stops there, and then replaces it.
fn Record.moved_left(take self, edit reference: Genome, name: Str, edit crossed: Repeat) -> Record {
  proved require @original.size > 0, @alternative.size > 0, @original != @alternative
  proved require crossed.span.end <= @start
  proved require reference.sequences.get(name) is some(sequence) and @end() <= sequence.size
  claim reference.is_unchanged_from(old reference)
  claim every source: Source {
    if (old reference).has(source) and source.name == name { fails io.Error or succeeds }
  }

  claim if succeeds {
    (old crossed).span.start <= result.start <= @start
      and result.original.size == @original.size
      and result.alternative.size == @alternative.size
      and (@is_indel() or result == self)
  }

  claim if succeeds {
    crossed.span.start == result.end() and crossed.span.end == @end()
  }

  claim every source: Source {
    if succeeds
        and (old reference).has(source)
        and source.name == name
        and (old crossed).matches_exact_case(source.letters)
        and @is_change_to(source.letters) {
      result.is_moved_from(self, source.letters)
        and not result.can_move((old crossed).span.start)
        and crossed.matches_exact_case(source.letters)
    }
  }

  end = @start + @original.size
  unit = @unit() else {
    crossed.span = Span { start: end, end }
    return self
  }

  repeat = Repeat {
    pattern: Pattern { unit, start: @start + 1 },
    span: Span { start: @start + 1, end },
  }

  first = repeat.find_start_exact_case(edit reference, name, crossed)

  // It begins with the letter before the repeat, or else with the repeat's own first letter.
  start = max(first - 1, crossed.span.start)
  pattern = take repeat.pattern
  anchor = if start < first { reference.letter(name, start) } else { pattern.letter(start) }
  longer =
    List.filled_by(unit.size + 1, i => if i == 0 { anchor } else { pattern.letter(start + i) })
  crossed = Repeat { pattern, span: Span { start: start + @original.size, end } }
  if @original.size == 1 {
    Record { start, original: [anchor], alternative: longer }
  } else {
    Record { start, original: longer, alternative: [anchor] }
  }
}

// Whether the record makes the same change as one that's no further left.
spec fn Record.is_moved_from(self, other: Record, letters: [u8]) -> Bool {
  @is_change_to(letters)
    and other.is_change_to(letters)
    and @start <= other.start
    and @end() <= other.end()
    and @alternative + letters[@end()..other.end()]
      == letters[@start..other.start] + other.alternative
    and (self == other or @is_indel())
}

// Writes a line's edits as VCF with no samples.
import io
import ./edits { Edit }
import ./failures { Refused }
import ./genome { Genome, Source }
import ./lines { Line }
import ./overlay { Overlay, Stretch, edited }
import ./patterns { Pattern }
import ./places { Region, Span }
import ./repeats { Repeat }
import ./requests { Request }
import ./vcf_input { fixed_columns }

// The reference has `original` at `start`, where the line has `alternative`. They're REF and ALT.
pub data Record { start: Size, original: List<u8>, alternative: List<u8> }

spec fn Record.end(self) -> Int { @start + @original.size }

// Whether the records go by position, and no two share a letter of the reference.
spec fn are_in_order(found: [Record]) -> Bool {
  every j in 0..found.size {
    every i in 0..j { found[i].end() <= found[j].start }
  }
}

// What records mean: the sequence that you'd get by putting each ALT in place of its REF.
spec fn applied(letters: [u8], found: [Record]) -> [u8] {
  last = found.last() else return letters
  if last.end() > letters.size { return letters }
  applied(letters[..last.start], found[..found.size - 1]) + last.alternative + letters[last.end()..]
}

proof fn applied_to_more(letters: [u8], found: [Record], size: Int, more: Int) {
  require 0 <= size <= more <= letters.size, every record in found { record.end() <= size }
  claim applied(letters[..more], found) == applied(letters[..size], found) + letters[size..more]
}

// Whether REF is exactly what the sequence has there, ALT differs from it, and neither is empty.
spec fn Record.is_change_to(self, letters: [u8]) -> Bool {
  @start < @end() <= letters.size
    and @original == letters[@start..@end()]
    and @alternative.size > 0
    and @alternative != @original
}

// Whether each record that meets an earlier one keeps its first letter.
spec fn are_anchored(found: [Record]) -> Bool {
  every j, record in found {
    every i in 0..j {
      found[i].end() < record.start or record.original.first() == record.alternative.first()
    }
  }
}

// Whether one of REF and ALT is a single letter, and the other begins with it.
spec fn Record.is_indel(self) -> Bool {
  min(@original.size, @alternative.size) == 1 and @original[0] == @alternative[0]
}

// Whether the record could move a step left, and still not start before `limit`.
spec fn Record.can_move(self, limit: Int) -> Bool {
  @is_indel() and @original.last() == @alternative.last() and @start > limit
}

spec fn end_of(found: [Record]) -> Int { found.last()?.end() else 0 }

// Whether each record is as far left as it goes without sharing a letter with the one before.
spec fn are_leftmost(found: [Record]) -> Bool {
  every i, record in found { not record.can_move(end_of(found[..i])) }
}

// Whether one side is a single letter, and the record is at the very left of its repeat.
spec fn Record.is_at_left_end(self) -> Bool {
  min(@original.size, @alternative.size) == 1
    and (@start == 0 or @original.last() != @alternative.last())
}

pub fn encode(line: Line, edit reference: Genome) -> List<u8> {
  proved require line.is_line_of(reference)

  var text = copy "##fileformat=VCFv4.2\n".bytes
  for name, changes in line.overlays {
    text.extend("##contig=<ID={name},length={changes.reference_size}>\n")
  }

  text.extend("{fixed_columns}\n")
  for name, _ in line.overlays {
    for record in records(line, edit reference, name) { text.extend(record.row(name)) }
  }

  text
}

fn Record.row(self, sequence: Str) -> List<u8> {
  concat(["{sequence}\t{@start + 1}\t.\t", @original, "\t", @alternative, "\t.\tPASS\t.\n"])
}

fn records(line: Line, edit reference: Genome, name: Str) -> List<Record> {
  proved require line.has_region(reference, Region {
    sequence: name,
    span: Span { start: 0, end: 0 },
  })

  claim reference.is_unchanged_from(old reference)
  claim if succeeds { are_in_order(result) }
  claim every source: Source {
    if succeeds and (old reference).has(source) and source.name == name { are_leftmost(result) }
  }

  // Unless the disk fails, it's refused exactly when the sequence has no letters.
  claim every source: Source {
    if (old reference).has(source) and source.name == name {
      has_letters = source.letters.size > 0 and line.overlays[name].size > 0
      fails io.Error or if has_letters { succeeds } else { fails Refused }
    }
  }

  // The records turn the reference's letters into exactly the line's.
  claim every source: Source {
    if succeeds and (old reference).has(source) and source.name == name {
      applied(source.letters, result) == edited(source.letters, line.overlays[name].edits)
        and are_anchored(result)
        and every record in result { record.is_change_to(source.letters) }
    }
  }

  // A sequence with no edits has no record, and one insertion or deletion goes all the way left.
  claim if succeeds { result.size <= line.overlays[name].edits.size }
  claim every source: Source {
    if succeeds
        and (old reference).has(source)
        and source.name == name
        and line.overlays[name].is_one_indel() {
      result is [record] and record.is_at_left_end()
    }
  }

  changes = line.overlays[name]
  if changes.size == 0 or changes.reference_size == 0 {
    fail Refused { reason: "{name} has no letters left, which VCF can't express" }
  }

  var found = List<Record>(), crossed = Repeat.empty()
  stretches = changes.stretches()
  for i, stretch in stretches {
    invariant reference.is_unchanged_from(old reference)
    invariant are_in_order(found) and found.size <= i
    invariant crossed.span.start == end_of(found)
    invariant crossed.span.end <= overlay.ends(stretches[..i].last()).0
    invariant every record in found { i > 0 and record.end() <= stretches[i - 1].in_reference.end }
    invariant every source: Source {
      if (old reference).has(source) and source.name == name {
        are_right_until(found, source.letters, changes, overlay.ends(stretches[..i].last()))
          and are_leftmost(found)
          and crossed.matches_exact_case(source.letters)
          and (i == 0
            or not changes.is_one_indel()
            or (found is [record] and record.is_at_left_end()))
      }
    }

    original = reference.letters(name, stretch.in_reference)
    alternative = line.letters(edit reference, Region { sequence: name, span: stretch.in_line })
    record = Record { start: stretch.in_reference.start, original, alternative }
    prove every source: Source {
      if (old reference).has(source) and source.name == name {
        are_right_until(with_record(found, record), source.letters, changes, overlay.ends(stretch))
          and (not changes.is_one_indel() or record.start == 0 or record.is_indel())
      }
    } by {
      one_more(found, record, source.letters, changes, stretches[..i].last(), stretch)
    }

    if record.alternative != record.original {
      spec typed = record
      moved = record.moved_left(edit reference, name, edit crossed)
      prove every source: Source {
        if (old reference).has(source) and source.name == name {
          are_right_until(found + [moved], source.letters, changes, overlay.ends(stretch))
        }
      } by {
        move_last(found, typed, moved, source.letters, changes, overlay.ends(stretch))
      }

      found.push(moved)
    }
  }

  prove every source: Source {
    if (old reference).has(source) and source.name == name {
      applied(source.letters, found) == edited(source.letters, changes.edits)
    }
  } by {
    overlay.size_is_exact(changes, source.letters)
    skip_unedited(
      found,
      source.letters,
      changes,
      overlay.ends(stretches.last()),
      (changes.reference_size, changes.size),
    )
  }

  found
}

// Returns the letters that the record inserts or deletes after its first, if that's all it does.
fn Record.unit(self) -> [u8]? {
  if @original[0] != @alternative[0] { return none }
  if @original.size == 1 { return @alternative[1..] }
  if @alternative.size == 1 { return @original[1..] }
  none
}

// Moves an insertion or a deletion to the left end of its repeat. `crossed` is what the last record
// moved across. It starts where that record ends, so this one stops there, and then replaces it.
fn Record.moved_left(take self, edit reference: Genome, name: Str, edit crossed: Repeat) -> Record {
  proved require @original.size > 0, @alternative.size > 0, @original != @alternative
  proved require crossed.span.end <= @start
  proved require reference.sequences.get(name) is some(sequence) and @end() <= sequence.size
  claim reference.is_unchanged_from(old reference)
  claim every source: Source {
    if (old reference).has(source) and source.name == name { fails io.Error or succeeds }
  }

  claim if succeeds {
    (old crossed).span.start <= result.start <= @start
      and result.original.size == @original.size
      and result.alternative.size == @alternative.size
      and (@is_indel() or result == self)
  }

  claim if succeeds {
    crossed.span.start == result.end() and crossed.span.end == @end()
  }

  claim every source: Source {
    if succeeds
        and (old reference).has(source)
        and source.name == name
        and (old crossed).matches_exact_case(source.letters)
        and @is_change_to(source.letters) {
      result.is_moved_from(self, source.letters)
        and not result.can_move((old crossed).span.start)
        and crossed.matches_exact_case(source.letters)
    }
  }

  end = @start + @original.size
  unit = @unit() else {
    crossed.span = Span { start: end, end }
    return self
  }

  repeat = Repeat {
    pattern: Pattern { unit, start: @start + 1 },
    span: Span { start: @start + 1, end },
  }

  first = repeat.find_start_exact_case(edit reference, name, crossed)

  // It begins with the letter before the repeat, or else with the repeat's own first letter.
  start = max(first - 1, crossed.span.start)
  pattern = take repeat.pattern
  anchor = if start < first { reference.letter(name, start) } else { pattern.letter(start) }
  longer =
    List.filled_by(unit.size + 1, i => if i == 0 { anchor } else { pattern.letter(start + i) })
  crossed = Repeat { pattern, span: Span { start: start + @original.size, end } }
  if @original.size == 1 {
    Record { start, original: [anchor], alternative: longer }
  } else {
    Record { start, original: longer, alternative: [anchor] }
  }
}

// Whether the record makes the same change as one that's no further left.
spec fn Record.is_moved_from(self, other: Record, letters: [u8]) -> Bool {
  @is_change_to(letters)
    and other.is_change_to(letters)
    and @start <= other.start
    and @end() <= other.end()
    and @alternative + letters[@end()..other.end()]
      == letters[@start..other.start] + other.alternative
    and (self == other or @is_indel())
}

proof fn move_last(
  found: [Record],
  record: Record,
  moved: Record,
  letters: [u8],
  changes: Overlay,
  place: (Int, Int),
) {
  require are_right_until(found + [record], letters, changes, place)
  require moved.is_moved_from(record, letters), every each in found { each.end() <= moved.start }
  claim are_right_until(found + [moved], letters, changes, place)

  applied_to_more(letters, found, moved.start, record.start)
}

// Whether the records give the line's letters as far as a place.
spec fn are_right_until(
  found: [Record],
  letters: [u8],
  changes: Overlay,
  place: (Int, Int),
) -> Bool {
  whole = edited(letters, changes.edits)
  0 <= place.0 <= letters.size
    and 0 <= place.1 <= whole.size
    and applied(letters[..place.0], found) == whole[..place.1]
    and are_anchored(found)
    and every record in found { record.is_change_to(letters) and record.end() <= place.0 }
}

spec fn with_record(found: [Record], record: Record) -> [Record] {
  if record.alternative == record.original { found } else { found + [record] }
}

proof fn skip_unedited(
  found: [Record],
  letters: [u8],
  changes: Overlay,
  start: (Int, Int),
  end: (Int, Int),
) {
  require letters.size == changes.reference_size
  require are_right_until(found, letters, changes, start), changes.is_unedited(start, end)
  claim are_right_until(found, letters, changes, end)

  overlay.unedited_is_same(changes, letters, start, end)
}

proof fn one_more(
  found: [Record],
  record: Record,
  letters: [u8],
  changes: Overlay,
  previous: Stretch?,
  stretch: Stretch,
) {
  require letters.size == changes.reference_size, changes.is_filled(stretch)
  require are_right_until(found, letters, changes, overlay.ends(previous)),
    changes.follows(stretch, previous)
  require record.start == stretch.in_reference.start
  require record.original == letters[stretch.in_reference.start..stretch.in_reference.end]
  require stretch.in_line.end <= edited(letters, changes.edits).size
  require record.alternative
    == edited(letters, changes.edits)[stretch.in_line.start..stretch.in_line.end]
  claim are_right_until(with_record(found, record), letters, changes, overlay.ends(stretch))
  claim if changes.is_indel_stretch(stretch) { record.start == 0 or record.is_indel() }

  skip_unedited(found, letters, changes, overlay.ends(previous), overlay.starts(stretch, 0))
  overlay.unedited_is_same(changes, letters, overlay.starts(stretch, 0), overlay.starts(stretch, 1))
  applied_to_more(letters, found, record.start, record.end())
}

spec fn all_edits(asked: [Request]) -> [Edit] { asked.flat_map(request => request.edits_asked()) }

// When such records are read back, each is confirmed, and their edits fit, don't overlap and give
// the same letters.
pub proof fn records_read_back(letters: [u8], found: [Record], asked: [Request]) {
  require are_in_order(found), are_anchored(found), asked.size == found.size
  require every i, record in found {
    record.is_change_to(letters)
      and asked[i].is_replacement(record.start, record.original, record.alternative)
  }

  claim every request in asked {
    request.matches(letters) and not request.changes_nothing(letters)
  }

  claim overlay.fit_within(all_edits(asked), found.last()?.end() else 0)
  claim overlay.is_ordered(all_edits(asked))
  claim edited(letters, all_edits(asked)) == applied(letters, found)
  decreases found.size

  if found.last() is some(last) {
    count = found.size - 1
    records_read_back(letters[..last.start], found[..count], asked[..count])
    earlier = all_edits(asked[..count])
    prove all_edits(asked) == earlier + asked[count].edits_asked()
    requests.replacement_is_whole(asked[count], last.alternative, letters, earlier)
  }
}

// Only one such record gives the same letters. So two lines that have those letters, and just one
// insertion or deletion each, have the same record.
pub proof fn one_indel_has_one_record(letters: [u8], a: Record, b: Record) {
  require a.is_change_to(letters), a.is_at_left_end(), b.is_change_to(letters), b.is_at_left_end()
  require applied(letters, [a]) == applied(letters, [b])
  claim a == b
}

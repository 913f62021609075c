// Turns one sequence's edits into VCF records, which vcf_output.stet prints.
part vcf_moving, lemmas/vcf_records

import io
import ./edits { Edit }
import ./failures { Refused }
import ./genome { Genome, Source }
import ./lines { Line }
import ./overlay {
  Overlay, Stretch, edited, ends, fit_within, is_ordered, size_is_exact, starts, unedited_is_same,
}
import ./patterns { Pattern }
import ./places { Region, Span }
import ./repeats { Repeat }
import ./requests { Request }

// The reference has `original` at `start`, where the line has `alternative`. They're REF and ALT.
pub data Record { start: Size, original: List<u8>, alternative: List<u8> }

// Returns a record for each stretch of the sequence that the line changes, as far left as it goes.
pub fn records(line: Line, edit reference: Genome, name: Str) -> List<Record> {
  proved require line.has_sequence(reference, name)
  claim reference.is_unchanged_from(old reference)
  claim if succeeds {
    are_in_order(result) and result.size <= line.overlays[name].edits.size
  }

  claim every source: Source {
    if succeeds and (old reference).has(source) and source.name == name {
      give_line(result, source.letters, line.overlays[name])
        and are_leftmost(result)
        and is_lone_indel_at_left_end(result, line.overlays[name])
    }
  }

  // Unless the disk fails, it's refused exactly when the sequence has no letters.
  claim every source: Source {
    if (old reference).has(source) and source.name == name {
      has_letters = source.letters.size > 0 and line.overlays[name].size > 0
      fails io.Error or if has_letters { succeeds } else { fails Refused }
    }
  }

  overlay = line.overlays[name]
  if overlay.size == 0 or overlay.reference_size == 0 {
    fail Refused { reason: "{name} has no letters left, which VCF can't express" }
  }

  if overlay.edits.is_empty() { return [] }

  var found = List<Record>(), crossed = Repeat.empty()
  stretches = overlay.stretches()
  for i, stretch in stretches {
    spec previous = stretches[..i].last()

    invariant reference.is_unchanged_from(old reference)
    invariant are_in_order(found) and found.size <= i
    invariant crossed.span.start == end_of(found) and crossed.span.end <= ends(previous).0
    invariant every record in found { i > 0 and record.end() <= stretches[i - 1].in_reference.end }
    invariant every source: Source {
      if (old reference).has(source) and source.name == name {
        give_line_until(found, source.letters, overlay, ends(previous))
          and are_leftmost(found)
          and crossed.matches_exact_case(source.letters)
          and (i == 0 or is_lone_indel_at_left_end(found, overlay))
      }
    }

    original = reference.letters(name, stretch.in_reference)
    alternative = line.letters(edit reference, Region { sequence: name, span: stretch.in_line })
    record = Record { start: stretch.in_reference.start, original, alternative }
    proof record_gives_its_stretch(found, record, overlay, previous, stretch)
    if record.alternative == record.original { continue }

    spec unmoved = record
    moved = record.moved_left(edit reference, name, edit crossed)
    proof moving_keeps_the_letters(found, unmoved, moved, overlay, ends(stretch))
    found.push(moved)
  }

  proof unedited_end_needs_no_record(found, overlay, ends(stretches.last()))
  found
}

// The rest of this file defines the terms that claims about records use.

spec fn Record.end(self) -> Int { @start + @original.size }

// Whether the records go by position, and no two share a letter of the reference.
spec fn are_in_order(found: [Record]) -> Bool {
  every j in 0..found.size {
    every i in 0..j { found[i].end() <= found[j].start }
  }
}

// What records mean: the sequence that you'd get by putting each ALT in place of its REF.
spec fn applied(letters: [u8], found: [Record]) -> [u8] {
  last = found.last() else return letters
  if last.end() > letters.size { return letters }
  applied(letters[..last.start], found[..found.size - 1]) + last.alternative + letters[last.end()..]
}

// Whether the records turn the reference's letters into exactly the line's.
spec fn give_line(found: [Record], letters: [u8], overlay: Overlay) -> Bool {
  applied(letters, found) == edited(letters, overlay.edits)
    and are_anchored(found)
    and every record in found { record.is_change_to(letters) }
}

// Whether REF is exactly what the sequence has there, ALT differs from it, and neither is empty.
spec fn Record.is_change_to(self, letters: [u8]) -> Bool {
  @start < @end() <= letters.size
    and @original == letters[@start..@end()]
    and @alternative.size > 0
    and @alternative != @original
}

// Whether each record that meets an earlier one keeps its first letter.
spec fn are_anchored(found: [Record]) -> Bool {
  every j, record in found {
    every i in 0..j {
      found[i].end() < record.start or record.original.first() == record.alternative.first()
    }
  }
}

// Whether one of REF and ALT is a single letter, and the other begins with it.
spec fn Record.is_indel(self) -> Bool {
  min(@original.size, @alternative.size) == 1 and @original[0] == @alternative[0]
}

// Whether the record could move a step left, and still not start before `limit`.
spec fn Record.can_move(self, limit: Int) -> Bool {
  @is_indel() and @original.last() == @alternative.last() and @start > limit
}

spec fn end_of(found: [Record]) -> Int { found.last()?.end() else 0 }

// Whether each record is as far left as it goes without sharing a letter with the one before.
spec fn are_leftmost(found: [Record]) -> Bool {
  every i, record in found { not record.can_move(end_of(found[..i])) }
}

// Whether one side is a single letter, and the record is at the very left of its repeat.
spec fn Record.is_at_left_end(self) -> Bool {
  min(@original.size, @alternative.size) == 1
    and (@start == 0 or @original.last() != @alternative.last())
}

// Whether an insertion or a deletion goes all the way left, if it's the sequence's only edit.
spec fn is_lone_indel_at_left_end(found: [Record], overlay: Overlay) -> Bool {
  not overlay.is_one_indel() or (found is [record] and record.is_at_left_end())
}

// Why the records give the line's letters, and what follows from that. None of this runs.
part of vcf_records

// Whether the records give the line's letters as far as a place.
spec fn give_line_until(
  found: [Record],
  letters: [u8],
  overlay: Overlay,
  place: (Int, Int),
) -> Bool {
  whole = edited(letters, overlay.edits)
  letters.size == overlay.reference_size
    and 0 <= place.0 <= letters.size
    and 0 <= place.1 <= whole.size
    and applied(letters[..place.0], found) == whole[..place.1]
    and are_anchored(found)
    and every record in found { record.is_change_to(letters) and record.end() <= place.0 }
}

// Whether the record has the stretch's letters in the reference as REF, and in the line as ALT.
spec fn Record.is_read_from(self, stretch: Stretch, letters: [u8], overlay: Overlay) -> Bool {
  Stretch { in_reference, in_line } = stretch
  whole = edited(letters, overlay.edits)
  in_reference.end <= letters.size
    and in_line.end <= whole.size
    and @start == in_reference.start
    and @original == letters[in_reference.start..in_reference.end]
    and @alternative == whole[in_line.start..in_line.end]
}

spec fn with_record(found: [Record], record: Record) -> [Record] {
  if record.alternative == record.original { found } else { found + [record] }
}

// Records that give the line as far as one stretch give it as far as the next, with its record.
proof fn record_gives_its_stretch(
  found: [Record],
  record: Record,
  overlay: Overlay,
  previous: Stretch?,
  stretch: Stretch,
) {
  require overlay.is_filled(stretch), overlay.follows(stretch, previous)
  claim every letters: List<u8> {
    if give_line_until(found, letters, overlay, ends(previous))
        and record.is_read_from(stretch, letters, overlay) {
      give_line_until(with_record(found, record), letters, overlay, ends(stretch))
        and (not overlay.is_indel_stretch(stretch) or record.start == 0 or record.is_indel())
    }
  } by {
    unedited_needs_no_record(found, letters, overlay, ends(previous), starts(stretch, 0))
    unedited_is_same(overlay, letters, starts(stretch, 0), starts(stretch, 1))
  }
}

proof fn moving_keeps_the_letters(
  found: [Record],
  record: Record,
  moved: Record,
  overlay: Overlay,
  place: (Int, Int),
) {
  require every each in found { each.end() <= moved.start }
  claim every letters: List<u8> {
    if give_line_until(found + [record], letters, overlay, place)
        and moved.is_moved_from(record, letters) {
      give_line_until(found + [moved], letters, overlay, place)
    }
  } by {
    later_letters_are_kept(letters, found, moved.start, record.start)
  }
}

proof fn unedited_end_needs_no_record(found: [Record], overlay: Overlay, place: (Int, Int)) {
  spec end = (overlay.reference_size, overlay.size)

  require overlay.is_unedited(place, end)

  claim every letters: List<u8> {
    if give_line_until(found, letters, overlay, place) { give_line(found, letters, overlay) }
  } by {
    size_is_exact(overlay, letters)
  }
}

proof fn unedited_needs_no_record(
  found: [Record],
  letters: [u8],
  overlay: Overlay,
  start: (Int, Int),
  end: (Int, Int),
) {
  require give_line_until(found, letters, overlay, start), overlay.is_unedited(start, end)
  claim give_line_until(found, letters, overlay, end)

  unedited_is_same(overlay, letters, start, end)
}

proof fn later_letters_are_kept(letters: [u8], found: [Record], size: Int, more: Int) {
  require 0 <= size <= more <= letters.size, every record in found { record.end() <= size }
  claim applied(letters[..more], found) == applied(letters[..size], found) + letters[size..more]
}

spec fn all_edits(asked: [Request]) -> [Edit] { asked.flat_map(request => request.edits_asked()) }

// When such records are read back, each is confirmed, and their edits fit, don't overlap and give
// the same letters.
pub proof fn records_read_back(letters: [u8], found: [Record], asked: [Request]) {
  require are_in_order(found), are_anchored(found), asked.size == found.size
  require every i, record in found {
    record.is_change_to(letters)
      and asked[i].is_replacement(record.start, record.original, record.alternative)
  }

  claim every request in asked {
    request.matches(letters) and not request.changes_nothing(letters)
  }

  claim fit_within(all_edits(asked), found.last()?.end() else 0)
  claim is_ordered(all_edits(asked))
  claim edited(letters, all_edits(asked)) == applied(letters, found)
  decreases found.size

  if found.last() is some(last) {
    count = found.size - 1
    records_read_back(letters[..last.start], found[..count], asked[..count])
    earlier = all_edits(asked[..count])
    prove all_edits(asked) == earlier + asked[count].edits_asked()
    requests.replacement_is_whole(asked[count], last.alternative, letters, earlier)
  }
}

// Only one such record gives the same letters. So two lines that have those letters, and just one
// insertion or deletion each, have the same record.
pub proof fn one_indel_has_one_record(letters: [u8], a: Record, b: Record) {
  require a.is_change_to(letters), a.is_at_left_end(), b.is_change_to(letters), b.is_at_left_end()
  require applied(letters, [a]) == applied(letters, [b])
  claim a == b
}

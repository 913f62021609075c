// Why the records give the line's letters, and what follows from that. None of this runs.
part of vcf_records

// Whether the records give the line's letters as far as a place.
spec fn are_right_until(
  found: [Record],
  letters: [u8],
  changes: Overlay,
  place: (Int, Int),
) -> Bool {
  whole = edited(letters, changes.edits)
  0 <= place.0 <= letters.size
    and 0 <= place.1 <= whole.size
    and applied(letters[..place.0], found) == whole[..place.1]
    and are_anchored(found)
    and every record in found { record.is_change_to(letters) and record.end() <= place.0 }
}

spec fn with_record(found: [Record], record: Record) -> [Record] {
  if record.alternative == record.original { found } else { found + [record] }
}

proof fn skip_unedited(
  found: [Record],
  letters: [u8],
  changes: Overlay,
  start: (Int, Int),
  end: (Int, Int),
) {
  require letters.size == changes.reference_size
  require are_right_until(found, letters, changes, start), changes.is_unedited(start, end)
  claim are_right_until(found, letters, changes, end)

  overlay.unedited_is_same(changes, letters, start, end)
}

proof fn one_more(
  found: [Record],
  record: Record,
  letters: [u8],
  changes: Overlay,
  previous: Stretch?,
  stretch: Stretch,
) {
  require letters.size == changes.reference_size, changes.is_filled(stretch)
  require are_right_until(found, letters, changes, overlay.ends(previous)),
    changes.follows(stretch, previous)
  require record.start == stretch.in_reference.start
  require record.original == letters[stretch.in_reference.start..stretch.in_reference.end]
  require stretch.in_line.end <= edited(letters, changes.edits).size
  require record.alternative
    == edited(letters, changes.edits)[stretch.in_line.start..stretch.in_line.end]
  claim are_right_until(with_record(found, record), letters, changes, overlay.ends(stretch))
  claim if changes.is_indel_stretch(stretch) { record.start == 0 or record.is_indel() }

  skip_unedited(found, letters, changes, overlay.ends(previous), overlay.starts(stretch, 0))
  overlay.unedited_is_same(changes, letters, overlay.starts(stretch, 0), overlay.starts(stretch, 1))
  applied_to_more(letters, found, record.start, record.end())
}

proof fn move_last(
  found: [Record],
  record: Record,
  moved: Record,
  letters: [u8],
  changes: Overlay,
  place: (Int, Int),
) {
  require are_right_until(found + [record], letters, changes, place)
  require moved.is_moved_from(record, letters), every each in found { each.end() <= moved.start }
  claim are_right_until(found + [moved], letters, changes, place)

  applied_to_more(letters, found, moved.start, record.start)
}

proof fn applied_to_more(letters: [u8], found: [Record], size: Int, more: Int) {
  require 0 <= size <= more <= letters.size, every record in found { record.end() <= size }
  claim applied(letters[..more], found) == applied(letters[..size], found) + letters[size..more]
}

spec fn all_edits(asked: [Request]) -> [Edit] { asked.flat_map(request => request.edits_asked()) }

// When such records are read back, each is confirmed, and their edits fit, don't overlap and give
// the same letters.
pub proof fn records_read_back(letters: [u8], found: [Record], asked: [Request]) {
  require are_in_order(found), are_anchored(found), asked.size == found.size
  require every i, record in found {
    record.is_change_to(letters)
      and asked[i].is_replacement(record.start, record.original, record.alternative)
  }

  claim every request in asked {
    request.matches(letters) and not request.changes_nothing(letters)
  }

  claim overlay.fit_within(all_edits(asked), found.last()?.end() else 0)
  claim overlay.is_ordered(all_edits(asked))
  claim edited(letters, all_edits(asked)) == applied(letters, found)
  decreases found.size

  if found.last() is some(last) {
    count = found.size - 1
    records_read_back(letters[..last.start], found[..count], asked[..count])
    earlier = all_edits(asked[..count])
    prove all_edits(asked) == earlier + asked[count].edits_asked()
    requests.replacement_is_whole(asked[count], last.alternative, letters, earlier)
  }
}

// Only one such record gives the same letters. So two lines that have those letters, and just one
// insertion or deletion each, have the same record.
pub proof fn one_indel_has_one_record(letters: [u8], a: Record, b: Record) {
  require a.is_change_to(letters), a.is_at_left_end(), b.is_change_to(letters), b.is_at_left_end()
  require applied(letters, [a]) == applied(letters, [b])
  claim a == b
}

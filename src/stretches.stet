// Groups an overlay's edits into the stretches that VCF gives as records.
part of overlay

// A span of the reference, and the span of the line that stands in its place.
pub data Stretch { in_reference: Span, in_line: Span }

// Returns stretches that hold all of the edits, in order. Each has letters on both sides.
pub fn Overlay.stretches(self) -> List<Stretch> {
  require @size > 0, @reference_size > 0
  claim every stretch in result { @is_filled(stretch) }
  claim every j in 0..result.size {
    every i in 0..j { result[i].in_reference.end <= result[j].in_reference.start }
  }

  // Nothing is edited before a stretch or after the last. If two meet, the second begins with an
  // unedited letter.
  claim every i, stretch in result { @follows(stretch, result[..i].last()) }
  claim @is_unedited(ends(result.last()), (@reference_size, @size))

  claim result.size <= @edits.size
  claim if @is_one_indel() { result is [stretch] and @is_indel_stretch(stretch) }

  var found = List<Stretch>(), first: Size = 0
  while first < @edits.size {
    // Each stretch takes in the edits that directly follow it, so the next has a letter to gain.
    invariant first <= @edits.size and (first == @edits.size or @begins_run(first))
    invariant @is_just_before(ends(found.last()), first)
    invariant every stretch in found {
      first == @edits.size or stretch.in_reference.end < @edits[first].span.start
    }

    (stretch, next) = @stretch_from(first)
    found.push(stretch)
    first = next
  }

  found
}

// A place is a pair of positions, in the reference and in the line.
pub spec fn starts(stretch: Stretch, offset: Int) -> (Int, Int) {
  (stretch.in_reference.start + offset, stretch.in_line.start + offset)
}

pub spec fn ends(stretch: Stretch?) -> (Int, Int) {
  (stretch?.in_reference.end else 0, stretch?.in_line.end else 0)
}

// Whether a place is among the unedited letters before edit `i`, or at their edge.
spec fn Overlay.is_just_before(self, place: (Int, Int), i: Int) -> Bool {
  0 <= i <= @edits.size
    and untouched_start(@edits, i) <= place.0 <= untouched_end(@edits, i, @reference_size)
    and place.1 == place.0 + @shifts[i]
}

pub spec fn Overlay.is_unedited(self, start: (Int, Int), end: (Int, Int)) -> Bool {
  start.0 <= end.0
    and any i in 0..=@edits.size { @is_just_before(start, i) and @is_just_before(end, i) }
}

pub spec fn Overlay.follows(self, stretch: Stretch, previous: Stretch?) -> Bool {
  @is_unedited(ends(previous), starts(stretch, 0))
    and (previous?.in_reference.end != stretch.in_reference.start
      or @is_unedited(starts(stretch, 0), starts(stretch, 1)))
}

pub proof fn unedited_is_same(
  overlay: Overlay,
  reference: [u8],
  start: (Int, Int),
  end: (Int, Int),
) {
  require reference.size == overlay.reference_size
  claim if overlay.is_unedited(start, end) {
    0 <= start.0 <= end.0 <= reference.size
      and 0 <= start.1 <= end.1 <= edited(reference, overlay.edits).size
      and edited(reference, overlay.edits)[start.1..end.1] == reference[start.0..end.0]
  }

  prove every i in 0..=overlay.edits.size {
    if start.0 <= end.0 and overlay.is_just_before(start, i) and overlay.is_just_before(end, i) {
      0 <= start.1 <= end.1 <= edited(reference, overlay.edits).size
        and edited(reference, overlay.edits)[start.1..end.1] == reference[start.0..end.0]
    }
  } by {
    layout(reference, overlay.edits, overlay.shifts, i)
  }
}

pub spec fn Overlay.is_filled(self, stretch: Stretch) -> Bool {
  stretch.in_reference.start < stretch.in_reference.end <= @reference_size
    and stretch.in_line.start < stretch.in_line.end <= @size
}

// Whether the only edit is an insertion or a deletion.
pub spec fn Overlay.is_one_indel(self) -> Bool { @edits is [change] and change.growth() != 0 }

// Whether one side is a single letter, which is the first of both unless it starts the sequence.
pub spec fn Overlay.is_indel_stretch(self, stretch: Stretch) -> Bool {
  stretch.in_reference.size() != stretch.in_line.size()
    and min(stretch.in_reference.size(), stretch.in_line.size()) == 1
    and (stretch.in_reference.start == 0 or @is_unedited(starts(stretch, 0), starts(stretch, 1)))
}

spec fn Overlay.begins_run(self, i: Int) -> Bool {
  i == 0 or @edits[i - 1].span.end < @edits[i].span.start
}

// Whether a stretch has just the edits `first..next`, and no other edit directly follows it.
spec fn Overlay.holds(self, stretch: Stretch, first: Int, next: Int) -> Bool {
  Span { start, end } = stretch.in_reference
  0 <= first < next <= @edits.size
    and start <= @edits[first].span.start
    and @edits[next - 1].span.end <= end <= @reference_size
    and (next == @edits.size or end < @edits[next].span.start)
    and stretch.in_line.start == start + @shifts[first]
    and stretch.in_line.end == end + @shifts[next]
}

// Returns the stretch that begins with edit `first`, and the index of the first edit after it.
fn Overlay.stretch_from(self, first: Size) -> (Stretch, Size) {
  proved require @size > 0, @reference_size > 0, first < @edits.size
  proved require @begins_run(first)
  claim @holds(result.0, first, result.1) and @is_filled(result.0)
  claim result.0.in_reference.start >= @edits[first].span.start - 1
  claim if @is_one_indel() { @is_indel_stretch(result.0) }

  start = @edits[first].span.start
  (bare, next) = @joined(first, first, Span { start, end: start })
  if bare.in_reference.size() > 0 and bare.in_line.size() > 0 { return (bare, next) }

  // Both sides gain the letter before, or at the sequence's start, the letter after.
  end = bare.in_reference.end
  @joined(
    first,
    next,
    if start > 0 { Span { start: start - 1, end } } else { Span { start, end: end + 1 } },
  )
}

// Given a span that holds the edits `first..after`, takes in those that directly follow it.
fn Overlay.joined(self, first: Size, after: Size, span: Span) -> (Stretch, Size) {
  proved require first <= after <= @edits.size
  proved require untouched_start(@edits, after)
    <= span.end
    <= untouched_end(@edits, after, @reference_size)
  claim after <= result.1 <= @edits.size
  claim untouched_start(@edits, result.1) <= result.0.in_reference.end <= @reference_size
  claim result.1 == @edits.size or result.0.in_reference.end < @edits[result.1].span.start
  claim result.0.in_reference.end >= span.end
  claim span.end + @shifts[after] <= result.0.in_line.end <= @size

  var next = after, end = span.end
  while next < @edits.size and @edits[next].span.start == end {
    invariant after <= next <= @edits.size

    end = @edits[next].span.end
    next += 1
  }

  proof stays_inside(self, next)
  in_line = Span { start: span.start + @shifts[first], end: end + @shifts[next] }
  (Stretch { in_reference: Span { start: span.start, end }, in_line }, next)
}

// Groups an overlay's edits into the stretches that VCF gives as records.
part of overlay

// A span of the reference, and the span of the line that stands in its place.
pub data Stretch { in_reference: Span, in_line: Span }

// Returns stretches that hold all of the edits, in order. Each has letters on both sides.
pub fn Overlay.stretches(self) -> List<Stretch> {
  require @size > 0, @reference_size > 0
  claim every stretch in result { @is_filled(stretch) }
  claim every j in 0..result.size {
    every i in 0..j { result[i].in_reference.end <= result[j].in_reference.start }
  }

  var found = List<Stretch>(), first: Size = 0
  while first < @edits.size {
    invariant first <= @edits.size and (first == @edits.size or @begins_run(first))
    invariant every stretch in found { @is_filled(stretch) }
    invariant every stretch in found {
      first == @edits.size or stretch.in_reference.end < @edits[first].span.start
    }

    (stretch, next) = @stretch_from(first)
    found.push(stretch)
    first = next
  }

  found
}

spec fn Overlay.is_filled(self, stretch: Stretch) -> Bool {
  stretch.in_reference.start < stretch.in_reference.end <= @reference_size
    and stretch.in_line.start < stretch.in_line.end <= @size
}

spec fn Overlay.begins_run(self, i: Int) -> Bool {
  i == 0 or @edits[i - 1].span.end < @edits[i].span.start
}

// Whether a stretch has just the edits `first..next`, and no other edit directly follows it.
spec fn Overlay.holds(self, stretch: Stretch, first: Int, next: Int) -> Bool {
  Span { start, end } = stretch.in_reference
  0 <= first < next <= @edits.size
    and start <= @edits[first].span.start
    and @edits[next - 1].span.end <= end <= @reference_size
    and (next == @edits.size or end < @edits[next].span.start)
    and stretch.in_line.start == start + @shifts[first]
    and stretch.in_line.end == end + @shifts[next]
}

// Returns the stretch that begins with edit `first`, and the index of the first edit after it.
fn Overlay.stretch_from(self, first: Size) -> (Stretch, Size) {
  proved require @size > 0, @reference_size > 0, first < @edits.size
  proved require @begins_run(first)
  claim @holds(result.0, first, result.1) and @is_filled(result.0)
  claim result.0.in_reference.start >= @edits[first].span.start - 1

  proof stays_inside(self, first)
  start = @edits[first].span.start
  (bare, next) = @joined(first, first, Span { start, end: start })
  if bare.in_reference.size() > 0 and bare.in_line.size() > 0 { return (bare, next) }

  // Both sides gain the letter before, or at the sequence's start, the letter after.
  end = bare.in_reference.end
  @joined(
    first,
    next,
    if start > 0 { Span { start: start - 1, end } } else { Span { start, end: end + 1 } },
  )
}

// Given a span that holds the edits `first..after`, takes in those that directly follow it.
fn Overlay.joined(self, first: Size, after: Size, span: Span) -> (Stretch, Size) {
  proved require first <= after <= @edits.size
  proved require untouched_start(@edits, after)
    <= span.end
    <= untouched_end(@edits, after, @reference_size)
  claim after <= result.1 <= @edits.size
  claim untouched_start(@edits, result.1) <= result.0.in_reference.end <= @reference_size
  claim result.1 == @edits.size or result.0.in_reference.end < @edits[result.1].span.start
  claim result.0.in_reference.end >= span.end
  claim span.end + @shifts[after] <= result.0.in_line.end <= @size

  var next = after, end = span.end
  while next < @edits.size and @edits[next].span.start == end {
    invariant after <= next <= @edits.size
    invariant untouched_start(@edits, next) <= end <= untouched_end(@edits, next, @reference_size)
    invariant end >= span.end and end + @shifts[next] >= span.end + @shifts[after]

    end = @edits[next].span.end
    next += 1
  }

  proof stays_inside(self, next)
  in_line = Span { start: span.start + @shifts[first], end: end + @shifts[next] }
  (Stretch { in_reference: Span { start: span.start, end }, in_line }, next)
}

// Groups an overlay's edits into the stretches that VCF gives as records.
part of overlay

// A span of the reference, and the span of the line that stands in its place.
pub data Stretch { in_reference: Span, in_line: Span }

// Returns stretches that hold all of the edits, in order. Each has letters on both sides.
pub fn Overlay.stretches(self) -> List<Stretch> {
  require @size > 0, @reference_size > 0

  var found = List<Stretch>(), first: Size = 0
  while first < @edits.size {
    (stretch, next) = @stretch_from(first)
    found.push(stretch)
    first = next
  }

  found
}

// Returns the stretch that begins with edit `first`, and the index of the first edit after it.
fn Overlay.stretch_from(self, first: Size) -> (Stretch, Size) {
  start = @edits[first].span.start
  (bare, next) = @joined(first, first, Span { start, end: start })
  if bare.in_reference.size() > 0 and bare.in_line.size() > 0 { return (bare, next) }

  // Both sides gain the letter before, or at the sequence's start, the letter after.
  end = bare.in_reference.end
  @joined(
    first,
    next,
    if start > 0 { Span { start: start - 1, end } } else { Span { start, end: end + 1 } },
  )
}

// Given a span that holds the edits `first..after`, takes in those that directly follow it.
fn Overlay.joined(self, first: Size, after: Size, span: Span) -> (Stretch, Size) {
  var next = after, end = span.end
  while next < @edits.size and @edits[next].span.start == end {
    end = @edits[next].span.end
    next += 1
  }

  in_line = Span { start: span.start + @shifts[first], end: end + @shifts[next] }
  (Stretch { in_reference: Span { start: span.start, end }, in_line }, next)
}

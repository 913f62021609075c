// The edits that turn one sequence of the reference into that of a line. An overlay knows where
// each of the line's letters comes from, without reading the reference.
part stretches

import ./edits { Edit }
import ./places { Span }

pub type Overlay {
  pub readonly reference_size: Size,
  pub readonly size: Size,  // The size of the line's sequence.
  pub readonly edits: List<Edit>,
  shifts: List<Int>,  // shifts[i] is how far the first i edits move the letters after them.
}
  // No two edits overlap, and they're in order.
  claim is_ordered(@edits)
  claim every change in @edits { change.span.end <= @reference_size }
  claim are_shifts(@shifts, @edits) and @size == @reference_size + @shifts[@edits.size]

pub spec fn is_ordered(changes: [Edit]) -> Bool {
  every j in 0..changes.size {
    every i in 0..j { precedes(changes[i].span, changes[j].span) }
  }
}

spec fn precedes(a: Span, b: Span) -> Bool { a.end <= b.start and a != b }

spec fn are_shifts(shifts: [Int], changes: [Edit]) -> Bool {
  shifts.size == changes.size + 1
    and shifts[0] == 0
    and every i in 0..changes.size { shifts[i + 1] == shifts[i] + changes[i].growth() }
}

pub type Conflict = overlap(Edit, Edit) | past_end(Edit)

pub fn Overlay.new(reference_size: Size, take changes: List<Edit>) -> Overlay fails Conflict {
  // Edits are refused exactly when one is past the end or two overlap, in whatever order they come.
  claim succeeds == (fit_within(old changes, reference_size) and are_apart(old changes))
  claim if succeeds { is_permutation(result.edits, old changes) }
  claim if succeeds { result.reference_size == reference_size }

  changes.sort_by(change => (change.span.start, change.span.end))
  check_sorted(changes, reference_size)
  shifts = running_shifts(changes)
  Overlay { reference_size, size: reference_size + shifts[changes.size], edits: changes, shifts }
}

pub spec fn fit_within(changes: [Edit], size: Int) -> Bool {
  every change in changes { change.span.end <= size }
}

pub spec fn are_apart(changes: [Edit]) -> Bool {
  every j in 0..changes.size {
    every i in 0..j { not changes[i].span.overlaps(changes[j].span) }
  }
}

// Once the edits are sorted, any overlap shows between two neighbors.
fn check_sorted(changes: [Edit], reference_size: Size) fails Conflict {
  proved require every j in 0..changes.size {
    every i in 0..j {
      (changes[i].span.start, changes[i].span.end) <= (changes[j].span.start, changes[j].span.end)
    }
  }

  claim succeeds == (fit_within(changes, reference_size) and are_apart(changes))
  claim if succeeds { is_ordered(changes) }

  for i, change in changes {
    if change.span.end > reference_size { fail :past_end(change) }
    if i > 0 and changes[i - 1].span.overlaps(change.span) { fail :overlap(changes[i - 1], change) }
  }
}

fn running_shifts(changes: [Edit]) -> List<Int> {
  claim are_shifts(result, changes)

  var shifts: List<Int> = [0]
  for i, change in changes { shifts.push(shifts[i] + change.growth()) }
  shifts
}

// What edits mean: the sequence that you'd get by making each of them, from the last to the first.
pub spec fn edited(reference: [u8], changes: [Edit]) -> [u8] {
  last = changes.last() else return reference
  if last.span.end > reference.size { return reference }
  edited(reference[..last.span.start], changes[..changes.size - 1])
    + last.letters
    + reference[last.span.end..]
}

// Some of a line's letters, which are either a stretch of the reference or part of an edit.
pub type Piece = reference(Span) | edited([u8])

// Returns the piece that a span of the line begins with.
pub fn Overlay.first_piece(self, span: Span) -> Piece {
  require span.start < span.end <= @size
  claim never panics
  claim terminates
  claim match result {
    :reference(source) => source.end <= @reference_size and 0 < source.size() <= span.size()
    :edited(letters) => 0 < letters.size <= span.size()
  }

  // A piece is exactly the next letters of the edited sequence.
  claim every reference: List<u8> {
    if reference.size == @reference_size {
      whole = edited(reference, @edits)
      whole.size == @size and match result {
        :reference(source) =>
          whole[span.start..span.start + source.size()] == reference[source.start..source.end]
        :edited(letters) => whole[span.start..span.start + letters.size] == letters
      }
    }
  } by {
    layout(reference, @edits, @shifts, @count_before_in_line(span.start))
  }

  i = @count_before_in_line(span.start)
  start = span.start - @shifts[i]
  next = @edits.get(i) else return :reference(Span { start, end: start + span.size() })
  if start < next.span.start {
    :reference(Span { start, end: min(start + span.size(), next.span.start) })
  } else {
    :edited(next.letters[start - next.span.start..].first_items(span.size()))
  }
}

// What a position is on the other side. A deleted or inserted letter has no position there.
pub type Mapping = unchanged(Size) | substituted(Size) | deleted | inserted

pub fn Overlay.to_line(self, position: Size) -> Mapping {
  require position < @reference_size
  claim never panics
  claim terminates

  // A position is reported as deleted exactly when a deletion covers it.
  claim (result is :deleted)
    == any change in @edits { change.kind() is :deletion and covers(change.span, position) }
  claim (result is :substituted(_)) == any change in @edits {
    change.kind() is :substitution and covers(change.span, position)
  }

  claim result is not :inserted
  claim if result is :unchanged(moved) | :substituted(moved) { moved < @size }

  i = @count_before_in_reference(position)
  proof stays_inside(self, i)
  if @edits.get(i) is some(next) and next.span.start <= position {
    return if next.kind() is :deletion { :deleted } else { :substituted(position + @shifts[i]) }
  }

  :unchanged(position + @shifts[i])
}

spec fn covers(span: Span, position: Int) -> Bool { span.start <= position < span.end }

pub fn Overlay.to_reference(self, position: Size) -> Mapping {
  require position < @size
  claim never panics
  claim terminates
  claim result is not :deleted
  claim if result is :unchanged(origin) | :substituted(origin) { origin < @reference_size }

  i = @count_before_in_line(position)
  origin = position - @shifts[i]
  if @edits.get(i) is some(next) and next.span.start <= origin {
    return if next.kind() is :insertion { :inserted } else { :substituted(origin) }
  }

  :unchanged(origin)
}

// Returns the edits that touch a span of the reference.
pub fn Overlay.touching(self, span: Span) -> [Edit] {
  claim never panics
  claim terminates
  claim every change in result { @edits.has(change) and change.span.overlaps(span) }
  claim every change in @edits {
    if change.span.overlaps(span) { result.has(change) }
  }

  first = @edits.partition_point(change => change.span.end <= span.start and change.span != span)
  end = @edits.partition_point(change => change.span.start < span.end or change.span == span)
  @edits[first..end]
}

// Returns how many edits lie wholly before a position of the reference.
fn Overlay.count_before_in_reference(self, position: Size) -> Size {
  claim result <= @edits.size
  claim every i in 0..@edits.size { (i < result) == (@edits[i].span.end <= position) }

  @edits.partition_point(change => change.span.end <= position)
}

// Returns how many edits lie wholly before a position of the line.
fn Overlay.count_before_in_line(self, position: Size) -> Size {
  claim result <= @edits.size
  claim result == 0 or @edits[result - 1].span.end + @shifts[result] <= position
  claim result == @edits.size or position < @edits[result].span.end + @shifts[result + 1]

  var low: Size = 0, high = @edits.size
  while low < high {
    middle = (low + high) / 2
    proof stays_inside(self, middle + 1)
    if @edits[middle].span.end + @shifts[middle + 1] <= position {
      low = middle + 1
    } else {
      high = middle
    }
  }

  low
}

// An overlay's size is that of the edited sequence, even if that's empty.
pub proof fn size_is_exact(overlay: Overlay, reference: [u8]) {
  require reference.size == overlay.reference_size
  claim edited(reference, overlay.edits).size == overlay.size

  layout(reference, overlay.edits, overlay.shifts, 0)
}

// A converted position holds the same letter, or the one that was substituted for it. This is true
// of every reference, so a neighbor wouldn't do.
pub proof fn positions_keep_their_letters(overlay: Overlay, reference: [u8], position: Size) {
  require reference.size == overlay.reference_size, position < reference.size
  claim if overlay.to_line(position) is :unchanged(moved) {
    edited(reference, overlay.edits).get(moved) == reference[position]
  }

  claim every change in overlay.edits {
    if overlay.to_line(position) is :substituted(moved) and covers(change.span, position) {
      edited(reference, overlay.edits).get(moved) == change.letters[position - change.span.start]
    }
  }

  layout(reference, overlay.edits, overlay.shifts, overlay.count_before_in_reference(position))
}

// The two directions agree. So a position of the line is reported as inserted exactly when no
// position of the reference leads to it, and no two positions share a counterpart.
pub proof fn directions_agree(overlay: Overlay, in_reference: Size, in_line: Size) {
  require in_reference < overlay.reference_size, in_line < overlay.size

  spec forward = overlay.to_line(in_reference)
  spec back = overlay.to_reference(in_line)
  claim (forward == :unchanged(in_line)) == (back == :unchanged(in_reference))
  claim (forward == :substituted(in_line)) == (back == :substituted(in_reference))

  i = overlay.count_before_in_reference(in_reference)
  j = overlay.count_before_in_line(in_line)
  ends_rise(overlay.edits, overlay.shifts, min(i, j), max(i, j))
}

// The untouched letters before edit `i`, and that edit's own, are moved to places inside the line.
proof fn stays_inside(overlay: Overlay, i: Int) {
  require 0 <= i <= overlay.edits.size
  claim 0 <= untouched_start(overlay.edits, i) + overlay.shifts[i]
  claim untouched_end(overlay.edits, i, overlay.reference_size)
      + overlay.shifts[i]
      + (overlay.edits.get(i)?.letters.size else 0)
    <= overlay.size

  layout(repeated_byte(0, overlay.reference_size), overlay.edits, overlay.shifts, i)
}

// Edits are in the same order in the line as in the reference.
proof fn ends_rise(changes: [Edit], shifts: [Int], i: Int, j: Int) {
  require is_ordered(changes), are_shifts(shifts, changes), 0 <= i <= j <= changes.size
  claim if i < j {
    changes[i].span.end + shifts[i + 1] <= changes[j - 1].span.end + shifts[j]
  }

  decreases j

  if i < j { ends_rise(changes, shifts, i, j - 1) }
}

// The edited sequence has the untouched letters before edit `i`, and then that edit's own letters,
// at their places in the reference plus `shifts[i]`.
proof fn layout(reference: [u8], changes: [Edit], shifts: [Int], i: Int) {
  require is_ordered(changes), fit_within(changes, reference.size), are_shifts(shifts, changes)
  require 0 <= i <= changes.size
  claim edited(reference, changes).size == reference.size + shifts[changes.size]
  claim 0 <= untouched_start(changes, i) + shifts[i]
  claim untouched_end(changes, i, reference.size)
      + shifts[i]
      + (if i < changes.size { changes[i].letters.size } else { 0 })
    <= edited(reference, changes).size
  claim every at in untouched_start(changes, i)..untouched_end(changes, i, reference.size) {
    edited(reference, changes)[at + shifts[i]] == reference[at]
  }

  claim if i < changes.size {
    every k in 0..changes[i].letters.size {
      edited(reference, changes)[changes[i].span.start + shifts[i] + k] == changes[i].letters[k]
    }
  }

  decreases changes.size

  if changes.last() is some(last) {
    count = changes.size - 1
    layout(reference[..last.span.start], changes[..count], shifts[..count + 1], min(i, count))
  }
}

spec fn untouched_start(changes: [Edit], i: Int) -> Int { changes.get(i - 1)?.span.end else 0 }

spec fn untouched_end(changes: [Edit], i: Int, size: Int) -> Int {
  changes.get(i)?.span.start else size
}

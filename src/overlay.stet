// The edits that turn one sequence of the reference into that of a line. An overlay knows where
// each of the line's letters comes from, without reading the reference.
import ./edits { Edit }
import ./places { Span }

pub type Overlay {
  pub readonly reference_size: Size,
  pub readonly edits: List<Edit>,
  shifts: List<Int>,  // shifts[i] is how far the first i edits move the letters after them.
}
  // No two edits overlap, and they're in order.
  claim is_ordered(@edits)
  claim every change in @edits { change.span.end <= @reference_size }
  claim are_shifts(@shifts, @edits)

spec fn is_ordered(changes: [Edit]) -> Bool {
  every j in 0..changes.size {
    every i in 0..j { precedes(changes[i].span, changes[j].span) }
  }
}

spec fn precedes(a: Span, b: Span) -> Bool { a.end <= b.start and a != b }

spec fn are_shifts(shifts: [Int], changes: [Edit]) -> Bool {
  shifts.size == changes.size + 1
    and shifts[0] == 0
    and every i in 0..changes.size { shifts[i + 1] == shifts[i] + changes[i].growth() }
}

pub type Conflict = overlap(Edit, Edit) | past_end(Edit)

pub fn Overlay.new(reference_size: Size, take changes: List<Edit>) -> Overlay fails Conflict {
  // Edits are refused exactly when one is past the end or two overlap, in whatever order they come.
  claim succeeds == (fit_within(old changes, reference_size) and are_apart(old changes))
  claim if succeeds { is_permutation(result.edits, old changes) }
  claim if succeeds { result.reference_size == reference_size }

  changes.sort_by(change => (change.span.start, change.span.end))
  check_sorted(changes, reference_size)
  Overlay { reference_size, shifts: running_shifts(changes), edits: changes }
}

spec fn fit_within(changes: [Edit], size: Int) -> Bool {
  every change in changes { change.span.end <= size }
}

spec fn are_apart(changes: [Edit]) -> Bool {
  every j in 0..changes.size {
    every i in 0..j { not changes[i].span.overlaps(changes[j].span) }
  }
}

// Once the edits are sorted, any overlap shows between two neighbors.
fn check_sorted(changes: [Edit], reference_size: Size) fails Conflict {
  proved require every j in 0..changes.size {
    every i in 0..j {
      (changes[i].span.start, changes[i].span.end) <= (changes[j].span.start, changes[j].span.end)
    }
  }

  claim succeeds == (fit_within(changes, reference_size) and are_apart(changes))
  claim if succeeds { is_ordered(changes) }

  for i, change in changes {
    invariant is_ordered(changes[..i]) and fit_within(changes[..i], reference_size)

    if change.span.end > reference_size { fail :past_end(change) }
    if i > 0 and changes[i - 1].span.overlaps(change.span) { fail :overlap(changes[i - 1], change) }
  }
}

fn running_shifts(changes: [Edit]) -> List<Int> {
  claim are_shifts(result, changes)

  var shifts: List<Int> = [0]
  for i, change in changes { shifts.push(shifts[i] + change.growth()) }
  shifts
}

// Finds a new insertion or deletion that a line already has, elsewhere in its repeat.
part lemmas/doubles

import ./edits { Edit }
import ./genome { Genome, Source }
import ./lines { Line }
import ./overlay { edited }
import ./patterns { Pattern }
import ./places { Span }
import ./repeats { Repeat }

// Whether both edits insert or delete, and each alone gives the same letters, ignoring case.
pub spec fn are_same(letters: [u8], a: Edit, b: Edit) -> Bool {
  a.growth() != 0 and edited(letters, [a]).equals_no_case_ascii(edited(letters, [b]))
}

pub spec fn are_all_new(letters: [u8], saved: [Edit], added: [Edit]) -> Bool {
  every new in added {
    every had in saved { not are_same(letters, new, had) }
  }
}

pub data Double { sequence: Text, new: Edit, saved: Edit }

pub fn Double.reason(self) -> Text {
  "the {@new.describe(@sequence)} is the same as the saved {@saved.describe(@sequence)}"
}

// Whether it names a saved edit and an added one, which are the same.
pub spec fn Double.is_among(self, letters: [u8], saved: [Edit], added: [Edit]) -> Bool {
  saved.has(@saved) and added.has(@new) and are_same(letters, @new, @saved)
}

// The added edits are listed by the name of their sequence.
pub fn find(line: Line, added: Map<Text, List<Edit>>, edit reference: Genome) -> Double? {
  proved require line.is_line_of(reference)
  proved require every name, changes in added {
    every change in changes { reference.has_span(name, change.span) }
  }

  claim if succeeds and result is some(double) { added.has(double.sequence) }
  claim every source: Source {
    if succeeds and (old reference).has(source) {
      (saved, new) = (line.edits_of(source.name), added.get(source.name) else [])
      if result is some(double) {
        double.sequence != source.name or double.is_among(source.letters, saved, new)
      } else {
        are_all_new(source.letters, saved, new)
      }
    }
  }

  for name, changes in added {
    invariant reference.is_unchanged_from(old reference)
    invariant every source: Source {
      if (old reference).has(source) and not _rest.has(source.name) {
        are_all_new(source.letters, line.edits_of(source.name), added.get(source.name) else [])
      }
    }

    found = find_in(name, line.overlays[name].edits, changes, edit reference)
    if found is not none { return found }
  }

  none
}

// Two edits are the same exactly when they have the same shape, and one is in the other's repeat.
fn find_in(name: Str, saved: [Edit], added: [Edit], edit reference: Genome) -> Double? {
  proved require overlay.is_ordered(saved)
  proved require every change in saved { reference.has_span(name, change.span) }
  proved require every change in added { reference.has_span(name, change.span) }
  claim reference.is_unchanged_from(old reference)
  claim if succeeds and result is some(double) { double.sequence == name }
  claim every source: Source {
    if succeeds and (old reference).has(source) and source.name == name {
      if result is some(double) {
        double.is_among(source.letters, saved, added)
      } else {
        are_all_new(source.letters, saved, added)
      }
    }
  }

  var indels = added.filter(each => each.growth() != 0)
  indels.sort_by(each => each.span.start)

  // Most saved edits can be ruled out by size, which is quicker than finding their shapes.
  by_shape = group_by_shape(saved, Set.of(indels.map(each => each.growth())))

  // Where each pattern's latest repeat is. As the edits go by position, none is followed twice.
  var followed = Map<Pattern, Span>()
  for i, new in indels {
    invariant reference.is_unchanged_from(old reference)
    invariant every source: Source {
      if (old reference).has(source) and source.name == name {
        are_all_new(source.letters, saved, indels[..i]) and every pattern, span in followed {
          Repeat { pattern, span }.is_whole_any_case(source.letters)
        }
      }
    }

    prove every source: Source {
      if reference.has(source) and source.name == name {
        every had in saved {
          if are_same(source.letters, new, had) { shape(had) == shape(new) }
        }
      }
    } by {
      same_means_one_shape(source.letters, new, saved)
    }

    alike = by_shape.get(shape(new)) else continue
    var repeat = own_repeat(new, name, edit reference)
    if followed.get(repeat.pattern) is some(whole) and whole.contains(repeat.span) {
      repeat.span = whole
    } else {
      repeat.widen_any_case(edit reference, name)
      followed[repeat.pattern] = repeat.span
    }

    prove every source: Source {
      if (old reference).has(source) and source.name == name {
        every had in saved {
          are_same(source.letters, new, had)
            == (shape(had) == shape(new) and repeat.span.contains(had.span))
        }
      }
    } by {
      repeat_decides(source.letters, new, saved, repeat)
    }

    if first_within(alike, repeat.span) is some(had) {
      return Double { sequence: name, new, saved: had }
    }
  }

  none
}

// What stays the same as an edit moves along its repeat. Inserted letters rotate as it moves, so
// these are the ones that it would have at the sequence's start.
data Shape { growth: Int, inserted: List<u8> }

fn shape(change: Edit) -> Shape {
  claim result.growth == change.growth() and result.inserted.size == change.letters.size
  claim every other: Pattern {
    if other.has_period(change.letters.size) {
      inserts(change, other) == other.matches_exact_case(result.inserted, 0, result.inserted.size)
    }
  }

  if change.letters.is_empty() { return Shape { growth: change.growth(), inserted: [] } }
  pattern = Pattern { unit: change.letters.lower_ascii(), start: change.span.start }
  spec size = change.letters.size
  prove every other: Pattern {
    if other.has_period(size) {
      inserts(change, other) == every at in 0..size { pattern.letter_at(at) == other.letter_at(at) }
    }
  } by {
    patterns.one_period_decides(pattern, other, size, 0)
    patterns.one_period_decides(pattern, other, size, change.span.start)
  }

  Shape { growth: change.growth(), inserted: pattern.first_letters(change.letters.size) }
}

// Leaves out the edits that have any other growth.
fn group_by_shape(changes: [Edit], growths: Set<Int>) -> Map<Shape, List<Edit>> {
  proved require overlay.is_ordered(changes)
  claim every key, group in result {
    overlay.is_ordered(group) and every each in group { changes.has(each) and shape(each) == key }
  }

  claim every each in changes {
    if growths.has(each.growth()) { result.get(shape(each)) is some(group) and group.has(each) }
  }

  var groups = Map<Shape, List<Edit>>()
  for i, change in changes {
    invariant every key, group in groups {
      overlay.is_ordered(group)
        and every each in group { changes[..i].has(each) and shape(each) == key }
    }

    invariant every each in changes[..i] {
      if growths.has(each.growth()) { groups.get(shape(each)) is some(group) and group.has(each) }
    }

    if growths.has(change.growth()) { groups.get_or_insert(shape(change), []).push(change) }
  }

  groups
}

// Returns an edit's own span, with the simplest pattern of the letters that it inserts or deletes.
fn own_repeat(change: Edit, name: Str, edit reference: Genome) -> Repeat {
  proved require change.growth() != 0, reference.has_span(name, change.span)
  claim reference.is_unchanged_from(old reference)
  claim if succeeds { result.span == change.span }
  claim every source: Source {
    if succeeds and (old reference).has(source) and source.name == name {
      is_period_of(source.letters, change, result.pattern)
    }
  }

  unit = if change.letters.is_empty() {
    reference.letters(name, change.span)
  } else {
    change.letters
  }

  pattern = Pattern { unit: unit.lower_ascii(), start: change.span.start }
  Repeat { pattern: pattern.simplest(), span: change.span }
}

fn first_within(changes: [Edit], span: Span) -> Edit? {
  proved require overlay.is_ordered(changes)
  claim if result is some(found) {
    changes.has(found) and span.contains(found.span)
  } else {
    every change in changes { not span.contains(change.span) }
  }

  first = try changes.get(changes.partition_point(each => each.span.start < span.start))
  if first.span.end <= span.end { first } else { none }
}

// Whether any letters that the edit inserts are those that the pattern has there.
spec fn inserts(change: Edit, pattern: Pattern) -> Bool {
  start = change.span.start
  every at in start..start + change.letters.size {
    change.letters[at - start].lower_ascii() == pattern.letter_at(at)
  }
}

// Whether the edit inserts or deletes one period of the pattern.
spec fn is_period_of(letters: [u8], change: Edit, pattern: Pattern) -> Bool {
  change.growth() != 0
    and pattern.has_period(change.growth().abs())
    and inserts(change, pattern)
    and pattern.matches_any_case(letters, change.span.start, change.span.end)
}

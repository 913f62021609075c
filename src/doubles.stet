// Finds a new insertion or deletion that a line already has, elsewhere in its repeat.
import ./edits { Edit }
import ./genome { Genome, Source }
import ./lines { Line }
import ./overlay { edited }
import ./places { Span }
import ./repeats { Pattern }

// Whether both edits insert or delete, and each alone gives the same letters, ignoring case.
pub spec fn are_same(letters: [u8], a: Edit, b: Edit) -> Bool {
  a.growth() != 0 and edited(letters, [a]).equals_no_case_ascii(edited(letters, [b]))
}

pub spec fn are_all_new(letters: [u8], saved: [Edit], added: [Edit]) -> Bool {
  every new in added {
    every had in saved { not are_same(letters, new, had) }
  }
}

pub data Double { sequence: Text, new: Edit, saved: Edit }

pub fn Double.reason(self) -> Text {
  "the {@new.describe(@sequence)} is the same as the saved {@saved.describe(@sequence)}"
}

// The added edits are listed by the name of their sequence, and have to fit in it.
pub fn find(line: Line, added: Map<Text, List<Edit>>, edit reference: Genome) -> Double? {
  for name, changes in added {
    found = find_in(name, line.overlays[name].edits, changes, edit reference)
    if found is not none { return found }
  }

  none
}

// Two edits are the same exactly when they have the same shape, and one is in the other's repeat.
fn find_in(name: Str, saved: [Edit], added: [Edit], edit reference: Genome) -> Double? {
  var indels = added.filter(each => each.growth() != 0)
  indels.sort_by(each => each.span.start)

  // Most saved edits can be ruled out by size, which is quicker than finding their shapes.
  growths = Set.of(indels.map(each => each.growth()))
  by_shape = saved.filter(each => growths.has(each.growth())).group_by(shape)

  // The latest repeat of each pattern. As the edits go by position, no repeat is followed twice.
  var followed = Map<Pattern, Span>()
  for new in indels {
    alike = by_shape.get(shape(new)) else continue
    unit = if new.letters.is_empty() { reference.letters(name, new.span) } else { new.letters }
    pattern = Pattern { unit: unit.lower_ascii(), start: new.span.start }.simplest()
    if followed.get(pattern)?.contains(new.span) != true {
      followed[pattern] = follow(pattern, new.span, name, edit reference)
    }

    if first_within(alike, followed[pattern]) is some(had) {
      return Double { sequence: name, new, saved: had }
    }
  }

  none
}

// What stays the same as an edit moves along its repeat. Inserted letters rotate as it moves, so
// these are the ones that it would have at the sequence's start.
data Shape { growth: Int, inserted: List<u8> }

fn shape(change: Edit) -> Shape {
  if change.letters.is_empty() { return Shape { growth: change.growth(), inserted: [] } }
  pattern = Pattern { unit: change.letters.lower_ascii(), start: change.span.start }
  Shape { growth: change.growth(), inserted: pattern.first_letters(change.letters.size) }
}

// Widens a span in both directions, for as long as the reference has the pattern in either case.
fn follow(pattern: Pattern, span: Span, name: Str, edit reference: Genome) -> Span {
  size = reference.sequences[name].size
  var start = span.start, end = span.end
  while start > 0 and reference.letter(name, start - 1).lower_ascii() == pattern.letter(start - 1) {
    start -= 1
  }

  while end < size and reference.letter(name, end).lower_ascii() == pattern.letter(end) { end += 1 }

  Span { start, end }
}

fn first_within(changes: [Edit], span: Span) -> Edit? {
  first = try changes.get(changes.partition_point(each => each.span.start < span.start))
  if first.span.end <= span.end { first } else { none }
}

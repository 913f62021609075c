// A slow and obvious model of each of a line's two sequences. It's written from the spec and the
// README, and calls none of the program's code. Positions count from 1, as a user's do.

pub table Sequence | reference: Str {
  s                | "ACgtNNnRac"
  t                | "gTaCCn"
}

pub type Place = Int where 1 <= it <= 10
type Length = Int where 1 <= it <= 3
type Action = substitute | delete | insert_before | insert_after

pub data Step {
  sequence: Sequence,
  action: Action,
  place: Place,
  length: Length,
  capitals: [Bool; 3],  // Which of the expected letters are typed as capitals.
}

fn Step.first(self) -> Int { (@place - 1) % @sequence.reference.size + 1 }
fn Step.last(self) -> Int { min(@first() + @length - 1, @sequence.reference.size) }
fn Step.expected(self) -> Str { @sequence.reference[@first() - 1..@last()] }

fn Step.letters(self) -> Str {
  match @action {
    :substitute => "yTG"[..@expected().size]
    :delete => ""
    :insert_before | :insert_after => "tNK"[..@length]
  }
}

pub fn Step.text(self) -> Text {
  var typed = ""
  for i, letter in @expected().bytes {
    typed.push(if @capitals[i] { letter.upper_ascii() } else { letter.lower_ascii() })
  }

  "{@action.name.replace("_", "-")} {@sequence.name}:{@first()} {typed} {@letters()}"
}

pub fn range_text(first: Int, last: Int) -> Text {
  if first == last { "{first}" } else { "{first}-{last}" }
}

// How a report names this edit.
fn Step.description(self) -> Text {
  name = @sequence.name
  gap = @slots()[0] / 2
  place = if gap == 0 { "before {name}:1" } else { "after {name}:{gap}" }
  match @action {
    :substitute => "substitution of {name}:{range_text(@first(), @last())}"
    :delete => "deletion of {name}:{range_text(@first(), @last())}"
    :insert_before | :insert_after =>
      "insertion of {@length.with_noun("letter", "letters")} {place}"
  }
}

// Slot 2p is the reference's letter p, and slot 2p + 1 is the gap after it.
fn Step.slots(self) -> List<Int> {
  match @action {
    :insert_before => [2 * @first() - 1]
    :insert_after => [2 * @last() + 1]
    :substitute | :delete => List.filled_by(2 * (@last() - @first()) + 1, i => 2 * @first() + i)
  }
}

pub type Model { pub readonly sequence: Sequence, steps: List<Step> = [] }

pub fn Model.new(sequence: Sequence) -> Model { Model { sequence } }

// Returns false if the step overlaps an earlier one.
pub fn Model.add(edit self, step: Step) -> Bool {
  if step.slots().any(slot => @step_at(slot) is not none) { return false }
  @steps.push(step)
  true
}

// Whether the step inserts or deletes, and an earlier one alone gives the same letters as it does.
pub fn Model.has_same(self, step: Step) -> Bool {
  step.action is not :substitute and @steps.any(earlier => earlier.alone() == step.alone())
}

fn Step.alone(self) -> List<u8> {
  Model { sequence: @sequence, steps: [self] }.cells().map(cell => cell.letter.lower_ascii())
}

fn Model.step_at(self, slot: Int) -> Step? { @steps.filter(step => step.slots().has(slot)).pop() }

// A letter of the line, with its position in the reference unless it was inserted.
pub data Cell { letter: u8, origin: Int?, status: Text }

pub fn Model.cells(self) -> List<Cell> {
  reference = @sequence.reference
  var cells = List<Cell>()
  for slot in 1..=2 * reference.size + 1 {
    origin = slot / 2
    if @step_at(slot) is some(step) {
      if step.action is :insert_before | :insert_after {
        for letter in step.letters().bytes {
          cells.push(Cell { letter, origin: none, status: "inserted" })
        }
      } else if step.action is :substitute and slot % 2 == 0 {
        cells.push(Cell {
          letter: step.letters()[origin - step.first()],
          origin,
          status: "substituted",
        })
      }
    } else if slot % 2 == 0 {
      cells.push(Cell { letter: reference[origin - 1], origin, status: "unchanged" })
    }
  }

  cells
}

// A region is untouched if its letters are all still there, side by side.
pub fn Model.is_touched(self, first: Int, last: Int) -> Bool {
  origins = @cells().map(cell => if cell.status == "unchanged" { cell.origin } else { none })
  start = origins.find(first) else return true
  origins[start..].first_items(last - first + 1)
    != List.filled_by(last - first + 1, i => some(first + i))
}

// The gap after a letter is touched by an edit that spans it or inserts there.
pub fn Model.is_gap_touched(self, after: Int) -> Bool { @step_at(2 * after + 1) is not none }

// Lists the edits that have any of these slots, in the order of their places.
pub fn Model.edits_in(self, first_slot: Int, last_slot: Int) -> Text {
  var found = List<Text>()
  for slot in first_slot..=last_slot {
    if @step_at(slot) is some(step) { found.push_unique(step.description()) }
  }

  found.join(", ")
}

// What's between two unedited letters, in the reference and in the line.
pub data Run { first: Int, before: Text, after: Text }

fn Model.runs(self) -> List<Run> {
  reference = @sequence.reference
  var runs = List<Run>(), first = 1, after = ""
  for cell in @cells() {
    if cell.status == "unchanged" and cell.origin is some(origin) {
      runs.push(Run { first, before: reference[first - 1..origin - 1], after })
      first = origin + 1
      after = ""
    } else {
      after.push(cell.letter)
    }
  }

  runs.push(Run { first, before: reference[first - 1..], after })
  runs
}

// The first five columns of each VCF record, with spaces between them. The line needs a letter.
pub fn Model.records(self) -> List<Text> {
  reference = @sequence.reference
  var runs = @runs(), records = List<Run>()
  while not runs.is_empty() {
    var run = runs.remove(0)
    if run.before.is_empty() != run.after.is_empty() {
      run = if run.first > 1 {
        letter = reference[run.first - 2..run.first - 1]
        Run { first: run.first - 1, before: letter + run.before, after: letter + run.after }
      } else {
        next = runs.remove(0)
        letter = reference[next.first - 2..next.first - 1]
        Run {
          first: 1,
          before: run.before + letter + next.before,
          after: run.after + letter + next.after,
        }
      }
    }

    if run.before != run.after { records.push(run) }
  }

  moved_records(@sequence.name, reference, records)
}

fn Run.can_step(self) -> Bool {
  (short, long) = if @before.size == 1 { (@before, @after) } else { (@after, @before) }
  short.size == 1 and long.starts_with(short) and long.ends_with(short)
}

// Moves each record left a step at a time, for as long as it shares no letter with the one before.
pub fn moved_records(name: Str, reference: Str, runs: [Run]) -> List<Text> {
  var records = List<Text>(), first_free = 1
  for typed in runs {
    var run = copy typed
    while run.can_step() and run.first > first_free {
      letter = reference[run.first - 2..run.first - 1]
      run = Run {
        first: run.first - 1,
        before: letter + run.before[..run.before.size - 1],
        after: letter + run.after[..run.after.size - 1],
      }
    }

    records.push("{name} {run.first} . {run.before} {run.after}")
    first_free = run.first + run.before.size
  }

  records
}

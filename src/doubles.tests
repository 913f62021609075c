import system { FakeDisk, FakeStdin }

with Fs, Disk, FileInfo, FileControl = FakeDisk.new(), Stdin = FakeStdin.new([])

// Every deletion, and insertions in every gap.
fn all_indels(size: Size) -> List<Edit> {
  var found = List<Edit>()
  for start in 0..=size {
    for end in start + 1..=size { found.push(Edit { span: Span { start, end }, letters: [] }) }
    for new in ["A", "c", "aA", "Ac", "CA", "AAC", "aca", "ACAC", "cacA", "CAACAA"] {
      found.push(Edit { span: Span { start, end: start }, letters: new.bytes })
    }
  }

  found
}

fn outcome(letters: [u8], change: Edit) -> List<u8> {
  concat([letters[..change.span.start], change.letters, letters[change.span.end..]]).lower_ascii()
}

test "among many different edits, just the one that gives a saved one's letters is found" {
  set_time_limit(120s)
  letters = each("AAaaAA", "AAaCAAa", "ACacAcA", "ACAcaaCAC", "aacAACaaCA", "A")
  var reference = genome.packed(">s\n{letters}\n", block_size: 7)

  changes = all_indels(letters.size)
  spacing = 7
  offset = each(0..spacing)
  saved = changes.chunks(spacing).filter_map(chunk => copy chunk.get(offset))
  outcomes = Set.of(saved.map(had => outcome(letters, had)))
  different = changes.filter(change => not outcomes.has(outcome(letters, change)))
  expect find_in("s", saved, different, edit reference) is none

  for new in changes.filter(change => outcomes.has(outcome(letters, change))) {
    expect find_in("s", saved, different + [new], edit reference) is some(double)
      and double.new == new
      and saved.has(double.saved)
      and outcome(letters, double.saved) == outcome(letters, new)
  }
}

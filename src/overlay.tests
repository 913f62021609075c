fn replacing(start: Size, end: Size, letters: [u8]) -> Edit {
  Edit { span: Span { start, end }, letters }
}

test "edits may meet, but not overlap" {
  deletion = replacing(2, 5, "")
  for neighbor in [
    replacing(1, 2, "A"),
    replacing(5, 6, ""),
    replacing(2, 2, "A"),
    replacing(5, 5, "A"),
  ] {
    expect Overlay(9, [deletion, neighbor]).edits.size == 2
  }

  for other in [replacing(1, 3, "AA"), replacing(4, 6, ""), replacing(3, 3, "A"), deletion] {
    expect Overlay(9, [deletion, other]) fails :overlap(_, _)
  }
}

test "two insertions can't share a gap, since neither would be first" {
  expect Overlay(9, [
    replacing(2, 2, "A"),
    replacing(2, 3, ""),
    replacing(2, 2, "C"),
  ]) fails :overlap(_, _)
}

test "an edit has to be inside the reference" {
  expect Overlay(4, [replacing(4, 4, "A")]).edits.size == 1
  expect Overlay(4, [replacing(4, 5, "A")]) fails :past_end(_)
}

fn Overlay.letters(self, reference: [u8], start: Size, end: Size) -> List<u8> {
  var found = List<u8>()
  while start + found.size < end {
    match @first_piece(Span { start: start + found.size, end }) {
      :reference(source) => found.extend(reference[source.start..source.end])
      :edited(letters) => found.extend(letters)
    }
  }

  found
}

//   reference   ..AC GTA CGT AC..
//   line        ttAC --- Cnn ACgg
fn sample() -> Overlay {
  Overlay(10, [
    replacing(6, 8, "nn"),
    replacing(0, 0, "tt"),
    replacing(10, 10, "gg"),
    replacing(2, 5, ""),
  ])
}

test "every stretch of a line is made of the right pieces" {
  line = "ttACCnnACgg".bytes
  expect sample().size == line.size
  for start in 0..line.size {
    for end in start..=line.size {
      expect sample().letters("ACGTACGTAC", start, end) == line[start..end]
    }
  }
}

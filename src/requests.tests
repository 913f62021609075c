test "each action's edit" {
  (line, start, end, letters) = each(
    ("substitute chr1:5 ACG TnA", 4, 7, "TnA"),
    ("delete\tchr1:5  ACG", 4, 7, ""),
    ("insert-before chr1:5 ACG TT", 4, 4, "TT"),
    ("insert-after chr1:5 ACG TT", 7, 7, "TT"),
  )

  request = try parse(line)
  expect request.region == Region { sequence: "chr1", span: Span { start: 4, end: 7 } }
  expect request.compare("ACG") == Edit { span: Span { start, end }, letters: letters.bytes }
}

test "the expected letters have to match, case included" {
  request = try parse("delete chr1:5 ACG")
  expect request.compare("ACT") fails Refused { reason: "chr1:7 is T in the reference, not G" }
  expect request.compare("aCG") fails Refused { reason: "chr1:5 is a in the reference, not A" }
}

test "blank lines and comments hold no edit" { expect parse(each("", " \t", "# note")) is none }

test "a line that isn't a whole edit is refused" {
  line = each(
    "delete a:1",
    "delete a:1 A C",
    "delete a:0 A",
    "delete a:1-2 AC",
    "delete a:72057594037927936 AC",
    "insert-after a:1 A",
    "insert-after a:1 A -",
    "substitute a:1 A A",
    "substitute a:1 A CC",
    "swap a:1 A C",
  )

  expect parse(line) fails Refused { .. }
}

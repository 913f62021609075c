test "each action's edit" {
  (line, start, end, letters) = each(
    ("substitute chr1:5 ACG TnA", 4, 7, "TnA"),
    ("delete\tchr1:5  ACG", 4, 7, ""),
    ("insert-before chr1:5 ACG TT", 4, 4, "TT"),
    ("insert-after chr1:5 ACG TT", 7, 7, "TT"),
  )

  request = try parse(line)
  expect request.region == Region { sequence: "chr1", span: Span { start: 4, end: 7 } }
  expect request.compare("ACG") == [Edit { span: Span { start, end }, letters: letters.bytes }]
}

test "the expected letters have to match, apart from their case" {
  request = try parse("delete chr1:5 ACG")
  expect request.compare("ACT") fails Refused { reason: "chr1:7 is T in the reference, not G" }
  expect request.compare("aCG") == [Edit { span: Span { start: 4, end: 7 }, letters: [] }]
}

// Each of the 15 codes as a capital, and then in lowercase.
const codes = "AaCcGgTtNnRrYySsWwKkMmBbDdHhVv"

test "in every kind of edit, a code matches itself in either case, and no other" {
  (action, letters) =
    each(("delete", ""), ("insert-before", "Ac"), ("insert-after", "Ac"), ("substitute", "Tg"))
  for i, typed in codes.bytes {
    request = try parse("{action} s:1 a{Char(typed)} {letters}")
    for j, stored in codes.bytes {
      if i / 2 == j / 2 {
        expect request.compare(['A', stored]) is [change] and change.letters == letters.bytes
      } else {
        expect request.compare(['A', stored]) fails Refused(e)
          and e.reason == "s:2 is {Char(stored)} in the reference, not {Char(typed)}"
      }
    }
  }
}

fn substitute(stored: Str, typed: Str, letters: Str) -> List<Edit> {
  request = parse("substitute s:1 {typed} {letters}") else panic("it isn't a comment")
  request.compare(stored)
}

test "a substitution may change just case, unless it repeats the reference or what it expects" {
  spellings = ["ac", "aC", "Ac", "AC"]
  (stored, typed, letters) = (each(spellings), each(spellings), each(spellings))
  if letters == stored or letters == typed {
    expect substitute(stored, typed, letters) fails Refused {
      reason: "the substitution changes nothing",
    }
  } else {
    expect substitute(stored, typed, letters) is [change] and change.letters == letters.bytes
  }
}

test "blank lines and comments hold no edit" { expect parse(each("", " \t", "# note")) is none }

test "a line that isn't a whole edit is refused" {
  line = each(
    "delete a:1",
    "delete a:1 A C",
    "delete a:0 A",
    "delete a:1-2 AC",
    "delete a:72057594037927936 AC",
    "insert-after a:1 A",
    "insert-after a:1 A -",
    "substitute a:1 A A",
    "substitute a:1 A CC",
    "swap a:1 A C",
  )

  expect parse(line) fails Refused { .. }
}

test "a replacement drops one shared letter at the start, then all at the end, then the rest" {
  (expected, wanted, described) = each(
    ("C", "G", "substitution of s:5 G"),
    ("CAA", "CA", "deletion of s:6 "),
    ("AAA", "AA", "deletion of s:6 "),
    ("AA", "AAAA", "insertion of 2 letters after s:5 AA"),
    ("GC", "C", "deletion of s:5 "),
    ("C", "GC", "insertion of 1 letter after s:4 G"),
    ("ACGT", "ACTT", "substitution of s:7 T"),
    ("ACG", "TCA", "substitution of s:5-7 TCA"),
    ("AC", "Ac", "substitution of s:6 c"),
    ("CGT", "CA", "deletion of s:6-7 , insertion of 1 letter after s:7 A"),
    ("A", "aT", "deletion of s:5 , insertion of 2 letters after s:5 aT"),
  )

  changes = replacement("s", 4, expected, wanted).compare(expected)
  expect changes.map(change => "{change.describe("s")} {change.letters.utf8_lossy()}").join(", ")
    == described
}

test "a replacement expects even the letters that it drops, and has to change something" {
  request = replacement("s", 4, "ACG", "AcG")
  expect request.compare("TCG") fails Refused { reason: "s:5 is T in the reference, not A" }
  expect request.compare("ACT") fails Refused { reason: "s:7 is T in the reference, not G" }
  expect request.compare("acg") fails Refused { reason: "the substitution changes nothing" }
}

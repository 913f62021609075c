test "regions count from 1 and include both ends" {
  expect parse_region("chr1:5-8") == Region { sequence: "chr1", span: Span { start: 4, end: 8 } }
  expect parse_region("a:b:1") == Region { sequence: "a:b", span: Span { start: 0, end: 1 } }
  expect Span { start: 4, end: 8 }.text() == "5-8"
}

test "anything else isn't a region" {
  text = each("a", "a:", "a:0-3", "a:4-3", "a:-3", "a:3-", "a:+3", "a:1-99999999999999999999")
  expect parse_region(text) fails Refused { .. }
}

test "which spans overlap the letters from 2 up to 5" {
  span = Span { start: 2, end: 5 }
  for (start, end) in [(0, 3), (4, 9), (0, 9), (2, 5), (3, 3), (4, 4)] {
    expect span.overlaps(Span { start, end })
  }

  for (start, end) in [(0, 2), (5, 9), (2, 2), (5, 5)] {
    expect not span.overlaps(Span { start, end })
  }
}

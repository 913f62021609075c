test "regions count from 1 and include both ends" {
  expect parse_region("chr1:5-8") == Region { sequence: "chr1", span: Span { start: 4, end: 8 } }
  expect parse_region("a:b:1") == Region { sequence: "a:b", span: Span { start: 0, end: 1 } }
  expect Span { start: 4, end: 8 }.text() == "5-8"
}

test "anything else isn't a region" {
  text = each("a", "a:", "a:0-3", "a:4-3", "a:-3", "a:3-", "a:+3", "a:1-99999999999999999999")
  expect parse_region(text) fails Refused { .. }
}

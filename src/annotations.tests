const names = Set.of<Text>(["chr1"])

test "fields are split at tabs, or else at spaces" {
  region = Region { sequence: "chr1", span: Span { start: 0, end: 5 } }
  expect parse("chr1\t0\t5\tfirst exon\t900\t+", names) == Annotation { name: "first exon", region }
  expect parse("chr1  0 5", names) == Annotation { name: ".", region }
}

test "headers and comments hold no region" {
  expect parse(each("", "# genes", "track name=genes", "browser position chr1:1-9"), names) is none
}

test "a line that isn't a region is refused" {
  expect parse(
    each("chr1 5", "chr1 5 4", "chr1 -1 4", "chr1\tsource\tgene\t1\t9"),
    names,
  ) fails Refused { .. }
}

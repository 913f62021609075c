// Reads lines that have spaces in place of tabs. Returns their requests, and how many were skipped.
fn read_all(lines: [Str], choice: Choice = Choice {}) -> (List<Request>, Size) {
  var parser = Parser.new(choice), asked = List<Request>()
  for line in lines {
    if parser.read(line.replace(" ", "\t")) is some(request) { asked.push(request) }
  }

  (asked, parser.finish())
}

const one_sample = "{fixed_columns} FORMAT dwarf"

// The result of one record that replaces the A at s:5.
fn gives(wanted: Str) -> (List<Request>, Size) { ([requests.replacement("s", 4, "A", wanted)], 0) }

test "with no samples, a record's allele is its ALT" {
  (header, format) = each((fixed_columns, ""), ("{fixed_columns} FORMAT", " GT"))
  record = "s 5 id A Tn 60 {each("PASS", ".")} DP=3{format}"
  choice = Choice { haplotype: each(none, some(2)) }
  expect read_all(["##fileformat=VCFv4.2", "", header, record, " "], choice) == gives("Tn")
}

test "a GT that agrees with itself gives the allele, whatever the haplotype" {
  (genotype, wanted) = each(("1/1", "C"), ("2|2", "G"), ("1", "C"), ("2/2|2/2", "G"), ("01/1", "C"))
  choice = Choice { haplotype: each(none, some(1), some(5)) }
  expect read_all([one_sample, "s 5 . A C,G,<DEL>,A, . . . GT {genotype}"], choice) == gives(wanted)
}

test "a haplotype picks its allele of a mixed GT" {
  (genotype, nth, wanted) =
    each(("1|2", 1, "C"), ("1|2", 2, "G"), ("./1", 2, "C"), ("0/0/2", 3, "G"), ("9/1", 2, "C"))
  expect read_all([one_sample, "s 5 . A C,G . . . GT {genotype}"], Choice { haplotype: nth })
    == gives(wanted)
}

test "only the picked sample's GT is read, wherever FORMAT puts it" {
  lines = ["{fixed_columns} FORMAT INFO dwarf odd", "s 5 . A C,G . . . PGT:GT:DP 2:1 1:2:9 x"]
  expect read_all(lines, Choice { sample: "INFO" }) == gives("C")
  expect read_all(lines, Choice { sample: "dwarf" }) == gives("G")
}

test "a record that's filtered or has no allele is counted, and not checked further" {
  (header, rest) = each(
    (fixed_columns, "<DEL>,X . LowQual ."),
    (fixed_columns, "C . pass ."),
    (fixed_columns, "C . PASS;q10 ."),
    (fixed_columns, ". . PASS ."),
    (fixed_columns, "* . . ."),
    (one_sample, "C . q10 . DP x"),
    (one_sample, "C . q10 . GT 0/1/1/x"),
    (one_sample, "<DEL> . . . GT 0/0"),
    (one_sample, "C . . . GT ./."),
    (one_sample, "C . . . GT:DP ."),
    (one_sample, "C . . . GT 1|0"),
    (one_sample, "C . . . GT 1/."),
    (one_sample, "C,* . . . GT 2/2"),
    (one_sample, ". . . . GT 1"),
  )

  record = "nowhere 0 . X {rest}"
  expect read_all([header, record, "", record], Choice { haplotype: 2 }) == ([], 2)
}

test "a malformed record is refused" {
  (record, reason) = each(
    ("s 5 . A C . . . GT", "expected 10 tab-separated columns, not 9"),
    ("s 5 . A C . . . GT 1 1", "expected 10 tab-separated columns, not 11"),
    ("s 5 A C . PASS DP=3 GT 1", "expected 10 tab-separated columns, not 9"),
    ("s 5 . A C 3 LowQual . GT", "expected 10 tab-separated columns, not 9"),
    ("s 5 . A C 3 LowQual . GT 1 1", "expected 10 tab-separated columns, not 11"),
    ("##late", "expected 10 tab-separated columns, not 1"),
    (one_sample, "there's already a #CHROM header"),
    ("s 0 . A C . . . GT 1", "POS 0 isn't a position, counted from 1"),
    ("s +5 . A C . . . GT 1", "POS +5 isn't a position, counted from 1"),
    ("s 1:5 . A C . . . GT 1", "POS 1:5 isn't a position, counted from 1"),
    ("s 72057594037927936 . AC C . . . GT 1", "s:72057594037927936 is past the end"),
    ("s 5 .  C . . . GT 1", "REF is empty"),
    ("s 5 . . C . . . GT 1", "in REF, '.' isn't a DNA letter"),
    ("s 5 . A C, . . . GT 2", "ALT is empty"),
    ("s 5 . A <DEL> . . . GT 1", "in ALT, '<' isn't a DNA letter"),
    ("s 5 . A A . . . GT 1", "ALT is the same as REF"),
    ("s 5 . A C . . . GT 2/2", "ALT has no allele 2"),
    ("s 5 . A C . . . DP 1", "the sample has no GT"),
    ("s 5 . A C . . . DP:GT 1", "the sample has no GT"),
    ("s 5 . A C . . . GT 1/", "GT 1/ isn't a genotype such as 1/1 or 0|1"),
    ("s 5 . A C . . . GT -1", "GT -1 isn't a genotype such as 1/1 or 0|1"),
    ("s 5 . A C . . . GT 0/1", "GT 0/1 is mixed, so pick an allele with --haplotype"),
    ("s 5 . A C . . . GT ./1", "GT ./1 is mixed, so pick an allele with --haplotype"),
    ("s 5 . A C . . . GT 0/.", "GT 0/. is mixed, so pick an allele with --haplotype"),
  )

  expect read_all([one_sample, record]) fails Refused(e) and e.reason == reason
}

test "an allele that can't be chosen is refused" {
  expect read_all([fixed_columns, "s 5 . A {each("C,G", "*,C", "C,")} . . ."]) fails Refused {
    reason: "there are several ALTs, and no sample to choose among them",
  }

  expect read_all([one_sample, "s 5 . A C . . . GT 0|1"], Choice { haplotype: 3 }) fails Refused {
    reason: "GT 0|1 has no haplotype 3",
  }
}

test "a whole header has to come before any record" {
  expect read_all(["##fileformat=VCFv4.2"]) fails Refused { reason: "there's no #CHROM header" }
  for line in [
    "s 5 . A C . . .",
    "# note",
    "#CHROM POS ID REF ALT",
    "#CHROM POS ID ALT REF QUAL FILTER INFO",
    "{fixed_columns} dwarf",
    "{fixed_columns} FORMATS dwarf",
  ] {
    expect read_all([line, fixed_columns]) fails Refused(e)
      and e.reason.starts_with("expected a tab-separated header")
  }
}

test "exactly one sample has to be picked, if there are any" {
  (columns, sample, reason) = each(
    (" FORMAT tall dwarf", none, "there are 2 samples, so pick one with --sample"),
    (" FORMAT tall", some("dwarf"), "there's no sample named dwarf"),
    ("", some("INFO"), "there's no sample named INFO"),
    (" FORMAT dwarf dwarf", some("dwarf"), "there are 2 samples named dwarf"),
  )

  expect read_all([fixed_columns + columns], Choice { sample }) fails Refused(e)
    and e.reason == reason
}

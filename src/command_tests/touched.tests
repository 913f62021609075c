// `touched`: which regions it reports, and which it refuses.
import server/scenarios { CommandResult, run_command }
import ./helpers { prints, stops }
import ./samples { with_indels, with_line, with_sample }

test "touched lists each touched region with its edits" with scenarios {
  bed = """
    chr1 0 8 gene
    chr1 2 4 before_insertion
    chr1 4 6 between_edits
    chr1 7 7 cut_site
    chr1 10 22 tail
    chr2 0 4 other
    """

  with_line(() => {
    expect run_command("touched ref - -l line", input: bed) == prints("""
      gene\tchr1:1-8\tsubstitution of chr1:2, insertion of 2 letters after chr1:4, deletion of chr1:7-10
      cut_site\tchr1:7^8\tdeletion of chr1:7-10

      """)
  })
}

test "a gap is touched by an insertion there, and not by an edit that ends there" with scenarios {
  bed = """
    chr1 0 0 start
    chr1 1 1 before_substitution
    chr1 2 2 after_substitution
    chr1 4 4 site
    chr1 6 6 before_deletion
    chr1 10 10 after_deletion
    chr1 22 22 end
    chr2 4 4 same_place_elsewhere
    """

  with_line(() => {
    expect run_command("touched ref - -l line", input: bed) == prints("""
      site\tchr1:4^5\tinsertion of 2 letters after chr1:4
      end\tchr1:22^23\tinsertion of 2 letters after chr1:22

      """)
  })
}

test "a region that isn't in the reference doesn't pass for untouched" with scenarios {
  with_line(() => {
    expect run_command("touched ref - -l line", input: "chr1 0 8\nChr1 0 8")
      == stops(1, "line 2: there's no sequence named Chr1")
    expect run_command("touched ref - -l line", input: "chr2 0 5")
      == stops(1, "line 1: chr2:5 is past the end: chr2 has 4 letters")
  })
}

test "a region isn't skipped because its sequence's name looks like a header" with scenarios {
  (row, outcome) = each(
    ("#2\t0\t4\tgene", prints("gene\t#2:1-4\tdeletion of #2:1\n")),
    (
      "track\t0\t4 \tgene",
      stops(1, "line 1: expected a sequence, a start and an end that isn't before it"),
    ),
  )

  with_sample(() => {
    expect run_command("pack - -o odd", input: ">#2\nGGCC\n>track\nAAAA") == CommandResult {}
    expect run_command("edit odd - -l line", input: "delete #2:1 G\ndelete track:1 A")
      == CommandResult {}
    expect run_command("touched odd - -l line", input: row) == outcome
  })
}

test "a region whose name has an escape is refused, whether or not it's touched" with scenarios {
  bed = "chr1\t4\t7\tplant height\nchr1\t{each(4, 17)}\t19\tcolor\u{1b}[1A\n"
  with_indels(() => {
    expect run_command("touched tandem - -l indels", input: bed)
      == stops(1, "line 2: the name has a control character")
  })
}

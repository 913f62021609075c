// `edit` with an edits file, and `edits`, which lists what it saved.
import server/scenarios {
  CommandResult, check_all_or_nothing, check_concurrent, read_file_bytes, run_command,
}
import ./helpers { prints, stops }
import ./samples { with_line, with_sample }

test "a line keeps its edits, and can take more" with scenarios {
  with_line(() => {
    expect run_command("edit ref - -l line", input: "insert-before chr2:1 G a") == CommandResult {}
    expect run_command("edits ref -l line") == prints("""
      substitution of chr1:2\tT
      insertion of 2 letters after chr1:4\tgg
      deletion of chr1:7-10
      insertion of 2 letters after chr1:22\tNN
      insertion of 1 letter before chr2:1\ta

      """)
  })
}

test "one refused edit leaves the line as it was" with scenarios {
  (request, reason) = each(
    ("delete chr1:15 ACT", "line 2: chr1:17 is G in the reference, not T"),
    ("delete chr1:2 T", "line 2: chr1:2 is C in the reference, not T"),
    ("delete chr2:4 CA", "line 2: chr2:5 is past the end: chr2 has 4 letters"),
    ("delete chr3:1 A", "line 2: there's no sequence named chr3"),
    ("delete chr2:1 X", "line 2: 'X' isn't a DNA letter"),
    ("delete chr1:10 Nn", "the deletion of chr1:7-10 overlaps the deletion of chr1:10-11"),
    ("substitute chr2:1 GG TT", "the deletion of chr2:1 overlaps the substitution of chr2:1-2"),
  )

  with_line(() => {
    before = read_file_bytes("line")
    expect run_command("edit ref - -l line", input: "delete chr2:1 G\n{request}")
      == stops(1, reason)
    expect read_file_bytes("line") == before
  })
}

test "an edit in capitals is accepted where the reference is lowercase" with scenarios {
  with_sample(() => {
    expect run_command("edit ref - -l line", input: "delete chr1:5 ACG") == CommandResult {}
    expect run_command("extract ref chr1:1-6 -l line --raw") == prints("ACGTtN\n")
  })
}

test "new letters are kept as typed, and the rest in the reference's case" with scenarios {
  edits = """
    substitute chr1:2 c T
    insert-after chr1:4 TA gg
    substitute chr1:6 c C
    delete chr1:7 GTnn
    substitute chr1:11 N G
    """

  with_sample(() => {
    expect run_command("edit ref - -l line", input: edits) == CommandResult {}
    expect run_command("extract ref chr1 -l line") == prints(">chr1\nATGTaggCGnRYACGTACGT\n")
  })
}

test "an edit in another case is still refused if it's wrong or changes nothing" with scenarios {
  (request, reason) = each(
    ("delete chr1:12 NrC", "chr1:14 is Y in the reference, not C"),
    ("delete chr1:4 tAGa", "chr1:6 is c in the reference, not G"),
    ("substitute chr1:6 G c", "chr1:6 is c in the reference, not G"),
    ("substitute chr1:15 ac AC", "the substitution changes nothing"),
    ("substitute chr1:5 A A", "the substitution changes nothing"),
    ("substitute chr1:6 C c", "the substitution changes nothing"),
    ("substitute chr1:6 C C", "the substitution changes nothing"),
  )

  with_sample(() => {
    expect run_command("edit ref - -l line", input: request) == stops(1, "line 1: {reason}")
    expect read_file_bytes("line") is none
  })
}

test "edits are saved whole or not at all" with scenarios {
  with_line(
    () => check_all_or_nothing(
      "edit ref - -l line",
      input: "delete chr1:1 A\ndelete chr2:1 G",
      reads: ["edits ref -l line"],
    )
  )
}

test "two runs at once neither lose an edit nor let in an overlap" with scenarios {
  command = "edit ref - -l {each("line", "new")}"
  second_input = each("delete chr2:2 GC", "delete chr2:4 C")
  with_line(
    () => check_concurrent(
      command,
      command,
      first_input: "delete chr2:1 GG",
      second_input: second_input,
    )
  )
}

// `to-line` and `to-reference`.
import server/scenarios { CommandResult, run_command }
import ./helpers { prints, stops }
import ./samples { with_line }

test "positions convert both ways, and a deleted one has no counterpart" with scenarios {
  with_line(() => {
    expect run_command("to-line ref -l line chr1:2 chr1:6 chr1:7 chr1:10 chr1:11") == prints("""
      chr1:2\tchr1:2\tsubstituted
      chr1:6\tchr1:8\tunchanged
      chr1:7\t-\tdeleted
      chr1:10\t-\tdeleted
      chr1:11\tchr1:9\tunchanged

      """)
    expect run_command("to-reference ref -l line chr1:5 chr1:9")
      == prints("chr1:5\t-\tinserted\nchr1:9\tchr1:11\tunchanged\n")
  })
}

test "a position has to be on the side that it's converted from" with scenarios {
  with_line(() => {
    expect run_command("edit ref - -l line", input: "delete chr2:1 G") == CommandResult {}
    expect run_command("to-line ref -l line chr2:4") == prints("chr2:4\tchr2:3\tunchanged\n")
    expect run_command("to-line ref -l line chr2:4 chr2:5")
      == stops(1, "chr2:5 is past the end: chr2 has 4 letters")
    expect run_command("to-reference ref -l line chr2:4")
      == stops(1, "chr2:4 is past the end: chr2 has 3 letters")
    expect run_command("to-line ref -l line chr2:0")
      == stops(1, "chr2:0 isn't a position such as chr1:5, counted from 1")
  })
}

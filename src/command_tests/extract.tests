// `extract` and `info`, of a reference and of a line.
import server/scenarios { CommandResult, run_command }
import ./helpers { prints, stops }
import ./samples { with_line, with_sample }

test "extract prints any stretch of the reference" with scenarios {
  with_sample(() => {
    expect run_command("extract ref") == prints(">chr1\nACGTacgtNNnnRYACGTACGT\n>chr2\nGGCC\n")
    expect run_command("extract ref chr1:4-13") == prints(">chr1:4-13\nTacgtNNnnR\n")
    expect run_command("extract ref chr2 chr1:22 --raw") == prints("GGCC\nT\n")
  })
}

test "a sequence's name means all of it, even if that also reads as a region" with scenarios {
  with_sample(() => {
    expect run_command("pack - -o odd", input: ">chr1\nACGT\n>chr1:1-2\nGGG") == CommandResult {}
    expect run_command("extract odd chr1:1-2 chr1:1-3 --raw") == prints("GGG\nACG\n")
  })
}

test "a region that isn't there is refused, and nothing is printed" with scenarios {
  with_sample(() => {
    expect run_command("extract ref chr2 chr3") == stops(1, "there's no sequence named chr3")
    expect run_command("extract ref chr2:2-5")
      == stops(1, "chr2:5 is past the end: chr2 has 4 letters")
    expect run_command("extract ref chr2:0-2")
      == stops(1, "chr2:0-2 isn't a region such as chr1:5-8, counted from 1")
  })
}

test "extract and info use a line's own positions" with scenarios {
  with_line(() => {
    expect run_command("info ref -l line") == prints("chr1\t22\nchr2\t4\n")
    expect run_command("extract ref -l line")
      == prints(">chr1\nATGTggacnnRYACGTACGTNN\n>chr2\nGGCC\n")
    expect run_command("extract ref chr1:6-11 -l line --raw") == prints("gacnnR\n")
  })
}

test "a whole sequence can be deleted" with scenarios {
  with_line(() => {
    expect run_command("edit ref - -l line", input: "delete chr2:1 GGCC") == CommandResult {}
    expect run_command("extract ref chr2 -l line") == prints(">chr2\n")
    expect run_command("extract ref chr2:1 -l line")
      == stops(1, "chr2:1 is past the end: chr2 has 0 letters")
  })
}

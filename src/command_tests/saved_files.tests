// What the commands do with a reference or a line that's old, damaged, missing or the wrong one.
import server/scenarios { CommandResult, read_file, read_file_bytes, run_command, write_file }
import ./helpers { prints, stops }
import ./samples { damaged_in_chr2, golden_line, golden_reference, sample, with_line, with_sample }
import ./vcf_helpers { sites }

test "files that are already saved still give the same letters" with scenarios {
  with_sample(() => {
    write_file("old", golden_reference)
    write_file("line", golden_line)
    for reference in ["old", "ref"] {
      expect run_command("extract {reference} -l line --raw")
        == prints("ATGTggacnnRYACGTACGTNN\nGGCC\n")
    }
  })
}

test "a file that isn't a whole reference is an error" with scenarios {
  with_sample(() => {
    expect run_command("info missing") == stops(3, "missing: no such file or folder")
    expect run_command("info fasta") == stops(3, "fasta isn't a packed reference")
    packed = read_file_bytes("ref") else panic("it was just packed")
    write_file("cut", packed[..packed.size - 1])
    expect run_command("info cut") == stops(3, "cut is damaged or incomplete")
  })
}

test "a damaged block stops extract and edit, and no wrong letter gets out" with scenarios {
  with_line(() => {
    write_file("ref", damaged_in_chr2())
    before = read_file_bytes("line")
    error = stops(3, "ref is damaged near chr2:1")
    expect run_command("extract ref -l line --raw")
      == CommandResult { ..error, stdout: "ATGTggacnnRYACGTACGTNN\n" }
    expect run_command("edit ref - -l line", input: "delete chr1:1 A\ndelete chr2:1 G") == error
    expect run_command("edit ref - --vcf -l line", input: sites(["chr2 1 . G A"])) == error
    expect read_file_bytes("line") == before
  })
}

test "a change to any byte of a line is noticed" with scenarios {
  with_line(() => {
    saved = read_file_bytes("line") else panic("it was just made")
    for at, byte in saved {
      var changed = copy saved
      changed[at] = byte ^ 1
      write_file("line", changed)
      expect run_command("edits ref -l line").exit_code == 3
    }
  })
}

test "a line that can't be read isn't taken for one with no edits" with scenarios {
  with_sample(() => {
    expect run_command("extract ref -l missing") == stops(3, "missing: no such file or folder")
    write_file("empty", "")
    expect run_command("edit ref - -l empty", input: "delete chr1:1 A")
      == stops(3, "empty isn't a line")
    expect run_command("to-line ref chr1:1").exit_code == 2
  })
}

test "a line only works with its own reference" with scenarios {
  with_line(() => {
    expect run_command("pack - -o other", input: sample.replace("GGCC", "GGCc")) == CommandResult {}
    expect run_command("edits other -l line") == stops(1, "line is a line of a different reference")
    expect run_command("edit ref - -l fasta", input: "delete chr1:1 A")
      == stops(3, "fasta isn't a line")
    expect read_file("fasta") == sample
  })
}

test "every command refuses a line whose reference has other names or letters" with scenarios {
  other = each(
    sample.replace("chr2", "chr3"),
    sample.replace("GGCC", "GGCA"),
    ">chr2\nGGCC\n>chr1\nACGTacgtNNnnRYACGTACGT\n",
  )

  with_line(() => {
    before = read_file_bytes("line")
    expect run_command("pack - -o other", input: other) == CommandResult {}
    write_file("bed", "chr1 0 8")
    write_file("more", "delete chr1:1 A")
    write_file("records", sites(["chr1 1 . A C"]))
    for command in [
      "info other",
      "extract other",
      "edit other more",
      "edit other records --vcf",
      "edits other",
      "edits other --vcf",
      "to-line other chr1:1",
      "to-reference other chr1:1",
      "touched other bed",
    ] {
      expect run_command("{command} -l line") == stops(1, "line is a line of a different reference")
    }

    expect read_file_bytes("line") == before
  })
}

test "a line works with its reference when that's packed again" with scenarios {
  with_line(() => {
    rewrapped = ">chr1 the long one\nACGTacgtNN\nnnRYACGTACGT\n>chr2\nGG CC"
    expect run_command("pack - -o again", input: rewrapped) == CommandResult {}
    expect run_command("extract again -l line --raw") == prints("ATGTggacnnRYACGTACGTNN\nGGCC\n")
  })
}

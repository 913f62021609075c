// Line endings, byte-order marks and UTF-8, in FASTA, edits files, VCF and BED.
import server/scenarios { CommandResult, read_file_bytes, run_command, write_file }
import ./helpers { prints, run_slowly, skips, stops }
import ./samples { Ending, calls, mark, sample, sample_edits, with_dwarf, with_line, with_sample }

// Gives the text's lines these endings, in turn.
fn with_endings(text: Str, endings: [Ending; 3]) -> Text {
  var ended = ""
  for i, line in text.lines() { ended.add("{line}{endings[i % 3].text}") }
  ended
}

test "how lines end changes no file, report or line number" (endings: [Ending; 3]) with scenarios {
  fasta = with_endings(sample, endings)
  edits = with_endings(sample_edits, endings)
  bed = "track name=genes\n# a note\nchr2\t0\t4\tcolor\n \nchr1 5 12 height\nchr1 0 2"
  with_line(() => {
    expect run_command("pack - -o same_ref", input: fasta) == CommandResult {}
    expect read_file_bytes("same_ref") == read_file_bytes("ref")
    expect run_command("pack - -o bad", input: "{fasta}X")
      == stops(1, "line 5: 'X' isn't a DNA letter")

    expect run_command("edit ref - -l same_line", input: edits) == CommandResult {}
    expect read_file_bytes("same_line") == read_file_bytes("line")
    expect run_command("edit ref - -l bad", input: "{edits}delete chr3:1 A")
      == stops(1, "line 6: there's no sequence named chr3")

    expect run_command("touched ref - -l line", input: with_endings(bed, endings))
      == prints("height\tchr1:6-12\tdeletion of chr1:7-10\n.\tchr1:1-2\tsubstitution of chr1:2\n")
    expect run_command("touched ref - -l line", input: "{with_endings(bed, endings)}chr3 0 1")
      == stops(1, "line 7: there's no sequence named chr3")
  })
}

test "letters whose lines end in CR aren't lost in a header" with scenarios {
  with_sample(() => {
    expect run_command("pack - -o joined", input: ">a\rACGT\r" + ">b\nGG\n") == CommandResult {}
    expect run_command("extract joined") == prints(">a\nACGT\n>b\nGG\n")
  })
}

test "edits whose lines end in CR aren't lost in a comment" with scenarios {
  with_sample(() => {
    edits = "# dwarf\rdelete chr2:1 G\rsubstitute chr2:4 C T\r"
    expect run_command("edit ref - -l line", input: edits) == CommandResult {}
    expect run_command("extract ref chr2 -l line --raw") == prints("GCT\n")
  })
}

test "regions whose lines end in CR aren't lost in the first one's columns" with scenarios {
  with_line(() => {
    expect run_command("touched ref - -l line", input: "chr2\t0\t4\tcolor\rchr1\t5\t12\theight\r")
      == prints("height\tchr1:6-12\tdeletion of chr1:7-10\n")
  })
}

test "pack skips a byte-order mark at the start, but not among the letters" with scenarios {
  with_sample(() => {
    write_file("marked", "{mark}>chr1\nACGTacgtNNnnRYACGTACGT\n")
    expect run_command("pack marked -o new") == CommandResult {}
    expect run_command("extract new") == prints(">chr1\nACGTacgtNNnnRYACGTACGT\n")
    expect run_command("pack - -o bad", input: "{mark}>chr1\nACGT\n{mark}ACGT\n")
      == stops(1, "line 3: the byte 0xef isn't a DNA letter")
  })
}

test "a byte-order mark changes nothing that pack does, however it arrives" with scenarios {
  fasta = each(sample, "A", "ACGT", "\r\n>a\rAC", " AC", "", ">", ">a\nAU")
  with_sample(() => {
    unmarked = (run_command("pack - -o plain", input: fasta), read_file_bytes("plain"))
    write_file("marked", mark + fasta)
    expect (run_command("pack marked -o new"), read_file_bytes("new")) == unmarked
    for size in [1, 2, 3, 4, 100] {
      outcome = run_slowly("pack - -o new{size}", mark + fasta, size)
      expect (outcome, read_file_bytes("new{size}")) == unmarked
    }
  })
}

test "a byte-order mark changes nothing in edits or BED, however it arrives" with scenarios {
  size = each(1, 2, 3, 4, 100)
  with_line(() => {
    expect run_slowly("edit ref - -l same", mark + sample_edits, size) == CommandResult {}
    expect read_file_bytes("same") == read_file_bytes("line")
    expect run_slowly("touched ref - -l line", "{mark}chr1 5 12 height", size)
      == prints("height\tchr1:6-12\tdeletion of chr1:7-10\n")
  })
}

test "pack refuses a second byte-order mark, part of one, or one after the start" with scenarios {
  (before, mark_size, after, line_number) = each(
    (mark, 3, ">a\nAC", 1),
    ("", 1, ">a\nAC", 1),
    ("", 2, ">a\nAC", 1),
    ("", 1, "", 1),
    ("", 2, "", 1),
    ("", 2, mark, 1),
    (" ", 3, "AC", 1),
    ("\n", 3, ">a\nAC", 2),
    (">a\n", 3, "AC", 2),
    (">a\nA", 3, "C", 2),
    (">a\nAC\n", 3, ">b\nAC", 3),
  )

  with_sample(() => {
    for size in [1, 2, 3, 4, 100] {
      expect run_slowly("pack - -o bad", concat([before, mark.bytes[..mark_size], after]), size)
        == stops(1, "line {line_number}: the byte 0xef isn't a DNA letter")
      expect read_file_bytes("bad") is none
    }
  })
}

test "text that isn't UTF-8 is refused" with scenarios {
  with_line(() => {
    write_file("bad", concat([">", [0xff], " 0 1\nA"]))
    expect run_command("pack bad -o new") == stops(1, "line 1: the name isn't UTF-8")
    expect run_command("edit ref bad -l line") == stops(1, "line 1: the line isn't UTF-8")
    expect run_command("touched ref bad -l line") == stops(1, "line 1: the line isn't UTF-8")
  })
}

test "a VCF follows the rules for text files" (endings: [Ending; 3]) with scenarios {
  input = mark + with_endings(calls, endings)
  with_dwarf(() => {
    expect run_slowly("edit crop - --vcf --sample dwarf -l same", input, 2) == skips("2 records")
    expect read_file_bytes("same") == read_file_bytes("dwarf")
    write_file("bad", concat([input, [0xff]]))
    expect run_command("edit crop bad --vcf --sample dwarf -l new")
      == stops(1, "line 9: the line isn't UTF-8")
  })
}

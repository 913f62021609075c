// These tests run the real main on a simulated machine.
import sim
import server/scenarios { CommandResult, read_file_bytes, run_command, write_file }
import ./command_tests/helpers { all_files, prints, run_slowly, skips, stops, take_output }
import ./command_tests/samples {
  calls, sample, sample_edits, with_dwarf, with_indels, with_line, with_sample,
}
import ./command_tests/vcf_helpers { sites }

// Runs a test on a machine that has the program and these files.
pub fn with_files(files: [(Str, [u8])], scene: fn()) {
  scenarios.run(main, autostart: false, files: files, scene)
}

test "text that isn't UTF-8 is refused" with scenarios {
  with_line(() => {
    write_file("bad", concat([">", [0xff], " 0 1\nA"]))
    expect run_command("pack bad -o new") == stops(1, "line 1: the name isn't UTF-8")
    expect run_command("edit ref bad -l line") == stops(1, "line 1: the line isn't UTF-8")
    expect run_command("touched ref bad -l line") == stops(1, "line 1: the line isn't UTF-8")
  })
}

test "edits whose lines end in CR aren't lost in a comment" with scenarios {
  with_sample(() => {
    edits = "# dwarf\rdelete chr2:1 G\rsubstitute chr2:4 C T\r"
    expect run_command("edit ref - -l line", input: edits) == CommandResult {}
    expect run_command("extract ref chr2 -l line --raw") == prints("GCT\n")
  })
}

test "regions whose lines end in CR aren't lost in the first one's columns" with scenarios {
  with_line(() => {
    expect run_command("touched ref - -l line", input: "chr2\t0\t4\tcolor\rchr1\t5\t12\theight\r")
      == prints("height\tchr1:6-12\tdeletion of chr1:7-10\n")
  })
}

test "letters whose lines end in CR aren't lost in a header" with scenarios {
  with_sample(() => {
    expect run_command("pack - -o joined", input: ">a\rACGT\r" + ">b\nGG\n") == CommandResult {}
    expect run_command("extract joined") == prints(">a\nACGT\n>b\nGG\n")
  })
}

table Ending | text: Str {
  lf         | "\n"
  cr_lf      | "\r\n"
  cr         | "\r"
}

// Gives the text's lines these endings, in turn.
fn with_endings(text: Str, endings: [Ending; 3]) -> Text {
  var ended = ""
  for i, line in text.lines() { ended.add("{line}{endings[i % 3].text}") }
  ended
}

test "how lines end changes no file, report or line number" (endings: [Ending; 3]) with scenarios {
  fasta = with_endings(sample, endings)
  edits = with_endings(sample_edits, endings)
  bed = "track name=genes\n# a note\nchr2\t0\t4\tcolor\n \nchr1 5 12 height\nchr1 0 2"
  with_line(() => {
    expect run_command("pack - -o same_ref", input: fasta) == CommandResult {}
    expect read_file_bytes("same_ref") == read_file_bytes("ref")
    expect run_command("pack - -o bad", input: "{fasta}X")
      == stops(1, "line 5: 'X' isn't a DNA letter")

    expect run_command("edit ref - -l same_line", input: edits) == CommandResult {}
    expect read_file_bytes("same_line") == read_file_bytes("line")
    expect run_command("edit ref - -l bad", input: "{edits}delete chr3:1 A")
      == stops(1, "line 6: there's no sequence named chr3")

    expect run_command("touched ref - -l line", input: with_endings(bed, endings))
      == prints("height\tchr1:6-12\tdeletion of chr1:7-10\n.\tchr1:1-2\tsubstitution of chr1:2\n")
    expect run_command("touched ref - -l line", input: "{with_endings(bed, endings)}chr3 0 1")
      == stops(1, "line 7: there's no sequence named chr3")
  })
}

const mark = "\u{feff}"  // A byte-order mark.

test "pack skips a byte-order mark at the start, but not among the letters" with scenarios {
  with_sample(() => {
    write_file("marked", "{mark}>chr1\nACGTacgtNNnnRYACGTACGT\n")
    expect run_command("pack marked -o new") == CommandResult {}
    expect run_command("extract new") == prints(">chr1\nACGTacgtNNnnRYACGTACGT\n")
    expect run_command("pack - -o bad", input: "{mark}>chr1\nACGT\n{mark}ACGT\n")
      == stops(1, "line 3: the byte 0xef isn't a DNA letter")
  })
}

test "a byte-order mark changes nothing that pack does, however it arrives" with scenarios {
  fasta = each(sample, "A", "ACGT", "\r\n>a\rAC", " AC", "", ">", ">a\nAU")
  with_sample(() => {
    unmarked = (run_command("pack - -o plain", input: fasta), read_file_bytes("plain"))
    write_file("marked", mark + fasta)
    expect (run_command("pack marked -o new"), read_file_bytes("new")) == unmarked
    for size in [1, 2, 3, 4, 100] {
      outcome = run_slowly("pack - -o new{size}", mark + fasta, size)
      expect (outcome, read_file_bytes("new{size}")) == unmarked
    }
  })
}

test "a byte-order mark changes nothing in edits or BED, however it arrives" with scenarios {
  size = each(1, 2, 3, 4, 100)
  with_line(() => {
    expect run_slowly("edit ref - -l same", mark + sample_edits, size) == CommandResult {}
    expect read_file_bytes("same") == read_file_bytes("line")
    expect run_slowly("touched ref - -l line", "{mark}chr1 5 12 height", size)
      == prints("height\tchr1:6-12\tdeletion of chr1:7-10\n")
  })
}

test "pack refuses a second byte-order mark, part of one, or one after the start" with scenarios {
  (before, mark_size, after, line_number) = each(
    (mark, 3, ">a\nAC", 1),
    ("", 1, ">a\nAC", 1),
    ("", 2, ">a\nAC", 1),
    ("", 1, "", 1),
    ("", 2, "", 1),
    ("", 2, mark, 1),
    (" ", 3, "AC", 1),
    ("\n", 3, ">a\nAC", 2),
    (">a\n", 3, "AC", 2),
    (">a\nA", 3, "C", 2),
    (">a\nAC\n", 3, ">b\nAC", 3),
  )

  with_sample(() => {
    for size in [1, 2, 3, 4, 100] {
      expect run_slowly("pack - -o bad", concat([before, mark.bytes[..mark_size], after]), size)
        == stops(1, "line {line_number}: the byte 0xef isn't a DNA letter")
      expect read_file_bytes("bad") is none
    }
  })
}

test "a VCF follows the rules for text files" (endings: [Ending; 3]) with scenarios {
  input = mark + with_endings(calls, endings)
  with_dwarf(() => {
    expect run_slowly("edit crop - --vcf --sample dwarf -l same", input, 2) == skips("2 records")
    expect read_file_bytes("same") == read_file_bytes("dwarf")
    write_file("bad", concat([input, [0xff]]))
    expect run_command("edit crop bad --vcf --sample dwarf -l new")
      == stops(1, "line 9: the line isn't UTF-8")
  })
}

test "empty input doesn't pass for no touched region, or make an unedited line" with scenarios {
  (command, input, reason) = each(
    ("touched tandem - -l indels", "", "there are no regions to check"),
    ("touched tandem - -l indels", "track name=genes\n", "there are no regions to check"),
    ("edit tandem - -l new", "", "there are no edits to add"),
    ("edit tandem - -l indels", "# planned edits\n\n", "there are no edits to add"),
  )

  with_indels(() => {
    before = all_files()
    expect run_command(command, input: input) == stops(1, reason)
    expect all_files() == before
  })
}

table Filler | text: Str {
  empty      | ""
  blanks     | " \t"
  comment    | "# chr1 0 8"
  track      | "track name=genes"
  browser    | "browser position chr1:1-8"
  version    | "##fileformat=VCFv4.2"
}

test "every command refuses text with nothing in it" (rows: List<(Filler, Ending)>, is_marked: Bool)
    with scenarios {
  text = (if is_marked { mark } else { "" }) + rows.map(row => row.0.text + row.1.text).join("")
  with_line(() => {
    write_file("nothing", text)
    before = all_files()
    for input in ["-", "nothing"] {
      for command in [
        "pack {input} -o new",
        "edit ref {input} -l new",
        "edit ref {input} -l line",
        "edit ref {input} --vcf -l new",
        "touched ref {input} -l line",
      ] {
        outcome = run_command(command, input: text)
        expect outcome.exit_code == 1 and outcome.stdout == ""
        expect all_files() == before
      }
    }
  })
}

// Runs a command, and overwrites the file `input` just before one of its file operations. Returns
// none if it has fewer operations.
fn run_overwriting(command: Str, operation: Int, text: Str) -> CommandResult? {
  (outcome, overwritten) = sim.pause_at_file_operation(
    operation,
    1m,
    () => run_command(command),
    _ => write_file("input", text),
  )

  if overwritten is none { none } else { outcome }
}

test "pack doesn't save a mixture of FASTA that's overwritten while it's read" with scenarios {
  with_sample(() => {
    write_file("input", "A".repeat(10_000))
    outcome = run_overwriting("pack input -o new", each(1..=20), "C".repeat(10_000))
    if read_file_bytes("new") is none {
      expect outcome?.exit_code == 3
    } else {
      letters = run_command("extract new --raw").stdout
      expect letters.count("A") is 0 | 10_000
    }
  })
}

// Each kind of text that a command reads, in two versions of the same size.
table Input | command: Str                  | text: Str           | other: Str {
  fasta     | "pack input -o new"           | ">s\nAAAA\n"        | ">s\nCCCC\n"
  edits     | "edit ref input -l new"       | "delete chr2:1 G\n" | "delete chr2:4 C\n"
  vcf       | "edit ref input --vcf -l new" | one_site            | other_site
  bed       | "touched ref input -l line"   | "chr1 0 8 tall\n"   | "chr1 0 2 pale\n"
}

const one_site = sites(["chr2 1 . G A"])
const other_site = sites(["chr2 1 . G T"])

test "text that changes is read wholly before or after that, or else is an error" with scenarios {
  set_time_limit(120s)
  input = each(Input.all)
  padding = " ".repeat(5000) + "\n"  // So it takes several reads.
  before = padding + input.text
  after = each(
    padding + input.other,
    before,
    before + "\n",
    copy before[..before.size - 3],
    copy "",
    padding + "?".repeat(input.text.size),
  )

  with_line(() => {
    write_file("input", after)
    others = all_files()
    from_after = (run_command(input.command), take_output())
    write_file("input", before)
    from_before = (run_command(input.command), take_output())

    var seen = List<(CommandResult, List<u8>?)>(), operation = 1
    while run_overwriting(input.command, operation, after) is some(outcome) {
      seen.push((outcome, take_output()))
      expect all_files() == others
      write_file("input", before)
      operation += 1
    }

    seen.push(from_before)
    seen.dedup()
    error = stops(3, "input: it has changed since it was read")
    expect seen == [from_after, (error, none), from_before]
  })
}

test "no control character gets from text to the terminal, in an answer or an error"
    with scenarios {
  set_time_limit(120s)
  input = each(Input.all)
  control = each("\u{0}", "\u{8}", "\u{b}", "\u{1b}[8m", "\u{7f}", "\u{9b}", "\u{202e}")
  with_line(
    () => for at in 0..input.text.size {
      write_file("input", input.text[..at] + control + input.text[at..])
      outcome = run_command(input.command)
      shown = outcome.stdout + outcome.stderr + run_command("info new").stdout
      expect not shown.contains(control)
      _ = take_output()
    }
  )
}

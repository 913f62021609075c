// These tests run the real main on a simulated machine.
import sim
import server/scenarios {
  CommandResult, main_host, read_file, read_file_bytes, run_command, write_file,
}
import ./command_tests/helpers { all_files, prints, run_slowly, skips, stops, take_output }
import ./command_tests/samples {
  calls, damaged_in_chr2, golden_line, golden_reference, sample, sample_edits, with_dwarf,
  with_indels, with_line, with_sample,
}
import ./command_tests/vcf_helpers { expect_round_trip, make_unedited, sites }

// Runs a test on a machine that has the program and these files.
pub fn with_files(files: [(Str, [u8])], scene: fn()) {
  scenarios.run(main, autostart: false, files: files, scene)
}

test "a file that isn't a whole reference is an error" with scenarios {
  with_sample(() => {
    expect run_command("info missing") == stops(3, "missing: no such file or folder")
    expect run_command("info fasta") == stops(3, "fasta isn't a packed reference")
    packed = read_file_bytes("ref") else panic("it was just packed")
    write_file("cut", packed[..packed.size - 1])
    expect run_command("info cut") == stops(3, "cut is damaged or incomplete")
  })
}

test "a line only works with its own reference" with scenarios {
  with_line(() => {
    expect run_command("pack - -o other", input: sample.replace("GGCC", "GGCc")) == CommandResult {}
    expect run_command("edits other -l line") == stops(1, "line is a line of a different reference")
    expect run_command("edit ref - -l fasta", input: "delete chr1:1 A")
      == stops(3, "fasta isn't a line")
    expect read_file("fasta") == sample
  })
}

test "every command refuses a line whose reference has other names or letters" with scenarios {
  other = each(
    sample.replace("chr2", "chr3"),
    sample.replace("GGCC", "GGCA"),
    ">chr2\nGGCC\n>chr1\nACGTacgtNNnnRYACGTACGT\n",
  )

  with_line(() => {
    before = read_file_bytes("line")
    expect run_command("pack - -o other", input: other) == CommandResult {}
    write_file("bed", "chr1 0 8")
    write_file("more", "delete chr1:1 A")
    write_file("records", sites(["chr1 1 . A C"]))
    for command in [
      "info other",
      "extract other",
      "edit other more",
      "edit other records --vcf",
      "edits other",
      "edits other --vcf",
      "to-line other chr1:1",
      "to-reference other chr1:1",
      "touched other bed",
    ] {
      expect run_command("{command} -l line") == stops(1, "line is a line of a different reference")
    }

    expect read_file_bytes("line") == before
  })
}

test "a line works with its reference when that's packed again" with scenarios {
  with_line(() => {
    rewrapped = ">chr1 the long one\nACGTacgtNN\nnnRYACGTACGT\n>chr2\nGG CC"
    expect run_command("pack - -o again", input: rewrapped) == CommandResult {}
    expect run_command("extract again -l line --raw") == prints("ATGTggacnnRYACGTACGTNN\nGGCC\n")
  })
}

test "a change to any byte of a line is noticed" with scenarios {
  with_line(() => {
    saved = read_file_bytes("line") else panic("it was just made")
    for at, byte in saved {
      var changed = copy saved
      changed[at] = byte ^ 1
      write_file("line", changed)
      expect run_command("edits ref -l line").exit_code == 3
    }
  })
}

// Text that means something to one of the formats, or to the command line.
table NamePart | text: Str {
  hash         | "#"
  track        | "track"
  browser      | "browser"
  delete       | "delete"
  angle        | ">"
  colon        | ":"
  dash         | "-"
  digit        | "1"
  accent       | "é"
  header       | "#CHROM"
  comma        | ","
}

test "every command reaches a sequence, whatever its name" (first: NamePart, rest: List<NamePart>)
    with scenarios {
  name = first.text + rest.map(each => each.text).join("")
  with_sample(() => {
    expect run_command("pack - -o odd", input: ">{name}\nACGT") == CommandResult {}
    expect run_command("edit odd - -l line", input: "delete {name}:2 C") == CommandResult {}
    expect run_command("info odd -l line") == prints("{name}\t3\n")
    expect run_command("edits odd -l line") == prints("deletion of {name}:2\n")
    expect run_command("extract odd -l line --raw -- '{name}' '{name}:2-3'") == prints("AGT\nGT\n")
    expect run_command("to-line odd -l line -- '{name}:2'") == prints("{name}:2\t-\tdeleted\n")
    expect run_command("to-reference odd -l line -- '{name}:2'")
      == prints("{name}:2\t{name}:3\tunchanged\n")
    expect_round_trip("odd")
    for gap in ["\t", " "] {
      row = [name[..], "0", "4", "gene"].join(gap)
      expect run_command("touched odd - -l line", input: "#{row}\n{row}")
        == prints("gene\t{name}:1-4\tdeletion of {name}:2\n")
      expect run_command("touched odd - -l line", input: [name[..], "4", "0"].join(gap))
        == stops(1, "line 1: expected a sequence, a start and an end that isn't before it")
    }
  })
}

test "files that are already saved still give the same letters" with scenarios {
  with_sample(() => {
    write_file("old", golden_reference)
    write_file("line", golden_line)
    for reference in ["old", "ref"] {
      expect run_command("extract {reference} -l line --raw")
        == prints("ATGTggacnnRYACGTACGTNN\nGGCC\n")
    }
  })
}

test "a damaged block stops extract and edit, and no wrong letter gets out" with scenarios {
  with_line(() => {
    write_file("ref", damaged_in_chr2())
    before = read_file_bytes("line")
    error = stops(3, "ref is damaged near chr2:1")
    expect run_command("extract ref -l line --raw")
      == CommandResult { ..error, stdout: "ATGTggacnnRYACGTACGTNN\n" }
    expect run_command("edit ref - -l line", input: "delete chr1:1 A\ndelete chr2:1 G") == error
    expect run_command("edit ref - --vcf -l line", input: sites(["chr2 1 . G A"])) == error
    expect read_file_bytes("line") == before
  })
}

test "a line that can't be read isn't taken for one with no edits" with scenarios {
  with_sample(() => {
    expect run_command("extract ref -l missing") == stops(3, "missing: no such file or folder")
    write_file("empty", "")
    expect run_command("edit ref - -l empty", input: "delete chr1:1 A")
      == stops(3, "empty isn't a line")
    expect run_command("to-line ref chr1:1").exit_code == 2
  })
}

test "text that isn't UTF-8 is refused" with scenarios {
  with_line(() => {
    write_file("bad", concat([">", [0xff], " 0 1\nA"]))
    expect run_command("pack bad -o new") == stops(1, "line 1: the name isn't UTF-8")
    expect run_command("edit ref bad -l line") == stops(1, "line 1: the line isn't UTF-8")
    expect run_command("touched ref bad -l line") == stops(1, "line 1: the line isn't UTF-8")
  })
}

test "edits whose lines end in CR aren't lost in a comment" with scenarios {
  with_sample(() => {
    edits = "# dwarf\rdelete chr2:1 G\rsubstitute chr2:4 C T\r"
    expect run_command("edit ref - -l line", input: edits) == CommandResult {}
    expect run_command("extract ref chr2 -l line --raw") == prints("GCT\n")
  })
}

test "regions whose lines end in CR aren't lost in the first one's columns" with scenarios {
  with_line(() => {
    expect run_command("touched ref - -l line", input: "chr2\t0\t4\tcolor\rchr1\t5\t12\theight\r")
      == prints("height\tchr1:6-12\tdeletion of chr1:7-10\n")
  })
}

test "letters whose lines end in CR aren't lost in a header" with scenarios {
  with_sample(() => {
    expect run_command("pack - -o joined", input: ">a\rACGT\r" + ">b\nGG\n") == CommandResult {}
    expect run_command("extract joined") == prints(">a\nACGT\n>b\nGG\n")
  })
}

table Ending | text: Str {
  lf         | "\n"
  cr_lf      | "\r\n"
  cr         | "\r"
}

// Gives the text's lines these endings, in turn.
fn with_endings(text: Str, endings: [Ending; 3]) -> Text {
  var ended = ""
  for i, line in text.lines() { ended.add("{line}{endings[i % 3].text}") }
  ended
}

test "how lines end changes no file, report or line number" (endings: [Ending; 3]) with scenarios {
  fasta = with_endings(sample, endings)
  edits = with_endings(sample_edits, endings)
  bed = "track name=genes\n# a note\nchr2\t0\t4\tcolor\n \nchr1 5 12 height\nchr1 0 2"
  with_line(() => {
    expect run_command("pack - -o same_ref", input: fasta) == CommandResult {}
    expect read_file_bytes("same_ref") == read_file_bytes("ref")
    expect run_command("pack - -o bad", input: "{fasta}X")
      == stops(1, "line 5: 'X' isn't a DNA letter")

    expect run_command("edit ref - -l same_line", input: edits) == CommandResult {}
    expect read_file_bytes("same_line") == read_file_bytes("line")
    expect run_command("edit ref - -l bad", input: "{edits}delete chr3:1 A")
      == stops(1, "line 6: there's no sequence named chr3")

    expect run_command("touched ref - -l line", input: with_endings(bed, endings))
      == prints("height\tchr1:6-12\tdeletion of chr1:7-10\n.\tchr1:1-2\tsubstitution of chr1:2\n")
    expect run_command("touched ref - -l line", input: "{with_endings(bed, endings)}chr3 0 1")
      == stops(1, "line 7: there's no sequence named chr3")
  })
}

test "a second line is refused, and doesn't take the place of the first" with scenarios {
  with_line(() => {
    make_unedited("ref", "tall")
    before = (read_file_bytes("line"), read_file_bytes("tall"))
    refusal = stops(2, "--line was given twice (see --help)")
    expect run_command("touched ref - -l line -l tall", input: "chr1 5 12 height") == refusal
    expect run_command("edit ref - -l tall --line line", input: "delete chr1:22 T\n") == refusal
    expect (read_file_bytes("line"), read_file_bytes("tall")) == before
  })
}

// Each command with its operands, in the order that --help lists them.
const command_lines: List<Text> = [
  "make-up",
  "pack fasta",
  "info ref",
  "extract ref",
  "edit ref -",
  "edits ref",
  "to-line ref chr1:1",
  "to-reference ref chr1:1",
  "touched ref -",
]

// The commands or options that a --help lists besides itself, such as "-l, --line LINE".
fn listed_in_help(command: Str) -> List<Text> {
  var listed = List<Text>()
  for row in run_command("{command} --help").stdout.lines() {
    if row.strip_prefix("  ") is some(entry) { listed.push(entry.cut_text("  ").0) }
  }

  listed.filter(entry => entry != "-h, --help")
}

// Each way to give an option that --help lists. The values are both numbers and names of files.
fn spellings(option: Str) -> List<Text> {
  words = option.words().map(word => word.replace(",", ""))
  names = words.filter(word => word.starts_with("-"))
  if names == words { return names }

  var found = List<Text>()
  for name in names {
    joint = if name.starts_with("--") { "=" } else { "" }
    found.extend(["{name} 1", "{name}{joint}2"])
  }

  found
}

test "every command refuses each of its options twice, however it's spelled" with scenarios {
  command = each(command_lines)
  with_sample(() => {
    expect listed_in_help("").map(entry => copy entry.cut(' ').0)
      == command_lines.map(entry => copy entry.cut(' ').0)
    make_unedited("ref", "1")
    before = main_host().edit_disk(disk => copy disk.files)
    options = listed_in_help(command)
    expect not options.is_empty()
    for option in options {
      name =
        option.words().first_where(word => word.starts_with("--")) else panic("it has a long name")
      for first in spellings(option) {
        for second in spellings(option) {
          expect run_command("{command} {first} {second}", input: "delete chr1:1 A")
            == stops(2, "{name} was given twice (see --help)")
        }
      }
    }

    expect main_host().edit_disk(disk => copy disk.files) == before
  })
}

test "an option is repeated across other arguments, but not by a name that looks like it"
    with scenarios {
  with_line(() => {
    expect run_command("extract --raw ref -l line chr1 --raw -- chr2")
      == stops(2, "--raw was given twice (see --help)")
    expect run_command("extract -l line ref --raw chr1 -l line")
      == stops(2, "--line was given twice (see --help)")

    expect run_command("extract ref chr2 chr2 --raw") == prints("GGCC\nGGCC\n")
    expect run_command("pack - -o odd", input: ">--raw\nACGT") == CommandResult {}
    expect run_command("edit odd - --line=--raw", input: "delete --raw:1 A") == CommandResult {}
    expect run_command("extract odd --line=--raw --raw -- --raw --raw") == prints("CGT\nCGT\n")
  })
}

test "--help prints help, whatever follows it" with scenarios {
  command = each(command_lines)
  with_sample(() => {
    help = run_command("{command} --help").stdout
    expect help.contains("-h, --help")
    for rest in ["--help", "--unknown", "-l a -l b", "--vcf --vcf", "--sample a"] {
      expect run_command("{command} --help {rest}") == prints(help)
    }
  })
}

test "no option's help gives two minimums" with scenarios {
  command = each(command_lines)
  with_sample(
    () => for row in run_command("{command} --help").stdout.lines() {
      expect row.count("at least") <= 1
    }
  )
}

const mark = "\u{feff}"  // A byte-order mark.

test "pack skips a byte-order mark at the start, but not among the letters" with scenarios {
  with_sample(() => {
    write_file("marked", "{mark}>chr1\nACGTacgtNNnnRYACGTACGT\n")
    expect run_command("pack marked -o new") == CommandResult {}
    expect run_command("extract new") == prints(">chr1\nACGTacgtNNnnRYACGTACGT\n")
    expect run_command("pack - -o bad", input: "{mark}>chr1\nACGT\n{mark}ACGT\n")
      == stops(1, "line 3: the byte 0xef isn't a DNA letter")
  })
}

test "a byte-order mark changes nothing that pack does, however it arrives" with scenarios {
  fasta = each(sample, "A", "ACGT", "\r\n>a\rAC", " AC", "", ">", ">a\nAU")
  with_sample(() => {
    unmarked = (run_command("pack - -o plain", input: fasta), read_file_bytes("plain"))
    write_file("marked", mark + fasta)
    expect (run_command("pack marked -o new"), read_file_bytes("new")) == unmarked
    for size in [1, 2, 3, 4, 100] {
      outcome = run_slowly("pack - -o new{size}", mark + fasta, size)
      expect (outcome, read_file_bytes("new{size}")) == unmarked
    }
  })
}

test "a byte-order mark changes nothing in edits or BED, however it arrives" with scenarios {
  size = each(1, 2, 3, 4, 100)
  with_line(() => {
    expect run_slowly("edit ref - -l same", mark + sample_edits, size) == CommandResult {}
    expect read_file_bytes("same") == read_file_bytes("line")
    expect run_slowly("touched ref - -l line", "{mark}chr1 5 12 height", size)
      == prints("height\tchr1:6-12\tdeletion of chr1:7-10\n")
  })
}

test "pack refuses a second byte-order mark, part of one, or one after the start" with scenarios {
  (before, mark_size, after, line_number) = each(
    (mark, 3, ">a\nAC", 1),
    ("", 1, ">a\nAC", 1),
    ("", 2, ">a\nAC", 1),
    ("", 1, "", 1),
    ("", 2, "", 1),
    ("", 2, mark, 1),
    (" ", 3, "AC", 1),
    ("\n", 3, ">a\nAC", 2),
    (">a\n", 3, "AC", 2),
    (">a\nA", 3, "C", 2),
    (">a\nAC\n", 3, ">b\nAC", 3),
  )

  with_sample(() => {
    for size in [1, 2, 3, 4, 100] {
      expect run_slowly("pack - -o bad", concat([before, mark.bytes[..mark_size], after]), size)
        == stops(1, "line {line_number}: the byte 0xef isn't a DNA letter")
      expect read_file_bytes("bad") is none
    }
  })
}

test "a VCF follows the rules for text files" (endings: [Ending; 3]) with scenarios {
  input = mark + with_endings(calls, endings)
  with_dwarf(() => {
    expect run_slowly("edit crop - --vcf --sample dwarf -l same", input, 2) == skips("2 records")
    expect read_file_bytes("same") == read_file_bytes("dwarf")
    write_file("bad", concat([input, [0xff]]))
    expect run_command("edit crop bad --vcf --sample dwarf -l new")
      == stops(1, "line 9: the line isn't UTF-8")
  })
}

test "empty input doesn't pass for no touched region, or make an unedited line" with scenarios {
  (command, input, reason) = each(
    ("touched tandem - -l indels", "", "there are no regions to check"),
    ("touched tandem - -l indels", "track name=genes\n", "there are no regions to check"),
    ("edit tandem - -l new", "", "there are no edits to add"),
    ("edit tandem - -l indels", "# planned edits\n\n", "there are no edits to add"),
  )

  with_indels(() => {
    before = all_files()
    expect run_command(command, input: input) == stops(1, reason)
    expect all_files() == before
  })
}

table Filler | text: Str {
  empty      | ""
  blanks     | " \t"
  comment    | "# chr1 0 8"
  track      | "track name=genes"
  browser    | "browser position chr1:1-8"
  version    | "##fileformat=VCFv4.2"
}

test "every command refuses text with nothing in it" (rows: List<(Filler, Ending)>, is_marked: Bool)
    with scenarios {
  text = (if is_marked { mark } else { "" }) + rows.map(row => row.0.text + row.1.text).join("")
  with_line(() => {
    write_file("nothing", text)
    before = all_files()
    for input in ["-", "nothing"] {
      for command in [
        "pack {input} -o new",
        "edit ref {input} -l new",
        "edit ref {input} -l line",
        "edit ref {input} --vcf -l new",
        "touched ref {input} -l line",
      ] {
        outcome = run_command(command, input: text)
        expect outcome.exit_code == 1 and outcome.stdout == ""
        expect all_files() == before
      }
    }
  })
}

// Runs a command, and overwrites the file `input` just before one of its file operations. Returns
// none if it has fewer operations.
fn run_overwriting(command: Str, operation: Int, text: Str) -> CommandResult? {
  (outcome, overwritten) = sim.pause_at_file_operation(
    operation,
    1m,
    () => run_command(command),
    _ => write_file("input", text),
  )

  if overwritten is none { none } else { outcome }
}

test "pack doesn't save a mixture of FASTA that's overwritten while it's read" with scenarios {
  with_sample(() => {
    write_file("input", "A".repeat(10_000))
    outcome = run_overwriting("pack input -o new", each(1..=20), "C".repeat(10_000))
    if read_file_bytes("new") is none {
      expect outcome?.exit_code == 3
    } else {
      letters = run_command("extract new --raw").stdout
      expect letters.count("A") is 0 | 10_000
    }
  })
}

// Each kind of text that a command reads, in two versions of the same size.
table Input | command: Str                  | text: Str           | other: Str {
  fasta     | "pack input -o new"           | ">s\nAAAA\n"        | ">s\nCCCC\n"
  edits     | "edit ref input -l new"       | "delete chr2:1 G\n" | "delete chr2:4 C\n"
  vcf       | "edit ref input --vcf -l new" | one_site            | other_site
  bed       | "touched ref input -l line"   | "chr1 0 8 tall\n"   | "chr1 0 2 pale\n"
}

const one_site = sites(["chr2 1 . G A"])
const other_site = sites(["chr2 1 . G T"])

test "text that changes is read wholly before or after that, or else is an error" with scenarios {
  set_time_limit(120s)
  input = each(Input.all)
  padding = " ".repeat(5000) + "\n"  // So it takes several reads.
  before = padding + input.text
  after = each(
    padding + input.other,
    before,
    before + "\n",
    copy before[..before.size - 3],
    copy "",
    padding + "?".repeat(input.text.size),
  )

  with_line(() => {
    write_file("input", after)
    others = all_files()
    from_after = (run_command(input.command), take_output())
    write_file("input", before)
    from_before = (run_command(input.command), take_output())

    var seen = List<(CommandResult, List<u8>?)>(), operation = 1
    while run_overwriting(input.command, operation, after) is some(outcome) {
      seen.push((outcome, take_output()))
      expect all_files() == others
      write_file("input", before)
      operation += 1
    }

    seen.push(from_before)
    seen.dedup()
    error = stops(3, "input: it has changed since it was read")
    expect seen == [from_after, (error, none), from_before]
  })
}

test "no control character gets from text to the terminal, in an answer or an error"
    with scenarios {
  set_time_limit(120s)
  input = each(Input.all)
  control = each("\u{0}", "\u{8}", "\u{b}", "\u{1b}[8m", "\u{7f}", "\u{9b}", "\u{202e}")
  with_line(
    () => for at in 0..input.text.size {
      write_file("input", input.text[..at] + control + input.text[at..])
      outcome = run_command(input.command)
      shown = outcome.stdout + outcome.stderr + run_command("info new").stdout
      expect not shown.contains(control)
      _ = take_output()
    }
  )
}

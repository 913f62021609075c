// Each kind of text, when it's empty, has a control character, or changes while it's read.
import sim
import server/scenarios { CommandResult, read_file_bytes, run_command, write_file }
import ./helpers { all_files, stops, take_output }
import ./samples { Ending, mark, with_indels, with_line, with_sample }
import ./vcf_helpers { sites }

table Filler | text: Str {
  empty      | ""
  blanks     | " \t"
  comment    | "# chr1 0 8"
  track      | "track name=genes"
  browser    | "browser position chr1:1-8"
  version    | "##fileformat=VCFv4.2"
}

test "empty input doesn't pass for no touched region, or make an unedited line" with scenarios {
  (command, input, reason) = each(
    ("touched tandem - -l indels", "", "there are no regions to check"),
    ("touched tandem - -l indels", "track name=genes\n", "there are no regions to check"),
    ("edit tandem - -l new", "", "there are no edits to add"),
    ("edit tandem - -l indels", "# planned edits\n\n", "there are no edits to add"),
  )

  with_indels(() => {
    before = all_files()
    expect run_command(command, input: input) == stops(1, reason)
    expect all_files() == before
  })
}

test "every command refuses text with nothing in it" (rows: List<(Filler, Ending)>, is_marked: Bool)
    with scenarios {
  text = (if is_marked { mark } else { "" }) + rows.map(row => row.0.text + row.1.text).join("")
  with_line(() => {
    write_file("nothing", text)
    before = all_files()
    for input in ["-", "nothing"] {
      for command in [
        "pack {input} -o new",
        "edit ref {input} -l new",
        "edit ref {input} -l line",
        "edit ref {input} --vcf -l new",
        "touched ref {input} -l line",
      ] {
        outcome = run_command(command, input: text)
        expect outcome.exit_code == 1 and outcome.stdout == ""
        expect all_files() == before
      }
    }
  })
}

const one_site = sites(["chr2 1 . G A"])
const other_site = sites(["chr2 1 . G T"])

// Each kind of text that a command reads, in two versions of the same size.
table Input | command: Str                  | text: Str           | other: Str {
  fasta     | "pack input -o new"           | ">s\nAAAA\n"        | ">s\nCCCC\n"
  edits     | "edit ref input -l new"       | "delete chr2:1 G\n" | "delete chr2:4 C\n"
  vcf       | "edit ref input --vcf -l new" | one_site            | other_site
  bed       | "touched ref input -l line"   | "chr1 0 8 tall\n"   | "chr1 0 2 pale\n"
}

test "no control character gets from text to the terminal, in an answer or an error"
    with scenarios {
  set_time_limit(120s)
  input = each(Input.all)
  control = each("\u{0}", "\u{8}", "\u{b}", "\u{1b}[8m", "\u{7f}", "\u{9b}", "\u{202e}")
  with_line(
    () => for at in 0..input.text.size {
      write_file("input", input.text[..at] + control + input.text[at..])
      outcome = run_command(input.command)
      shown = outcome.stdout + outcome.stderr + run_command("info new").stdout
      expect not shown.contains(control)
      _ = take_output()
    }
  )
}

// Runs a command, and overwrites the file `input` just before one of its file operations. Returns
// none if it has fewer operations.
fn run_overwriting(command: Str, operation: Int, text: Str) -> CommandResult? {
  (outcome, overwritten) = sim.pause_at_file_operation(
    operation,
    1m,
    () => run_command(command),
    _ => write_file("input", text),
  )

  if overwritten is none { none } else { outcome }
}

test "pack doesn't save a mixture of FASTA that's overwritten while it's read" with scenarios {
  with_sample(() => {
    write_file("input", "A".repeat(10_000))
    outcome = run_overwriting("pack input -o new", each(1..=20), "C".repeat(10_000))
    if read_file_bytes("new") is none {
      expect outcome?.exit_code == 3
    } else {
      letters = run_command("extract new --raw").stdout
      expect letters.count("A") is 0 | 10_000
    }
  })
}

test "text that changes is read wholly before or after that, or else is an error" with scenarios {
  set_time_limit(120s)
  input = each(Input.all)
  padding = " ".repeat(5000) + "\n"  // So it takes several reads.
  before = padding + input.text
  after = each(
    padding + input.other,
    before,
    before + "\n",
    copy before[..before.size - 3],
    copy "",
    padding + "?".repeat(input.text.size),
  )

  with_line(() => {
    write_file("input", after)
    others = all_files()
    from_after = (run_command(input.command), take_output())
    write_file("input", before)
    from_before = (run_command(input.command), take_output())

    var seen = List<(CommandResult, List<u8>?)>(), operation = 1
    while run_overwriting(input.command, operation, after) is some(outcome) {
      seen.push((outcome, take_output()))
      expect all_files() == others
      write_file("input", before)
      operation += 1
    }

    seen.push(from_before)
    seen.dedup()
    error = stops(3, "input: it has changed since it was read")
    expect seen == [from_after, (error, none), from_before]
  })
}

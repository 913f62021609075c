// What every command does with its options, with --help, and with odd names among its arguments.
import server/scenarios { CommandResult, main_host, read_file_bytes, run_command }
import ./helpers { prints, stops }
import ./samples { with_line, with_sample }
import ./vcf_helpers { expect_round_trip, make_unedited }

// Each command with its operands, in the order that --help lists them.
const command_lines: List<Text> = [
  "make-up",
  "pack fasta",
  "info ref",
  "extract ref",
  "edit ref -",
  "edits ref",
  "to-line ref chr1:1",
  "to-reference ref chr1:1",
  "touched ref -",
]

// The commands or options that a --help lists besides itself, such as "-l, --line LINE".
fn listed_in_help(command: Str) -> List<Text> {
  var listed = List<Text>()
  for row in run_command("{command} --help").stdout.lines() {
    if row.strip_prefix("  ") is some(entry) { listed.push(entry.cut_text("  ").0) }
  }

  listed.filter(entry => entry != "-h, --help")
}

// Each way to give an option that --help lists. The values are both numbers and names of files.
fn spellings(option: Str) -> List<Text> {
  words = option.words().map(word => word.replace(",", ""))
  names = words.filter(word => word.starts_with("-"))
  if names == words { return names }

  var found = List<Text>()
  for name in names {
    joint = if name.starts_with("--") { "=" } else { "" }
    found.extend(["{name} 1", "{name}{joint}2"])
  }

  found
}

test "every command refuses each of its options twice, however it's spelled" with scenarios {
  command = each(command_lines)
  with_sample(() => {
    expect listed_in_help("").map(entry => copy entry.cut(' ').0)
      == command_lines.map(entry => copy entry.cut(' ').0)
    make_unedited("ref", "1")
    before = main_host().edit_disk(disk => copy disk.files)
    options = listed_in_help(command)
    expect not options.is_empty()
    for option in options {
      name =
        option.words().first_where(word => word.starts_with("--")) else panic("it has a long name")
      for first in spellings(option) {
        for second in spellings(option) {
          expect run_command("{command} {first} {second}", input: "delete chr1:1 A")
            == stops(2, "{name} was given twice (see --help)")
        }
      }
    }

    expect main_host().edit_disk(disk => copy disk.files) == before
  })
}

test "a second line is refused, and doesn't take the place of the first" with scenarios {
  with_line(() => {
    make_unedited("ref", "tall")
    before = (read_file_bytes("line"), read_file_bytes("tall"))
    refusal = stops(2, "--line was given twice (see --help)")
    expect run_command("touched ref - -l line -l tall", input: "chr1 5 12 height") == refusal
    expect run_command("edit ref - -l tall --line line", input: "delete chr1:22 T\n") == refusal
    expect (read_file_bytes("line"), read_file_bytes("tall")) == before
  })
}

test "an option is repeated across other arguments, but not by a name that looks like it"
    with scenarios {
  with_line(() => {
    expect run_command("extract --raw ref -l line chr1 --raw -- chr2")
      == stops(2, "--raw was given twice (see --help)")
    expect run_command("extract -l line ref --raw chr1 -l line")
      == stops(2, "--line was given twice (see --help)")

    expect run_command("extract ref chr2 chr2 --raw") == prints("GGCC\nGGCC\n")
    expect run_command("pack - -o odd", input: ">--raw\nACGT") == CommandResult {}
    expect run_command("edit odd - --line=--raw", input: "delete --raw:1 A") == CommandResult {}
    expect run_command("extract odd --line=--raw --raw -- --raw --raw") == prints("CGT\nCGT\n")
  })
}

test "--help prints help, whatever follows it" with scenarios {
  command = each(command_lines)
  with_sample(() => {
    help = run_command("{command} --help").stdout
    expect help.contains("-h, --help")
    for rest in ["--help", "--unknown", "-l a -l b", "--vcf --vcf", "--sample a"] {
      expect run_command("{command} --help {rest}") == prints(help)
    }
  })
}

test "no option's help gives two minimums" with scenarios {
  command = each(command_lines)
  with_sample(
    () => for row in run_command("{command} --help").stdout.lines() {
      expect row.count("at least") <= 1
    }
  )
}

// Text that means something to one of the formats, or to the command line.
table NamePart | text: Str {
  hash         | "#"
  track        | "track"
  browser      | "browser"
  delete       | "delete"
  angle        | ">"
  colon        | ":"
  dash         | "-"
  digit        | "1"
  accent       | "é"
  header       | "#CHROM"
  comma        | ","
}

test "every command reaches a sequence, whatever its name" (first: NamePart, rest: List<NamePart>)
    with scenarios {
  name = first.text + rest.map(each => each.text).join("")
  with_sample(() => {
    expect run_command("pack - -o odd", input: ">{name}\nACGT") == CommandResult {}
    expect run_command("edit odd - -l line", input: "delete {name}:2 C") == CommandResult {}
    expect run_command("info odd -l line") == prints("{name}\t3\n")
    expect run_command("edits odd -l line") == prints("deletion of {name}:2\n")
    expect run_command("extract odd -l line --raw -- '{name}' '{name}:2-3'") == prints("AGT\nGT\n")
    expect run_command("to-line odd -l line -- '{name}:2'") == prints("{name}:2\t-\tdeleted\n")
    expect run_command("to-reference odd -l line -- '{name}:2'")
      == prints("{name}:2\t{name}:3\tunchanged\n")
    expect_round_trip("odd")
    for gap in ["\t", " "] {
      row = [name[..], "0", "4", "gene"].join(gap)
      expect run_command("touched odd - -l line", input: "#{row}\n{row}")
        == prints("gene\t{name}:1-4\tdeletion of {name}:2\n")
      expect run_command("touched odd - -l line", input: [name[..], "4", "0"].join(gap))
        == stops(1, "line 1: expected a sequence, a start and an end that isn't before it")
    }
  })
}

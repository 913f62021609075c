// The command line. The commands themselves are in commands.stet and editing.stet.
import cli
import io
import system
import ./batches
import ./commands
import ./editing
import ./failures { Damaged, Refused }
import ./vcf_input

// Packs crop genomes, and keeps edited plant lines as overlays on them. Positions count from 1.
type Command =
  // print a made-up genome as FASTA text
  | make_up(MakeUp)
  // pack FASTA text into a new reference file
  | pack(fasta: cli.FileOrDash, Pack)
  // list the sequences and their sizes
  | info(reference: cli.File, Info)
  // print regions such as chr1:5-8, or everything
  | extract(reference: cli.File, regions: List<Text>, Extract)
  // add edits to a line, which is made if it's new
  | edit_line(reference: cli.File, edits: cli.FileOrDash, EditLine)
  // list a line's edits
  | edits(reference: cli.File, ListEdits)
  // convert positions such as chr1:5 from the reference to a line
  | to_line(reference: cli.File, positions: Positions, WithLine)
  // convert positions from a line to the reference
  | to_reference(reference: cli.File, positions: Positions, WithLine)
  // list the regions of a BED file that a line's edits touch
  | touched(reference: cli.File, bed: cli.FileOrDash, WithLine)

type Positions = List<Text> where it.size > 0

data WithLine {
  line: cli.File,  // the line's file
}

// This is a Size from 1, but if it were declared as one, --help would give its minimum of 0 too.
type Count = Int where 1 <= it <= 1 << 56

data MakeUp {
  seed: Int = 1,         // the same seed gives the same letters
  sequences: Count = 1,  // how many sequences to make
  size: Count = 1000,    // how many letters each has
}

data Pack {
  out: cli.File,  // the reference file to make
}

data Info {
  line: cli.File?,  // give this line's sizes, and not the reference's
}

data Extract {
  line: cli.File?,  // print from this line, by its own positions
  raw: Bool,        // print each region on one line, with no FASTA header
}

data ListEdits {
  line: cli.File,  // the line's file
  vcf: Bool,       // print the edits as VCF
}

data EditLine {
  line: cli.File,                   // the line's file
  vcf: Bool,                        // read the edits as VCF
  sample: Text?,                    // the VCF's sample to read, if it has several
  haplotype: vcf_input.Haplotype?,  // take the Nth allele of a mixed GT, counting from 1
}

// As a `where`, this would keep stet from seeing that `line` is the file that the limits allow.
fn EditLine.check(self) {
  if not @vcf and (@sample is not none or @haplotype is not none) {
    fail cli.invalid("cropgen", "--sample and --haplotype need --vcf")
  }
}

fn EditLine.format(self) -> batches.Format {
  if @vcf {
    :vcf(vcf_input.Choice { sample: @sample, haplotype: @haplotype })
  } else {
    :plain
  }
}

Command is cli.Cli { edit_line as "edit" }
WithLine is cli.Cli { line as "-l --line LINE" }
EditLine is cli.Cli { line as "-l --line LINE", sample as "--sample NAME" }
ListEdits is cli.Cli { line as "-l --line LINE" }
Info is cli.Cli { line as "-l --line LINE" }
Extract is cli.Cli { line as "-l --line LINE" }
MakeUp is cli.Cli
Pack is cli.Cli { out as "-o --out REFERENCE" }

// Reads the command line, in which no option may be given twice.
fn read_command() -> Command {
  command = cli.read<Command>("cropgen", reject_repeats: true) catch e {
    // Any other repeat is named first too.
    if e.reason is :missing_option { refuse_repeated_flag() }
    fail e
  }

  refuse_repeated_flag()
  if command is :edit_line(_, _, options) { options.check() }
  command
}

// `reject_repeats` lets a flag be repeated. A value that looks like an option has to be joined to
// its own option's name, so it can't be mistaken for one here.
fn refuse_repeated_flag() {
  var given = Set<Text>()
  for argument in Env.args() {
    if argument == "--" { break }
    if given.has(argument) {
      fail cli.invalid("cropgen", "{system.unquoted_line(argument)} was given twice")
    }

    if argument.starts_with("--") { given.add(argument) }
  }
}

fn run(command: Command) {
  // Only `with_stdout` fails if output is lost, so that main can report it.
  claim never uses Console except [io.with_stdout]
  claim never uses Stdout except [io.with_stdout]

  match command {
    :make_up(options) => commands.make_up(options.seed, options.sequences, options.size)
    :pack(fasta, options) => commands.pack(fasta.path(), options.out.path())
    :edit_line(reference, edits, options) => {
      skipped_count =
        editing.add_edits(reference.path(), edits.path(), options.format(), options.line.path())
      report_skipped(skipped_count)
    }
    :edits(reference, options) if options.vcf =>
      commands.print_vcf(reference.path(), options.line.path())
    :edits(reference, options) => commands.list_edits(reference.path(), options.line.path())
    :info(reference, options) => commands.info(reference.path(), options.line?.path())
    :extract(reference, regions, options) =>
      commands.extract(reference.path(), options.line?.path(), regions, options.raw)
    :to_line(reference, positions, options) =>
      commands.convert(reference.path(), options.line.path(), :to_line, positions)
    :to_reference(reference, positions, options) =>
      commands.convert(reference.path(), options.line.path(), :to_reference, positions)
    :touched(reference, bed, options) =>
      commands.touched(reference.path(), options.line.path(), bed.path())
  }
}

fn report_skipped(count: Size) {
  noun = if count == 1 { "record" } else { "records" }
  if count > 0 { io.print_error("cropgen: skipped {count} {noun}") }
}

fn report(exit_code: u8, message: Str) -> u8 {
  io.report(exit_code, "cropgen: {system.unquoted_line(message)}")
}

fn main() -> u8 {
  command = read_command() catch e { return cli.report(e) }
  run(command) catch e {
    return match e {
      Refused(refusal) => report(1, refusal.reason)
      Damaged(damage) => report(3, damage.reason)
      io.Error(error) => report(3, error.unquoted())
    }
  }

  0
}

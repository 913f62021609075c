// These tests run the real main on a simulated machine.
import server/scenarios {
  CommandResult, check_all_or_nothing, read_file, read_file_bytes, run_command, write_file,
}

//                     1234567890123456789012
const sample = ">chr1\nACGTacgtNNnnRYACGTACGT\n>chr2 the short one\nGGCC\n"

// Runs a test on a machine that has the sample, as the text `fasta` and packed as `ref`.
fn with_sample(scene: fn()) {
  scenarios.run(main, autostart: false, files: [("fasta", sample)], () => {
    expect run_command("pack fasta -o ref") == CommandResult {}
    scene()
  })
}

fn prints(text: Str) -> CommandResult { CommandResult { stdout: text } }

fn stops(exit_code: Int, message: Str) -> CommandResult {
  CommandResult { exit_code, stderr: "cropgen: {message}\n" }
}

test "pack reads a file or standard input" with scenarios {
  with_sample(() => {
    expect run_command("info ref") == prints("chr1\t22\nchr2\t4\n")
    expect run_command("pack - -o again", input: sample) == CommandResult {}
    expect read_file_bytes("again") == read_file_bytes("ref")
  })
}

test "pack replaces nothing, and leaves nothing if it's refused" with scenarios {
  with_sample(() => {
    expect run_command("pack fasta -o fasta") == stops(3, "fasta: it already exists")
    expect read_file("fasta") == sample
    expect run_command("pack - -o bad", input: ">a\nACGU\n")
      == stops(1, "line 2: 'U' isn't a DNA letter")
    expect read_file_bytes("bad") is none
  })
}

test "a reference is saved whole or not at all" with scenarios {
  with_sample(() => check_all_or_nothing("pack fasta -o new", reads: ["info new"]))
}

test "a file that isn't a whole reference is an error" with scenarios {
  with_sample(() => {
    expect run_command("info missing") == stops(3, "missing: no such file or folder")
    expect run_command("info fasta") == stops(3, "fasta isn't a packed reference")
    packed = read_file_bytes("ref") else panic("it was just packed")
    write_file("cut", packed[..packed.size - 1])
    expect run_command("info cut") == stops(3, "cut is damaged or incomplete")
  })
}

test "extract prints any stretch of the reference" with scenarios {
  with_sample(() => {
    expect run_command("extract ref") == prints(">chr1\nACGTacgtNNnnRYACGTACGT\n>chr2\nGGCC\n")
    expect run_command("extract ref chr1:4-13") == prints(">chr1:4-13\nTacgtNNnnR\n")
    expect run_command("extract ref chr2 chr1:22 --raw") == prints("GGCC\nT\n")
  })
}

test "a region that isn't there is refused, and nothing is printed" with scenarios {
  with_sample(() => {
    expect run_command("extract ref chr2 chr3") == stops(1, "there's no sequence named chr3")
    expect run_command("extract ref chr2:2-5") == stops(1, "chr2:5 is past the last letter, chr2:4")
    expect run_command("extract ref chr2:0-2")
      == stops(1, "chr2:0-2 isn't a region such as chr1:5-8, counted from 1")
  })
}

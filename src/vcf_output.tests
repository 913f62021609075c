import system { FakeDisk, FakeStdin }
import ./edits { Edit }
import ./model { Run }
import ./requests

with Fs, Disk, FileInfo, FileControl = FakeDisk.new(), Stdin = FakeStdin.new([])

// Makes the edit that each run describes, and compares what's printed with the model. The runs
// don't meet, and blocks are short, so that a record crosses several.
fn expect_as_modeled(letters: Str, runs: [Run]) {
  var reference = genome.packed(">s\n{letters}\n", block_size: 7), added = Map<Text, List<Edit>>()
  for run in runs {
    request = requests.replacement("s", run.first - 1, run.before, run.after)
    added.get_or_insert("s", []).append(request.confirm(edit reference))
  }

  vcf = encode(lines.unedited(reference).with_edits(added), edit reference).utf8_lossy()
  expect vcf.lines()[3..].map(row => row.trim_suffix("\t.\tPASS\t.").replace("\t", " "))
    == model.moved_records("s", letters, runs)
}

// Some of these units begin alike, and some are repeats themselves.
const units: List<Text> = ["A", "N", "AC", "AAC", "ACA", "AAAC", "AAAa", "ACAC", "ACACA"]

type Unit = Int where 0 <= it < 9
type Count = Int where 1 <= it <= 12

data Change { gap: Count, size: Count, kind: edits.Kind }

test "records in repeats move as the model's do" (parts: [(Unit, Count); 3], changes: [Change; 9]) {
  letters = parts.map(((unit, count)) => units[unit].repeat(4 * count)).join("")
  var runs = List<Run>(), first = 0
  for change in changes {
    first += change.gap
    if first + change.size > letters.size { break }

    // An insertion copies the letters after it, so that it often fits their repeat.
    (short, long) = (letters[first - 1..first], letters[first - 1..first + change.size])
    run = match change.kind {
      :insertion => Run { first, before: short, after: long }
      :deletion => Run { first, before: long, after: short }
      :substitution => Run { first, before: short, after: "G" }
    }

    first += run.before.size
    runs.push(run)
  }

  expect_as_modeled(letters, runs)
}

// Every command that edits a line or asks about one, compared with the model in src/model.tests.
import server/scenarios { CommandResult, run_command, write_file }
import /src/main { with_files }
import /src/model { Model, Sequence }
import ./helpers { prints, stops, take_output }
import ./vcf_helpers { expect_round_trip, make_unedited, prints_vcf }

fn expect_every_stretch(line: Model) {
  name = line.sequence.name
  letters = line.cells().map(cell => cell.letter).utf8_lossy()
  var regions = "{name}", expected = "{letters}\n"
  for last in 1..=letters.size {
    for first in 1..=last {
      regions.add(" {name}:{first}-{last}")
      expected.add("{letters[first - 1..last]}\n")
    }
  }

  expect run_command("extract ref {regions} -l line --raw") == prints(expected)
}

fn expect_every_position(line: Model) {
  name = line.sequence.name
  cells = line.cells()
  var positions = "", expected = ""
  for position in 1..=line.sequence.reference.size {
    positions.add(" {name}:{position}")
    expected.add(
      if cells.find_where(cell => cell.origin == position) is some(i) {
        "{name}:{position}\t{name}:{i + 1}\t{cells[i].status}\n"
      } else {
        "{name}:{position}\t-\tdeleted\n"
      }
    )
  }

  expect run_command("to-line ref -l line {positions}") == prints(expected)

  for i, cell in cells {
    origin = if cell.origin is some(position) { "{name}:{position}" } else { "-" }
    expect run_command("to-reference ref -l line {name}:{i + 1}")
      == prints("{name}:{i + 1}\t{origin}\t{cell.status}\n")
  }
}

// Tries every gap and every stretch in one BED file, whose rows go back and forth between
// sequences.
fn expect_every_annotation(models: [Model]) {
  var bed = "", expected = ""
  for end in 0..=Sequence.s.reference.size {
    for line in models.filter(line => end <= line.sequence.reference.size) {
      name = line.sequence.name
      bed.add("{name} {end} {end} gap\n")
      if line.is_gap_touched(end) {
        expected.add("gap\t{name}:{end}^{end + 1}\t{line.edits_in(2 * end + 1, 2 * end + 1)}\n")
      }

      for first in 1..=end {
        bed.add("{name} {first - 1} {end} gene\n")
        if line.is_touched(first, end) {
          range = model.range_text(first, end)
          expected.add("gene\t{name}:{range}\t{line.edits_in(2 * first, 2 * end)}\n")
        }
      }
    }
  }

  expect run_command("touched ref - -l line", input: bed) == prints(expected)
}

fn expect_vcf(models: [Model]) {
  outcome = run_command("edits ref --vcf -l line")
  if models.first_where(line => line.cells().is_empty()) is some(empty) {
    expect outcome == stops(1, "{empty.sequence.name} has no letters left, which VCF can't express")
    return
  }

  expect outcome == prints_vcf([("s", 10), ("t", 6)], models.flat_map(line => line.records()))
  expect_round_trip("ref")
}

test "a line matches the model, whatever edits are tried" (steps: List<model.Step>) with scenarios {
  fasta = Sequence.all.map(sequence => ">{sequence.name}\n{sequence.reference}\n").join("")
  with_files([("fasta", fasta)], () => {
    expect run_command("pack fasta -o ref") == CommandResult {}
    make_unedited("ref", "line")
    var models = Sequence.all.map(sequence => Model.new(sequence))
    var edits = ""
    for step in steps {
      outcome = run_command("edit ref - -l line", input: step.text())
      is_doubled = models[Int(step.sequence)].has_same(step)
      if not models[Int(step.sequence)].add(step) {
        expect outcome.exit_code == 1 and outcome.stderr.contains("overlaps")
        continue
      }

      edits.add("{step.text()}\n")
      if is_doubled {
        expect outcome.exit_code == 1 and outcome.stderr.contains("is the same as the saved")

        // One input may have both, so go on with a line that's made that way.
        expect run_command("edit ref - -l new", input: edits) == CommandResult {}
        write_file("line", take_output() else panic("it was just made"))
      } else {
        expect outcome == CommandResult {}
      }
    }

    for line in models {
      expect_every_stretch(line)
      expect_every_position(line)
    }

    expect_every_annotation(models)
    expect_vcf(models)
  })
}

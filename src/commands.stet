// What each command reads, writes and prints, apart from `edit`, which is in editing.stet. An
// input's path is none for standard input.
import io
import ./annotations { Annotation }
import ./failures { Refused }
import ./fasta
import ./genome { Genome }
import ./inputs
import ./lines { Line }
import ./made_up
import ./new_file
import ./places { Region, Span }
import ./vcf_output

pub fn make_up(seed: Int, count: Size, size: Size) {
  io.with_stdout(write => made_up.write_fasta(seed, count, size, write))
}

// It replaces nothing, since replacing a reference would leave all of its lines unreadable.
pub fn pack(fasta_path: Path?, out: Path) {
  claim never uses files except [files.read, new_file.save_with]

  if io.exists(out) { fail io.error(out, :exists) }  // Say so now, since packing can take minutes.
  new_file.save_with(
    out,
    write => inputs.read_stream(fasta_path, (take input) => genome.pack(input, write)),
  )
}

pub fn info(reference_path: Path, line_path: Path?) {
  line = load_line(line_path, genome.open(reference_path))
  io.with_stdout(write => for name, overlay in line.overlays { write("{name}\t{overlay.size}\n") })
}

pub fn extract(reference_path: Path, line_path: Path?, asked: [Text], is_raw: Bool) {
  var reference = genome.open(reference_path)
  line = load_line(line_path, reference)
  titles = if asked.is_empty() { line.overlays.keys() } else { copy asked }

  // Check every region first, so that a mistake in one prints nothing.
  regions = titles.map(title => line.find_region(title))
  io.with_stdout(write => print_regions(line, edit reference, regions, titles, is_raw, write))
}

fn print_regions(
  line: Line,
  edit reference: Genome,
  regions: [Region],
  titles: [Text],
  is_raw: Bool,
  write: fn([u8]) fails io.Error,
) {
  proved require titles.size == regions.size
  proved require every region in regions { line.has_region(reference, region) }
  claim never panics

  for i, region in regions {
    var given = genome.nothing_given()
    if is_raw {
      line.read(edit reference, region, edit given, write)
      write("\n")
    } else {
      write(">{titles[i]}\n")
      var wrapper = fasta.Wrapper.new()
      line.read(edit reference, region, edit given, letters => wrapper.add(letters, write))
      wrapper.finish(write)
    }
  }
}

pub fn list_edits(reference_path: Path, line_path: Path) {
  line = load_line(line_path, genome.open(reference_path))
  io.with_stdout(
    write => for name, overlay in line.overlays {
      for change in overlay.edits {
        letters = if change.letters.is_empty() { "" } else { "\t{change.letters.utf8_lossy()}" }
        write("{change.describe(name)}{letters}\n")
      }
    }
  )
}

pub fn print_vcf(reference_path: Path, line_path: Path) {
  var reference = genome.open(reference_path)
  line = load_line(line_path, reference)

  // Make all of it first, since a VCF that stops early would pass for a whole one.
  text = vcf_output.encode(line, edit reference)
  io.with_stdout(write => write(text))
}

pub type Direction = to_line | to_reference

pub fn convert(reference_path: Path, line_path: Path, direction: Direction, positions: [Text]) {
  line = load_line(line_path, genome.open(reference_path))

  // Convert every position first, so that a mistake in one prints nothing.
  rows = positions.map(position => converted_row(line, direction, position))
  io.with_stdout(write => for row in rows { write("{row}\n") })
}

fn converted_row(line: Line, direction: Direction, position: Str) -> Text {
  claim never panics
  claim terminates

  // Every position that's on its own side gets an answer, and any other is refused.
  claim if places.parse_position(position) returns parsed {
    succeeds
      == (line.overlays.get(parsed.0) is some(overlay)
        and parsed.1 < if direction is :to_line { overlay.reference_size } else { overlay.size })
  }

  (sequence, index) = places.parse_position(position)
  letter = Region { sequence, span: Span { start: index, end: index + 1 } }
  overlay = line.overlay(sequence)
  mapping = match direction {
    :to_line => {
      letter.check_within(overlay.reference_size)
      overlay.to_line(index)
    }
    :to_reference => {
      letter.check_within(overlay.size)
      overlay.to_reference(index)
    }
  }

  match mapping {
    :unchanged(other) => "{position}\t{sequence}:{other + 1}\tunchanged"
    :substituted(other) => "{position}\t{sequence}:{other + 1}\tsubstituted"
    :deleted => "{position}\t-\tdeleted"
    :inserted => "{position}\t-\tinserted"
  }
}

pub fn touched(reference_path: Path, line_path: Path, bed_path: Path?) {
  // An empty report never stands for regions that didn't arrive.
  claim if succeeds { add_if_touched returned _ }

  line = load_line(line_path, genome.open(reference_path))
  names = Set.of(line.overlays.keys())
  var report = "", has_region = false
  inputs.each_line(bed_path, (_, text) => {
    if annotations.parse(text, names) is some(annotation) {
      add_if_touched(edit report, line, annotation)
      has_region = true
    }
  })

  if not has_region { fail Refused { reason: "there are no regions to check" } }
  io.with_stdout(write => write(report))
}

// A region that isn't in the reference is refused, since skipping it would pass for "not touched".
fn add_if_touched(edit report: Text, line: Line, annotation: Annotation) {
  spec span = annotation.region.span
  spec name = annotation.region.sequence
  claim succeeds
    == (line.overlays.get(name) is some(overlay) and span.end <= overlay.reference_size)

  // The report grows exactly when an edit of the region's own sequence overlaps it.
  claim (old report).bytes.is_prefix_of(report.bytes)
  claim if succeeds {
    (report.size > (old report).size)
      == any change in line.edits_of(name) { change.span.overlaps(span) }
  }

  region = annotation.region
  overlay = line.overlay(region.sequence)
  region.check_within(overlay.reference_size)
  changes = overlay.touching(region.span).map(change => change.describe(region.sequence))
  if changes.is_empty() { return }
  report.add("{annotation.name}\t{region.sequence}:{region.span.text()}\t{changes.join(", ")}\n")
}

// With no path, this is the reference itself.
fn load_line(line_path: Path?, reference: Genome) -> Line {
  claim if succeeds { result.is_line_of(reference) }

  path = line_path else return lines.unedited(reference)
  lines.decode(io.read(path), "{path}", reference)
}

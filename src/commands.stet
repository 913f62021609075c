// What each command reads, writes and prints. An input's path is none for standard input.
import io
import ./annotations { Annotation }
import ./batches { Batch, Format, Numbered }
import ./doubles { Double }
import ./edits { Edit }
import ./failures { Refused }
import ./fasta
import ./genome { Genome, Source }
import ./inputs
import ./lines { Line }
import ./made_up
import ./new_file
import ./places { Region, Span }
import ./vcf_output

pub fn make_up(seed: Int, count: Size, size: Size) {
  io.with_stdout(write => made_up.write_fasta(seed, count, size, write))
}

// It replaces nothing, since replacing a reference would leave all of its lines unreadable.
pub fn pack(fasta_path: Path?, out: Path) {
  claim never uses files except [files.read, new_file.save_with]

  if io.exists(out) { fail io.error(out, :exists) }  // Say so now, since packing can take minutes.
  new_file.save_with(
    out,
    write => inputs.read_stream(fasta_path, (take input) => genome.pack(input, write)),
  )
}

pub fn info(reference_path: Path, line_path: Path?) {
  line = load_line(line_path, genome.open(reference_path))
  io.with_stdout(write => for name, overlay in line.overlays { write("{name}\t{overlay.size}\n") })
}

pub fn extract(reference_path: Path, line_path: Path?, asked: [Text], is_raw: Bool) {
  var reference = genome.open(reference_path)
  line = load_line(line_path, reference)
  titles = if asked.is_empty() { line.overlays.keys() } else { copy asked }

  // Check every region first, so that a mistake in one prints nothing.
  regions = titles.map(title => line.find_region(title))
  io.with_stdout(write => print_regions(line, edit reference, regions, titles, is_raw, write))
}

fn print_regions(
  line: Line,
  edit reference: Genome,
  regions: [Region],
  titles: [Text],
  is_raw: Bool,
  write: fn([u8]) fails io.Error,
) {
  proved require titles.size == regions.size
  proved require every region in regions { line.has_region(reference, region) }
  claim never panics

  for i, region in regions {
    var given = genome.nothing_given()
    if is_raw {
      line.read(edit reference, region, edit given, write)
      write("\n")
    } else {
      write(">{titles[i]}\n")
      var wrapper = fasta.Wrapper.new()
      line.read(edit reference, region, edit given, letters => wrapper.add(letters, write))
      wrapper.finish(write)
    }
  }
}

// Adds edits to a line, which is made if it doesn't exist. It saves all of them or none. Returns
// how many of a VCF's records were skipped.
pub fn add_edits(reference_path: Path, edits_path: Path?, format: Format, line_path: Path) -> Size {
  // The line is only changed once all the edits are confirmed, and it gets just those.
  claim never uses files except [files.read, io.update]
  claim before io.update(path, _, _, _) { path == line_path and confirm_all returned _ }
  claim before confirm_all(asked, _) { last batches.read returned batch and batch.asked == asked }
  claim before updated_line(_, _, _, added) {
    last confirm_all returned confirmed and identical(confirmed, added)
  }

  var reference = genome.open(reference_path)
  batch = batches.read(edits_path, format)
  added = confirm_all(batch.asked, edit reference)
  io.update(
    line_path,
    contents => updated_line(contents, "{line_path}", edit reference, added),
  ) catch e {
    match e {
      lines.Clash(clash) => fail clash_refusal(clash, batch, format)
      Double(double) => fail double_refusal(double, batch)
      else => fail e
    }
  }

  batch.skipped_count
}

// Only a VCF's overlap gives its line, since a record's edits needn't be at its POS.
fn clash_refusal(clash: lines.Clash, batch: Batch, format: Format) -> Refused {
  refusal = Refused { reason: clash.reason() }
  if format is :vcf(_) and clash.conflict is :overlap(a, b) {
    refusal.on_line(batch.last_line_asking(clash.sequence, [a, b]))
  } else {
    refusal
  }
}

fn double_refusal(double: Double, batch: Batch) -> Refused {
  line_number = batch.last_line_asking(double.sequence, [double.new])
  Refused { reason: double.reason() }.on_line(line_number)
}

// Returns each sequence's edits, once their expected letters have been found in the reference.
fn confirm_all(asked: [Numbered], edit reference: Genome) -> Map<Text, List<Edit>> {
  claim never uses files except [files.read]
  claim if succeeds {
    every name: Text { (result.get(name) else []) == edits_asked(asked, name) }
  }

  claim every source: Source {
    if succeeds and (old reference).has(source) { are_all_expected(asked, source) }
  }

  var confirmed = Map<Text, List<Edit>>()
  for i, each in asked {
    // Each edit so far is listed under the sequence where its letters were found.
    invariant every name: Text {
      (confirmed.get(name) else []) == edits_asked(asked[..i], name)
    }

    invariant every source: Source {
      if (old reference).has(source) {
        reference.has(source) and are_all_expected(asked[..i], source)
      }
    }

    changes = each.request.confirm(edit reference) catch Refused(e) {
      fail e.on_line(each.line_number)
    }

    confirmed.get_or_insert(each.request.region.sequence, []).append(changes)
  }

  confirmed
}

spec fn edits_asked(asked: [Numbered], name: Text) -> [Edit] {
  asked
    .filter(each => each.request.region.sequence == name)
    .flat_map(each => each.request.edits_asked())
}

spec fn are_all_expected(asked: [Numbered], source: Source) -> Bool {
  every each in asked {
    if each.request.region.sequence == source.name { each.request.matches(source.letters) }
  }
}

// Returns what a line's file should hold once the edits are added, given what it holds now.
fn updated_line(
  contents: [u8]?,
  file_name: Str,
  edit reference: Genome,
  added: Map<Text, List<Edit>>,
) -> List<u8> {
  claim if succeeds and contents is none {
    is_saved_with(result, old reference, lines.unedited(old reference), added)
  }

  claim every before: Line {
    if succeeds and contents is some(saved) and before.is_saved_in(saved) {
      is_saved_with(result, old reference, before, added)
    }
  }

  // No insertion or deletion that the file has is added again.
  claim every before: Line {
    every source: Source {
      if succeeds
          and contents is some(saved)
          and before.is_saved_in(saved)
          and (old reference).has(source) {
        doubles.are_all_new(
          source.letters,
          before.edits_of(source.name),
          added.get(source.name) else [],
        )
      }
    }
  }

  // An edit is only refused as doubled if the file has the same one.
  claim if fails Double(double) { (old reference).sequences.has(double.sequence) }
  claim every before: Line {
    every source: Source {
      if fails Double(double)
          and contents is some(saved)
          and before.is_saved_in(saved)
          and (old reference).has(source)
          and source.name == double.sequence {
        double.is_among(
          source.letters,
          before.edits_of(source.name),
          added.get(source.name) else [],
        )
      }
    }
  }

  line = if contents is some(saved) {
    lines.decode(saved, file_name, reference)
  } else {
    lines.unedited(reference)
  }

  // An overlap is reported first.
  updated = line.with_edits(copy added)
  if doubles.find(line, added, edit reference) is some(double) { fail double }
  updated.encode()
}

// Whether a file is a line of this reference that has the edits from before and the added ones.
spec fn is_saved_with(
  contents: [u8],
  reference: Genome,
  before: Line,
  added: Map<Text, List<Edit>>,
) -> Bool {
  any after: Line {
    after.is_saved_in(contents) and after.is_line_of(reference) and every name: Text {
      is_permutation(after.edits_of(name), before.edits_of(name) + (added.get(name) else []))
    }
  }
}

pub fn list_edits(reference_path: Path, line_path: Path) {
  line = load_line(line_path, genome.open(reference_path))
  io.with_stdout(
    write => for name, overlay in line.overlays {
      for change in overlay.edits {
        letters = if change.letters.is_empty() { "" } else { "\t{change.letters.utf8_lossy()}" }
        write("{change.describe(name)}{letters}\n")
      }
    }
  )
}

pub fn print_vcf(reference_path: Path, line_path: Path) {
  var reference = genome.open(reference_path)
  line = load_line(line_path, reference)

  // Make all of it first, since a VCF that stops early would pass for a whole one.
  text = vcf_output.encode(line, edit reference)
  io.with_stdout(write => write(text))
}

pub type Direction = to_line | to_reference

pub fn convert(reference_path: Path, line_path: Path, direction: Direction, positions: [Text]) {
  line = load_line(line_path, genome.open(reference_path))

  // Convert every position first, so that a mistake in one prints nothing.
  rows = positions.map(position => converted_row(line, direction, position))
  io.with_stdout(write => for row in rows { write("{row}\n") })
}

fn converted_row(line: Line, direction: Direction, position: Str) -> Text {
  claim never panics
  claim terminates

  // Every position that's on its own side gets an answer, and any other is refused.
  claim if places.parse_position(position) returns parsed {
    succeeds
      == (line.overlays.get(parsed.0) is some(overlay)
        and parsed.1 < if direction is :to_line { overlay.reference_size } else { overlay.size })
  }

  (sequence, index) = places.parse_position(position)
  letter = Region { sequence, span: Span { start: index, end: index + 1 } }
  overlay = line.overlay(sequence)
  mapping = match direction {
    :to_line => {
      letter.check_within(overlay.reference_size)
      overlay.to_line(index)
    }
    :to_reference => {
      letter.check_within(overlay.size)
      overlay.to_reference(index)
    }
  }

  match mapping {
    :unchanged(other) => "{position}\t{sequence}:{other + 1}\tunchanged"
    :substituted(other) => "{position}\t{sequence}:{other + 1}\tsubstituted"
    :deleted => "{position}\t-\tdeleted"
    :inserted => "{position}\t-\tinserted"
  }
}

pub fn touched(reference_path: Path, line_path: Path, bed_path: Path?) {
  // An empty report never stands for regions that didn't arrive.
  claim if succeeds { add_if_touched returned _ }

  line = load_line(line_path, genome.open(reference_path))
  names = Set.of(line.overlays.keys())
  var report = "", has_region = false
  inputs.each_line(bed_path, (_, text) => {
    if annotations.parse(text, names) is some(annotation) {
      add_if_touched(edit report, line, annotation)
      has_region = true
    }
  })

  if not has_region { fail Refused { reason: "there are no regions to check" } }
  io.with_stdout(write => write(report))
}

// A region that isn't in the reference is refused, since skipping it would pass for "not touched".
fn add_if_touched(edit report: Text, line: Line, annotation: Annotation) {
  spec span = annotation.region.span
  spec name = annotation.region.sequence
  claim succeeds
    == (line.overlays.get(name) is some(overlay) and span.end <= overlay.reference_size)

  // The report grows exactly when an edit of the region's own sequence overlaps it.
  claim (old report).bytes.is_prefix_of(report.bytes)
  claim if succeeds {
    (report.size > (old report).size)
      == any change in line.edits_of(name) { change.span.overlaps(span) }
  }

  region = annotation.region
  overlay = line.overlay(region.sequence)
  region.check_within(overlay.reference_size)
  changes = overlay.touching(region.span).map(change => change.describe(region.sequence))
  if changes.is_empty() { return }
  report.add("{annotation.name}\t{region.sequence}:{region.span.text()}\t{changes.join(", ")}\n")
}

// With no path, this is the reference itself.
fn load_line(line_path: Path?, reference: Genome) -> Line {
  claim if succeeds { result.is_line_of(reference) }

  path = line_path else return lines.unedited(reference)
  lines.decode(io.read(path), "{path}", reference)
}

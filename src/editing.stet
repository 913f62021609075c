// The `edit` command. It checks new edits against the reference and the line, and then saves them.
import io
import ./batches { Batch, Format, Numbered }
import ./doubles { Double }
import ./edits { Edit }
import ./failures { Refused }
import ./genome { Genome, Source }
import ./lines { Line }

// Adds edits to a line, which is made if it doesn't exist. It saves all of them or none. Returns
// how many of a VCF's records were skipped.
pub fn add_edits(reference_path: Path, edits_path: Path?, format: Format, line_path: Path) -> Size {
  // The line is only changed once all the edits are confirmed, and it gets just those.
  claim never uses files except [files.read, io.update]
  claim before io.update(path, _, _, _) { path == line_path and confirm_all returned _ }
  claim before confirm_all(asked, _) { last batches.read returned batch and batch.asked == asked }
  claim before updated_line(_, _, _, added) {
    last confirm_all returned confirmed and identical(confirmed, added)
  }

  var reference = genome.open(reference_path)
  batch = batches.read(edits_path, format)
  added = confirm_all(batch.asked, edit reference)
  io.update(
    line_path,
    contents => updated_line(contents, "{line_path}", edit reference, added),
  ) catch e {
    match e {
      lines.Clash(clash) => fail clash_refusal(clash, batch, format)
      Double(double) => fail double_refusal(double, batch)
      else => fail e
    }
  }

  batch.skipped_count
}

// Only a VCF's overlap gives its line, since a record's edits needn't be at its POS.
fn clash_refusal(clash: lines.Clash, batch: Batch, format: Format) -> Refused {
  refusal = Refused { reason: clash.reason() }
  if format is :vcf(_) and clash.conflict is :overlap(a, b) {
    refusal.on_line(batch.last_line_asking(clash.sequence, [a, b]))
  } else {
    refusal
  }
}

fn double_refusal(double: Double, batch: Batch) -> Refused {
  line_number = batch.last_line_asking(double.sequence, [double.new])
  Refused { reason: double.reason() }.on_line(line_number)
}

// Returns each sequence's edits, once their expected letters have been found in the reference.
fn confirm_all(asked: [Numbered], edit reference: Genome) -> Map<Text, List<Edit>> {
  claim never uses files except [files.read]
  claim if succeeds {
    every name: Text { (result.get(name) else []) == edits_asked(asked, name) }
  }

  claim every source: Source {
    if succeeds and (old reference).has(source) { are_all_expected(asked, source) }
  }

  var confirmed = Map<Text, List<Edit>>()
  for i, each in asked {
    // Each edit so far is listed under the sequence where its letters were found.
    invariant every name: Text {
      (confirmed.get(name) else []) == edits_asked(asked[..i], name)
    }

    invariant reference.is_unchanged_from(old reference)
    invariant every source: Source {
      if (old reference).has(source) { are_all_expected(asked[..i], source) }
    }

    changes = each.request.confirm(edit reference) catch Refused(e) {
      fail e.on_line(each.line_number)
    }

    confirmed.get_or_insert(each.request.region.sequence, []).append(changes)
  }

  confirmed
}

spec fn edits_asked(asked: [Numbered], name: Text) -> [Edit] {
  asked
    .filter(each => each.request.region.sequence == name)
    .flat_map(each => each.request.edits_asked())
}

spec fn are_all_expected(asked: [Numbered], source: Source) -> Bool {
  every each in asked {
    if each.request.region.sequence == source.name { each.request.matches(source.letters) }
  }
}

// Returns what a line's file should hold once the edits are added, given what it holds now.
fn updated_line(
  contents: [u8]?,
  file_name: Str,
  edit reference: Genome,
  added: Map<Text, List<Edit>>,
) -> List<u8> {
  claim if succeeds and contents is none {
    is_saved_with(result, old reference, lines.unedited(old reference), added)
  }

  claim every before: Line {
    if succeeds and contents is some(saved) and before.is_saved_in(saved) {
      is_saved_with(result, old reference, before, added)
    }
  }

  // No insertion or deletion that the file has is added again.
  claim every before: Line {
    every source: Source {
      if succeeds
          and contents is some(saved)
          and before.is_saved_in(saved)
          and (old reference).has(source) {
        doubles.are_all_new(
          source.letters,
          before.edits_of(source.name),
          added.get(source.name) else [],
        )
      }
    }
  }

  // An edit is only refused as doubled if the file has the same one.
  claim if fails Double(double) { (old reference).sequences.has(double.sequence) }
  claim every before: Line {
    every source: Source {
      if fails Double(double)
          and contents is some(saved)
          and before.is_saved_in(saved)
          and (old reference).has(source)
          and source.name == double.sequence {
        double.is_among(
          source.letters,
          before.edits_of(source.name),
          added.get(source.name) else [],
        )
      }
    }
  }

  line = if contents is some(saved) {
    lines.decode(saved, file_name, reference)
  } else {
    lines.unedited(reference)
  }

  // An overlap is reported first.
  updated = line.with_edits(copy added)
  if doubles.find(line, added, edit reference) is some(double) { fail double }
  updated.encode()
}

// Whether a file is a line of this reference that has the edits from before and the added ones.
spec fn is_saved_with(
  contents: [u8],
  reference: Genome,
  before: Line,
  added: Map<Text, List<Edit>>,
) -> Bool {
  any after: Line {
    after.is_saved_in(contents) and after.is_line_of(reference) and every name: Text {
      is_permutation(after.edits_of(name), before.edits_of(name) + (added.get(name) else []))
    }
  }
}

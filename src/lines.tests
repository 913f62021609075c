import system { FakeDisk, FakeStdin }

with Fs, Disk, FileInfo, FileControl = FakeDisk.new(), Stdin = FakeStdin.new([])

fn sample_reference() -> Genome { genome.packed(">a\nACGT\n") }

fn deleting(start: Size, end: Size) -> Edit { Edit { span: Span { start, end }, letters: [] } }

// A line's file with a right checksum and fingerprint, whatever its edits are.
fn file_with(reference: Genome, name: Str, changes: [Edit]) -> List<u8> {
  var saved = SavedLine { fingerprint: reference.fingerprint, edits: Map() }
  saved.edits[name] = changes
  body = bytes.encode(saved)
  concat([magic, body, crc.crc32(0, body).le_bytes()])
}

test "saved edits that couldn't have been accepted are damage, even with a right checksum" {
  reference = sample_reference()
  fitting = file_with(reference, "a", [deleting(0, 2), deleting(2, 4)])
  expect decode(fitting, "line", reference).overlay("a").size == 0

  for contents in [
    file_with(reference, "a", [deleting(0, 2), deleting(1, 3)]),
    file_with(reference, "a", [deleting(3, 5)]),
    file_with(reference, "b", [deleting(0, 1)]),
  ] {
    expect decode(contents, "line", reference) fails Damaged {
      reason: "line is damaged or incomplete",
    }
  }
}

test "a line that's cut short or has more after it is damage" {
  reference = sample_reference()
  whole = file_with(reference, "a", [deleting(0, 2)])
  for size in 0..whole.size {
    expect decode(whole[..size], "line", reference) fails Damaged { .. }
  }

  expect decode(whole + whole, "line", reference) fails Damaged { .. }
}

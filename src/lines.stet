// A plant line, which is an overlay for each sequence of its reference. Its file holds only edits:
//
//   8 bytes   "CROPLIN1"
//   the edits of each sequence that has any, and the reference's fingerprint
//   4 bytes   the CRC-32 of that, little-endian
import bytes { Bytes }
import crc
import ./edits { Edit }
import ./failures { Damaged, Refused }
import ./genome { Genome, Given, Source }
import ./overlay { Overlay, edited }
import ./places { Region, Span }

const magic = "CROPLIN1"
const checksum_size = 4

data SavedLine { fingerprint: List<u8>, edits: Map<Text, List<Edit>> }

SavedLine is Bytes { is_saved = true }

pub type Line { fingerprint: List<u8>, pub readonly overlays: Map<Text, Overlay> }

// The line that's the same as the reference.
pub fn unedited(reference: Genome) -> Line {
  var overlays = Map<Text, Overlay>()
  for name, sequence in reference.sequences {
    overlays[name] = Overlay(sequence.size, []) catch _ { panic("there are no edits to conflict") }
  }

  Line { fingerprint: reference.fingerprint, overlays }
}

pub fn Line.overlay(self, name: Str) -> read Overlay {
  @overlays.get(name) else fail Refused { reason: "there's no sequence named {name}" }
}

// Reads a region of this line. A sequence's name stands for all of it, even if it has a colon.
pub fn Line.find_region(self, text: Str) -> Region {
  if @overlays.has(text) or not text.has(':') {
    return Region { sequence: text, span: Span { start: 0, end: @overlay(text).size } }
  }

  region = places.parse_region(text)
  region.check_within(@overlay(region.sequence).size)
  region
}

// Whether the region is in this line, and its sequence's overlay is the right size for the
// reference.
fn Line.has_region(self, reference: Genome, region: Region) -> Bool {
  @overlays.get(region.sequence) is some(changes)
    and region.span.end <= changes.size
    and reference.sequences.get(region.sequence)?.size == changes.reference_size
}

// Passes the letters of a region of this line to `handle`, in pieces.
pub fn Line.read<E>(
  self,
  edit reference: Genome,
  region: Region,
  edit given: Given,
  handle: fn([u8]) fails E,
) {
  require @has_region(reference, region)
  claim never panics
  claim never uses files except [files.read]
  claim identical(reference.sequences, old reference.sequences)
  claim every source: Source {
    if (old reference).has(source) { reference.has(source) }
  }

  // It gives exactly that stretch of the edited sequence. If it fails, what it gave is right but
  // incomplete.
  claim every source: Source {
    if (old reference).has(source) and source.name == region.sequence {
      whole = edited(source.letters, @overlays[source.name].edits)
      region.span.end <= whole.size
        and if succeeds {
          given == old given + whole[region.span.start..region.span.end]
        } else {
          genome.has_begun(old given, given, whole[region.span.start..region.span.end])
        }
    }
  }

  claim every source: Source {
    if (old reference).has(source) and source.name == region.sequence { never fails Damaged }
  }

  changes = @overlays[region.sequence]
  var at = region.span.start
  prove every source: Source {
    if reference.has(source) and source.name == region.sequence {
      edited(source.letters, changes.edits).size == changes.size
    }
  } by {
    overlay.size_is_exact(changes, source.letters)
  }

  while at < region.span.end {
    invariant identical(reference.sequences, old reference.sequences)
    invariant region.span.start <= at <= region.span.end
    invariant every source: Source {
      if (old reference).has(source) { reference.has(source) }
    }

    invariant every source: Source {
      if (old reference).has(source) and source.name == region.sequence {
        given == old given + edited(source.letters, changes.edits)[region.span.start..at]
      }
    }

    rest = Span { start: at, end: region.span.end }
    piece = changes.first_piece(rest)
    prove every source: Source {
      if reference.has(source) and source.name == region.sequence {
        match piece {
          :reference(span) => edited(source.letters, changes.edits)[at..at + span.size()]
            == source.letters[span.start..span.end]
          :edited(letters) =>
            edited(source.letters, changes.edits)[at..at + letters.size] == letters
        }
      }
    } by {
      overlay.pieces_are_exact(changes, source.letters, rest)
    }

    match piece {
      :reference(span) => {
        reference.read(region.sequence, span, edit given, handle)
        at += span.size()
      }
      :edited(letters) => {
        genome.give(letters, edit given, handle)
        at += letters.size
      }
    }

    prove at > rest.start  // So the loop ends.
  }
}

// Returns this line with more edits, which are listed by the name of their sequence.
pub fn Line.with_edits(take self, take added: Map<Text, List<Edit>>) -> Line {
  for name, changes in take added {
    before = @overlay(name)
    @overlays[name] = Overlay(before.reference_size, before.edits + changes) catch conflict {
      fail Refused { reason: explain(conflict, name) }
    }
  }

  self
}

fn explain(conflict: overlay.Conflict, name: Str) -> Text {
  match conflict {
    :overlap(a, b) => "the {a.describe(name)} overlaps the {b.describe(name)}"
    :past_end(change) => "the {change.describe(name)} is past the end"
  }
}

pub fn Line.encode(self) -> List<u8> {
  var saved = SavedLine { fingerprint: @fingerprint, edits: Map() }
  for name, each in @overlays {
    if not each.edits.is_empty() { saved.edits[name] = each.edits }
  }

  body = bytes.encode(saved)
  concat([magic, body, crc.crc32(0, body).le_bytes()])
}

pub fn decode(contents: [u8], file_name: Str, reference: Genome) -> Line {
  rest = contents.strip_prefix(magic) else fail Damaged { reason: "{file_name} isn't a line" }
  damaged = Damaged { reason: "{file_name} is damaged or incomplete" }
  saved = decode_checked(rest) else fail damaged
  if saved.fingerprint != reference.fingerprint {
    fail Refused { reason: "{file_name} is a line of a different reference" }
  }

  unedited(reference).with_edits(take saved.edits) catch _ { fail damaged }
}

fn decode_checked(contents: [u8]) -> SavedLine? {
  body = try contents.slice(0, contents.size - checksum_size)
  if contents.le32(body.size) != crc.crc32(0, body) { return none }
  bytes.try_decode<SavedLine>(body)
}

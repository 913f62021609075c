// A plant line, which is an overlay for each sequence of its reference. Its file holds only edits:
//
//   8 bytes   "CROPLIN1"
//   the edits of each sequence that has any, and the reference's fingerprint
//   4 bytes   the CRC-32 of that, little-endian
import bytes { Bytes }
import crc
import ./edits { Edit }
import ./failures { Damaged, Refused }
import ./genome { Genome, Given }
import ./overlay { Overlay }
import ./places { Region, Span }

const magic = "CROPLIN1"
const checksum_size = 4

data SavedLine { fingerprint: List<u8>, edits: Map<Text, List<Edit>> }

SavedLine is Bytes { is_saved = true }

pub type Line { fingerprint: List<u8>, pub readonly overlays: Map<Text, Overlay> }

// The line that's the same as the reference.
pub fn unedited(reference: Genome) -> Line {
  var overlays = Map<Text, Overlay>()
  for name, sequence in reference.sequences {
    overlays[name] = Overlay(sequence.size, []) catch _ { panic("there are no edits to conflict") }
  }

  Line { fingerprint: reference.fingerprint, overlays }
}

pub fn Line.overlay(self, name: Str) -> read Overlay {
  @overlays.get(name) else fail Refused { reason: "there's no sequence named {name}" }
}

// Reads a region of this line. A sequence's name stands for all of it, even if it has a colon.
pub fn Line.find_region(self, text: Str) -> Region {
  if @overlays.has(text) or not text.has(':') {
    return Region { sequence: text, span: Span { start: 0, end: @overlay(text).size } }
  }

  region = places.parse_region(text)
  region.check_within(@overlay(region.sequence).size)
  region
}

// Passes the letters of a region of this line to `handle`, in pieces.
pub fn Line.read<E>(self, edit reference: Genome, region: Region, handle: fn([u8]) fails E) {
  changes = @overlay(region.sequence)
  var at = region.span.start, given: Given = proof_only([])
  while at < region.span.end {
    match changes.first_piece(Span { start: at, end: region.span.end }) {
      :reference(source) => {
        reference.read(region.sequence, source, edit given, handle)
        at += source.size()
      }
      :edited(letters) => {
        handle(letters)
        at += letters.size
      }
    }
  }
}

// Returns this line with more edits, which are listed by the name of their sequence.
pub fn Line.with_edits(take self, take added: Map<Text, List<Edit>>) -> Line {
  for name, changes in take added {
    before = @overlay(name)
    @overlays[name] = Overlay(before.reference_size, before.edits + changes) catch conflict {
      fail Refused { reason: explain(conflict, name) }
    }
  }

  self
}

fn explain(conflict: overlay.Conflict, name: Str) -> Text {
  match conflict {
    :overlap(a, b) => "the {a.describe(name)} overlaps the {b.describe(name)}"
    :past_end(change) => "the {change.describe(name)} is past the end"
  }
}

pub fn Line.encode(self) -> List<u8> {
  var saved = SavedLine { fingerprint: @fingerprint, edits: Map() }
  for name, each in @overlays {
    if not each.edits.is_empty() { saved.edits[name] = each.edits }
  }

  body = bytes.encode(saved)
  concat([magic, body, crc.crc32(0, body).le_bytes()])
}

pub fn decode(contents: [u8], file_name: Str, reference: Genome) -> Line {
  rest = contents.strip_prefix(magic) else fail Damaged { reason: "{file_name} isn't a line" }
  damaged = Damaged { reason: "{file_name} is damaged or incomplete" }
  saved = decode_checked(rest) else fail damaged
  if saved.fingerprint != reference.fingerprint {
    fail Refused { reason: "{file_name} is a line of a different reference" }
  }

  unedited(reference).with_edits(take saved.edits) catch _ { fail damaged }
}

fn decode_checked(contents: [u8]) -> SavedLine? {
  body = try contents.slice(0, contents.size - checksum_size)
  if contents.le32(body.size) != crc.crc32(0, body) { return none }
  bytes.try_decode<SavedLine>(body)
}

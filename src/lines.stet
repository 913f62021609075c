// A plant line, which is an overlay for each sequence of its reference. Its file holds only edits:
//
//   8 bytes   "CROPLIN1"
//   the edits of each sequence that has any, and the reference's fingerprint
//   4 bytes   the CRC-32 of that, little-endian
import bytes { Bytes }
import crc
import ./edits { Edit }
import ./failures { Damaged, Refused }
import ./genome { Genome, Given, Source }
import ./overlay { Conflict, Overlay, are_apart, edited, fit_within, size_is_exact }
import ./places { Region, Span }

const magic = "CROPLIN1"
const checksum_size = 4

data SavedLine { fingerprint: List<u8>, edits: Map<Text, List<Edit>> }

SavedLine is Bytes { is_saved = true }

pub type Line { fingerprint: List<u8>, pub readonly overlays: Map<Text, Overlay> }

pub spec fn Line.edits_of(self, name: Text) -> [Edit] {
  if @overlays.get(name) is some(overlay) { overlay.edits } else { [] }
}

// Whether the line has this reference's fingerprint, and an overlay for each of its sequences.
pub spec fn Line.is_line_of(self, reference: Genome) -> Bool {
  @fingerprint == reference.fingerprint and every name: Text {
    @overlays.get(name)?.reference_size == reference.sequences.get(name)?.size
  }
}

// The line that's the same as the reference.
pub fn unedited(reference: Genome) -> Line {
  claim result.is_line_of(reference)
  claim every name: Text { result.edits_of(name).size == 0 }

  var overlays = Map<Text, Overlay>()
  for name, sequence in reference.sequences {
    invariant every other: Text {
      overlays.get(other)?.reference_size
        == if _rest.has(other) { none } else { reference.sequences.get(other)?.size }
    }

    overlays[name] = Overlay(sequence.size, []) catch _ { panic("there are no edits to conflict") }
  }

  Line { fingerprint: reference.fingerprint, overlays }
}

pub fn Line.overlay(self, name: Str) -> read Overlay {
  @overlays.get(name) else fail Refused { reason: "there's no sequence named {name}" }
}

// Reads a region of this line. A sequence's name stands for all of it, even if it has a colon.
pub fn Line.find_region(self, text: Str) -> Region {
  claim never panics
  claim if succeeds {
    @overlays.get(result.sequence) is some(overlay)
      and result.span.end <= overlay.size
      and if result.sequence == text {
        result.span.size() == overlay.size
      } else {
        places.is_region(text, result)
      }
  }

  if @overlays.has(text) or not text.has(':') {
    return Region { sequence: text, span: Span { start: 0, end: @overlay(text).size } }
  }

  region = places.parse_region(text)
  region.check_within(@overlay(region.sequence).size)
  region
}

// Whether this line has an overlay for the sequence, of the right size for the reference.
pub spec fn Line.has_sequence(self, reference: Genome, name: Str) -> Bool {
  @overlays.get(name) is some(overlay)
    and reference.sequences.get(name)?.size == overlay.reference_size
}

// Whether the region is in such a sequence. As each read runs this, it finds the overlay just once.
pub fn Line.has_region(self, reference: Genome, region: Region) -> Bool {
  @overlays.get(region.sequence) is some(overlay)
    and region.span.end <= overlay.size
    and reference.sequences.get(region.sequence)?.size == overlay.reference_size
}

// Passes the letters of a region of this line to `handle`, in pieces.
pub fn Line.read<E>(
  self,
  edit reference: Genome,
  region: Region,
  edit given: Given,
  handle: fn([u8]) fails E,
) {
  require @has_region(reference, region)
  proved require @has_region(reference, region)
  claim never panics
  claim never uses files except [files.read]
  claim reference.is_unchanged_from(old reference)
  claim if succeeds { given.size == (old given).size + region.span.size() }

  // It gives exactly that stretch of the edited sequence. If it fails, what it gave is right but
  // incomplete.
  claim every source: Source {
    if (old reference).has(source) and source.name == region.sequence {
      whole = edited(source.letters, @overlays[source.name].edits)
      region.span.end <= whole.size
        and if succeeds {
          given == old given + whole[region.span.start..region.span.end]
        } else {
          genome.has_begun(old given, given, whole[region.span.start..region.span.end])
        }
    }
  }

  claim every source: Source {
    if (old reference).has(source) and source.name == region.sequence { never fails Damaged }
  }

  overlay = @overlays[region.sequence]
  var at = region.span.start
  prove every source: Source {
    if reference.has(source) and source.name == region.sequence {
      edited(source.letters, overlay.edits).size == overlay.size
    }
  } by {
    size_is_exact(overlay, source.letters)
  }

  while at < region.span.end {
    invariant reference.is_unchanged_from(old reference)
    invariant region.span.start <= at <= region.span.end
    invariant given.size == (old given).size + at - region.span.start
    invariant every source: Source {
      if (old reference).has(source) and source.name == region.sequence {
        given == old given + edited(source.letters, overlay.edits)[region.span.start..at]
      }
    }

    rest = Span { start: at, end: region.span.end }
    match overlay.first_piece(rest) {
      :reference(span) => {
        reference.read(region.sequence, span, edit given, handle)
        at += span.size()
      }
      :edited(letters) => {
        genome.give(letters, edit given, handle)
        at += letters.size
      }
    }

    prove at > rest.start  // So the loop ends.
  }
}

// Returns a region's letters all at once.
pub fn Line.letters(self, edit reference: Genome, region: Region) -> List<u8> {
  proved require @has_region(reference, region)
  claim reference.is_unchanged_from(old reference)
  claim if succeeds { result.size == region.span.size() }
  claim every source: Source {
    if (old reference).has(source) and source.name == region.sequence {
      whole = edited(source.letters, @overlays[source.name].edits)
      if succeeds {
        region.span.end <= whole.size and result == whole[region.span.start..region.span.end]
      }
    }
  }

  claim every source: Source {
    if (old reference).has(source) and source.name == region.sequence { never fails Damaged }
  }

  var found = List<u8>(), given = genome.nothing_given()
  @read(edit reference, region, edit given, piece => {
    invariant found == given

    found.extend(piece)
  })

  // Without this step, the proof takes several times as long.
  prove found == given
  found
}

// Returns this line with more edits, which are listed by the name of their sequence.
pub fn Line.with_edits(take self, take added: Map<Text, List<Edit>>) -> Line {
  // New edits are refused exactly when one doesn't fit, or overlaps another, whether new or old.
  claim succeeds == every name, changes in old added { (old self).has_room(name, changes) }

  // Each sequence keeps its own edits and gets its own new ones, and nothing else changes.
  claim if succeeds {
    every name: Text {
      is_permutation(
        result.edits_of(name),
        (old self).edits_of(name) + ((old added).get(name) else []),
      )
    }
  }

  claim if succeeds { result.fingerprint == old @fingerprint }
  claim if succeeds {
    every name: Text {
      result.overlays.get(name)?.reference_size == (old @overlays).get(name)?.reference_size
    }
  }

  spec var done_count = 0
  for name, changes in take added {
    invariant 0 <= done_count <= (old added).size
    invariant @fingerprint == old @fingerprint
    invariant every other: Text {
      @overlays.get(other)?.reference_size == (old @overlays).get(other)?.reference_size
    }

    invariant every other: Text {
      if (old added).has(other) and (old added).keys()[..done_count].has(other) {
        (old self).has_room(other, (old added)[other])
          and is_permutation(@edits_of(other), (old self).edits_of(other) + (old added)[other])
      } else {
        @edits_of(other) == (old self).edits_of(other)
      }
    }

    before = @overlay(name)
    @overlays[name] = Overlay(before.reference_size, before.edits + changes) catch conflict {
      fail Clash { sequence: name, conflict }
    }

    spec done_count += 1
  }

  self
}

spec fn Line.has_room(self, name: Text, added: [Edit]) -> Bool {
  @overlays.get(name) is some(before)
    and fit_within(before.edits + added, before.reference_size)
    and are_apart(before.edits + added)
}

// Why a sequence can't take its new edits.
pub data Clash { sequence: Text, conflict: Conflict }

pub fn Clash.reason(self) -> Text {
  match @conflict {
    :overlap(a, b) => "the {a.describe(@sequence)} overlaps the {b.describe(@sequence)}"
    :past_end(change) => "the {change.describe(@sequence)} is past the end"
  }
}

// Whether a file has this line's fingerprint and edits, and no others.
pub spec fn Line.is_saved_in(self, contents: [u8]) -> Bool {
  any saved: SavedLine {
    is_file_of(saved, contents)
      and saved.fingerprint == @fingerprint
      and every name: Text { (saved.edits.get(name) else []) == @edits_of(name) }
  }
}

spec fn is_file_of(saved: SavedLine, contents: [u8]) -> Bool {
  contents.size >= magic.size + checksum_size
    and bytes.spells(contents[magic.size..contents.size - checksum_size], saved)
}

pub fn Line.encode(self) -> List<u8> {
  claim @is_saved_in(result)

  var saved = SavedLine { fingerprint: @fingerprint, edits: Map() }
  for name, overlay in @overlays {
    invariant saved.fingerprint == @fingerprint
    invariant every other: Text {
      (saved.edits.get(other) else []) == if _rest.has(other) { [] } else { @edits_of(other) }
    }

    if not overlay.edits.is_empty() { saved.edits[name] = overlay.edits }
  }

  body = bytes.encode(saved)
  concat([magic, body, crc.crc32(0, body).le_bytes()])
}

pub fn decode(contents: [u8], file_name: Str, reference: Genome) -> Line {
  claim if succeeds { result.is_line_of(reference) }

  // A line is only read with its own reference's fingerprint, and has the edits that were saved.
  claim every line: Line {
    if succeeds and line.is_saved_in(contents) {
      line.fingerprint == reference.fingerprint
        and every name: Text { is_permutation(result.edits_of(name), line.edits_of(name)) }
    }
  }

  rest = contents.strip_prefix(magic) else fail Damaged { reason: "{file_name} isn't a line" }
  damaged = Damaged { reason: "{file_name} is damaged or incomplete" }
  saved = decode_checked(rest) else fail damaged
  if saved.fingerprint != reference.fingerprint {
    fail Refused { reason: "{file_name} is a line of a different reference" }
  }

  unedited(reference).with_edits(take saved.edits) catch _ { fail damaged }
}

fn decode_checked(contents: [u8]) -> SavedLine? {
  body = try contents.slice(0, contents.size - checksum_size)
  if contents.le32(body.size) != crc.crc32(0, body) { return none }
  bytes.try_decode<SavedLine>(body)
}

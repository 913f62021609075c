// Edits as a user writes them, one to a line:
//
//   substitute    chr1:5 ACG TTA
//   delete        chr1:5 ACG
//   insert-before chr1:5 ACG TT
//   insert-after  chr1:5 ACG TT
//
// Each gives a position in the reference, the letters that it expects to start there, and any new
// letters. A VCF record asks for its edits in much the same way, through `replacement`.
import io
import ./alphabet
import ./edits { Edit }
import ./failures { Refused }
import ./genome { Genome, Source }
import ./overlay { edited }
import ./places { Region, Span }

// Asks to put `letters` in place of `changed`. Those are private, so that the only way to get the
// edits is to `confirm` the expected letters.
pub type Request {
  pub readonly region: Region,
  pub readonly expected: List<u8>,
  changed: Span,
  letters: List<u8>,
}
  claim 0 < @expected.size == @region.span.size()
  claim @region.span.start <= @changed.start and @changed.end <= @region.span.end
  claim @changed.size() > 0 or @letters.size > 0

// An edit from a line of text replaces exactly the letters that it expects, or inserts right beside
// them.
pub spec fn is_anchored(changed: Span, expected: Span) -> Bool {
  changed == expected
    or (changed.start == changed.end
      and (changed.start == expected.start or changed.start == expected.end))
}

pub spec fn Request.edits_asked(self) -> List<Edit> { edits.replacing(@changed, @letters) }

pub fn Request.asks_for(self, sequence: Str, change: Edit) -> Bool {
  @region.sequence == sequence and edits.replacing(@changed, @letters).has(change)
}

// Whether a sequence has the request's expected letters at its place, in either case.
pub spec fn Request.matches(self, letters: [u8]) -> Bool {
  Span { start, end } = @region.span
  end <= letters.size and letters[start..end].equals_no_case_ascii(@expected)
}

// Whether the edit would leave a sequence exactly as it is, case included.
pub spec fn Request.changes_nothing(self, letters: [u8]) -> Bool {
  Span { start, end } = @changed
  end <= letters.size and letters[start..end] == @letters
}

// Whether a request is what these words say: an action, a place, the old letters and any new ones.
spec fn Request.is_written_as(self, words: [[u8]]) -> Bool {
  Span { start, end } = @region.span
  words.size == (if words.first() == "delete" { 3 } else { 4 })
    and places.is_position(words[1], @region.sequence, start)
    and @expected == words[2]
    and @letters == (words.get(3) else [])
    and @changed.start == (if words[0] == "insert-after" { end } else { start })
    and @changed.end == (if words[0] == "insert-before" { start } else { end })
}

// Returns none for a blank line or a comment.
pub fn parse(line: [u8]) -> Request? {
  claim if succeeds and result is some(request) { request.is_written_as(line.word_list()) }
  claim if succeeds and result is some(request) {
    request.edits_asked() is [change]
      and change.span == request.changed
      and change.letters == request.letters
      and is_anchored(change.span, request.region.span)
  }

  claim if succeeds and result is none {
    line.word_list().size == 0 or line.word_list()[0].starts_with("#")
  }

  text = line.utf8() else fail Refused { reason: "the line isn't UTF-8" }
  words = text.words().list()
  if words.is_empty() or words[0].starts_with("#") { return none }

  (action, place, expected, letters) = match words {
    ["delete", place, expected] => ("delete", place, expected, "")
    [action, place, expected, letters] if action != "delete" => (action, place, expected, letters)
    else => fail Refused { reason: usage }
  }

  alphabet.check_letters(expected)
  alphabet.check_letters(letters)
  (sequence, start) = places.parse_position(place)
  end = Size.of(start + expected.size) else fail Refused { reason: "{place} is past the end" }
  changed = match action {
    "substitute" | "delete" => Span { start, end }
    "insert-before" => Span { start, end: start }
    "insert-after" => Span { start: end, end }
    else => fail Refused { reason: usage }
  }

  if action == "substitute" { check_substitution(expected, letters) }
  Request {
    region: Region { sequence, span: Span { start, end } },
    expected: expected.bytes,
    changed,
    letters: letters.bytes,
  }
}

const usage =
  "expected substitute, insert-before or insert-after PLACE OLD NEW, or delete PLACE OLD"

const no_change = "the substitution changes nothing"

fn check_substitution(expected: Str, letters: Str) {
  if letters == expected { fail Refused { reason: no_change } }
  if letters.size != expected.size {
    fail Refused { reason: "a substitution has to keep the size, so delete and insert instead" }
  }
}

// Asks for the letters that are expected at `start` to become the wanted ones. Those that the two
// share at either end, exactly as typed, are expected but not edited.
pub fn replacement(sequence: Str, start: Size, expected: [u8], wanted: [u8]) -> Request {
  require expected.size > 0, wanted.size > 0, expected != wanted
  claim succeeds == (start + expected.size <= 1 << 56)
  claim if succeeds {
    result.region.sequence == sequence and result.is_replacement(start, expected, wanted)
  }

  end = Size.of(start + expected.size)
    else fail Refused { reason: "{sequence}:{start + 1} is past the end" }
  (before, after) = shared_ends(expected, wanted)
  Request {
    region: Region { sequence, span: Span { start, end } },
    expected,
    changed: Span { start: start + before, end: end - after },
    letters: wanted[before..wanted.size - after],
  }
}

// Whether the request turns the expected letters into the wanted ones, and leaves a shared first
// letter alone.
pub spec fn Request.is_replacement(self, start: Int, expected: [u8], wanted: [u8]) -> Bool {
  @region.span.start == start
    and @expected == expected
    and wanted == expected[..@changed.start - start] + @letters + expected[@changed.end - start..]
    and (expected.first() != wanted.first() or @changed.start > start)
}

// A replacement's edits put all of the wanted letters in place of the expected ones, whatever
// edits come before them.
pub proof fn replacement_is_whole(request: Request, wanted: [u8], letters: [u8], earlier: [Edit]) {
  spec span = request.region.span

  require request.is_replacement(span.start, request.expected, wanted)
  require span.end <= letters.size, letters[span.start..span.end] == request.expected
  require overlay.fit_within(earlier, span.start)

  claim edited(letters, earlier + request.edits_asked())
    == edited(letters[..span.start], earlier) + wanted + letters[span.end..]

  Span { start, end } = request.changed
  prove edited(letters[..start], earlier)
    == edited(letters[..span.start], earlier) + letters[span.start..start]
}

// Returns how many shared letters to drop from the start and from the end. The first letter goes
// first, since VCF puts it there only to anchor an insertion or a deletion.
fn shared_ends(a: [u8], b: [u8]) -> (Size, Size) {
  require a.size > 0, b.size > 0
  claim result.0 + result.1 <= min(a.size, b.size)
  claim a[..result.0] == b[..result.0] and a[a.size - result.1..] == b[b.size - result.1..]
  claim if a[0] == b[0] { result.0 > 0 }

  anchor = if a[0] == b[0] { 1 } else { 0 }
  after = a[anchor..].common_suffix(b[anchor..]).size
  (a[..a.size - after].common_prefix(b[..b.size - after]).size, after)
}

// Returns the edits, if the reference has the expected letters at the request's place, and they
// change something.
pub fn Request.confirm(self, edit reference: Genome) -> List<Edit> {
  claim never panics
  claim never uses files except [files.read]
  claim reference.is_unchanged_from(old reference)

  // Unless the disk fails, an edit is refused exactly when its expected letters aren't there, or it
  // changes nothing.
  claim every source: Source {
    if (old reference).has(source) and source.name == @region.sequence {
      is_right = @matches(source.letters) and not @changes_nothing(source.letters)
      fails io.Error or if is_right { succeeds } else { fails Refused }
    }
  }

  claim if succeeds { result == @edits_asked() }
  claim if succeeds { reference.sequences.has(@region.sequence) }

  @region.check_within(reference.size_of(@region.sequence))
  @compare(reference.letters(@region.sequence, @region.span))
}

// Returns the edits, given the letters that the reference has in the request's region.
fn Request.compare(self, found: [u8]) -> List<Edit> {
  require found.size == @expected.size
  claim succeeds == (found.equals_no_case_ascii(@expected) and @letters != @changed_part(found))
  claim if succeeds { result == @edits_asked() }

  for i, letter in found {
    if letter.lower_ascii() != @expected[i].lower_ascii() {
      place = "{@region.sequence}:{@region.span.start + i + 1}"
      fail Refused {
        reason: "{place} is {Char(letter)} in the reference, not {Char(@expected[i])}",
      }
    }
  }

  if @letters == @changed_part(found) { fail Refused { reason: no_change } }
  edits.replacing(@changed, @letters)
}

fn Request.changed_part(self, found: [u8]) -> [u8] {
  require found.size == @expected.size

  found[@changed.start - @region.span.start..@changed.end - @region.span.start]
}

// The file that holds a packed reference genome. It's written once, from start to end:
//
//   8 bytes    "CROPREF1"
//   blocks     each sequence's letters, a `Block` at a time
//   directory  each sequence's name and size, and each block's place and checksum
//   8 bytes    the size of the directory, little-endian
//   4 bytes    the CRC-32 of the directory, little-endian
//
// So a stretch can be read, and checked for damage, from just the blocks that hold it.
part packing

import bytes { Bytes }
import crc
import io
import sha256 { Sha256 }
import ./block
import ./failures { Damaged, Refused }
import ./fasta
import ./places { Span }

const magic = "CROPREF1"
const trailer_size = 12
const usual_block_size = 1 << 16

type BlockSize = Size where it > 0

data BlockEntry { offset: Size, byte_count: Size, checksum: u32 }

pub type Sequence { pub readonly name: Text, pub readonly size: Size, blocks: List<BlockEntry> }

Sequence is Bytes

data Directory {
  block_size: BlockSize,  // How many letters each block has, except for a sequence's last.
  fingerprint: List<u8>,
  sequences: List<Sequence>,
}

Directory is Bytes { is_saved = true }

spec fn ends_with_directory(contents: [u8], directory: Directory) -> Bool {
  end = contents.size - trailer_size
  if end < 0 { return false }
  size = little_endian(contents[end..end + 8])
  0 <= size <= end and bytes.spells(contents[end - size..end], directory)
}

// An open reference.
pub type Genome {
  file: io.File,
  block_size: BlockSize,
  // A hash of the names and letters, by which a line knows its own reference.
  pub readonly fingerprint: List<u8>,
  pub readonly sequences: Map<Text, Sequence>,
  // The latest block, since a line's reads and its edits come in order and are often close
  // together.
  unpacked: Unpacked? = none,
}
  claim every _, sequence in @sequences {
    sequence.blocks.size == sequence.size.ceil_div(@block_size)
  }

data Unpacked { sequence: Text, start: Size, letters: List<u8> }

pub fn open(path: Path) -> Genome {
  claim never uses files except [files.read]

  // A file that the packer wrote has each of its sequences, as the claims about reading suppose.
  claim every source: Source {
    if succeeds
        and source.file_name == result.file.name
        and io.holds(source.file_name, source.contents)
        and is_packed(source) {
      result.has(source)
    }
  }

  file = io.open(path)
  if file.read_exact(0, magic.size) != copy magic.bytes {
    fail Damaged { reason: "{file.name} isn't a packed reference" }
  }

  Directory { block_size, fingerprint, sequences } = read_directory(file)
    else fail Damaged { reason: "{file.name} is damaged or incomplete" }
  Genome { file, block_size, fingerprint, sequences: Map.of(sequences, each => (each.name, each)) }
}

// Whether the file's own directory leads to the source's letters.
spec fn is_packed(source: Source) -> Bool {
  any directory: Directory {
    ends_with_directory(source.contents, directory)
      and (any sequence in directory.sequences { sequence.name == source.name })
      and every sequence in directory.sequences {
        if sequence.name == source.name {
          is_stored(source.letters, source.contents, sequence, directory.block_size)
        }
      }
  }
}

fn read_directory(file: io.File) -> Directory? {
  claim every contents: List<u8> {
    every saved: Directory {
      if succeeds
          and result is some(directory)
          and io.holds(file.name, contents)
          and ends_with_directory(contents, saved) {
        directory == saved
      }
    }
  }

  claim if succeeds and result is some(directory) {
    every sequence in directory.sequences {
      sequence.blocks.size == sequence.size.ceil_div(directory.block_size)
    }
  }

  end = try Size.of(file.size() - trailer_size)
  trailer = try file.read_exact(end, trailer_size)
  size = try Size.of(try trailer.le64(0))
  if size > end { return none }
  saved = try file.read_exact(end - size, size)
  if trailer.le32(8) != crc.crc32(0, saved) { return none }

  directory = try bytes.try_decode<Directory>(saved)
  for sequence in directory.sequences {
    if sequence.size > 4 * (end - size) { return none }  // A byte holds at most four letters.
    if sequence.blocks.size != sequence.size.ceil_div(directory.block_size) { return none }
    if sequence.blocks.any(entry => entry.offset + entry.byte_count > end - size) { return none }
  }

  directory
}

pub fn Genome.size_of(self, name: Str) -> Size {
  @sequences.get(name)?.size else fail Refused { reason: "there's no sequence named {name}" }
}

// What the claims below suppose of a reference: the bytes in its file, and the name and letters of
// one of its sequences.
pub data Source { file_name: Text, contents: List<u8>, name: Text, letters: List<u8> }

// Whether the file holds the source's letters, so far as it has been read, and so does the block
// that's kept.
pub spec fn Genome.has(self, source: Source) -> Bool {
  @file.name == source.file_name
    and io.holds(source.file_name, source.contents)
    and @sequences.get(source.name) is some(sequence)
    and is_stored(source.letters, source.contents, sequence, @block_size)
    and (@unpacked is not some(kept)
      or kept.sequence != source.name
      or kept.letters == block_from(source.letters, kept.start, @block_size))
}

// Reading needs `edit` only to keep the latest block. This says that it has left the reference as
// it was, with the same sequences and the same letters in them.
pub spec fn Genome.is_unchanged_from(self, before: Genome) -> Bool {
  identical(@sequences, before.sequences) and every source: Source {
    if before.has(source) { @has(source) }
  }
}

// Whether a sequence's entries lead to blocks that hold exactly these letters.
spec fn is_stored(letters: [u8], contents: [u8], sequence: Sequence, block_size: Size) -> Bool {
  sequence.size == letters.size and every i, entry in sequence.blocks {
    is_saved_at(block_from(letters, i * block_size, block_size), contents, entry)
  }
}

spec fn block_from(letters: [u8], start: Int, block_size: Size) -> [u8] {
  if 0 <= start <= letters.size {
    letters[start..min(start + block_size, letters.size)]
  } else {
    []
  }
}

spec fn is_saved_at(letters: [u8], contents: [u8], entry: BlockEntry) -> Bool {
  end = entry.offset + entry.byte_count
  end <= contents.size
    and block.is_saved_as(letters, contents[entry.offset..end])
    and entry.checksum == crc.crc32_of(0, contents[entry.offset..end])
}

// All the bytes that have been passed to a `handle` or a `write`. Only claims can see it.
pub type Given = ProofOnly<List<u8>>

pub fn nothing_given() -> Given { proof_only([]) }

// A `handle` or a `write` has to be called through this, or the claims wouldn't see the call.
pub fn give<E>(letters: [u8], edit given: Given, handle: fn([u8]) fails E) {
  handle(letters)
  given = proof_only(given + letters)
}

// Whether a read has given the first of the letters that it was asked for, and nothing else.
pub spec fn has_begun(before: [u8], after: [u8], asked: [u8]) -> Bool {
  count = after.size - before.size
  0 <= count <= asked.size and after == before + asked[..count]
}

pub fn Genome.has_span(self, name: Str, span: Span) -> Bool {
  @sequences.get(name) is some(sequence) and span.end <= sequence.size
}

// Passes a span's letters to `handle` in pieces. It only reads the blocks that hold them.
pub fn Genome.read<E>(
  edit self,
  name: Str,
  span: Span,
  edit given: Given,
  handle: fn([u8]) fails E,
) {
  require @has_span(name, span)
  claim never panics
  claim never uses files except [files.read]
  claim @is_unchanged_from(old self)
  claim if succeeds { given.size == (old given).size + span.size() }

  // It gives exactly the span's letters. If it fails, what it gave is right but incomplete.
  claim every source: Source {
    if (old self).has(source) and source.name == name {
      asked = source.letters[span.start..span.end]
      if succeeds { given == old given + asked } else { has_begun(old given, given, asked) }
    }
  }

  // Blocks that are whole are never reported as damaged.
  claim every source: Source {
    if (old self).has(source) and source.name == name { never fails Damaged }
  }

  var at = span.start
  while at < span.end {
    invariant @is_unchanged_from(old self)
    invariant span.start <= at <= span.end and given.size == (old given).size + at - span.start
    invariant every source: Source {
      if (old self).has(source) and source.name == name {
        given == old given + source.letters[span.start..at]
      }
    }

    @unpack_block(name, at)
    unpacked = @unpacked else panic("the block was just read")
    piece = unpacked.letters[at - unpacked.start..].first_items(span.end - at)
    prove piece.size > 0  // So the loop ends.
    give(piece, edit given, handle)
    at += piece.size
  }
}

// Returns a span's letters all at once.
pub fn Genome.letters(edit self, name: Str, span: Span) -> List<u8> {
  require @has_span(name, span)
  claim never panics
  claim @is_unchanged_from(old self)
  claim if succeeds { result.size == span.size() }
  claim every source: Source {
    if (old self).has(source) and source.name == name {
      fails io.Error or (succeeds and result == source.letters[span.start..span.end])
    }
  }

  var found = List<u8>(), given = nothing_given()
  @read(name, span, edit given, piece => {
    invariant found == given

    found.extend(piece)
  })

  found
}

pub fn Genome.letter(edit self, name: Str, at: Size) -> u8 {
  proved require @sequences.get(name) is some(sequence) and at < sequence.size
  claim @is_unchanged_from(old self)
  claim every source: Source {
    if (old self).has(source) and source.name == name {
      fails io.Error or (succeeds and result == source.letters[at])
    }
  }

  @unpack_block(name, at)
  unpacked = @unpacked else panic("the block was just read")
  unpacked.letters[at - unpacked.start]
}

// Unpacks the block that has the letter `at`, unless it's the one that's kept.
fn Genome.unpack_block(edit self, name: Str, at: Size) {
  proved require @sequences.get(name) is some(sequence) and at < sequence.size
  claim never panics
  claim @is_unchanged_from(old self)
  claim if succeeds {
    @unpacked is some(kept) and kept.sequence == name and 0 <= at - kept.start < kept.letters.size
  }

  claim every source: Source {
    if (old self).has(source) and source.name == name { never fails Damaged }
  }

  if @unpacked is some(kept)
      and 0 <= at - kept.start < kept.letters.size
      and kept.sequence == name {
    return
  }

  sequence = @sequences.get(name) else panic("the caller has checked the name")
  start = at - at % @block_size
  entry = sequence.blocks[at / @block_size]
  letters = read_block(@file, entry, min(@block_size, sequence.size - start))
    else fail Damaged { reason: "{@file.name} is damaged near {name}:{at + 1}" }
  @unpacked = Unpacked { sequence: name, start, letters }
}

fn read_block(file: io.File, entry: BlockEntry, size: Size) -> List<u8>? {
  claim if succeeds and result is some(letters) { letters.size == size }
  claim every contents: List<u8> {
    every letters: List<u8> {
      if succeeds
          and io.holds(file.name, contents)
          and is_saved_at(letters, contents, entry)
          and letters.size == size {
        result == letters
      }
    }
  }

  saved = try file.read_exact(entry.offset, entry.byte_count)
  if crc.crc32(0, saved) != entry.checksum { return none }
  letters = try block.decode(saved)
  if letters.size == size { letters } else { none }
}

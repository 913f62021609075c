// The file that holds a packed reference genome. It's written once, from start to end:
//
//   8 bytes    "CROPREF1"
//   blocks     each sequence's letters, a `Block` at a time
//   directory  each sequence's name and size, and each block's place and checksum
//   8 bytes    the size of the directory, little-endian
//   4 bytes    the CRC-32 of the directory, little-endian
//
// So a stretch can be read, and checked for damage, from just the blocks that hold it.
import bytes { Bytes }
import crc
import io
import sha256 { Sha256 }
import ./block
import ./failures { Damaged, Refused }
import ./fasta
import ./places { Span }

const magic = "CROPREF1"
const trailer_size = 12
const usual_block_size = 1 << 16

type BlockSize = Size where it > 0

data BlockEntry { offset: Size, byte_count: Size, checksum: u32 }

pub type Sequence { pub readonly name: Text, pub readonly size: Size, blocks: List<BlockEntry> }

Sequence is Bytes

data Directory {
  block_size: BlockSize,  // How many letters each block has, except for a sequence's last.
  fingerprint: List<u8>,
  sequences: List<Sequence>,
}

Directory is Bytes { is_saved = true }

// Packs FASTA, and passes the file to `write` in pieces.
pub fn pack<E>(
  take input: io.Reader,
  write: fn([u8]) fails E,
  block_size: BlockSize = usual_block_size,
) {
  write(magic)
  var parser = fasta.Parser.new(), packer = Packer { block_size }
  for chunk in take input { parser.feed(chunk, item => packer.add(item, write)) }
  parser.finish(item => packer.add(item, write))
  packer.finish(write)
}

type Packer {
  block_size: BlockSize,
  offset: Size = magic.size,
  sequences: List<Sequence> = [],
  pending: List<u8> = [],  // The last sequence's letters that don't fill a block yet.
  hash: Sha256 = Sha256.new(),
}

fn Packer.add<E>(edit self, item: fasta.Item, write: fn([u8]) fails E) {
  match item {
    :name(name) => {
      @flush(write)
      @hash.add(">{name}\n")
      @sequences.push(Sequence { name, size: 0, blocks: [] })
    }
    :letters(letters) => {
      var rest = letters
      while not rest.is_empty() {
        fitting = rest.first_items(@block_size - @pending.size)
        @pending.extend(fitting)
        rest = rest[fitting.size..]
        if @pending.size == @block_size { @flush(write) }
      }
    }
  }
}

fn Packer.flush<E>(edit self, write: fn([u8]) fails E) {
  if @pending.is_empty() { return }
  saved = block.encode(@pending)
  write(saved)

  edit sequence = @sequences[@sequences.size - 1]
  sequence.size += @pending.size
  sequence.blocks.push(BlockEntry {
    offset: @offset,
    byte_count: saved.size,
    checksum: crc.crc32(0, saved),
  })

  @offset += saved.size
  @hash.add(@pending)
  @pending.clear()
}

fn Packer.finish<E>(edit self, write: fn([u8]) fails E) {
  @flush(write)
  directory = bytes.encode(Directory {
    block_size: @block_size,
    fingerprint: copy @hash.digest()[..],
    sequences: @sequences,
  })

  write(directory)
  write(u64(directory.size).le_bytes())
  write(crc.crc32(0, directory).le_bytes())
}

// An open reference.
pub type Genome {
  file: io.File,
  block_size: BlockSize,
  // A hash of the names and letters, by which a line knows its own reference.
  pub readonly fingerprint: List<u8>,
  pub readonly sequences: Map<Text, Sequence>,
  // The latest block, since a line's reads and its edits come in order and are often close
  // together.
  unpacked: Unpacked? = none,
}
  claim every _, sequence in @sequences {
    sequence.blocks.size == sequence.size.ceil_div(@block_size)
  }

data Unpacked { sequence: Text, start: Size, letters: List<u8> }

pub fn open(path: Path) -> Genome {
  file = io.open(path)
  if file.read_exact(0, magic.size) != copy magic.bytes {
    fail Damaged { reason: "{file.name} isn't a packed reference" }
  }

  Directory { block_size, fingerprint, sequences } = read_directory(file)
    else fail Damaged { reason: "{file.name} is damaged or incomplete" }
  Genome { file, block_size, fingerprint, sequences: Map.of(sequences, each => (each.name, each)) }
}

fn read_directory(file: io.File) -> Directory? {
  claim if succeeds and result is some(directory) {
    every sequence in directory.sequences {
      sequence.blocks.size == sequence.size.ceil_div(directory.block_size)
    }
  }

  end = try Size.of(file.size() - trailer_size)
  trailer = try file.read_exact(end, trailer_size)
  size = try Size.of(try trailer.le64(0))
  if size > end { return none }
  saved = try file.read_exact(end - size, size)
  if trailer.le32(8) != crc.crc32(0, saved) { return none }

  directory = try bytes.try_decode<Directory>(saved)
  for sequence in directory.sequences {
    if sequence.blocks.size != sequence.size.ceil_div(directory.block_size) { return none }
    if sequence.blocks.any(entry => entry.offset + entry.byte_count > end - size) { return none }
  }

  directory
}

pub fn Genome.size_of(self, name: Str) -> Size {
  @sequences.get(name)?.size else fail Refused { reason: "there's no sequence named {name}" }
}

// What the claims below suppose of a reference: the bytes in its file, and the name and letters of
// one of its sequences.
pub data Source { file_name: Text, contents: List<u8>, name: Text, letters: List<u8> }

// Whether the file holds the source's letters, so far as it has been read, and so does the block
// that's kept.
pub spec fn Genome.has(self, source: Source) -> Bool {
  @file.name == source.file_name
    and io.holds(source.file_name, source.contents)
    and @sequences.get(source.name) is some(sequence)
    and is_stored(source.letters, source.contents, sequence, @block_size)
    and (@unpacked is not some(kept)
      or kept.sequence != source.name
      or kept.letters == block_from(source.letters, kept.start, @block_size))
}

// Whether a sequence's entries lead to blocks that hold exactly these letters.
spec fn is_stored(letters: [u8], contents: [u8], sequence: Sequence, block_size: Size) -> Bool {
  sequence.size == letters.size and every i, entry in sequence.blocks {
    is_saved_at(block_from(letters, i * block_size, block_size), contents, entry)
  }
}

spec fn block_from(letters: [u8], start: Int, block_size: Size) -> [u8] {
  if 0 <= start <= letters.size {
    letters[start..min(start + block_size, letters.size)]
  } else {
    []
  }
}

spec fn is_saved_at(letters: [u8], contents: [u8], entry: BlockEntry) -> Bool {
  end = entry.offset + entry.byte_count
  end <= contents.size
    and block.is_saved_as(letters, contents[entry.offset..end])
    and entry.checksum == crc.crc32_of(0, contents[entry.offset..end])
}

// All the letters that a read has passed to its `handle`. Only claims can see it.
pub type Given = ProofOnly<List<u8>>

pub fn nothing_given() -> Given { proof_only([]) }

// A read has to call its `handle` through this, or its claims wouldn't see the call.
pub fn give<E>(letters: [u8], edit given: Given, handle: fn([u8]) fails E) {
  handle(letters)
  given = proof_only(given + letters)
}

// Whether a read has given the first of the letters that it was asked for, and nothing else.
pub spec fn has_begun(before: [u8], after: [u8], asked: [u8]) -> Bool {
  count = after.size - before.size
  0 <= count <= asked.size and after == before + asked[..count]
}

pub fn Genome.has_span(self, name: Str, span: Span) -> Bool {
  @sequences.get(name) is some(sequence) and span.end <= sequence.size
}

// Passes a span's letters to `handle` in pieces. It only reads the blocks that hold them.
pub fn Genome.read<E>(
  edit self,
  name: Str,
  span: Span,
  edit given: Given,
  handle: fn([u8]) fails E,
) {
  require @has_span(name, span)
  claim never panics
  claim never uses files except [files.read]
  claim identical(@sequences, old @sequences)
  claim every source: Source {
    if (old self).has(source) { @has(source) }
  }

  claim if succeeds { given.size == (old given).size + span.size() }

  // It gives exactly the span's letters. If it fails, what it gave is right but incomplete.
  claim every source: Source {
    if (old self).has(source) and source.name == name {
      asked = source.letters[span.start..span.end]
      if succeeds { given == old given + asked } else { has_begun(old given, given, asked) }
    }
  }

  // Blocks that are whole are never reported as damaged.
  claim every source: Source {
    if (old self).has(source) and source.name == name { never fails Damaged }
  }

  var at = span.start
  while at < span.end {
    invariant identical(@sequences, old @sequences)
    invariant span.start <= at <= span.end and given.size == (old given).size + at - span.start
    invariant every source: Source {
      if (old self).has(source) { @has(source) }
    }

    invariant every source: Source {
      if (old self).has(source) and source.name == name {
        given == old given + source.letters[span.start..at]
      }
    }

    @unpack_block(name, at)
    unpacked = @unpacked else panic("the block was just read")
    piece = unpacked.letters[at - unpacked.start..].first_items(span.end - at)
    prove piece.size > 0  // So the loop ends.
    give(piece, edit given, handle)
    at += piece.size
  }
}

// Returns a span's letters all at once.
pub fn Genome.letters(edit self, name: Str, span: Span) -> List<u8> {
  require @has_span(name, span)
  claim never panics
  claim identical(@sequences, old @sequences)
  claim if succeeds { result.size == span.size() }
  claim every source: Source {
    if (old self).has(source) { @has(source) }
  }

  claim every source: Source {
    if (old self).has(source) and source.name == name {
      fails io.Error or (succeeds and result == source.letters[span.start..span.end])
    }
  }

  var found = List<u8>(), given = nothing_given()
  @read(name, span, edit given, piece => {
    invariant found == given

    found.extend(piece)
  })

  found
}

// Unpacks the block that has the letter `at`, unless it's the one that's kept.
fn Genome.unpack_block(edit self, name: Str, at: Size) {
  proved require @sequences.get(name) is some(sequence) and at < sequence.size
  claim never panics
  claim identical(@sequences, old @sequences)
  claim if succeeds {
    @unpacked is some(kept) and kept.sequence == name and 0 <= at - kept.start < kept.letters.size
  }

  claim every source: Source {
    if (old self).has(source) { @has(source) }
  }

  claim every source: Source {
    if (old self).has(source) and source.name == name { never fails Damaged }
  }

  if @unpacked is some(kept)
      and 0 <= at - kept.start < kept.letters.size
      and kept.sequence == name {
    return
  }

  sequence = @sequences.get(name) else panic("the caller has checked the name")
  start = at - at % @block_size
  entry = sequence.blocks[at / @block_size]
  letters = read_block(@file, entry, min(@block_size, sequence.size - start))
    else fail Damaged { reason: "{@file.name} is damaged near {name}:{at + 1}" }
  @unpacked = Unpacked { sequence: name, start, letters }
}

fn read_block(file: io.File, entry: BlockEntry, size: Size) -> List<u8>? {
  claim if succeeds and result is some(letters) { letters.size == size }
  claim every contents: List<u8> {
    every letters: List<u8> {
      if succeeds
          and io.holds(file.name, contents)
          and is_saved_at(letters, contents, entry)
          and letters.size == size {
        result == letters
      }
    }
  }

  saved = try file.read_exact(entry.offset, entry.byte_count)
  if crc.crc32(0, saved) != entry.checksum { return none }
  letters = try block.decode(saved)
  if letters.size == size { letters } else { none }
}

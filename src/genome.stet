// The file that holds a packed reference genome. It's written once, from start to end:
//
//   8 bytes    "CROPREF1"
//   blocks     each sequence's letters, a `Block` at a time
//   directory  each sequence's name and size, and each block's place and checksum
//   8 bytes    the size of the directory, little-endian
//   4 bytes    the CRC-32 of the directory, little-endian
//
// So a stretch can be read, and checked for damage, from just the blocks that hold it.
import bytes { Bytes }
import crc
import io
import sha256 { Sha256 }
import ./block { Block }
import ./failures { Damaged, Refused }
import ./fasta
import ./places { Span }

const magic = "CROPREF1"
const trailer_size = 12
const usual_block_size = 1 << 16

type BlockSize = Size where it > 0

data BlockEntry { offset: Size, byte_count: Size, checksum: u32 }

pub type Sequence { pub readonly name: Text, pub readonly size: Size, blocks: List<BlockEntry> }

Sequence is Bytes

data Directory {
  block_size: BlockSize,  // How many letters each block has, except for a sequence's last.
  fingerprint: List<u8>,
  sequences: List<Sequence>,
}

Directory is Bytes { is_saved = true }

// Packs FASTA, and passes the file to `write` in pieces.
pub fn pack<E>(
  take input: io.Reader,
  write: fn([u8]) fails E,
  block_size: BlockSize = usual_block_size,
) {
  write(magic)
  var parser = fasta.Parser.new(), packer = Packer { block_size }
  for chunk in take input { parser.feed(chunk, item => packer.add(item, write)) }
  parser.finish(item => packer.add(item, write))
  packer.finish(write)
}

type Packer {
  block_size: BlockSize,
  offset: Size = magic.size,
  sequences: List<Sequence> = [],
  pending: List<u8> = [],  // The last sequence's letters that don't fill a block yet.
  hash: Sha256 = Sha256.new(),
}

fn Packer.add<E>(edit self, item: fasta.Item, write: fn([u8]) fails E) {
  match item {
    :name(name) => {
      @flush(write)
      @hash.add(">{name}\n")
      @sequences.push(Sequence { name, size: 0, blocks: [] })
    }
    :letters(letters) => {
      var rest = letters
      while not rest.is_empty() {
        fitting = rest.first_items(@block_size - @pending.size)
        @pending.extend(fitting)
        rest = rest[fitting.size..]
        if @pending.size == @block_size { @flush(write) }
      }
    }
  }
}

fn Packer.flush<E>(edit self, write: fn([u8]) fails E) {
  if @pending.is_empty() { return }
  saved = bytes.encode(block.pack(@pending))
  write(saved)

  edit sequence = @sequences[@sequences.size - 1]
  sequence.size += @pending.size
  sequence.blocks.push(BlockEntry {
    offset: @offset,
    byte_count: saved.size,
    checksum: crc.crc32(0, saved),
  })

  @offset += saved.size
  @hash.add(@pending)
  @pending.clear()
}

fn Packer.finish<E>(edit self, write: fn([u8]) fails E) {
  @flush(write)
  directory = bytes.encode(Directory {
    block_size: @block_size,
    fingerprint: copy @hash.digest()[..],
    sequences: @sequences,
  })

  write(directory)
  write(u64(directory.size).le_bytes())
  write(crc.crc32(0, directory).le_bytes())
}

// An open reference.
pub type Genome {
  file: io.File,
  block_size: BlockSize,
  // A hash of the names and letters, by which a line knows its own reference.
  pub readonly fingerprint: List<u8>,
  pub readonly sequences: Map<Text, Sequence>,
  // The latest block, since a line's reads and its edits come in order and are often close
  // together.
  unpacked: Unpacked? = none,
}

data Unpacked { sequence: Text, start: Size, letters: List<u8> }

pub fn open(path: Path) -> Genome {
  file = io.open(path)
  if file.read_exact(0, magic.size) != copy magic.bytes {
    fail Damaged { reason: "{file.name} isn't a packed reference" }
  }

  Directory { block_size, fingerprint, sequences } = read_directory(file)
    else fail Damaged { reason: "{file.name} is damaged or incomplete" }
  Genome { file, block_size, fingerprint, sequences: Map.of(sequences, each => (each.name, each)) }
}

fn read_directory(file: io.File) -> Directory? {
  end = try Size.of(file.size() - trailer_size)
  trailer = try file.read_exact(end, trailer_size)
  size = try Size.of(try trailer.le64(0))
  if size > end { return none }
  saved = try file.read_exact(end - size, size)
  if trailer.le32(8) != crc.crc32(0, saved) { return none }

  directory = try bytes.try_decode<Directory>(saved)
  for sequence in directory.sequences {
    if sequence.blocks.size != sequence.size.ceil_div(directory.block_size) { return none }
    if sequence.blocks.any(entry => entry.offset + entry.byte_count > end - size) { return none }
  }

  directory
}

pub fn Genome.size_of(self, name: Str) -> Size {
  @sequences.get(name)?.size else fail Refused { reason: "there's no sequence named {name}" }
}

// Passes a span's letters to `handle` in pieces. It only reads the blocks that hold them.
pub fn Genome.read<E>(edit self, name: Str, span: Span, handle: fn([u8]) fails E) {
  sequence = @sequences.get(name) else panic("the caller has checked the name")
  if span.end > sequence.size { panic("the caller has checked the span") }

  var at = span.start
  while at < span.end {
    block_start = at - at % @block_size
    if not (@unpacked is some(kept) and kept.start == block_start and kept.sequence == name) {
      entry = sequence.blocks[at / @block_size]
      letters = read_block(@file, entry, min(@block_size, sequence.size - block_start))
        else fail Damaged { reason: "{@file.name} is damaged near {name}:{at + 1}" }
      @unpacked = Unpacked { sequence: name, start: block_start, letters }
    }

    unpacked = @unpacked else panic("the block was just read")
    piece = unpacked.letters[at - block_start..].first_items(span.end - at)
    handle(piece)
    at += piece.size
  }
}

fn read_block(file: io.File, entry: BlockEntry, size: Size) -> List<u8>? {
  saved = try file.read_exact(entry.offset, entry.byte_count)
  if crc.crc32(0, saved) != entry.checksum { return none }
  packed = try bytes.try_decode<Block>(saved)
  if packed.size == size { packed.unpack() } else { none }
}

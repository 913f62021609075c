// The file that holds a packed reference genome. It's written once, from start to end:
//
//   8 bytes    "CROPREF1"
//   blocks     each sequence's letters, a `Block` at a time
//   directory  each sequence's name and size, and each block's place and checksum
//   8 bytes    the size of the directory, little-endian
//   4 bytes    the CRC-32 of the directory, little-endian
//
// So a stretch can be read, and checked for damage, from just the blocks that hold it.
import bytes { Bytes }
import crc
import io
import sha256 { Sha256 }
import ./block
import ./failures { Damaged, Refused }
import ./fasta
import ./places { Span }

const magic = "CROPREF1"
const trailer_size = 12
const usual_block_size = 1 << 16

type BlockSize = Size where it > 0

data BlockEntry { offset: Size, byte_count: Size, checksum: u32 }

pub type Sequence { pub readonly name: Text, pub readonly size: Size, blocks: List<BlockEntry> }

Sequence is Bytes

data Directory {
  block_size: BlockSize,  // How many letters each block has, except for a sequence's last.
  fingerprint: List<u8>,
  sequences: List<Sequence>,
}

Directory is Bytes { is_saved = true }

// Packs FASTA, and passes the file to `write` in pieces.
pub fn pack<E>(
  take input: io.Reader,
  write: fn([u8]) fails E,
  block_size: BlockSize = usual_block_size,
) {
  var parser = fasta.Parser.new(), packer = Packer.new(block_size, write)
  for chunk in take input {
    invariant packer.is_ready()

    parser.feed(chunk, item => {
      invariant packer.is_ready()

      packer.add(item, write)
    })
  }

  parser.finish(item => {
    invariant packer.is_ready()

    packer.add(item, write)
  })

  packer.finish(write)
}

type Packer {
  block_size: BlockSize,
  offset: Size = magic.size,
  sequences: List<Sequence> = [],
  pending: List<u8> = [],  // The last sequence's letters that don't fill a block yet.
  hash: Sha256 = Sha256.new(),
  written: Given,
  // Each sequence's letters that are in blocks.
  flushed: ProofOnly<List<List<u8>>> = proof_only([]),
}

// Whether what's been written holds the flushed letters, where the entries say that it does.
spec fn Packer.is_sound(self) -> Bool {
  @offset == @written.size
    and @flushed.size == @sequences.size
    and every k, sequence in @sequences { is_stored(@flushed[k], @written, sequence, @block_size) }
}

// Whether more letters can follow, since the last sequence's blocks are all full.
spec fn Packer.is_open(self) -> Bool {
  @is_sound()
    and if @sequences.last() is some(last) {
      last.size == last.blocks.size * @block_size
    } else {
      @pending.size == 0
    }
}

spec fn Packer.is_ready(self) -> Bool { @is_open() and @pending.size < @block_size }

// All the letters that sequence `k` has been given.
spec fn Packer.letters(self, k: Int) -> [u8] {
  (@flushed.get(k) else []) + if k == @sequences.size - 1 { @pending } else { [] }
}

spec fn Packer.names(self) -> [Text] { @sequences.map(sequence => sequence.name) }

// Whether the source's name was given, and only ever with the source's letters.
spec fn Packer.was_given(self, source: Source) -> Bool {
  @names().has(source.name) and every k, name in @names() {
    if name == source.name { @letters(k) == source.letters }
  }
}

fn Packer.new<E>(block_size: BlockSize, write: fn([u8]) fails E) -> Packer {
  claim if succeeds { result.is_ready() and result.sequences.size == 0 }

  var written = nothing_given()
  give(magic, edit written, write)
  Packer { block_size, written }
}

fn Packer.add<E>(edit self, item: fasta.Item, write: fn([u8]) fails E) {
  proved require @is_ready()
  claim if succeeds { @is_ready() }

  match item {
    :name(name) => @begin_sequence(name, write)
    :letters(letters) => @add_letters(letters, write)
  }
}

fn Packer.begin_sequence<E>(edit self, name: Str, write: fn([u8]) fails E) {
  proved require @is_ready()
  claim if succeeds { @is_ready() and @names() == (old self).names() + [name] }
  claim if succeeds {
    every k in 0..@sequences.size { @letters(k) == (old self).letters(k) }
  }

  @flush(write)
  @hash.add(">{name}\n")
  @sequences.push(Sequence { name, size: 0, blocks: [] })
  @flushed = proof_only(@flushed + [[]])
}

fn Packer.add_letters<E>(edit self, letters: [u8], write: fn([u8]) fails E) {
  proved require @is_ready()
  claim if succeeds { @is_ready() and @names() == (old self).names() }
  claim if succeeds {
    every k in 0..@sequences.size {
      @letters(k) == (old self).letters(k) + if k == @sequences.size - 1 { letters } else { [] }
    }
  }

  if @sequences.is_empty() { panic("the parser gives a name before any letters") }
  var rest = letters
  while not rest.is_empty() {
    invariant @is_ready()
      and @names() == (old self).names()
      and @sequences.size == (old @sequences).size
    invariant every k in 0..@sequences.size - 1 { @letters(k) == (old self).letters(k) }
    invariant @letters(@sequences.size - 1) + rest
      == (old self).letters(@sequences.size - 1) + letters

    fitting = rest.first_items(@block_size - @pending.size)
    @pending.extend(fitting)
    rest = rest[fitting.size..]
    if @pending.size == @block_size { @flush(write) }
  }
}

fn Packer.flush<E>(edit self, write: fn([u8]) fails E) {
  proved require @is_open() and @pending.size <= @block_size
  claim @block_size == old @block_size
  claim if succeeds {
    @is_sound()
      and @pending.size == 0
      and @names() == (old self).names()
      and @sequences.size == (old @sequences).size
  }

  claim if succeeds {
    every k in 0..@sequences.size { @letters(k) == (old self).letters(k) }
  }

  claim if succeeds and (old @pending).size == @block_size { @is_open() }

  if @pending.is_empty() { return }
  saved = block.encode(@pending)
  spec before = self
  give(saved, edit @written, write)

  last = @sequences.size - 1
  edit sequence = @sequences[last]
  sequence.size += @pending.size
  sequence.blocks.push(BlockEntry {
    offset: @offset,
    byte_count: saved.size,
    checksum: crc.crc32(0, saved),
  })

  @flushed = proof_only(@flushed.with_item_at(last, @flushed[last] + @pending))
  prove every k in 0..last { is_stored(@flushed[k], @written, @sequences[k], @block_size) } by {
    stays_stored(@flushed[k], before.written, saved, @sequences[k], @block_size)
  }

  proof {
    stays_stored(before.flushed[last], before.written, saved, before.sequences[last], @block_size)
    one_more_block(
      before.flushed[last],
      @pending,
      @written,
      before.sequences[last],
      @sequences[last],
      @block_size,
    )
  }

  @offset += saved.size
  @hash.add(@pending)
  @pending.clear()
}

// Writing more to a file disturbs nothing that it already holds.
proof fn stays_stored(
  letters: [u8],
  contents: [u8],
  more: [u8],
  sequence: Sequence,
  block_size: Size,
) {
  require is_stored(letters, contents, sequence, block_size)
  claim is_stored(letters, contents + more, sequence, block_size)
}

// A block that follows full ones adds its letters to the sequence.
proof fn one_more_block(
  letters: [u8],
  more: [u8],
  contents: [u8],
  before: Sequence,
  after: Sequence,
  block_size: Size,
) {
  require is_stored(letters, contents, before, block_size),
    before.size == before.blocks.size * block_size
  require more.size <= block_size, after.size == before.size + more.size
  require after.blocks.size == before.blocks.size + 1, before.blocks.is_prefix_of(after.blocks)
  require is_saved_at(more, contents, after.blocks[before.blocks.size])
  claim is_stored(letters + more, contents, after, block_size)

  prove every i in 0..before.blocks.size {
    block_from(letters + more, i * block_size, block_size)
      == block_from(letters, i * block_size, block_size)
  }

  prove block_from(letters + more, before.size, block_size) == more
}

fn Packer.finish<E>(edit self, write: fn([u8]) fails E) {
  proved require @is_ready()

  // The file has each sequence's letters under its name, where `open` will find them.
  claim every source: Source {
    if succeeds and source.contents == @written and (old self).was_given(source) {
      is_packed(source)
    }
  }

  @flush(write)
  directory = Directory {
    block_size: @block_size,
    fingerprint: copy @hash.digest()[..],
    sequences: @sequences,
  }

  saved = bytes.encode(directory)
  ending = concat([saved, u64(saved.size).le_bytes(), crc.crc32(0, saved).le_bytes()])
  spec before = @written
  give(ending, edit @written, write)
  prove ends_with_directory(@written, directory)
  prove every k, sequence in directory.sequences {
    is_stored((old self).letters(k), @written, sequence, directory.block_size)
  } by {
    stays_stored(@flushed[k], before, ending, sequence, @block_size)
  }
}

spec fn ends_with_directory(contents: [u8], directory: Directory) -> Bool {
  end = contents.size - trailer_size
  if end < 0 { return false }
  size = little_endian(contents[end..end + 8])
  0 <= size <= end and bytes.spells(contents[end - size..end], directory)
}

// An open reference.
pub type Genome {
  file: io.File,
  block_size: BlockSize,
  // A hash of the names and letters, by which a line knows its own reference.
  pub readonly fingerprint: List<u8>,
  pub readonly sequences: Map<Text, Sequence>,
  // The latest block, since a line's reads and its edits come in order and are often close
  // together.
  unpacked: Unpacked? = none,
}
  claim every _, sequence in @sequences {
    sequence.blocks.size == sequence.size.ceil_div(@block_size)
  }

data Unpacked { sequence: Text, start: Size, letters: List<u8> }

pub fn open(path: Path) -> Genome {
  claim never uses files except [files.read]

  // A file that the packer wrote has each of its sequences, as the claims about reading suppose.
  claim every source: Source {
    if succeeds
        and source.file_name == result.file.name
        and io.holds(source.file_name, source.contents)
        and is_packed(source) {
      result.has(source)
    }
  }

  file = io.open(path)
  if file.read_exact(0, magic.size) != copy magic.bytes {
    fail Damaged { reason: "{file.name} isn't a packed reference" }
  }

  Directory { block_size, fingerprint, sequences } = read_directory(file)
    else fail Damaged { reason: "{file.name} is damaged or incomplete" }
  Genome { file, block_size, fingerprint, sequences: Map.of(sequences, each => (each.name, each)) }
}

// Whether the file's own directory leads to the source's letters.
spec fn is_packed(source: Source) -> Bool {
  any directory: Directory {
    ends_with_directory(source.contents, directory)
      and (any sequence in directory.sequences { sequence.name == source.name })
      and every sequence in directory.sequences {
        if sequence.name == source.name {
          is_stored(source.letters, source.contents, sequence, directory.block_size)
        }
      }
  }
}

fn read_directory(file: io.File) -> Directory? {
  claim every contents: List<u8> {
    every saved: Directory {
      if succeeds
          and result is some(directory)
          and io.holds(file.name, contents)
          and ends_with_directory(contents, saved) {
        directory == saved
      }
    }
  }

  claim if succeeds and result is some(directory) {
    every sequence in directory.sequences {
      sequence.blocks.size == sequence.size.ceil_div(directory.block_size)
    }
  }

  end = try Size.of(file.size() - trailer_size)
  trailer = try file.read_exact(end, trailer_size)
  size = try Size.of(try trailer.le64(0))
  if size > end { return none }
  saved = try file.read_exact(end - size, size)
  if trailer.le32(8) != crc.crc32(0, saved) { return none }

  directory = try bytes.try_decode<Directory>(saved)
  for sequence in directory.sequences {
    if sequence.blocks.size != sequence.size.ceil_div(directory.block_size) { return none }
    if sequence.blocks.any(entry => entry.offset + entry.byte_count > end - size) { return none }
  }

  directory
}

pub fn Genome.size_of(self, name: Str) -> Size {
  @sequences.get(name)?.size else fail Refused { reason: "there's no sequence named {name}" }
}

// What the claims below suppose of a reference: the bytes in its file, and the name and letters of
// one of its sequences.
pub data Source { file_name: Text, contents: List<u8>, name: Text, letters: List<u8> }

// Whether the file holds the source's letters, so far as it has been read, and so does the block
// that's kept.
pub spec fn Genome.has(self, source: Source) -> Bool {
  @file.name == source.file_name
    and io.holds(source.file_name, source.contents)
    and @sequences.get(source.name) is some(sequence)
    and is_stored(source.letters, source.contents, sequence, @block_size)
    and (@unpacked is not some(kept)
      or kept.sequence != source.name
      or kept.letters == block_from(source.letters, kept.start, @block_size))
}

// Whether a sequence's entries lead to blocks that hold exactly these letters.
spec fn is_stored(letters: [u8], contents: [u8], sequence: Sequence, block_size: Size) -> Bool {
  sequence.size == letters.size and every i, entry in sequence.blocks {
    is_saved_at(block_from(letters, i * block_size, block_size), contents, entry)
  }
}

spec fn block_from(letters: [u8], start: Int, block_size: Size) -> [u8] {
  if 0 <= start <= letters.size {
    letters[start..min(start + block_size, letters.size)]
  } else {
    []
  }
}

spec fn is_saved_at(letters: [u8], contents: [u8], entry: BlockEntry) -> Bool {
  end = entry.offset + entry.byte_count
  end <= contents.size
    and block.is_saved_as(letters, contents[entry.offset..end])
    and entry.checksum == crc.crc32_of(0, contents[entry.offset..end])
}

// All the bytes that have been passed to a `handle` or a `write`. Only claims can see it.
pub type Given = ProofOnly<List<u8>>

pub fn nothing_given() -> Given { proof_only([]) }

// A `handle` or a `write` has to be called through this, or the claims wouldn't see the call.
pub fn give<E>(letters: [u8], edit given: Given, handle: fn([u8]) fails E) {
  handle(letters)
  given = proof_only(given + letters)
}

// Whether a read has given the first of the letters that it was asked for, and nothing else.
pub spec fn has_begun(before: [u8], after: [u8], asked: [u8]) -> Bool {
  count = after.size - before.size
  0 <= count <= asked.size and after == before + asked[..count]
}

pub fn Genome.has_span(self, name: Str, span: Span) -> Bool {
  @sequences.get(name) is some(sequence) and span.end <= sequence.size
}

// Passes a span's letters to `handle` in pieces. It only reads the blocks that hold them.
pub fn Genome.read<E>(
  edit self,
  name: Str,
  span: Span,
  edit given: Given,
  handle: fn([u8]) fails E,
) {
  require @has_span(name, span)
  claim never panics
  claim never uses files except [files.read]
  claim identical(@sequences, old @sequences)
  claim every source: Source {
    if (old self).has(source) { @has(source) }
  }

  claim if succeeds { given.size == (old given).size + span.size() }

  // It gives exactly the span's letters. If it fails, what it gave is right but incomplete.
  claim every source: Source {
    if (old self).has(source) and source.name == name {
      asked = source.letters[span.start..span.end]
      if succeeds { given == old given + asked } else { has_begun(old given, given, asked) }
    }
  }

  // Blocks that are whole are never reported as damaged.
  claim every source: Source {
    if (old self).has(source) and source.name == name { never fails Damaged }
  }

  var at = span.start
  while at < span.end {
    invariant identical(@sequences, old @sequences)
    invariant span.start <= at <= span.end and given.size == (old given).size + at - span.start
    invariant every source: Source {
      if (old self).has(source) { @has(source) }
    }

    invariant every source: Source {
      if (old self).has(source) and source.name == name {
        given == old given + source.letters[span.start..at]
      }
    }

    @unpack_block(name, at)
    unpacked = @unpacked else panic("the block was just read")
    piece = unpacked.letters[at - unpacked.start..].first_items(span.end - at)
    prove piece.size > 0  // So the loop ends.
    give(piece, edit given, handle)
    at += piece.size
  }
}

// Returns a span's letters all at once.
pub fn Genome.letters(edit self, name: Str, span: Span) -> List<u8> {
  require @has_span(name, span)
  claim never panics
  claim identical(@sequences, old @sequences)
  claim if succeeds { result.size == span.size() }
  claim every source: Source {
    if (old self).has(source) { @has(source) }
  }

  claim every source: Source {
    if (old self).has(source) and source.name == name {
      fails io.Error or (succeeds and result == source.letters[span.start..span.end])
    }
  }

  var found = List<u8>(), given = nothing_given()
  @read(name, span, edit given, piece => {
    invariant found == given

    found.extend(piece)
  })

  found
}

// Unpacks the block that has the letter `at`, unless it's the one that's kept.
fn Genome.unpack_block(edit self, name: Str, at: Size) {
  proved require @sequences.get(name) is some(sequence) and at < sequence.size
  claim never panics
  claim identical(@sequences, old @sequences)
  claim if succeeds {
    @unpacked is some(kept) and kept.sequence == name and 0 <= at - kept.start < kept.letters.size
  }

  claim every source: Source {
    if (old self).has(source) { @has(source) }
  }

  claim every source: Source {
    if (old self).has(source) and source.name == name { never fails Damaged }
  }

  if @unpacked is some(kept)
      and 0 <= at - kept.start < kept.letters.size
      and kept.sequence == name {
    return
  }

  sequence = @sequences.get(name) else panic("the caller has checked the name")
  start = at - at % @block_size
  entry = sequence.blocks[at / @block_size]
  letters = read_block(@file, entry, min(@block_size, sequence.size - start))
    else fail Damaged { reason: "{@file.name} is damaged near {name}:{at + 1}" }
  @unpacked = Unpacked { sequence: name, start, letters }
}

fn read_block(file: io.File, entry: BlockEntry, size: Size) -> List<u8>? {
  claim if succeeds and result is some(letters) { letters.size == size }
  claim every contents: List<u8> {
    every letters: List<u8> {
      if succeeds
          and io.holds(file.name, contents)
          and is_saved_at(letters, contents, entry)
          and letters.size == size {
        result == letters
      }
    }
  }

  saved = try file.read_exact(entry.offset, entry.byte_count)
  if crc.crc32(0, saved) != entry.checksum { return none }
  letters = try block.decode(saved)
  if letters.size == size { letters } else { none }
}

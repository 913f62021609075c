import system { FakeDisk, FakeStdin }

with Fs, Disk, FileInfo, FileControl = FakeDisk.new(), Stdin = FakeStdin.new([])

// Packs FASTA into the file "ref", and opens that. Other modules' tests use this too.
pub fn packed(text: Str, block_size: Size = usual_block_size) -> Genome {
  io.save("fasta", text)
  io.save_with("ref", write => pack(io.reader("fasta"), write, block_size))
  open("ref")
}

const letters = "ACGTNNNNNnnacgtRRYaC"

// Packs the letters as the second of two sequences, "b", in the file "ref".
fn pack_sample(block_size: BlockSize) -> List<u8> {
  _ = packed(">a\nGGG\n>b\n{letters}\n", block_size)
  io.read("ref")
}

fn Genome.stretch(edit self, name: Str, start: Size, end: Size) -> List<u8> {
  @letters(name, Span { start, end })
}

test "every stretch reads back, wherever the blocks end" {
  _ = pack_sample(each(1, 3, 4, 5, 20, 21))
  var reference = open("ref")
  for start in 0..=letters.size {
    for end in start..=letters.size {
      expect reference.stretch("b", start, end) == letters.bytes[start..end]
    }

    expect reference.stretch("a", 0, 3) == "GGG".bytes
  }
}

test "a stretch is read from its own blocks alone" {
  var saved = pack_sample(5)
  for i, entry in (try open("ref").sequences.get("b")).blocks {
    if i != 2 { saved[entry.offset..entry.offset + entry.byte_count].fill(0) }
  }

  io.save("ref", saved)
  var reference = open("ref")
  expect reference.stretch("b", 10, 15) == letters.bytes[10..15]
  expect reference.stretch("b", 10, 16) fails Damaged { reason: "ref is damaged near b:16" }
}

fn read_everything() -> List<u8> {
  var reference = open("ref")
  reference.stretch("a", 0, 3) + reference.stretch("b", 0, letters.size)
}

test "a change to any byte is noticed, and so is a file that's cut short" {
  saved = pack_sample(8)
  for at, byte in saved {
    var changed = copy saved
    changed[at] = byte ^ 1
    io.save("ref", changed)
    expect read_everything() fails Damaged { .. }

    io.save("ref", saved[..at])
    expect read_everything() fails Damaged { .. }
  }
}

test "a directory that gives one block two sizes is damage, even with a right checksum" {
  _ = pack_sample(20)
  var reference = open("ref")
  short_blocks = copy (try reference.sequences.get("a")).blocks
  reference.sequences["b"] = Sequence { name: "b", size: 20, blocks: short_blocks }
  expect reference.stretch("a", 0, 3) == "GGG".bytes
  expect reference.stretch("b", 0, 20) fails Damaged { .. }
}

// Saved lines hold this hash, so a change to it would cut them off from a reference that's packed
// again.
test "the fingerprint is a hash of every name and letter, however they're laid out" {
  text = each(">a\nGGG\n>b\n{letters}\n", ">a first\r\nG G\r\n\r\nG\r\n>b\r\n{letters}")
  expect packed(text, each(1, 3, 8, 100)).fingerprint == sha256.sha256(">a\nGGG>b\n{letters}")
}

test "no two genomes share a fingerprint" {
  var genomes: List<Text> = [
    ">a\nGGG\n>b\n{letters}",
    ">a\nGGG\n>c\n{letters}",
    ">b\nGGG\n>a\n{letters}",
    ">b\n{letters}\n>a\nGGG",
    ">a\nGGG{letters[..1]}\n>b\n{letters[1..]}",
    ">aG\nGG\n>b\n{letters}",
    ">a\nGGGb{letters}",
    ">a\nGGG\n>b\n{letters}A",
    ">a\nGGG\n>b\n{letters}\n>c\nA",
  ]

  for at, letter in letters.bytes {
    for other in [u8('K'), letter ^ 0x20] {
      genomes.push(">a\nGGG\n>b\n{letters[..at]}{Char(other)}{letters[at + 1..]}")
    }
  }

  expect Set.of(genomes.map(text => packed(text, 8).fingerprint)).size == genomes.size
}

// Saves the sample with a changed directory, and with a checksum that's right for it.
fn save_with_directory(change: fn(edit Directory)) {
  whole = pack_sample(8)
  var directory = read_directory(io.open("ref")) else panic("it was just packed")
  blocks = whole[..whole.size - trailer_size - bytes.encode(directory).size]
  change(edit directory)
  saved = bytes.encode(directory)
  io.save("ref", concat([
    blocks,
    saved,
    u64(saved.size).le_bytes(),
    crc.crc32(0, saved).le_bytes(),
  ]))
}

test "a directory that can't be its file's is damage, even with a right checksum" {
  save_with_directory((edit _directory) => {})
  expect read_everything() == "GGG{letters}".bytes

  save_with_directory((edit directory) => directory.sequences[1].blocks.truncate(2))
  expect open("ref") fails Damaged { .. }

  save_with_directory((edit directory) => directory.sequences[1].blocks[2].byte_count += 1)
  expect open("ref") fails Damaged { .. }

  // A line that inserted into a sequence this long would overflow its size.
  save_with_directory((edit directory) => {
    directory.block_size = 1 << 56
    directory.sequences.truncate(1)
    directory.sequences[0].size = 1 << 56
  })

  expect open("ref") fails Damaged { .. }
}

test "a sequence of nothing but bases isn't too long for its file" {
  expect packed("ACGT".repeat(5000)).size_of("sequence") == 20_000
}

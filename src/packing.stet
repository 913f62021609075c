// Writes a reference's file, whose layout is at the top of genome.stet.
part of genome

// Packs FASTA, and passes the file to `write` in pieces.
pub fn pack<E>(
  take input: io.Reader,
  write: fn([u8]) fails E,
  block_size: BlockSize = usual_block_size,
) {
  var parser = fasta.Parser.new(), packer = Packer.new(block_size, write)
  for chunk in take input {
    invariant packer.is_ready()

    parser.feed(chunk, item => {
      invariant packer.is_ready()

      packer.add(item, write)
    })
  }

  parser.finish(item => {
    invariant packer.is_ready()

    packer.add(item, write)
  })

  packer.finish(write)
}

type Packer {
  block_size: BlockSize,
  offset: Size = magic.size,
  sequences: List<Sequence> = [],
  pending: List<u8> = [],  // The last sequence's letters that don't fill a block yet.
  hash: Sha256 = Sha256.new(),
  written: Given,
  // Each sequence's letters that are in blocks.
  flushed: ProofOnly<List<List<u8>>> = proof_only([]),
}

// Whether what's been written holds the flushed letters, where the entries say that it does.
spec fn Packer.is_sound(self) -> Bool {
  @offset == @written.size
    and @flushed.size == @sequences.size
    and every k, sequence in @sequences { is_stored(@flushed[k], @written, sequence, @block_size) }
}

// Whether more letters can follow, since the last sequence's blocks are all full.
spec fn Packer.is_open(self) -> Bool {
  @is_sound()
    and if @sequences.last() is some(last) {
      last.size == last.blocks.size * @block_size
    } else {
      @pending.size == 0
    }
}

spec fn Packer.is_ready(self) -> Bool { @is_open() and @pending.size < @block_size }

// All the letters that sequence `k` has been given.
spec fn Packer.letters(self, k: Int) -> [u8] {
  (@flushed.get(k) else []) + if k == @sequences.size - 1 { @pending } else { [] }
}

spec fn Packer.names(self) -> [Text] { @sequences.map(sequence => sequence.name) }

// Whether the source's name was given, and only ever with the source's letters.
spec fn Packer.was_given(self, source: Source) -> Bool {
  @names().has(source.name) and every k, name in @names() {
    if name == source.name { @letters(k) == source.letters }
  }
}

fn Packer.new<E>(block_size: BlockSize, write: fn([u8]) fails E) -> Packer {
  claim if succeeds { result.is_ready() and result.sequences.size == 0 }

  var written = nothing_given()
  give(magic, edit written, write)
  Packer { block_size, written }
}

fn Packer.add<E>(edit self, item: fasta.Item, write: fn([u8]) fails E) {
  proved require @is_ready()
  claim if succeeds { @is_ready() }

  // A name begins a sequence, letters go at the end of the last one, and nothing else changes.
  claim if succeeds {
    @names() == (old self).names() + if item is :name(name) { [name] } else { [] }
  }

  claim if succeeds {
    every k in 0..@sequences.size {
      @letters(k)
        == (old self).letters(k)
          + if item is :letters(added) and k == @sequences.size - 1 { added } else { [] }
    }
  }

  match item {
    :name(name) => @begin_sequence(name, write)
    :letters(letters) => @add_letters(letters, write)
  }
}

fn Packer.begin_sequence<E>(edit self, name: Str, write: fn([u8]) fails E) {
  proved require @is_ready()
  claim if succeeds { @is_ready() and @names() == (old self).names() + [name] }
  claim if succeeds {
    every k in 0..@sequences.size { @letters(k) == (old self).letters(k) }
  }

  @flush(write)
  @hash.add(">{name}\n")
  @sequences.push(Sequence { name, size: 0, blocks: [] })
  @flushed = proof_only(@flushed + [[]])
}

fn Packer.add_letters<E>(edit self, letters: [u8], write: fn([u8]) fails E) {
  proved require @is_ready()
  claim if succeeds { @is_ready() and @names() == (old self).names() }
  claim if succeeds {
    every k in 0..@sequences.size {
      @letters(k) == (old self).letters(k) + if k == @sequences.size - 1 { letters } else { [] }
    }
  }

  if @sequences.is_empty() { panic("the parser gives a name before any letters") }
  var rest = letters
  while not rest.is_empty() {
    invariant @is_ready()
      and @names() == (old self).names()
      and @sequences.size == (old @sequences).size
    invariant @letters(@sequences.size - 1) + rest
      == (old self).letters(@sequences.size - 1) + letters

    fitting = rest.first_items(@block_size - @pending.size)
    @pending.extend(fitting)
    rest = rest[fitting.size..]
    if @pending.size == @block_size { @flush(write) }
  }
}

fn Packer.flush<E>(edit self, write: fn([u8]) fails E) {
  proved require @is_open() and @pending.size <= @block_size
  claim @block_size == old @block_size
  claim if succeeds {
    @is_sound()
      and @pending.size == 0
      and @names() == (old self).names()
      and @sequences.size == (old @sequences).size
  }

  claim if succeeds {
    every k in 0..@sequences.size { @letters(k) == (old self).letters(k) }
  }

  claim if succeeds and (old @pending).size == @block_size { @is_open() }

  if @pending.is_empty() { return }
  saved = block.encode(@pending)
  spec before = self
  give(saved, edit @written, write)

  last = @sequences.size - 1
  edit sequence = @sequences[last]
  sequence.size += @pending.size
  sequence.blocks.push(BlockEntry {
    offset: @offset,
    byte_count: saved.size,
    checksum: crc.crc32(0, saved),
  })

  @flushed = proof_only(@flushed.with_item_at(last, @flushed[last] + @pending))
  prove every k in 0..last { is_stored(@flushed[k], @written, @sequences[k], @block_size) }

  proof {
    stays_stored(before.flushed[last], before.written, saved, before.sequences[last], @block_size)
  }

  @offset += saved.size
  @hash.add(@pending)
  @pending.clear()
}

// Writing more to a file disturbs nothing that it already holds.
proof fn stays_stored(
  letters: [u8],
  contents: [u8],
  more: [u8],
  sequence: Sequence,
  block_size: Size,
) {
  require is_stored(letters, contents, sequence, block_size)
  claim is_stored(letters, contents + more, sequence, block_size)
}

fn Packer.finish<E>(edit self, write: fn([u8]) fails E) {
  proved require @is_ready()

  // The file has each sequence's letters under its name, where `open` will find them.
  claim every source: Source {
    if succeeds and source.contents == @written and (old self).was_given(source) {
      is_packed(source)
    }
  }

  @flush(write)
  directory = Directory {
    block_size: @block_size,
    fingerprint: copy @hash.digest()[..],
    sequences: @sequences,
  }

  saved = bytes.encode(directory)
  ending = concat([saved, u64(saved.size).le_bytes(), crc.crc32(0, saved).le_bytes()])
  spec before = @written
  give(ending, edit @written, write)
  prove ends_with_directory(@written, directory)
  prove every k, sequence in directory.sequences {
    is_stored((old self).letters(k), @written, sequence, directory.block_size)
  } by {
    stays_stored(@flushed[k], before, ending, sequence, @block_size)
  }
}

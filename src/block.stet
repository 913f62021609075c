// Packs a stretch of letters at two bits each. What two bits can't say goes in two run tables, one
// for unknown letters and one for lowercase regions.
import bytes { Bytes }

// Positions count from 0 at the start of the block, and `end` is just past the run.
data LowercaseRun { start: Size, end: Size }
data UnknownRun { start: Size, end: Size, letter: u8 }

pub type Block {
  pub readonly size: Size,
  bases: List<u8>,  // Four to a byte, with the first in the lowest bits.
  unknown: List<UnknownRun>,
  lowercase: List<LowercaseRun>,
}
  claim @bases.size == (@size + 3) / 4
  claim every run in @unknown { run.start < run.end <= @size }
  claim every run in @lowercase { run.start < run.end <= @size }

pub Block is Bytes { is_saved = true }

// Any stretch of any bytes comes back exactly as it was packed.
pub proof fn unpacking_undoes_packing(letters: [u8]) { claim pack(letters).unpack() == letters }

pub fn pack(letters: [u8]) -> Block {
  claim result.size == letters.size
  claim every at in 0..letters.size { result.letter(at) == letters[at] }

  bases = pack_bases(letters)
  unknown = find_unknown_runs(letters)
  lowercase = find_lowercase_runs(letters)
  prove every at in 0..letters.size {
    rebuilt(code_at(bases, at), unknown_at(unknown, at), is_lowercase_at(lowercase, at))
      == letters[at]
  } by {
    parts_rebuild(letters[at])
  }

  Block { size: letters.size, bases, unknown, lowercase }
}

pub fn Block.unpack(self) -> List<u8> {
  claim result.size == @size
  claim every at in 0..@size { result[at] == @letter(at) }

  var letters = unpack_bases(@bases)
  letters.truncate(@size)
  restore_unknown(edit letters, @unknown)
  restore_lowercase(edit letters, @lowercase)
  letters
}

// Whether these bytes are a saved block that holds exactly these letters.
pub spec fn is_saved_as(letters: [u8], saved: [u8]) -> Bool {
  any packed: Block {
    bytes.spells(saved, packed)
      and packed.size == letters.size
      and every at in 0..letters.size { packed.letter(at) == letters[at] }
  }
}

pub fn encode(letters: [u8]) -> List<u8> {
  claim is_saved_as(letters, result)

  bytes.encode(pack(letters))
}

pub fn decode(saved: [u8]) -> List<u8>? {
  claim every letters: List<u8> {
    if is_saved_as(letters, saved) { result == letters }
  }

  bytes.try_decode<Block>(saved)?.unpack()
}

// What a block means: the letter that it holds at each position.
spec fn Block.letter(self, at: Int) -> u8 {
  rebuilt(code_at(@bases, at), unknown_at(@unknown, at), is_lowercase_at(@lowercase, at))
}

spec fn rebuilt(code: u8, unknown: u8?, is_lower: Bool) -> u8 {
  (unknown else base_of(code)) | if is_lower { case_bit } else { 0 }
}

proof fn parts_rebuild(letter: u8) {
  claim if is_base(letter) {
    rebuilt(code_of(letter), none, is_lowercase(letter)) == letter
  }

  claim rebuilt(code_of(letter), uppercase(letter), is_lowercase(letter)) == letter
}

spec fn code_at(bases: [u8], at: Int) -> u8 { code_in(bases.get(at / 4) else 0, at % 4) }

spec fn code_in(byte: u8, slot: Int) -> u8 {
  match slot {
    0 => byte & 3
    1 => (byte >> 2) & 3
    2 => (byte >> 4) & 3
    else => byte >> 6
  }
}

spec fn unknown_at(runs: [UnknownRun], at: Int) -> u8? {
  last = try runs.last()
  if last.start <= at < last.end { last.letter } else { unknown_at(runs[..runs.size - 1], at) }
}

spec fn is_lowercase_at(runs: [LowercaseRun], at: Int) -> Bool {
  last = runs.last() else return false
  last.start <= at < last.end or is_lowercase_at(runs[..runs.size - 1], at)
}

const case_bit: u8 = 0x20

fn is_lowercase(letter: u8) -> Bool { letter & case_bit != 0 }
fn uppercase(letter: u8) -> u8 { letter & ~case_bit }

fn is_base(letter: u8) -> Bool { uppercase(letter) is 'A' | 'C' | 'G' | 'T' }

// These two bits of a base's ASCII code tell the four apart, in either case.
fn code_of(letter: u8) -> u8 { (letter >> 1) & 3 }

table base_of(code: u8) -> u8 {
  0    => 'A'
  1    => 'C'
  2    => 'T'
  else => 'G'
}

fn pack_four(a: u8, b: u8, c: u8, d: u8) -> u8 {
  claim code_in(result, 0) == code_of(a) and code_in(result, 1) == code_of(b)
  claim code_in(result, 2) == code_of(c) and code_in(result, 3) == code_of(d)

  code_of(a) | (code_of(b) << 2) | (code_of(c) << 4) | (code_of(d) << 6)
}

fn pack_bases(letters: [u8]) -> List<u8> {
  claim result.size == (letters.size + 3) / 4
  claim every at in 0..letters.size { code_at(result, at) == code_of(letters[at]) }

  var bases = List.filled_by(letters.size / 4, i => {
    pack_four(letters[4 * i], letters[4 * i + 1], letters[4 * i + 2], letters[4 * i + 3])
  })

  // The last byte is padded with zeros.
  rest = letters[4 * bases.size..]
  if not rest.is_empty() {
    bases.push(pack_four(rest[0], rest.get(1) else 0, rest.get(2) else 0, 0))
  }

  bases
}

fn unpack_bases(bases: [u8]) -> List<u8> {
  claim result.size == 4 * bases.size
  claim every at in 0..result.size { result[at] == base_of(code_at(bases, at)) }

  var letters = List.filled(4 * bases.size, u8(0))
  for i, byte in bases {
    letters[4 * i] = base_of(byte & 3)
    letters[4 * i + 1] = base_of((byte >> 2) & 3)
    letters[4 * i + 2] = base_of((byte >> 4) & 3)
    letters[4 * i + 3] = base_of(byte >> 6)
  }

  letters
}

fn find_unknown_runs(letters: [u8]) -> List<UnknownRun> {
  claim every run in result { run.start < run.end <= letters.size }
  claim every at in 0..letters.size {
    unknown_at(result, at) == if is_base(letters[at]) { none } else { uppercase(letters[at]) }
  }

  var runs = List<UnknownRun>(), end: Size = 0
  while end < letters.size {
    invariant every at in 0..letters.size {
      unknown_at(runs, at)
        == if at >= end or is_base(letters[at]) { none } else { uppercase(letters[at]) }
    }

    start = run_end(letters, end, letter => is_base(letter))
    if start == letters.size { break }
    unknown = uppercase(letters[start])
    end = run_end(letters, start, letter => uppercase(letter) == unknown)

    runs.push(UnknownRun { start, end, letter: unknown })
  }

  runs
}

fn find_lowercase_runs(letters: [u8]) -> List<LowercaseRun> {
  claim every run in result { run.start < run.end <= letters.size }
  claim every at in 0..letters.size { is_lowercase_at(result, at) == is_lowercase(letters[at]) }

  var runs = List<LowercaseRun>(), end: Size = 0
  while end < letters.size {
    invariant every run in runs { run.start < run.end <= end }

    start = run_end(letters, end, letter => not is_lowercase(letter))
    if start == letters.size { break }
    end = run_end(letters, start, letter => is_lowercase(letter))
    runs.push(LowercaseRun { start, end })
  }

  runs
}

// Returns the position of the first letter, from `start` on, that doesn't belong to the run.
inline fn run_end(letters: [u8], start: Size, belongs: fn(u8) -> Bool) -> Size {
  start + (letters[start..].find_where(letter => not belongs(letter)) else letters.size - start)
}

fn restore_unknown(edit letters: [u8], runs: [UnknownRun]) {
  require every run in runs { run.start < run.end <= letters.size }
  claim every at in 0..letters.size { letters[at] == (unknown_at(runs, at) else (old letters)[at]) }

  for run in runs { letters[run.start..run.end].fill(run.letter) }
}

fn restore_lowercase(edit letters: [u8], runs: [LowercaseRun]) {
  require every run in runs { run.start < run.end <= letters.size }
  claim every at in 0..letters.size {
    letters[at] == (old letters)[at] | if is_lowercase_at(runs, at) { case_bit } else { 0 }
  }

  for run in runs {
    for edit letter in letters[run.start..run.end] { letter |= case_bit }
  }
}

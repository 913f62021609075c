// Made-up genomes, for trying things without real data. A seed always gives the same letters.
import random
import ./fasta

// Writes FASTA for the sequences chr1, chr2 and so on.
pub fn write_fasta<E>(seed: Int, count: Size, size: Size, write: fn([u8]) fails E) {
  // Stretches are about as long as a real repeat, but even a short sequence gets several.
  longest_stretch = min(size / 8 + 1, 2000)
  for number in 1..=count {
    write(">chr{number}\n")
    var rng = random.stream(seed, number), wrapper = fasta.Wrapper.new(), remaining = size
    while remaining > 0 {
      length = min(1 + rng.below(longest_stretch), remaining)
      letters = stretch(edit rng, length)
      wrapper.add(letters, write)
      remaining -= letters.size
    }

    wrapper.finish(write)
  }
}

fn stretch(edit rng: random.Rng, size: Size) -> List<u8> {
  choices = match rng.below(10) {
    0 => "NNNN"
    1..=4 => "acgt"
    else => "ACGT"
  }

  var letters = rng.bytes(size)
  for edit letter in letters { letter = choices[letter % 4] }
  letters
}

// What each command reads, writes and prints. A path that's none stands for standard input.
import io
import ./genome

pub fn pack(fasta_path: Path?, out: Path) {
  check_unused(out)
  io.save_with(out, write => {
    genome.pack(io.reader_or_stdin(fasta_path), write)
    check_unused(out)  // Packing can take minutes, in which another run may have used the name.
  })
}

// Replacing a reference would leave all of its lines unreadable.
fn check_unused(path: Path) {
  if io.exists(path) { fail io.error(path, :exists) }
}

pub fn info(reference_path: Path) {
  reference = genome.open(reference_path)
  for name, sequence in reference.sequences { Console.print("{name}\t{sequence.size}") }
}

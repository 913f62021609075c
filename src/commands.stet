// What each command reads, writes and prints. A path that's none stands for standard input.
import io
import ./fasta
import ./genome { Genome }
import ./places { Region, Span }

pub fn pack(fasta_path: Path?, out: Path) {
  check_unused(out)
  io.save_with(out, write => {
    genome.pack(io.reader_or_stdin(fasta_path), write)
    check_unused(out)  // Packing can take minutes, in which another run may have used the name.
  })
}

// Replacing a reference would leave all of its lines unreadable.
fn check_unused(path: Path) {
  if io.exists(path) { fail io.error(path, :exists) }
}

pub fn info(reference_path: Path) {
  reference = genome.open(reference_path)
  for name, sequence in reference.sequences { Console.print("{name}\t{sequence.size}") }
}

pub fn extract(reference_path: Path, requests: [Text], is_raw: Bool) {
  var reference = genome.open(reference_path)
  titles = if requests.is_empty() { reference.sequences.keys() } else { copy requests }

  // Check every region first, so that a mistake in one prints nothing.
  regions = titles.map(title => find_region(reference, title))
  io.with_stdout(
    write => for i, region in regions {
      if is_raw {
        reference.read(region.sequence, region.span, write)
        write("\n")
      } else {
        write(">{titles[i]}\n")
        var wrapper = fasta.Wrapper.new()
        reference.read(region.sequence, region.span, letters => wrapper.add(letters, write))
        wrapper.finish(write)
      }
    }
  )
}

// A sequence's name stands for all of it, even if the name has a colon.
fn find_region(reference: Genome, text: Str) -> Region {
  if reference.sequences.has(text) or not text.has(':') {
    return Region { sequence: text, span: Span { start: 0, end: reference.size_of(text) } }
  }

  region = places.parse_region(text)
  region.check_within(reference.size_of(region.sequence))
  region
}

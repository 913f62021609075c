// Writes a line's edits as VCF with no samples.
import ./failures { Refused }
import ./genome { Genome }
import ./lines { Line }
import ./places { Region, Span }
import ./vcf_input { fixed_columns }

// The reference has `original` at `start`, where the line has `alternative`. They're REF and ALT.
data Record { start: Size, original: List<u8>, alternative: List<u8> }

spec fn Record.end(self) -> Int { @start + @original.size }

// Whether the records go by position, and no two share a letter of the reference.
spec fn are_in_order(found: [Record]) -> Bool {
  every j in 0..found.size {
    every i in 0..j { found[i].end() <= found[j].start }
  }
}

pub fn encode(line: Line, edit reference: Genome) -> List<u8> {
  proved require line.is_line_of(reference)

  var text = copy "##fileformat=VCFv4.2\n".bytes
  for name, changes in line.overlays {
    text.extend("##contig=<ID={name},length={changes.reference_size}>\n")
  }

  text.extend("{fixed_columns}\n")
  for name, _ in line.overlays {
    invariant identical(reference.sequences, old reference.sequences)

    for record in records(line, edit reference, name) { text.extend(record.row(name)) }
  }

  text
}

fn Record.row(self, sequence: Str) -> List<u8> {
  concat(["{sequence}\t{@start + 1}\t.\t", @original, "\t", @alternative, "\t.\tPASS\t.\n"])
}

fn records(line: Line, edit reference: Genome, name: Str) -> List<Record> {
  proved require line.has_region(reference, Region {
    sequence: name,
    span: Span { start: 0, end: 0 },
  })

  claim identical(reference.sequences, old reference.sequences)
  claim if succeeds { are_in_order(result) }

  changes = line.overlays[name]
  if changes.size == 0 or changes.reference_size == 0 {
    fail Refused { reason: "{name} has no letters left, which VCF can't express" }
  }

  var found = List<Record>()
  stretches = changes.stretches()
  for i, stretch in stretches {
    invariant identical(reference.sequences, old reference.sequences)
    invariant are_in_order(found)
    invariant every record in found { i > 0 and record.end() <= stretches[i - 1].in_reference.end }

    original = reference.letters(name, stretch.in_reference)
    alternative = line.letters(edit reference, Region { sequence: name, span: stretch.in_line })
    if alternative != original {
      found.push(Record { start: stretch.in_reference.start, original, alternative })
    }
  }

  found
}

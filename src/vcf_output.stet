// Writes a line's edits as VCF with no samples.
import ./failures { Refused }
import ./genome { Genome }
import ./lines { Line }
import ./places { Region }
import ./vcf_input { fixed_columns }

// The reference has `original` at `start`, where the line has `alternative`. They're REF and ALT.
data Record { start: Size, original: List<u8>, alternative: List<u8> }

pub fn encode(line: Line, edit reference: Genome) -> List<u8> {
  var text = copy "##fileformat=VCFv4.2\n".bytes
  for name, changes in line.overlays {
    text.extend("##contig=<ID={name},length={changes.reference_size}>\n")
  }

  text.extend("{fixed_columns}\n")
  for name, _ in line.overlays {
    for record in records(line, edit reference, name) { text.extend(record.row(name)) }
  }

  text
}

fn Record.row(self, sequence: Str) -> List<u8> {
  concat(["{sequence}\t{@start + 1}\t.\t", @original, "\t", @alternative, "\t.\tPASS\t.\n"])
}

fn records(line: Line, edit reference: Genome, name: Str) -> List<Record> {
  changes = line.overlays[name]
  if changes.size == 0 or changes.reference_size == 0 {
    fail Refused { reason: "{name} has no letters left, which VCF can't express" }
  }

  var found = List<Record>()
  for stretch in changes.stretches() {
    original = reference.letters(name, stretch.in_reference)
    alternative = line.letters(edit reference, Region { sequence: name, span: stretch.in_line })
    if alternative != original {
      found.push(Record { start: stretch.in_reference.start, original, alternative })
    }
  }

  found
}

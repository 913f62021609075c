// Writes a line's edits as VCF with no samples.
import ./genome { Genome }
import ./lines { Line }
import ./vcf_input { fixed_columns }
import ./vcf_records { Record, records }

pub fn encode(line: Line, edit reference: Genome) -> List<u8> {
  proved require line.is_line_of(reference)

  var text = copy "##fileformat=VCFv4.2\n".bytes
  for name, overlay in line.overlays {
    text.extend("##contig=<ID={name},length={overlay.reference_size}>\n")
  }

  text.extend("{fixed_columns}\n")
  for name, _ in line.overlays {
    for record in records(line, edit reference, name) { text.extend(row(name, record)) }
  }

  text
}

fn row(sequence: Str, record: Record) -> List<u8> {
  Record { start, original, alternative } = record
  concat(["{sequence}\t{start + 1}\t.\t", original, "\t", alternative, "\t.\tPASS\t.\n"])
}

// Reads the input of one `edit` command, which is an edits file or a VCF.
import ./edits { Edit }
import ./failures { Refused }
import ./inputs
import ./requests { Request }
import ./vcf_input

pub type Format = plain | vcf(vcf_input.Choice)

// All that one input asks for, and how many of a VCF's records were skipped.
pub data Batch { asked: List<Numbered>, skipped_count: Size = 0 }

pub data Numbered { line_number: Int, request: Request }

pub fn read(path: Path?, format: Format) -> Batch {
  // Only a VCF may ask for nothing, since its header shows that it arrived.
  claim if succeeds and format is :plain { result.asked.size > 0 }

  var batch = match format {
    :plain => read_plain(path)
    :vcf(choice) => read_vcf(path, choice)
  }

  // In this order, edits that are close together share the reading of a block.
  batch.asked.sort_by(each => (each.request.region.sequence[..], each.request.region.span.start))
  batch
}

fn read_plain(path: Path?) -> Batch {
  asked = read_requests(path, text => requests.parse(text))
  if asked.is_empty() { fail Refused { reason: "there are no edits to add" } }
  Batch { asked }
}

fn read_vcf(path: Path?, choice: vcf_input.Choice) -> Batch {
  var parser = vcf_input.Parser.new(choice)
  asked = read_requests(path, text => parser.read(text))
  Batch { asked, skipped_count: parser.finish() }
}

fn read_requests(path: Path?, parse: fn([u8]) -> Request? fails Refused) -> List<Numbered> {
  var asked = List<Numbered>()
  inputs.each_line(path, (line_number, text) => {
    if parse(text) is some(request) { asked.push(Numbered { line_number, request }) }
  })

  asked
}

// Returns the last line that asks for any of these edits.
pub fn Batch.last_line_asking(self, sequence: Str, changes: [Edit]) -> Int {
  asking = @asked.filter(each => changes.any(change => each.request.asks_for(sequence, change)))
  asking.map(each => each.line_number).max() else panic("a refusal names at least one new edit")
}

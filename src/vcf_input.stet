// Reads VCF, the usual text form of a plant's variants. After any `##` lines, it has a header and
// then records, with tabs between their columns:
//
//   #CHROM  POS  ID  REF  ALT  QUAL  FILTER  INFO  FORMAT  tall   dwarf
//   chr1    2    .   C    T,G  60    PASS    .     GT:DP   1/1:9  0|2:12
//
// A sample's GT has an allele for each copy of the sequence, where 0 is REF and 1 is the first ALT.
import ./alphabet
import ./failures { Refused }
import ./places
import ./requests { Request }

// What every header starts with.
pub const fixed_columns = "#CHROM\tPOS\tID\tREF\tALT\tQUAL\tFILTER\tINFO"

const format_column = 8
const first_sample_column = 9

// A place in a GT, counted from 1.
pub type Haplotype = Int where it >= 1

// Whose alleles to read.
pub data Choice { sample: Text? = none, haplotype: Haplotype? = none }

data Header { column_count: Size, sample_column: Size? }

pub type Parser { choice: Choice, header: Header? = none, skipped_count: Size = 0 }

pub fn Parser.new(choice: Choice) -> Parser { Parser { choice } }

// Reads the file's next line. Returns none if it isn't a record, or is one that's skipped.
pub fn Parser.read(edit self, line: [u8]) -> Request? {
  // After the header, a line that isn't blank is refused, gives a request or is counted.
  claim if succeeds {
    is_record = old @header is not none and line.utf8() is some(row) and not row.is_blank()
    @skipped_count == old @skipped_count + Int(is_record and result is none)
  }

  claim if old @header is not none { @header == old @header }

  text = line.utf8() else fail Refused { reason: "the line isn't UTF-8" }
  if text.is_blank() { return none }

  header = @header else {
    if not text.starts_with("##") { @header = parse_header(text, @choice.sample) }
    return none
  }

  // From here on there are no comments, since a sequence's name may start with # or ##.
  if text.starts_with(fixed_columns) { fail Refused { reason: "there's already a #CHROM header" } }
  request = parse_record(text.split('\t').list(), header, @choice.haplotype)
  if request is none { @skipped_count += 1 }
  request
}

// Returns how many records were skipped.
pub fn Parser.finish(self) -> Size {
  if @header is none { fail Refused { reason: "there's no #CHROM header" } }
  @skipped_count
}

fn parse_header(text: Str, sample: Text?) -> Header {
  if text != fixed_columns and not "{text}\t".starts_with("{fixed_columns}\tFORMAT\t") {
    columns = fixed_columns.replace("\t", " ")
    fail Refused {
      reason: "expected a tab-separated header: {columns}, then any FORMAT and samples",
    }
  }

  names = text.split('\t').list()
  picked = List
    .filled_by(names.size, column => column)
    .filter(column => column >= first_sample_column and (sample is none or sample == names[column]))
  if sample is some(name) {
    if picked.is_empty() { fail Refused { reason: "there's no sample named {name}" } }
    if picked.size > 1 {
      fail Refused { reason: "there are {picked.size} samples named {name}" }
    }
  } else if picked.size > 1 {
    fail Refused { reason: "there are {picked.size} samples, so pick one with --sample" }
  }

  Header { column_count: names.size, sample_column: picked.first() }
}

// Returns none if the record is skipped.
fn parse_record(fields: [Str], header: Header, haplotype: Haplotype?) -> Request? {
  // A record that passed its filter and has an allele asks for all of it, in place of REF at POS.
  // Any other is skipped.
  claim if succeeds {
    fields is [sequence, position, _, expected, alts, _, filter, ..]
      and if filter is "PASS" | "." {
        chosen_alt(alts, fields, header, haplotype) returns chosen
          and if chosen is some(wanted) {
            result is some(request)
              and request.region.sequence == sequence
              and parsed_int(position) is some(first)
              and request.is_replacement(first - 1, expected, wanted)
          } else {
            result is none
          }
      } else {
        result is none
      }
  }

  if fields.size != header.column_count {
    fail Refused {
      reason: "expected {header.column_count} tab-separated columns, not {fields.size}",
    }
  }

  [sequence, position, _, expected, alts, _, filter, ..] =
    fields else panic("a header has the fixed columns")
  if filter is not "PASS" | "." { return none }

  wanted = try chosen_alt(alts, fields, header, haplotype)
  start = places.parse_index(position)
    else fail Refused { reason: "POS {position} isn't a position, counted from 1" }
  check_allele("REF", expected)
  check_allele("ALT", wanted)
  if wanted == expected { fail Refused { reason: "ALT is the same as REF" } }
  requests.replacement(sequence, start, expected, wanted)
}

// Returns none if the allele is REF, isn't known, or is the `*` of another record's deletion.
fn chosen_alt(alts: Str, fields: [Str], header: Header, haplotype: Haplotype?) -> Str? {
  wanted = if header.sample_column is some(column) {
    genotype = find_genotype(fields[format_column], fields[column])
    try numbered_alt(alts, try chosen_allele(genotype, haplotype))
  } else if alts.has(',') {
    fail Refused { reason: "there are several ALTs, and no sample to choose among them" }
  } else {
    alts
  }

  if wanted is "." | "*" { none } else { wanted }
}

fn find_genotype(format: Str, sample: Str) -> Str {
  missing = "the sample has no GT"
  index = format.split(':').list().find("GT") else fail Refused { reason: missing }
  sample.split(':').get(index) else fail Refused { reason: missing }
}

const allele_separators = ascii_set("/|")

// Returns the allele's number, or none for a dot, which means that it isn't known.
fn chosen_allele(genotype: Str, haplotype: Haplotype?) -> Int? {
  parts = genotype.split_in(allele_separators)
  if parts.any(each => each != "." and each.parse_digits(10) is none) {
    fail Refused { reason: "GT {genotype} isn't a genotype such as 1/1 or 0|1" }
  }

  alleles = parts.map(each => each.parse_digits(10))
  if alleles.all(allele => allele == alleles[0]) { return alleles[0] }

  nth = haplotype
    else fail Refused { reason: "GT {genotype} is mixed, so pick an allele with --haplotype" }
  if nth > alleles.size {
    fail Refused { reason: "GT {genotype} has no haplotype {nth}" }
  }

  alleles[nth - 1]
}

// Returns none for 0, which is REF.
fn numbered_alt(alts: Str, allele: Int) -> Str? {
  if allele == 0 { return none }
  alts.split(',').get(allele - 1) else fail Refused { reason: "ALT has no allele {allele}" }
}

fn check_allele(column: Str, letters: Str) {
  if letters.is_empty() { fail Refused { reason: "{column} is empty" } }
  alphabet.check_letters(letters) catch e { fail Refused { reason: "in {column}, {e.reason}" } }
}

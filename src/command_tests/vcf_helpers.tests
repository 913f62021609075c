// Ways to write a VCF, and to check one that's printed.
import server/scenarios { CommandResult, run_command }
import ./helpers { prints }

pub fn tabbed(text: Str) -> Text { text.replace(" ", "\t") + "\n" }

// A VCF with no samples, whose records start on line 2.
pub fn sites(records: [Text]) -> Text {
  rows = records.map(record => tabbed("{record} . PASS ."))
  tabbed("#CHROM POS ID REF ALT QUAL FILTER INFO") + rows.join("")
}

pub fn make_unedited(reference: Str, line: Str) {
  expect run_command("edit {reference} - --vcf -l {line}", input: sites([])) == CommandResult {}
}

// What `edits --vcf` prints, given the name and size of each of the reference's sequences.
pub fn prints_vcf(sizes: [(Text, Int)], records: [Text]) -> CommandResult {
  contigs = sizes.map(((name, size)) => "##contig=<ID={name},length={size}>\n").join("")
  prints("##fileformat=VCFv4.2\n{contigs}{sites(records)}")
}

// The VCF of `line` has no letter in two records, and makes a new line with the same letters.
pub fn expect_round_trip(reference: Str) {
  vcf = run_command("edits {reference} --vcf -l line").stdout
  expect run_command("edit {reference} - --vcf -l again", input: vcf) == CommandResult {}
  expect run_command("extract {reference} -l again") == run_command("extract {reference} -l line")

  var ends = Map<Text, Int>()
  for row in vcf.lines() {
    [name, position, _, original, ..] = row.split('\t').list() else continue
    first = position.to_int() else continue
    expect first >= (ends.get(name) else 1)
    ends[name] = first + original.size
  }
}

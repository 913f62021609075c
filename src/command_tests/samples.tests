// The references, lines, edits and text that several files of tests start from.
import server/scenarios { CommandResult, run_command, write_file }
import /src/main { with_files }
import ./helpers { skips }
import ./vcf_helpers { tabbed }

//                         1234567890123456789012
pub const sample = ">chr1\nACGTacgtNNnnRYACGTACGT\n>chr2 the short one\nGGCC\n"

// Runs a test on a machine that has the sample, as the text `fasta` and packed as `ref`.
pub fn with_sample(scene: fn()) {
  with_files([("fasta", sample)], () => {
    expect run_command("pack fasta -o ref") == CommandResult {}
    scene()
  })
}

//   reference   ACGT..acgtNNnnRYACGTACGT
//   line        ATGTggac----nnRYACGTACGTNN
pub const sample_edits = """
  # in no particular order
  delete chr1:7 gtNN
  substitute chr1:2 C T
  insert-after chr1:22 T NN
  insert-before chr1:5 a gg
  """

// Runs a test on a machine that also has the edits above, in the line `line`.
pub fn with_line(scene: fn()) {
  with_sample(() => {
    expect run_command("edit ref - --line line", input: sample_edits) == CommandResult {}
    scene()
  })
}

// The first version of the program wrote these, from `sample` and `sample_edits`.
pub const golden_reference: [u8] = embed "golden/sample.ref"
pub const golden_line: [u8] = embed "golden/sample.line"

// The packed sample, with a bit flipped in the byte that holds chr2's four letters.
pub fn damaged_in_chr2() -> List<u8> {
  var damaged = copy golden_reference
  damaged[65] ^= 1
  damaged
}

// Runs a test on a machine that also has the reference `crop`.
pub fn with_crop(scene: fn()) {
  with_sample(() => {
    fasta = ">chr1\nACGTacgtNNnnRYACGTACGT\n>chr2\nGCAAAATTGC\n"
    expect run_command("pack - -o crop", input: fasta) == CommandResult {}
    scene()
  })
}

pub const crop_sizes: List<(Text, Int)> = [("chr1", 22), ("chr2", 10)]

pub const calls = tabbed("""
  ##fileformat=VCFv4.2
  #CHROM POS ID REF ALT QUAL FILTER INFO FORMAT tall dwarf
  chr1 2 . C T,G 60 PASS DP=21 GT:DP 1/1:9 2/2:12
  chr1 4 rs1 TAC T 60 PASS . GT 0/1 1|1
  chr1 15 . A C 3 LowQual . GT 0/0 0/1
  chr1 16 . CGT CA . . . GT 0/0 1
  chr1 21 . G <DEL> 60 PASS . GT 1/1 ./.
  chr2 2 . CAA C,CA 60 PASS . GT 1/1 2/2
  """)

pub const phased_calls = tabbed("""
  ##fileformat=VCFv4.2
  #CHROM POS ID REF ALT QUAL FILTER INFO FORMAT dwarf
  chr2 8 . T Tgg . PASS . GT 1/1
  chr2 1 . GC C . PASS . GT 0|1
  chr2 10 . C A . PASS . GT 1|0
  """)

// Runs a test on a machine that also has `calls` in the line `dwarf`.
pub fn with_dwarf(scene: fn()) {
  with_crop(() => {
    write_file("calls", calls)
    expect run_command("edit crop calls --vcf --sample dwarf -l dwarf") == skips("2 records")
    scene()
  })
}

// Runs a test on a machine that also has the reference `tandem`, and its line `indels`, which
// inserts or deletes in three repeats.
pub fn with_indels(scene: fn()) {
  with_sample(() => {
    //              1234567890123456789
    fasta = ">chr1\nGCAAAATCGCtgtgtgACT\n>chr2\nGCAAAAT\n"
    edits = "delete chr1:6 A\ninsert-after chr1:16 G TG\ndelete chr2:4 A\ndelete chr2:6 A\n"
    expect run_command("pack - -o tandem", input: fasta) == CommandResult {}
    expect run_command("edit tandem - -l indels", input: edits) == CommandResult {}
    scene()
  })
}

// Every way to make one deletion or one of these insertions, with the letters that it leaves.
pub fn single_edits(letters: Str, insertions: [Text]) -> List<(Text, Text)> {
  var found = List<(Text, Text)>()
  for at in 0..letters.size {
    (before, rest) = (letters[..at], letters[at..])
    for size in 1..=min(rest.size, letters.size - 1) {
      found.push(("delete s:{at + 1} {rest[..size]}", before + rest[size..]))
    }

    for new in insertions {
      found.push(("insert-before s:{at + 1} {rest} {new}", before + new + rest))
      if at == 0 {
        found.push(("insert-after s:1 {letters} {new}", letters + new))
      }
    }
  }

  found
}

pub table Ending | text: Str {
  lf             | "\n"
  cr_lf          | "\r\n"
  cr             | "\r"
}

pub const mark = "\u{feff}"  // A byte-order mark.

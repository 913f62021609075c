// `edits --vcf`: how an insertion or a deletion moves to the left end of its repeat.
import server/scenarios { CommandResult, read_file_bytes, run_command, write_file }
import ./helpers { prints, stops }
import ./samples { single_edits, with_sample }
import ./vcf_helpers { expect_round_trip, prints_vcf, sites }

// Runs a test on a machine that also has the reference `repeats`.
fn with_repeats(scene: fn()) {
  with_sample(() => {
    //              123456789012345678901234567890123456         123456789012345
    fasta = ">chr1\nGCAAAATCGCTGTGTGACTcagcagcagTCNNNNAC\n>chr2\nATATATGCCCTGGGA\n"
    expect run_command("pack - -o repeats", input: fasta) == CommandResult {}
    scene()
  })
}

const repeats_sizes: List<(Text, Int)> = [("chr1", 36), ("chr2", 15)]

test "insertions and deletions are printed at the left end of their repeat" with scenarios {
  with_repeats(() => {
    expect run_command("edit repeats - -l line", input: """
      delete chr1:6 A
      insert-after chr1:16 G TG
      delete chr1:26 cag
      delete chr1:34 N
      delete chr2:5 AT
      insert-after chr2:10 C GC
      substitute chr2:13 GG AG
      """)
      == CommandResult {}
    expect run_command("edits repeats --vcf -l line") == prints_vcf(repeats_sizes, [
      "chr1 2 . CA C", "chr1 10 . C CTG", "chr1 19 . Tcag T", "chr1 30 . CN C", "chr2 1 . ATA A",
      "chr2 9 . C CCG", "chr2 13 . GG AG",
    ])
    expect run_command("to-line repeats chr1:3 chr1:6 -l line")
      == prints("chr1:3\tchr1:3\tunchanged\nchr1:6\t-\tdeleted\n")
    expect run_command("to-reference repeats chr1:3 chr1:10 chr1:16 -l line")
      == prints("chr1:3\tchr1:3\tunchanged\nchr1:10\tchr1:11\tunchanged\nchr1:16\t-\tinserted\n")
    expect run_command("touched repeats - -l line", input: "chr1 1 3 left\nchr1 5 6 right\n")
      == prints("right\tchr1:6\tdeletion of chr1:6\n")
    expect_round_trip("repeats")
  })
}

test "a record that's read keeps its place, and only moves when it's printed" with scenarios {
  with_repeats(() => {
    input = sites(["chr1 4 . A AAA", "chr1 13 . TGT T", "chr1 35 . AC A", "chr2 6 . T TAT"])
    expect run_command("edit repeats - --vcf -l line", input: input) == CommandResult {}
    expect run_command("edits repeats --vcf -l line") == prints_vcf(repeats_sizes, [
      "chr1 2 . C CAA", "chr1 10 . CTG C", "chr1 35 . AC A", "chr2 1 . A ATA",
    ])
    expect run_command("edits repeats -l line") == prints("""
      insertion of 2 letters after chr1:4\tAA
      deletion of chr1:14-15
      deletion of chr1:36
      insertion of 2 letters after chr2:6\tAT

      """)
  })
}

// The edits print these records, which give the same letters again.
fn expect_moved(edits: Str, records: [Text]) {
  with_repeats(() => {
    expect run_command("edit repeats - -l line", input: edits) == CommandResult {}
    expect run_command("edits repeats --vcf -l line") == prints_vcf(repeats_sizes, records)
    expect_round_trip("repeats")
  })
}

test "a record stops just after the one before it, as that one is printed" with scenarios {
  (edits, first, second) = each(
    ("substitute chr1:3 A G\ndelete chr1:6 A", "chr1 3 . A G", "chr1 4 . AA A"),
    ("substitute chr1:2 C G\ndelete chr1:6 A", "chr1 2 . C G", "chr1 3 . AA A"),
    ("delete chr1:4 A\ndelete chr1:6 A", "chr1 2 . CA C", "chr1 4 . AA A"),
    ("insert-after chr1:5 A A\ninsert-after chr1:6 A AA", "chr1 2 . C CA", "chr1 3 . A AAA"),
    ("insert-after chr1:4 A A\ndelete chr1:6 A", "chr1 2 . C CA", "chr1 3 . AA A"),
    ("delete chr2:1 A\ninsert-after chr2:6 T AT", "chr2 1 . AT T", "chr2 3 . A ATA"),
    ("delete chr1:6 A\ndelete chr2:5 AT", "chr1 2 . CA C", "chr2 1 . ATA A"),
  )

  expect_moved(edits, [first, second])
}

test "a record moves by its own letters, whichever edits made it" with scenarios {
  (edits, record) = each(
    ("delete chr1:5 A\ndelete chr1:6 A", "chr1 2 . CAA C"),
    ("delete chr1:6 A\ninsert-after chr1:6 A AA", "chr1 2 . C CA"),
    ("delete chr1:4 A\ninsert-after chr1:4 A A\ndelete chr1:6 A", "chr1 2 . CA C"),
    ("delete chr1:6 A\ninsert-after chr1:6 A TA", "chr1 6 . A TA"),
    ("delete chr1:5 AA\ninsert-after chr1:6 A AAA", "chr1 5 . AA AAA"),
  )

  expect_moved(edits, [record])
}

test "a record doesn't move across a letter in the other case" with scenarios {
  (edits, record) = each(
    ("insert-after chr1:6 A a", "chr1 6 . A Aa"),
    ("insert-after chr1:28 g Cag", "chr1 26 . c cagC"),
  )

  expect_moved(edits, [record])
}

// Every text of this size that's made of these letters.
fn all_texts(letters: Str, size: Int) -> List<Text> {
  var found: List<Text> = [""]
  for _ in 0..size {
    found = found.flat_map(text => letters.char_list().map(letter => "{text}{letter}"))
  }

  found
}

test "one insertion or deletion prints the same record, wherever it was typed" with scenarios {
  // Each line is a sequence of its own.
  var fasta = "", edits = "", outcomes = List<(Text, Text)>()
  insertions = [1, 2, 3].flat_map(size => all_texts("Aa", size))
  for letters in all_texts("Aa", 5) {
    for (change, after) in single_edits(letters, insertions) {
      fasta.add(">{outcomes.size}\n{letters}\n")
      edits.add(change.replace("s:", "{outcomes.size}:") + "\n")
      outcomes.push((letters, after))
    }
  }

  with_sample(() => {
    expect run_command("pack - -o short", input: fasta) == CommandResult {}
    expect run_command("edit short - -l line", input: edits) == CommandResult {}
    vcf = run_command("edits short --vcf -l line").stdout
    rows = vcf.lines().filter(row => not row.starts_with("#"))
    expect rows.size == outcomes.size

    var printed = Map<(Text, Text), Text>()
    for i, row in rows {
      record = row.trim_prefix("{i}\t")
      expect printed.get_or_insert(outcomes[i], record) == record
    }

    expect_round_trip("short")
  })
}

test "no VCF is printed if a record would move into a damaged block" with scenarios {
  with_sample(() => {
    expect run_command("pack - -o long", input: ">s\n{"A".repeat(70_000)}\n") == CommandResult {}
    expect run_command("edit long - -l line", input: "delete s:70000 A") == CommandResult {}
    expect run_command("edits long --vcf -l line").stdout.ends_with(sites(["s 1 . AA A"]))

    var damaged = read_file_bytes("long") else panic("it was just packed")
    damaged[100] ^= 1  // This byte is in the first of two blocks, and the edit is in the second.
    write_file("bad", damaged)
    expect run_command("edits bad --vcf -l line") == stops(3, "bad is damaged near s:65536")
  })
}

// `edits --vcf`: which records a line's edits make, and that they read back.
import server/scenarios { CommandResult, run_command, write_file }
import ./helpers { skips, stops }
import ./samples {
  crop_sizes, damaged_in_chr2, phased_calls, with_crop, with_dwarf, with_line, with_sample,
}
import ./vcf_helpers { expect_round_trip, make_unedited, prints_vcf }

test "a line's edits are printed as VCF" with scenarios {
  with_dwarf(() => {
    expect run_command("edit crop - --vcf --haplotype 2 -l dwarf", input: phased_calls)
      == skips("1 record")
    expect run_command("edits crop --vcf -l dwarf") == prints_vcf(crop_sizes, [
      "chr1 2 . C G", "chr1 4 . Tac T", "chr1 17 . GT A", "chr2 1 . GCA C", "chr2 8 . T Tgg",
    ])
  })
}

test "edits side by side make one record, which gains a letter if a side is empty" with scenarios {
  (edits, record) = each(
    ("substitute chr2:2 c t\ndelete chr2:3 A\ninsert-after chr2:3 A nn", "chr2 2 . CA tnn"),
    ("delete chr2:9 G\ndelete chr2:10 C", "chr2 8 . TGC T"),
    ("insert-after chr2:10 C a", "chr2 10 . C Ca"),
    ("delete chr2:2 C", "chr2 1 . GC G"),
    ("insert-before chr2:1 G t", "chr2 1 . G tG"),
    ("insert-before chr2:1 G t\ninsert-after chr2:1 G a\ndelete chr2:2 C", "chr2 1 . GC tGa"),
    ("delete chr2:1 GCAAAATTG", "chr2 1 . GCAAAATTGC C"),
    ("delete chr2:1 GCAAAATTGC\ninsert-after chr2:10 C n", "chr2 1 . GCAAAATTGC n"),
  )

  with_crop(() => {
    expect run_command("edit crop - -l line", input: edits) == CommandResult {}
    expect run_command("edits crop --vcf -l line") == prints_vcf(crop_sizes, [record])
  })
}

test "edits that cancel out make no record" with scenarios {
  edits = "delete chr2:2 C\ninsert-before chr2:2 C C"
  with_crop(() => {
    make_unedited("crop", "unedited")
    expect run_command("edits crop --vcf -l unedited") == prints_vcf(crop_sizes, [])
    expect run_command("edit crop - -l line", input: edits) == CommandResult {}
    expect run_command("edits crop --vcf -l line") == prints_vcf(crop_sizes, [])
  })
}

test "no VCF is printed if a sequence has no letters left, or a block is damaged" with scenarios {
  with_line(() => {
    write_file("bad", damaged_in_chr2())
    expect run_command("edit ref - -l line", input: "delete chr2:1 GG") == CommandResult {}
    expect run_command("edits bad --vcf -l line") == stops(3, "bad is damaged near chr2:1")

    expect run_command("edit ref - -l line", input: "delete chr2:3 CC") == CommandResult {}
    expect run_command("edits ref --vcf -l line")
      == stops(1, "chr2 has no letters left, which VCF can't express")
  })
}

// Every way to edit a short sequence, with few enough letters that edits often look alike.
fn all_edits(letters: Str) -> List<Text> {
  var found: List<Text> = [
    "",
    "insert-before s:1 {letters} A\n",
    "insert-before s:1 {letters} aA\n",
  ]
  for i, letter in letters.bytes {
    place = "s:{i + 1} {Char(letter)}"
    other = if letter == 'A' { "a" } else { "A" }
    found = found.flat_map(edits => [
      edits,
      "{edits}delete {place}\n",
      "{edits}substitute {place} {other}\n",
    ])
    found = found.flat_map(edits => [edits, "{edits}insert-after {place} A\n"])
  }

  found
}

test "every line of a short sequence comes back from its VCF" with scenarios {
  letters = each("AAAA", "AaaA", "aAaA")

  // Each line is a sequence of its own. The one with no letters left has no VCF.
  var fasta = "", edits = ""
  for i, line in all_edits(letters) {
    if line.count("delete") == letters.size and not line.contains("insert") { continue }
    fasta.add(">s{i}\n{letters}\n")
    edits.add(line.replace("s:", "s{i}:"))
  }

  with_sample(() => {
    expect run_command("pack - -o short", input: fasta) == CommandResult {}
    expect run_command("edit short - -l line", input: edits) == CommandResult {}
    expect_round_trip("short")
  })
}

// `edit --vcf`, which reads a VCF's records as edits.
import server/scenarios {
  CommandResult, check_all_or_nothing, check_concurrent, read_file_bytes, run_command,
}
import ./helpers { prints, skips, stops }
import ./samples { calls, phased_calls, with_crop, with_dwarf, with_sample }
import ./vcf_helpers { make_unedited, sites, tabbed }

test "a sample's records become a line's edits" with scenarios {
  with_dwarf(() => {
    expect run_command("edits crop -l dwarf") == prints("""
      substitution of chr1:2\tG
      deletion of chr1:5-6
      deletion of chr1:17-18
      insertion of 1 letter after chr1:18\tA
      deletion of chr2:3

      """)
    expect run_command("edit crop - --vcf --haplotype 2 -l dwarf", input: phased_calls)
      == skips("1 record")
    expect run_command("extract crop -l dwarf")
      == prints(">chr1\nAGGTgtNNnnRYACAACGT\n>chr2\nCAAATTggGC\n")
  })
}

test "records may share letters that only one of them edits" with scenarios {
  input = sites(["chr2 7 . TTG T", "chr2 7 . T c", "chr2 7 . T Tn"])
  with_crop(() => {
    expect run_command("edit crop - --vcf -l new", input: input) == CommandResult {}
    expect run_command("extract crop chr2 -l new --raw") == prints("GCAAAAcnC\n")
  })
}

test "a VCF with a header and no records makes an unedited line" with scenarios {
  with_sample(() => {
    make_unedited("ref", "new")
    expect run_command("edits ref -l new") == CommandResult {}
  })
}

test "a sample or a haplotype needs --vcf, and a haplotype counts from 1" with scenarios {
  with_crop(() => {
    for option in ["--sample dwarf", "--haplotype 1"] {
      expect run_command("edit crop - {option} -l new")
        == stops(2, "--sample and --haplotype need --vcf (see --help)")
    }

    expect run_command("edit crop - --vcf --haplotype 0 -l new", input: phased_calls).exit_code == 2
    expect read_file_bytes("new") is none
  })
}

test "a VCF that's refused leaves the line as it was" with scenarios {
  (input, reason) = each(
    (copy phased_calls, "line 4: GT 0|1 is mixed, so pick an allele with --haplotype"),
    (copy calls, "line 2: there are 2 samples, so pick one with --sample"),
    (tabbed(""), "there's no #CHROM header"),
    (sites(["chr1 22 . T A", "chr1 19 . GCG G"]), "line 3: chr1:19 is A in the reference, not G"),
    (
      sites(["chr1 22 . T A", "chr1 1 . A *", "#chr1 1 . A C"]),
      "line 4: there's no sequence named #chr1",
    ),
    (sites(["chr2 10 . CA GA"]), "line 2: chr2:11 is past the end: chr2 has 10 letters"),
  )

  with_dwarf(() => {
    before = read_file_bytes("dwarf")
    expect run_command("edit crop - --vcf -l dwarf", input: input) == stops(1, reason)
    expect read_file_bytes("dwarf") == before
  })
}

test "a record that overlaps an edit is refused whole, by its line number" with scenarios {
  (first, second, reason) = each(
    (
      "chr2 2 . CAA C",
      "chr1 2 . CGT C",
      "line 2: the deletion of chr2:3 overlaps the deletion of chr2:3-4",
    ),
    (
      "chr2 9 . G A",
      "chr2 7 . TTG T",
      "line 3: the deletion of chr2:8-9 overlaps the substitution of chr2:9",
    ),
    (
      "chr2 9 . G A",
      "chr2 9 . G A",
      "line 3: the substitution of chr2:9 overlaps the substitution of chr2:9",
    ),
    (
      "chr2 9 . G GT",
      "chr2 9 . G AA",
      "line 3: the insertion of 1 letter after chr2:9 overlaps the insertion of 2 letters after chr2:9",
    ),
  )

  with_dwarf(() => {
    before = read_file_bytes("dwarf")
    expect run_command("edit crop - --vcf -l dwarf", input: sites([first, second]))
      == stops(1, reason)
    expect read_file_bytes("dwarf") == before
  })
}

test "a VCF is saved whole or not at all, even beside another run" with scenarios {
  set_time_limit(120s)
  command = "edit crop - --vcf -l dwarf"
  input = sites(["chr1 21 . GT A", "chr2 9 . G A"])
  with_dwarf(() => if each(true, false) {
    check_all_or_nothing(command, input: input, reads: ["edits crop -l dwarf"])
  } else {
    check_concurrent(command, command, first_input: input, second_input: sites(["chr1 22 . T TC"]))
  })
}

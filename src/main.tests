// The test below, and those in command_tests/, run the real main on a simulated machine. That
// folder has these files:
//
//   by command        make_up, pack, extract (and info), positions (to-line and to-reference),
//                     touched, edit, edit_vcf, edit_doubled, print_vcf, print_vcf_moved
//   across commands   against_model, command_line, saved_files, text_encoding, text_faults
//   with no tests     helpers, vcf_helpers, samples
import server/scenarios { CommandResult, run_command }
import ./command_tests/helpers { prints, stops }

// Runs a test on a machine that has the program and these files.
pub fn with_files(files: [(Str, [u8])], scene: fn()) {
  scenarios.run(main, autostart: false, files: files, scene)
}

test "a reference is packed, and a line of it is edited and asked about" with scenarios {
  fasta = ">chr1 the long one\r\nACGTacgtNN nnRY\r\n\r\nACGTACGT\r>chr2\nGGCCTTAA"
  edits = """
    # dwarf
    substitute chr1:2 C T
    insert-after chr1:4 T gg
    delete chr1:7 gtNN
    insert-before chr2:1 G nA

    """

  bed = """
    track name=genes
    chr1\t0\t8\tplant height
    chr1\t2\t4\tedge
    chr2\t0\t8\tcolor
    chr1\t4\t4\tsite
    chr1\t9\t12
    chr1\t10\t22\ttail

    """

  with_files([("crop.fa", fasta), ("dwarf.txt", edits)], () => {
    expect run_command("pack crop.fa -o crop.ref") == CommandResult {}
    expect run_command("edit crop.ref dwarf.txt --line dwarf.line") == CommandResult {}
    expect run_command("info crop.ref --line dwarf.line") == prints("chr1\t20\nchr2\t10\n")
    expect run_command("extract crop.ref chr2 chr1:4-11 chr1:20 --raw --line dwarf.line")
      == prints("nAGGCCTTAA\nTggacnnR\nT\n")
    expect run_command("extract crop.ref chr2 chr1:19-21 --line dwarf.line")
      == stops(1, "chr1:21 is past the end: chr1 has 20 letters")

    positions = "chr1:2 chr1:6 chr1:8 chr1:9 chr2:2 chr2:3"
    expect run_command("to-reference crop.ref {positions} --line dwarf.line") == prints("""
      chr1:2\tchr1:2\tsubstituted
      chr1:6\t-\tinserted
      chr1:8\tchr1:6\tunchanged
      chr1:9\tchr1:11\tunchanged
      chr2:2\t-\tinserted
      chr2:3\tchr2:1\tunchanged

      """)
    expect run_command("touched crop.ref - --line dwarf.line", input: bed) == prints("""
      plant height\tchr1:1-8\tsubstitution of chr1:2, insertion of 2 letters after chr1:4, deletion of chr1:7-10
      site\tchr1:4^5\tinsertion of 2 letters after chr1:4
      .\tchr1:10-12\tdeletion of chr1:7-10

      """)
  })
}

// `make-up`.
import server/scenarios { CommandResult, run_command }
import ./helpers { prints }
import ./samples { with_sample }

test "a made-up genome depends on its seed, and comes back from packing" with scenarios {
  with_sample(() => {
    made_up = run_command("make-up --sequences 2 --size 500").stdout
    expect made_up.has('N') and made_up.has('a') and made_up.has('G')
    expect run_command("make-up --sequences 2 --size 500 --seed 1").stdout == made_up
    expect run_command("make-up --sequences 2 --size 500 --seed 2").stdout != made_up
    expect run_command("pack - -o made", input: made_up) == CommandResult {}
    expect run_command("info made") == prints("chr1\t500\nchr2\t500\n")
    expect run_command("extract made") == prints(made_up)
  })
}

test "a seed always gives the same letters" with scenarios {
  with_sample(() => {
    expect run_command("make-up --seed 7 --sequences 2 --size 70") == prints("""
      >chr1
      ACAACCTGGGAGTTCcgggaacaAGTGctcattcattaactatgGATCCTGtccgCGCGC
      CCTGAATGTG
      >chr2
      taacctattctacATCCATCGaaCGTCAtgtaAGCGAGCAAggatgaaNNNNGACTGCGC
      TCAtcttcgg

      """)
  })
}

test "make-up gives 1 as the least number of sequences and letters" with scenarios {
  option = each("--sequences", "--size")
  with_sample(() => {
    help = run_command("make-up --help").stdout
    expect help.lines().first_where(row => row.contains(option)) is some(found)
      and found.contains("(at least 1)")
      and not found.contains("at least 0")
    for wrong in [0, -1, (1 << 56) + 1] {
      outcome = run_command("make-up {option}={wrong}")
      expect outcome.exit_code == 2 and outcome.stdout == ""
      expect not outcome.stderr.contains("at least 0")
    }
  })
}

// `edit`, given an insertion or a deletion that the line already has.
import server/scenarios {
  CommandResult, check_concurrent, read_file_bytes, run_command, write_file,
}
import ./helpers { prints, stops }
import ./samples { single_edits, with_indels, with_line, with_sample }
import ./vcf_helpers { sites }

test "an edit that the line has elsewhere in its repeat is refused" with scenarios {
  (option, input, reason) = each(
    (
      "--vcf",
      sites(["chr1 18 . C G", "chr1 2 . CA C"]),
      "line 3: the deletion of chr1:3 is the same as the saved deletion of chr1:6",
    ),
    (
      "",
      copy "substitute chr1:8 C T\ninsert-after chr1:11 t gt\n",
      "line 2: the insertion of 2 letters after chr1:11 is the same as the saved insertion of 2 letters after chr1:16",
    ),
    (
      "--vcf",
      sites(["chr1 3 . A GG"]),  // This is a deletion and an insertion, each compared by itself.
      "line 2: the deletion of chr1:3 is the same as the saved deletion of chr1:6",
    ),
  )

  with_indels(() => {
    before = read_file_bytes("indels")
    expect run_command("edit tandem - -l indels {option}", input: input) == stops(1, reason)
    expect read_file_bytes("indels") == before
    expect run_command("extract tandem -l indels")
      == prints(">chr1\nGCAAATCGCtgtgtgTGACT\n>chr2\nGCAAT\n")
  })
}

test "an overlap is reported first, even if an edit is also doubled" with scenarios {
  (input, reason) = each(
    ("delete chr1:6 A", "the deletion of chr1:6 overlaps the deletion of chr1:6"),
    (
      "delete chr1:3 A\ndelete chr2:6 AT",
      "the deletion of chr2:6 overlaps the deletion of chr2:6-7",
    ),
  )

  with_indels(() => {
    expect run_command("edit tandem - -l indels", input: input) == stops(1, reason)
  })
}

table Letter | text: Str {
  capital_a  | "A"
  small_a    | "a"
  capital_c  | "C"
}

test "an edit is refused as saved exactly when a saved one gives the same letters" (
  drawn: [Letter; 5],
  picks: [u8; 3],
) with scenarios {
  set_time_limit(120s)
  letters = drawn.map(each => each.text).join("")
  choices = single_edits(letters, ["A", "c", "aA", "Ac", "CA"])
  with_sample(() => {
    expect run_command("pack - -o short", input: ">s\n{letters}") == CommandResult {}
    var outcomes = List<Text>()
    for pick in picks {
      (change, after) = choices[pick % choices.size]
      if run_command("edit short - -l line", input: change).exit_code == 0 {
        outcomes.push(after.lower_ascii())
      }
    }

    saved = read_file_bytes("line") else panic("a new line takes any edit")
    for (change, after) in choices {
      outcome = run_command("edit short - -l line", input: change)
      if outcome.stderr.contains("overlaps") { continue }
      if outcomes.has(after.lower_ascii()) {
        expect outcome.exit_code == 1 and outcome.stderr.contains("is the same as the saved")
        expect read_file_bytes("line") == saved
      } else {
        expect outcome == CommandResult {}
        write_file("line", saved)
      }
    }
  })
}

test "of two runs at once that add one edit in different places, one is refused" with scenarios {
  set_time_limit(120s)
  command = "edit ref - -l {each("line", "new")}"
  with_line(
    () => check_concurrent(
      command,
      command,
      first_input: "delete chr2:1 G",
      second_input: "delete chr2:2 G",
    )
  )
}

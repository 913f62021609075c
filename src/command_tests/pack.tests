// `pack`: what it saves, and that it never replaces a file.
import sim
import server/scenarios {
  CommandResult, check_all_or_nothing, check_concurrent, read_file, read_file_bytes, run_command,
  start_command, write_file,
}
import ./helpers { prints, stops }
import ./samples { sample, with_sample }

test "pack reads a file or standard input" with scenarios {
  with_sample(() => {
    expect run_command("info ref") == prints("chr1\t22\nchr2\t4\n")
    expect run_command("pack - -o again", input: sample) == CommandResult {}
    expect read_file_bytes("again") == read_file_bytes("ref")
  })
}

test "pack replaces nothing, and leaves nothing if it's refused" with scenarios {
  with_sample(() => {
    expect run_command("pack fasta -o fasta") == stops(3, "fasta: it already exists")
    expect read_file("fasta") == sample
    expect run_command("pack - -o bad", input: ">a\nACGU\n")
      == stops(1, "line 2: 'U' isn't a DNA letter")
    expect read_file_bytes("bad") is none
  })
}

test "pack refuses a name that's taken without waiting for its input" with scenarios {
  with_sample(() => {
    waiting = start_command("pack - -o ref")
    expect waiting.wait_for_exit(1s) == 3
    expect waiting.stderr() == "cropgen: ref: it already exists\n"
  })
}

test "pack doesn't take a folder's name for a file's" with scenarios {
  with_sample(() => {
    expect run_command("pack fasta -o new/")
      == stops(3, "new/: the path or the operation is invalid")
    expect read_file_bytes("new") is none
  })
}

test "a reference is saved whole or not at all" with scenarios {
  with_sample(() => check_all_or_nothing("pack fasta -o new", reads: ["info new"]))
}

test "pack refuses a name that another run is packing to" with scenarios {
  with_sample(() => {
    slow = start_command("pack - -o new")
    slow.type_text(">slow\nAC")
    expect slow.wait_for_exit(1s) is none
    expect run_command("pack fasta -o new") == stops(3, "new: it's busy")

    slow.close_input()
    expect slow.wait_for_exit(1s) == 0
    expect slow.stderr() == ""
    expect run_command("extract new") == prints(">slow\nAC\n")
  })
}

test "of two packs to one name at once, one is refused and the other's file stays" with scenarios {
  with_sample(
    () => check_concurrent(
      "pack - -o new",
      "pack fasta -o new",
      busy: ["busy"],
      first_input: ">other\nAC\n",
    )
  )
}

test "pack keeps another program's file, whenever that appears at its output" with scenarios {
  with_sample(() => {
    operation = each(1..=20)
    (outcome, was_first) = sim.pause_at_file_operation(
      operation,
      1m,
      () => run_command("pack fasta -o new"),
      _ => {
        is_free = read_file_bytes("new") is none
        if is_free { write_file("new", "mine") }
        is_free
      },
    )

    if operation == 20 { expect was_first is none }  // So no operation was left out.
    if was_first == true {
      expect outcome == stops(3, "new: it already exists")
      expect read_file("new") == "mine"
    } else {
      expect outcome == CommandResult {}
      expect read_file_bytes("new") == read_file_bytes("ref")
    }
  })
}

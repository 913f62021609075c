// Ways to run a command, to say what it should answer, and to look at the machine's files.
import server/scenarios { CommandResult, main_host, start_command }

pub fn prints(text: Str) -> CommandResult { CommandResult { stdout: text } }

pub fn stops(exit_code: Int, message: Str) -> CommandResult {
  CommandResult { exit_code, stderr: "cropgen: {message}\n" }
}

pub fn skips(count: Str) -> CommandResult { CommandResult { stderr: "cropgen: skipped {count}\n" } }

// Runs a command whose input arrives in pieces, each after it has read the one before.
pub fn run_slowly(command: Str, input: [u8], piece_size: Int) -> CommandResult {
  running = start_command(command)
  for piece in input.chunks(piece_size) {
    running.type_bytes(piece)
    if running.wait_for_exit(1s) is not none { break }
  }

  running.close_input()
  exit_code = running.wait_for_exit(1s) else panic("its input has ended")
  CommandResult { exit_code, stdout: running.stdout(), stderr: running.stderr() }
}

// The fake disk goes on listing a removed file, under a key that starts with a zero byte.
pub fn all_files() -> Map<Text, List<u8>> {
  var files = main_host().edit_disk(disk => copy disk.files)
  files.retain((name, _) => not name.starts_with("\u{0}"))
  files
}

// Removes the file `new`, and returns what it held.
pub fn take_output() -> List<u8>? { main_host().edit_disk(disk => disk.files.swap_remove("new")) }

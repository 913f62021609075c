// Opens the text that a command reads.
import io

// Passes `read` the file, or standard input if there's no path. It fails with `changed` if a
// regular file's size or modification time changes meanwhile, so save and print nothing until it
// returns.
pub fn read_with<E>(path: Path?, read: fn(take io.Reader) fails E | io.Error) {
  file = io.open(path else return read(io.stdin()))
  before = file.stat()

  // A change is reported in place of any other failure, which it may well have caused.
  read(file.reader()) catch e {
    check_unchanged(file, before)
    fail e
  }

  check_unchanged(file, before)
}

fn check_unchanged(file: io.File, before: io.Stat) {
  if before.kind is not :file { return }  // A pipe's time changes as it's written.
  now = file.stat()
  if now.size != before.size or now.modified != before.modified { fail file.error(:changed) }
}

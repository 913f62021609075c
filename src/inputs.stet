// Reads the text that a command is given: a file, or standard input if there's no path. Both ways
// of reading skip one byte-order mark at the start. They fail with `changed` if a regular file's
// size or modification time changes meanwhile, so save and print nothing until they return.
import io
import ./failures { Refused }

// Some editors put this at the start of a text file, unseen.
const byte_order_mark = "\u{feff}"

// Passes each line to `handle` with its number, and adds that number to a refusal. A line ends at
// LF, CR LF or a lone CR, which some spreadsheets write.
pub fn each_line(path: Path?, handle: fn(Int, [u8]) fails Refused) {
  var line_number = 0

  // `Reader.each_line` skips the byte-order mark itself.
  read_unchanged(path, (take input) => input.each_line(up_to_lf => {
    for text in up_to_lf.split('\r') {
      line_number += 1
      handle(line_number, text) catch e { fail e.on_line(line_number) }
    }
  }))
}

// Passes `read` the text as a stream. This is for FASTA, where one line may not fit in memory.
pub fn read_stream<E>(path: Path?, read: fn(take io.Reader) fails E | io.Error) {
  read_unchanged(path, (take input) => {
    _ = input.fill(byte_order_mark.size)  // A pipe may hand over the mark in pieces.
    if input.buffered().starts_with(byte_order_mark) { input.skip(byte_order_mark.size) }
    read(input)
  })
}

fn read_unchanged<E>(path: Path?, read: fn(take io.Reader) fails E | io.Error) {
  file = io.open(path else return read(io.stdin()))
  before = file.stat()

  // A change is reported in place of any other failure, which it may well have caused.
  read(file.reader()) catch e {
    check_unchanged(file, before)
    fail e
  }

  check_unchanged(file, before)
}

fn check_unchanged(file: io.File, before: io.Stat) {
  if before.kind is not :file { return }  // A pipe's time changes as it's written.
  now = file.stat()
  if now.size != before.size or now.modified != before.modified { fail file.error(:changed) }
}

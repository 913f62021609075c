// FASTA, the usual text form of sequences: a line such as ">chr1 a description", and then letters.
import ./alphabet
import ./failures { Refused }
import ./printable

// The name of letters that come with no header above them.
const default_name = "sequence"

pub type Item = name(Str) | letters([u8])

// Reads FASTA a chunk at a time, so that even a chromosome on one line needn't fit in memory.
pub type Parser {
  line_number: Int = 1,
  is_at_line_start: Bool = true,
  follows_cr: Bool = false,  // Whether the line before this one ended at a CR.
  header: List<u8>? = none,  // The part of a header line that's been read, after its '>'.
  names: Set<Text> = Set(),
  empty_sequence: Text? = none,  // The latest name, until it has a letter.
}

pub fn Parser.new() -> Parser { Parser {} }

pub fn Parser.feed<E>(edit self, chunk: [u8], handle: fn(Item) fails E) {
  var at = 0
  while at < chunk.size {
    // The LF of a CR LF doesn't end another line.
    if @is_at_line_start and @follows_cr and chunk[at] == '\n' {
      @follows_cr = false
      at += 1
      continue
    }

    if @is_at_line_start and chunk[at] == '>' {
      @header = []
      at += 1
    }

    @is_at_line_start = false
    rest = chunk[at..]
    text = rest[..rest.find_in_or_end(line_ends)]
    if edit @header is some(header) { header.extend(text) } else { @read_letters(text, handle) }
    if rest.get(text.size) is some(ending) {
      @end_line(handle)
      @follows_cr = ending == '\r'
    }

    at += text.size + 1
  }
}

pub fn Parser.finish<E>(edit self, handle: fn(Item) fails E) {
  @end_line(handle)
  @check_not_empty()
  if @names.is_empty() { fail Refused { reason: "there are no letters to pack" } }
}

fn Parser.read_letters<E>(edit self, text: [u8], handle: fn(Item) fails E) {
  var rest = text[text.skip(0, blanks)..]
  while not rest.is_empty() {
    letters = rest[..rest.find_in_or_end(blanks)]
    alphabet.check_letters(letters) catch e { fail e.on_line(@line_number) }
    if @names.is_empty() { @begin_sequence(default_name, handle) }
    @empty_sequence = none
    handle(:letters(letters))
    rest = rest[rest.skip(letters.size, blanks)..]
  }
}

const blanks = ascii_set(" \t")
const line_ends = ascii_set("\n\r")

fn Parser.end_line<E>(edit self, handle: fn(Item) fails E) {
  if @header.take() is some(header) {
    name = parse_name(header) catch e { fail e.on_line(@line_number) }
    @begin_sequence(name, handle)
  }

  @line_number += 1
  @is_at_line_start = true
}

fn parse_name(header: [u8]) -> Text {
  word = header.words().first() else fail Refused { reason: "the header has no name" }
  name = word.utf8() else fail Refused { reason: "the name isn't UTF-8" }
  printable.check_name(name)
  name
}

fn Parser.begin_sequence<E>(edit self, name: Str, handle: fn(Item) fails E) {
  @check_not_empty()
  if @names.has(name) {
    fail Refused { reason: "there's already a sequence named {name}" }.on_line(@line_number)
  }

  @names.add(name)
  @empty_sequence = name
  handle(:name(name))
}

fn Parser.check_not_empty(self) {
  if @empty_sequence is some(name) { fail Refused { reason: "{name} has no letters" } }
}

const letters_per_line = 60

// Breaks letters into lines, however they're split into pieces.
pub type Wrapper { column: Size = 0 } where column < letters_per_line

pub fn Wrapper.new() -> Wrapper { Wrapper {} }

pub fn Wrapper.add<E>(edit self, letters: [u8], write: fn([u8]) fails E) {
  var rest = letters
  while not rest.is_empty() {
    fitting = rest.first_items(letters_per_line - @column)
    write(fitting)
    rest = rest[fitting.size..]
    @column = (@column + fitting.size) % letters_per_line
    if @column == 0 { write("\n") }
  }
}

pub fn Wrapper.finish<E>(self, write: fn([u8]) fails E) {
  if @column > 0 { write("\n") }
}

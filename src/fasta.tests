// Returns what the parser found, as in " a=ACGT b=NN".
fn parse(text: [u8], chunk_size: Int = 100) -> Text {
  var parser = Parser.new(), found = ""
  for chunk in text.chunks(chunk_size) { parser.feed(chunk, item => found.add(show(item))) }
  parser.finish(item => found.add(show(item)))
  found
}

fn show(item: Item) -> Text {
  match item {
    :name(name) => " {name}="
    :letters(letters) => letters.utf8_lossy()
  }
}

test "chunks may end anywhere" {
  text = "\n>a first one\r\nAC gt\r\n\r\nNN\n>b\nRy"
  expect parse(text, each(1..=text.size)) == " a=ACgtNN b=Ry"
}

test "letters with no header get a name" { expect parse("ACGT\n") == " sequence=ACGT" }

test "mistakes are refused" {
  (text, reason) = each(
    ("", "there are no letters to pack"),
    (">a\nAC\nA>T\n", "line 3: '>' isn't a DNA letter"),
    (">a\r\nA\rC\n\r\r\n\nU", "line 7: 'U' isn't a DNA letter"),
    (">\nAC\n", "line 1: the header has no name"),
    (">a\u{1b}\nAC\n", "line 1: the name has a control character"),
    (">a\nAC\n>a\nAC\n", "line 3: there's already a sequence named a"),
    (">a\n>b\nAC\n", "a has no letters"),
    (">a\nAC\n>b", "b has no letters"),
  )

  expect parse(text, each(1, 100)) fails Refused(e) and e.reason == reason
}

test "letters are wrapped at 60, with no blank line" {
  letters = "A".repeat(each(0, 59, 60, 61, 120))
  var wrapper = Wrapper.new(), written = List<u8>()
  for piece in letters.bytes.chunks(each(1, 7, 200)) {
    wrapper.add(piece, text => written.extend(text))
  }

  wrapper.finish(text => written.extend(text))
  expect written
    == letters.bytes.chunks(60).map(line => concat([line, "\n"])).flat_map(line => line)
}

type Token = header | name | letter | space | line_feed | carriage_return | other

table token_text(token: Token) -> Str {
  :header          => "\n>"
  :name            => "g"
  :letter          => "N"
  :space           => " "
  :line_feed       => "\n"
  :carriage_return => "\r"
  :other           => ">"
}

// Reads the whole text a line at a time, as NOTES.md describes. Returns none if it's refused.
fn parse_slowly(text: Str) -> Text? {
  var sequences = List<(Text, Text)>()
  for line in text.replace("\r", "\n").split('\n') {
    if line.strip_prefix(">") is some(header) {
      name = try header.words().first()
      if sequences.any(((other, _)) => other == name) { return none }
      sequences.push((name, ""))
    } else if not line.is_blank() {
      if line.has('>') { return none }
      if sequences.is_empty() { sequences.push(("sequence", "")) }
      sequences[sequences.size - 1].1.add(line.words().list().join(""))
    }
  }

  if sequences.is_empty() or sequences.any(((_, letters)) => letters.is_empty()) { return none }
  sequences.map(((name, letters)) => " {name}={letters}").join("")
}

fn expect_as_model(text: Str) {
  expected = parse_slowly(text)
  for chunk_size in [1, 2, 3, 100] {
    found: Text? = some(parse(text, chunk_size)) catch _ { none }
    expect found == expected
  }
}

test "any text is read as the model reads it" (tokens: List<Token>) {
  expect_as_model(tokens.map(token => token_text(token)).join(""))
}

// Random text is usually refused, so these start with a header and end with a letter.
test "every short text is read as the model reads it" {
  middle = [each(Token.all), each(Token.all), each(Token.all), each(Token.all)]
  expect_as_model(">g{middle.map(token => token_text(token)).join("")}\nA")
}

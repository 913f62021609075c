test "a block, worked by hand" {
  packed = pack("ACTGnnNRa")
  expect packed.bases == [0b11_10_01_00, 0b01_11_11_11, 0b00]
  expect packed.unknown
    == [UnknownRun { start: 4, end: 7, letter: 'N' }, UnknownRun { start: 7, end: 8, letter: 'R' }]
  expect packed.lowercase == [LowercaseRun { start: 4, end: 6 }, LowercaseRun { start: 8, end: 9 }]
  expect packed.unpack() == "ACTGnnNRa".bytes
}

test "a saved block reads back as the same letters" (letters: List<u8>) {
  expect bytes.try_decode<Block>(bytes.encode(pack(letters)))?.unpack() == letters
}

test "plain bases take two bits each, and a long run takes one entry" {
  packed = pack("ACGT".repeat(1000) + "N".repeat(2000) + "acgt".repeat(500))
  expect packed.unknown.size == 1 and packed.lowercase.size == 1
  expect bytes.encode(packed).size < 8000 / 4 + 64
}

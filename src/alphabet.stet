// The letters of a DNA sequence: the four bases, N, and the other IUPAC codes for a base that isn't
// known for sure. Each may be in either case.
import ./failures { Refused }

const dna_letters = ascii_set("ACGTNRYSWKMBDHVacgtnryswkmbdhv")

// Refuses text that has anything but DNA letters in it.
pub fn check_letters(text: [u8]) {
  byte = text.get(text.skip(0, dna_letters)) else return
  shown = if byte is ' '..='~' { "'{Char(byte)}'" } else { "the byte 0x{Int(byte).hex(2)}" }
  fail Refused { reason: "{shown} isn't a DNA letter" }
}

test "only IUPAC codes are letters" {
  check_letters("ACGTnRy")
  expect check_letters("AC-T") fails Refused { reason: "'-' isn't a DNA letter" }
  expect check_letters([0x8b]) fails Refused { reason: "the byte 0x8b isn't a DNA letter" }
}

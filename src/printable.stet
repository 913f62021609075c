// Keeps names from acting on the terminal that they're printed to.
import ./failures { Refused }

pub fn check_name(name: Str) {
  if name.chars.any(char => char.is_unsafe_to_print()) {
    fail Refused { reason: "the name has a control character" }
  }
}

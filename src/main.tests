// These tests, and those in command_tests/, run the real main on a simulated machine. That folder
// has these files:
//
//   by command        make_up, pack, extract (and info), positions (to-line and to-reference),
//                     touched, edit, edit_vcf, edit_doubled, print_vcf, print_vcf_moved
//   across commands   against_model, command_line, saved_files, text_encoding, text_faults
//   with no tests     helpers, vcf_helpers, samples
import server/scenarios

// Runs a test on a machine that has the program and these files.
pub fn with_files(files: [(Str, [u8])], scene: fn()) {
  scenarios.run(main, autostart: false, files: files, scene)
}

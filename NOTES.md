# Notes

## Open questions
None.

## Rules that must always hold
1. What I extract is exactly the edited sequence, with its case and its unknown letters. It has my new letters as I typed them, and all others in the reference's own case, however I typed the expected ones.
2. An edit is refused if its expected letters differ from the reference's in anything but case, and is never refused as a mismatch for case alone.
3. An edit is refused if it overlaps another, and a refusal leaves my line as it was.
4. A deleted position is reported as deleted, and an inserted one as inserted. Neither is ever mapped to a neighbor.
5. Any other position converts to the same letter on the other side, and back again.
6. A region is reported if an edit touched it, and only then.
7. A damaged file, or a line with the wrong reference, gives an error and never wrong letters.
8. No command succeeds while ignoring a line that I named.
9. The VCF that a line prints is always accepted into a new line, which then has exactly the same letters, case included.
10. No two printed records share a letter of the reference.
11. Every record that I give is applied whole or counted as skipped, or else the file is refused and my line stays as it was.
12. Two lines that have the same letters, and just one insertion or deletion each, print the same VCF.
13. `edits` without `--vcf`, `to-line`, `to-reference` and `touched` go by the place that I gave, wherever the VCF prints it.
14. An insertion or deletion that my saved line has is never added again, wherever in its repeat I place it. A different one is never refused as the same.
15. When `touched` succeeds, it has checked at least one region.
16. Nothing is saved from a file that was seen to change while it was read.

## Other rules
- In FASTA, edits, VCF and BED, a line ends at LF, CR LF or a lone CR, and one file may mix them.
- A sequence's name is the first word of its header, and the rest isn't kept. Letters with no header are named `sequence`.
- In a sequence's or a region's name, Unicode's line and paragraph separators and its marks that change the direction of text count as control characters. BED's columns after the name aren't checked.
- Blanks between letters are skipped. A repeated name, a sequence with no letters and a letter that isn't an IUPAC DNA code (such as U, X or -) are refused.
- One UTF-8 byte-order mark is skipped at the very start of FASTA, edits, VCF or BED, and a reference is byte for byte what it would be without it. `pack` refuses a second mark, part of one, or one among the letters.
- `pack` refuses an output that exists or appears meanwhile, and one that another `pack` is making. On a disk with neither hard links nor an exclusive rename, it could still replace a file that another program makes in the last instant.
- A `pack` that's interrupted leaves a hidden, unfinished file beside its output. The next `pack` to that name removes it.
- If text changes while it's read and also has a mistake, the change is what's reported, with exit code 3.
- A line works with any reference that has the same names and letters in the same order, so a reference can be packed again.
- Two edits overlap if they change the same letter, if an insertion is strictly inside the other, or if both insert into the same gap. An insertion's expected letters only confirm its place, and another edit may change them.
- Giving a line an edit that it already has, in the same place, is an overlap. To take an edit back, make the line again.
- An overlap anywhere in the input is reported before an edit that's the same as a saved one. Of several such edits, the refusal gives the first by sequence name and position, with the leftmost saved edit that it matches.
- If `edit` meets a damaged block while it follows a repeat, it exits with 3 and saves nothing.
- A mismatch names the first position that differs in more than case, with the reference's letter as stored and the expected one as typed.
- A substitution that keeps some of its letters counts as substituting them all.
- A deleted or inserted position is an answer and not an error, so the exit code is 0.
- An insertion at a region's very edge doesn't touch it.
- A BED region of size 0 is the gap between two letters, printed as `7^8`. An edit touches it by spanning it or inserting there.
- `pack` can't tell FASTA that was cut short from a shorter genome, so check its sizes with `info`.
- A line of BED is skipped if it starts with `#`, or with the word `track` or `browser`. But if its first word is the name of one of the reference's sequences, it has to be a region.
- An option that's given twice is named in the error. Nothing goes to standard output, and no file is made or changed.
- `--help` prints help and exits with 0, whatever follows it. No command runs.
- An argument of `extract` that's exactly a sequence's name means that whole sequence, even if it also reads as a region.
- A region or a position that isn't in the genome is refused, and then nothing is printed.
- If `extract` meets a damaged block, it stops there with exit code 3. What it has printed is right, but incomplete.
- A VCF's header has the eight standard columns, and then any samples after FORMAT. A `--sample` that it names twice is refused.
- Blank lines of a VCF aren't records, and aren't counted. Every other line after the header is a record, even if it starts with `#`, as a sequence's name may. A second header is refused, and so is any line that isn't UTF-8.
- A record with more or fewer columns than its header is refused, even if it looks filtered.
- The picked sample needs a GT, made of numbers and dots. Only the allele that's chosen has to be among the ALTs, and a chosen ALT of `.` is skipped.
- `--haplotype` only matters for a mixed GT, which is refused if it has fewer alleles than that.
- An ALT that differs from REF only in case is a change. But as in an edits file, a substitution is refused if its new letters are exactly the reference's.
- Records overlap only if their edits do, once the shared letters are dropped. The refusal gives the record's line number, or the later one's if both edits are in the file.
- Skipped records are only reported once the line is saved.
- `edits --vcf` prints an insertion or a deletion as far left as its repeat goes, but never on or before a letter of the record before it, as that one is printed. Edits that are side by side and cancel out make no record, so they don't stop it.
- Whether a record moves depends only on its REF and ALT, and not on which edits made it.
- If `edits --vcf` meets a damaged block, even while it follows a repeat, it prints nothing.

# Notes

## Open questions
None.

## Rules that must always hold
1. What I extract is exactly the edited sequence, with its case and its unknown letters. It has my new letters as I typed them, and all others in the reference's own case, however I typed the expected ones.
2. An edit is refused if its expected letters differ from the reference's in anything but case, and is never refused as a mismatch for case alone.
3. An edit is refused if it overlaps another, and a refusal leaves my line as it was.
4. A deleted position is reported as deleted, and an inserted one as inserted. Neither is ever mapped to a neighbor.
5. Any other position converts to the same letter on the other side, and back again.
6. A region is reported if an edit touched it, and only then.
7. A damaged file, or a line with the wrong reference, gives an error and never wrong letters.
8. No command succeeds while ignoring a line that I named.
9. The VCF that a line prints is always accepted into a new line, which then has exactly the same letters, case included.
10. No two printed records share a letter of the reference.
11. Every record that I give is applied whole or counted as skipped, or else the file is refused and my line stays as it was.
12. Two lines that have the same letters, and just one insertion or deletion each, print the same VCF.
13. `edits` without `--vcf`, `to-line`, `to-reference` and `touched` go by the place that I gave, wherever the VCF prints it.
14. An insertion or deletion that my saved line has is never added again, wherever in its repeat I place it. A different one is never refused as the same.
15. When `touched` succeeds, it has checked at least one region.
16. Nothing is saved from a file that was seen to change while it was read.

## Other rules
### Every command
- In FASTA, edits, VCF and BED, a line ends at LF, CR LF or a lone CR, and one file may mix them.
- One UTF-8 byte-order mark is skipped at the very start of any of those, and changes nothing that's saved. `pack` refuses a second mark, part of one, or one among the letters.
- In a name, Unicode's line and paragraph separators and its marks that change the direction of text count as control characters.
- If text changes while it's read and also has a mistake, the change is what's reported.
- A command stops at a damaged block, even one that it only meets while following a repeat. Then `edit` saves nothing and `edits --vcf` prints nothing. What `extract` has printed is right, but incomplete.
- A line works with any reference that has the same names and letters in the same order, so a reference can be packed again.
- `--help` prints help and exits with 0, whatever follows it. A repeated option is named in the error. In neither case does the command run.

### Packing
- A sequence's name is the first word of its header, and the rest isn't kept. Letters with no header are named `sequence`.
- Blanks between letters are skipped. A repeated name, a sequence with no letters and a letter that isn't an IUPAC DNA code (such as U, X or -) are refused.
- `pack` refuses an output that exists or appears meanwhile, and one that another `pack` is making. On a disk with neither hard links nor an exclusive rename, it could still replace a file that another program makes in the last instant.
- A `pack` that's interrupted leaves a hidden, unfinished file beside its output. The next `pack` to that name removes it.

### Editing
- An insertion's expected letters only confirm its place, and another edit may change them.
- A substitution that keeps some of its letters counts as substituting them all.
- A mismatch names the first position that differs in more than case, with the reference's letter as stored and the expected one as typed.
- A saved edit that's given again in the same place is an overlap. An overlap anywhere in the input is reported before an edit that's the same as a saved one elsewhere. Of several of those, the refusal gives the first by sequence name and position, with the leftmost saved edit that it matches.
- To take an edit back, make the line again.

### Positions and regions
- A region or a position that isn't in the genome is refused, and then nothing is printed. A deleted or inserted position is an answer and not an error, so the exit code is 0.
- A BED region of size 0 is the gap between two letters, printed as `7^8`. An edit touches it by spanning it or inserting there.
- A line of BED is a comment if it starts with `#`, and a header if it starts with the word `track` or `browser`, unless its first word names a sequence. Columns after a region's name aren't checked.

### VCF
- A VCF's header has the eight standard columns, and then any samples after FORMAT. A `--sample` that it names twice is refused.
- Blank lines aren't records, and aren't counted. Every other line after the header is a record, even if it starts with `#`, as a sequence's name may. A second header is refused, and so is any line that isn't UTF-8.
- The picked sample needs a GT, made of numbers and dots. Only the allele that's chosen has to be among the ALTs, and a chosen ALT of `.` is skipped. A mixed GT is refused if it has fewer alleles than `--haplotype`.
- An ALT that differs from REF only in case is a change, unless it's exactly what the reference has.
- Records overlap only if their edits do, once the shared letters are dropped. If both are in the file, the refusal gives the later one's line number.
- Skipped records are only reported once the line is saved.
- Whether a printed record moves depends only on its REF and ALT, and not on which edits made it. Edits that cancel out don't stop another record as it moves.

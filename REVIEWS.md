# Reviews

## 2027-01-08, at f95fc8a

**No bug was found.** The cases under "For the owner to decide" follow the rules as they're written,
but could hurt a user. Each was seen in the built program.

### What was tried
- 4,000 random lines on short repeats, with mixed case, unknown letters and names such as `#CHROM`,
  `track` and `a:1`. Refusals, `extract`, both conversions and `touched` agreed with a separate
  model. Each printed VCF had no shared letter and no record that could move, and read back the same.
- Odd GTs, several ALTs, `*`, gVCF blocks, records at both ends of a sequence, the same content
  twice, positions near 2^56, GFF in place of BED, and many ways to spell or repeat an option.
- Every flipped bit and every cut of a small reference and line. Each gave exit code 3 and no wrong
  letter. A reference overwritten during `extract` was reported as damaged.
- Links, pipes, a full or closed output, the reference given as `--line`, 60 `edit` commands at once,
  and `edit` and `pack` killed midway. No edit was lost, and no file was left half saved under its name.
- A million sequences, a million shuffled records, a million edits in one run of 200 million Ns,
  3,000 samples, and a deletion of 150 million letters through VCF and back. None took over 4 seconds.

### For the owner to decide
Worst first. chr1 is `GCAAAAT` unless the case says otherwise.

1. **A line takes its own VCF as a new edit, if every record has moved.** After `delete chr1:6 A`,
   the line is `GCAAAT`. Then `edits ref --vcf -l a.line | edit ref - --vcf -l a.line` exits with 0,
   says nothing and leaves `GCAAT`, and an edit can't be taken back. Had the deletion been typed at
   chr1:3, it would be refused as an overlap. Adding a plant's sequencing results to the line of its
   planned edit can double that edit in the same way. The ticket asks that a record go where it says,
   but NOTES.md's "Giving a line an edit that it already has is an overlap" is true only of the same
   place. Should the same insertion or deletion, elsewhere in its repeat, be refused or warned of?
2. **Text that's cut short inside its last line can give a different edit,** with exit code 0.
   `delete chr1:3 AAAA` cut to `delete chr1:3 AA` saves a deletion of two letters. With
   `--haplotype 2`, a GT of `1|0` is skipped, but cut to `1` it's applied. FASTA that's cut short packs
   as a shorter genome, which is the only one of these that NOTES.md gives. Should a last line with
   no ending be warned of?
3. **An insertion typed in capitals never moves in a lowercase repeat.** On `GCaaaaT`,
   `insert-after chr1:6 A A` prints `6 a aA`, where a variant caller reports `2 C CA`. This is the open
   question about case in NOTES.md, but it's likely to be common: lowercase marks repeats, and edits
   are usually typed in capitals. Such an edit still looks missing beside the sequencing results.
4. **A second edit nearby makes one plant print in two ways.** With `substitute chr1:2 C T`, deleting
   chr1:6 prints `2 C T` and `3 AA A`, but deleting chr1:3 prints `2 CA T`. Deleting chr1:4 and chr1:6
   prints `2 CA C` and `4 AA A`, and not `2 CAA C`. This is the other open question in NOTES.md.
5. **A trip through VCF can leave a touched gene untouched.** `delete chr1:6 A` touches a gene at
   chr1:5-7. A new line made from its VCF deletes chr1:3, so `touched` prints nothing. README.md gives
   this limit, and a variant caller's VCF has the same effect.
6. **Two changes in one record touch what's between them.** `2 CAAA TAAG` reports a region at
   chr1:3-4, whose letters didn't change. NOTES.md gives this rule.
7. **A sample's own filter is ignored.** With FORMAT `GT:FT`, the call `1/1:LowQ` is applied.
8. **Some printed VCF isn't standard,** so another tool might refuse it. Codes other than N are printed
   as stored, as in `2 RA R` on `GRA`, and a name with `,` or `>` goes into `##contig=<…>` as it is.

## 2027-01-08, a second review, at 6e0b673

**One bug was found,** and it needs unlucky timing. The cases above aren't repeated here.

### The bug: text that's overwritten while it's read is saved as a mixture
- **Input.** in.fa is `>a` and 300 million As, and C.fa is the same with Cs.

      cropgen pack in.fa -o a.ref & sleep 0.1; dd if=C.fa of=in.fa bs=1M conv=notrunc; wait $!

- **Right answer.** An error and no file, as when the input gets shorter, or else the letters of one
  of the two versions. SPEC.md has `pack` keep the letters that were supplied, and nobody supplied a
  mixture.
- **What it did.** It exited with 0, said nothing, and saved 28,528,637 As and 271,471,363 Cs. That
  reference passes its checksums, so no later command notices. It gave a mixture in 5 tries of 5.
- **`edit` does the same.** Two million substitutions to T, overwritten by the same ones to G, saved a
  line with 640,265 of the first and 1,359,735 of the second. That was also 5 tries of 5.
- **How likely it is.** The file has to be written in place, and never be seen shorter. A plain `cp`
  over it gave exit code 3 in all 30 tries, but a mixture when `pack` was paused meanwhile. Replacing
  it by a rename did no harm.

### What was tried
- 24,000 small VCFs, added in turn to 2,000 lines, with records at the edges of blocks and sequences,
  repeat units of up to 65,537 letters, 11 ALTs and six alleles in a GT. Refusals, counts of skipped
  records, `extract`, both conversions and `touched` agreed with a separate model. Each printed VCF
  matched the ticket's rule taken a step at a time, with README.md's stops, and read back the same.
- Twenty million records in one line, which took 10 seconds and 6.8 GB. An insertion of 300 million
  letters through VCF and back, edits in 500,000 sequences, three million BED regions, 50,000 regions
  in one `extract`, and 100 million letters whose code and case change at each one took under 5 each.
- Input that's closed, partly read, a socket or nonblocking, and pipes that stall for two minutes.
  Paths that are empty, 255 bytes long or not UTF-8, `..` after a link, and a limit on a file's size.
  120 `edit` commands at once, by four names for one new line, lost nothing and upset no reader.

### For the owner to decide
Worst first. Each was seen in the built program, and chr1 is `GCAAAAT`.

1. **Empty input passes for an answer.** `zcat missing.gz | cropgen touched ref - -l a.line` prints no
   row and exits with 0, just as if no gene were touched. `edit` likewise makes a line with no edits.
   Empty FASTA and VCF are refused. Should BED with no region, or a file with no edit, be warned of?
2. **`--haplotype` doesn't look at phase.** With `2 C T` and `7 T G` both called `0/1`, haplotype 2 is
   `GTAAAAG` and haplotype 1 is the reference, though a `/` doesn't say which copy has the change.
   Calls in different phase sets (PS) are joined too. So the line may be a sequence that the plant
   doesn't have. The VCF ticket asks for this, but README.md gives no warning.
3. **A line with the reference's own letters can print two variants.** `delete chr1:6 A` with
   `insert-after chr1:4 A A` prints `2 C CA` and `3 AA A`. README.md's "Edits that cancel out make no
   record" holds only for edits that are side by side.
4. **A shorter repeat that's typed as a replacement doesn't move.** `delete chr1:4 AAA` with
   `insert-after chr1:6 A AA`, which is how README.md says to replace letters with fewer, prints
   `4 AAA AA`. A variant caller reports `2 CA C`, and so does a line made from that VCF. This follows
   the ticket, but the edit still looks missing.
5. **A VCF of another assembly can be accepted.** `##contig=<ID=chr1,length=999>` is ignored, so only
   the letters of REF guard against it. With a few short records, they may match by chance.
6. **Joining edits files can lose an edit.** If the first ends in a comment with no line ending, `cat`
   makes the second's first edit part of that comment. `edit` never says how many edits it saved.
7. **BED's exon columns are ignored,** so an edit in an intron is reported as touching the transcript.
8. **Some standard VCF is refused,** with its line number: an A or N as REF where the reference has R,
   and a GT that begins with its phase, as `|1|1` may in VCF 4.4. One such record stops the whole file.
9. **`pack` blames its output if its FASTA gets shorter midway.** It rightly exits with 3 and saves
   nothing, but says `a.ref: the system reported an error`.

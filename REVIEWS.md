# Reviews

## 2027-01-08, at f95fc8a

**No bug was found.** The cases under "For the owner to decide" follow the rules as they're written,
but could hurt a user. Each was seen in the built program.

### What was tried
- 4,000 random lines on short repeats, with mixed case, unknown letters and names such as `#CHROM`,
  `track` and `a:1`. Refusals, `extract`, both conversions and `touched` agreed with a separate
  model. Each printed VCF had no shared letter and no record that could move, and read back the same.
- Odd GTs, several ALTs, `*`, gVCF blocks, records at both ends of a sequence, the same content
  twice, positions near 2^56, GFF in place of BED, and many ways to spell or repeat an option.
- Every flipped bit and every cut of a small reference and line. Each gave exit code 3 and no wrong
  letter. A reference overwritten during `extract` was reported as damaged.
- Links, pipes, a full or closed output, the reference given as `--line`, 60 `edit` commands at once,
  and `edit` and `pack` killed midway. No edit was lost, and no file was left half saved under its name.
- A million sequences, a million shuffled records, a million edits in one run of 200 million Ns,
  3,000 samples, and a deletion of 150 million letters through VCF and back. None took over 4 seconds.

### For the owner to decide
Worst first. chr1 is `GCAAAAT` unless the case says otherwise.

1. **A line takes its own VCF as a new edit, if every record has moved.** After `delete chr1:6 A`,
   the line is `GCAAAT`. Then `edits ref --vcf -l a.line | edit ref - --vcf -l a.line` exits with 0,
   says nothing and leaves `GCAAT`, and an edit can't be taken back. Had the deletion been typed at
   chr1:3, it would be refused as an overlap. Adding a plant's sequencing results to the line of its
   planned edit can double that edit in the same way. The ticket asks that a record go where it says,
   but NOTES.md's "Giving a line an edit that it already has is an overlap" is true only of the same
   place. Should the same insertion or deletion, elsewhere in its repeat, be refused or warned of?
2. **Text that's cut short inside its last line can give a different edit,** with exit code 0.
   `delete chr1:3 AAAA` cut to `delete chr1:3 AA` saves a deletion of two letters. With
   `--haplotype 2`, a GT of `1|0` is skipped, but cut to `1` it's applied. FASTA that's cut short packs
   as a shorter genome, which is the only one of these that NOTES.md gives. Should a last line with
   no ending be warned of?
3. **An insertion typed in capitals never moves in a lowercase repeat.** On `GCaaaaT`,
   `insert-after chr1:6 A A` prints `6 a aA`, where a variant caller reports `2 C CA`. This is the open
   question about case in NOTES.md, but it's likely to be common: lowercase marks repeats, and edits
   are usually typed in capitals. Such an edit still looks missing beside the sequencing results.
4. **A second edit nearby makes one plant print in two ways.** With `substitute chr1:2 C T`, deleting
   chr1:6 prints `2 C T` and `3 AA A`, but deleting chr1:3 prints `2 CA T`. Deleting chr1:4 and chr1:6
   prints `2 CA C` and `4 AA A`, and not `2 CAA C`. This is the other open question in NOTES.md.
5. **A trip through VCF can leave a touched gene untouched.** `delete chr1:6 A` touches a gene at
   chr1:5-7. A new line made from its VCF deletes chr1:3, so `touched` prints nothing. README.md gives
   this limit, and a variant caller's VCF has the same effect.
6. **Two changes in one record touch what's between them.** `2 CAAA TAAG` reports a region at
   chr1:3-4, whose letters didn't change. NOTES.md gives this rule.
7. **A sample's own filter is ignored.** With FORMAT `GT:FT`, the call `1/1:LowQ` is applied.
8. **Some printed VCF isn't standard,** so another tool might refuse it. Codes other than N are printed
   as stored, as in `2 RA R` on `GRA`, and a name with `,` or `>` goes into `##contig=<…>` as it is.

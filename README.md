# cropgen

Packs a crop's reference genome at two bits a letter, and keeps each edited plant line as a small
overlay on it. It extracts any stretch of a line without unpacking the rest, converts positions in
both directions, and reports which annotated regions a line's edits touch.

Build it with `stet build -o tmp/cropgen`, and put that file on your PATH.

## A tour

    $ printf '>chr1\nACGTacgtNNnnRYACGTACGT\n' | cropgen pack - -o crop.ref
    $ printf 'substitute chr1:2 C T\ninsert-after chr1:4 T gg\ndelete chr1:7 gtNN\n' > dwarf.txt
    $ cropgen edit crop.ref dwarf.txt --line dwarf.line
    $ cropgen extract crop.ref chr1:1-12 --line dwarf.line
    >chr1:1-12
    ATGTggacnnRY
    $ cropgen to-line crop.ref chr1:7 chr1:11 --line dwarf.line
    chr1:7	-	deleted
    chr1:11	chr1:9	unchanged
    $ cropgen to-reference crop.ref chr1:2 chr1:5 --line dwarf.line
    chr1:2	chr1:2	substituted
    chr1:5	-	inserted
    $ printf 'chr1\t5\t12\theight\nchr1\t14\t22\tcolor\n' > genes.bed
    $ cropgen touched crop.ref genes.bed --line dwarf.line
    height	chr1:6-12	deletion of chr1:7-10
    $ cropgen edits crop.ref --line dwarf.line
    substitution of chr1:2	T
    insertion of 2 letters after chr1:4	gg
    deletion of chr1:7-10
    $ cropgen make-up --seed 7 --sequences 2 --size 1000000 | cropgen pack - -o made-up.ref
    $ cropgen info made-up.ref
    chr1	1000000
    chr2	1000000

- `pack` reads FASTA with A, C, G, T, N and the other IUPAC codes, in either case.
- Positions count from 1, and a region includes both ends. BED files keep their own convention,
  which counts from 0 and leaves out the end. They describe the reference. **BED's exon columns are
  ignored,** so an edit in an intron touches its transcript.
- `extract` takes regions, names of sequences, or nothing for the whole genome. With `--line` the
  positions are the line's own, and without it you get the reference. `--raw` prints just letters.
- An argument of `extract` that's exactly a sequence's name means that whole sequence, even if it
  also reads as a region. So if a sequence is named `chr1:1-2`, as packing `extract`'s own output can
  leave one, `extract` gives that for `chr1:1-2`, with no warning, and not two letters of chr1.
- `-` in place of a text file reads standard input. Each command has `--help`.
- BED with no region and an edits file with no edit are refused, even if they have comments or
  headers, since that's what a failed pipe leaves.
- A sequence or a region whose name has a control character is refused, even a region that isn't
  touched. In tab-separated BED, a name may have spaces.
- **A last line that's cut short can read as a different edit,** with no warning.
  `delete chr1:7 gtNN` cut to `delete chr1:7 gt` deletes two letters, and a GT of `1|0` cut to `1` is
  applied to either haplotype.
- Giving an option twice is a wrong command line, even with the same value. So a command takes one
  `--line` at a time.
- The exit code is 1 if something was refused, 2 for a wrong command line, and 3 for a file that
  can't be read or written, or is damaged.

## Edits

Each line of an edits file has a position in the **reference**, the letters that are expected to
start there, and any new letters. Lines that start with `#` are comments.

| Edit | What it does |
|-|-|
| `substitute chr1:5 acg TTA` | Replaces letters 5 to 7 with as many new ones |
| `delete chr1:5 acg` | Removes letters 5 to 7 |
| `insert-before chr1:5 acg TT` | Adds letters between 4 and 5 |
| `insert-after chr1:5 acg TT` | Adds letters between 7 and 8 |

`edit` makes the line or adds to it. It saves nothing if any edit's expected letters differ in more
than case, if an edit overlaps another, or if the line already has one of them. Edits may be side by
side, so to replace letters with more or fewer, delete them and insert after them.

- Expected letters may be in either case, but no code stands for others: `N` matches only `N` or `n`.
- New letters are stored as you type them, and all others keep the reference's case.
- A substitution is refused as changing nothing if its new letters are exactly the reference's, or
  exactly the expected ones as typed. So where the reference has `c`, both `C c` and `C C` are
  refused, and `c C` makes it a capital.

An insertion or a deletion is refused if the saved line has the same one, anywhere in its repeat.
Two are the same if they're in one sequence and each, alone on the reference, gives the same letters,
ignoring case. That goes for a VCF too.

    $ printf '>chr1\nGCAAAAT\n' | cropgen pack - -o repeat.ref
    $ echo 'delete chr1:6 A' | cropgen edit repeat.ref - --line short.line
    $ echo 'delete chr1:3 A' | cropgen edit repeat.ref - --line short.line
    cropgen: line 1: the deletion of chr1:3 is the same as the saved deletion of chr1:6

This has two limits:
- Edits are compared one to one, as `edits` lists them. So a deletion of `AA` isn't the same as two
  saved deletions of `A`.
- Edits in one input aren't compared with each other. So one file may still delete two of these As
  separately.

## VCF

`edit --vcf` reads a VCF in place of an edits file, and `edits --vcf` prints one. With the tour's
reference:

    $ cat calls.vcf
    ##fileformat=VCFv4.2
    #CHROM	POS	ID	REF	ALT	QUAL	FILTER	INFO	FORMAT	tall	early
    chr1	2	.	C	T,G	60	PASS	.	GT	1/1	2/2
    chr1	4	.	TAC	T	60	PASS	.	GT	0/0	0|1
    chr1	15	.	A	C	3	LowQual	.	GT	0/0	1/1
    chr1	16	.	CGT	CA	60	PASS	.	GT	0/0	1/1
    $ cropgen edit crop.ref calls.vcf --vcf --sample early --haplotype 2 --line early.line
    cropgen: skipped 1 record
    $ cropgen edits crop.ref --vcf --line early.line
    ##fileformat=VCFv4.2
    ##contig=<ID=chr1,length=22>
    #CHROM	POS	ID	REF	ALT	QUAL	FILTER	INFO
    chr1	2	.	C	G	.	PASS	.
    chr1	4	.	Tac	T	.	PASS	.
    chr1	17	.	GT	A	.	PASS	.

**Reading**
- The file is tab-separated, and needs its `#CHROM` header. A record with more or fewer columns than
  that is refused, even if it looks filtered.
- `--sample NAME` picks the sample, and is needed if there are several. With no samples, a record's
  allele is its ALT, and several ALTs are refused.
- A GT that agrees with itself, such as `1/1` or `1`, gives the allele. A mixed one, such as `0/1` or
  `./1`, is refused unless `--haplotype N` picks its Nth allele, counting from 1.
- **`--haplotype` ignores phase.** It reads `0/1` as `0|1`, and joins different phase sets. So unphased
  calls can give a sequence that the plant doesn't have.
- **Contig lengths and a sample's FT are ignored.** So only the letters of REF can show that a VCF is
  of another assembly, and a call that failed its sample's own filter is applied.
- A record is skipped, with no further checks, if its FILTER is neither `PASS` nor `.`, or its allele
  is 0, `.` or `*`. Standard error says how many were.
- All of REF is the expected letters. The chosen ALT has to be DNA letters and differ from REF, so
  `<DEL>` is refused.
- The letters that REF and ALT share, exactly as typed, are dropped: one at the start, then all at
  the end, then all at the start. What's left is an insertion, a deletion, a substitution, or a
  deletion with an insertion after it.
- If any record is malformed, doesn't match, overlaps an edit or is the same as a saved one, nothing
  is saved, and the refusal gives its line number.
- A VCF with a header and no records is accepted, and so is one whose records are all skipped. It
  makes an unedited line, or leaves an existing one as it was.

**Writing**
- Edits with no unedited letter between them make one record, with its letters in their stored case.
- If REF or ALT would be empty, both gain the letter before. At a sequence's start they gain the
  letter after, and the record takes in any edits that directly follow that letter.
- Edits that cancel out make no record, but **they only cancel out when they're side by side.** An
  insertion and a deletion further apart in one repeat are two records, even if they undo each other.
- A line in which a sequence has no letters left is refused.
- An insertion or a deletion is printed at the left end of its repeat, as variant callers report it.
  That's a record in which one of REF and ALT is a single letter, and the other begins with it. A
  repeat's unit may have any size, so inserted letters may come out rotated.
- It stops early just after the record before it, so that the two share no letter. Two edits that are
  apart in one repeat stay two records.
- It also stops at a letter in the other case, so that the VCF keeps the line's case. **Capitals
  inserted in a lowercase repeat don't move,** so type them in the reference's case.

In short.line above, the last A of `GCAAAAT` is deleted. Only the VCF moves it:

    $ cropgen edits repeat.ref --vcf --line short.line | tail -n 1
    chr1	2	.	CA	C	.	PASS	.
    $ cropgen edits repeat.ref --line short.line
    deletion of chr1:6

A printed VCF reads back into a new line with exactly the same letters. But **its edits may be split
or placed differently,** so `edits`, `to-line`, `to-reference` and `touched` may answer differently
for the new line. For example, deleting a letter and inserting another there comes back as a
substitution. Keep the line's own file if that matters.

## Files

A reference is a series of blocks of 65,536 letters. Each has its two-bit bases, a run table of
unknown letters, a run table of lowercase regions, and a checksum in the file's directory. A line's
file has only its edits, a checksum and its reference's fingerprint. The layouts are at the top of
src/genome.stet and src/lines.stet.

If a FASTA, edits, VCF or BED file that you name changes its size or modification time while it's
read, the command names it, exits with 3, and saves and prints nothing. These changes go unnoticed:
- One that keeps both the size and the time. A program may put the time back, as `cp -p` can, write
  through a memory mapping, or write within one tick of the disk's clock, which is 2 seconds on FAT.
  A network disk may report a change late.
- One that's only half done, if its writer is paused or in one long write for the whole of the read.
- Any change behind a pipe, named or not, or behind `-`, even with `< file`.
- Removing the file, or renaming another over it. That does no harm, as the old one is read whole.

On one machine, packing took about 3 seconds for each billion letters. From a genome of 17.6 billion
letters, a short stretch of a line took 10 ms and 13 MB of memory. On a billion letters, reading a
million VCF records took about 2 seconds and 500 MB, and printing them 1 second and 200 MB. A
million records in repeats of 60 million letters took 2 seconds to print, and moving one record
across a billion letters took 6. Adding a million edits to a line with a million took about 2 seconds
and 550 MB.

## What's proved

Each rule holds for every input on which its code finishes. That it does finish, with no crash, is
proved only where that's said. The rules suppose that the reference's file isn't damaged, and doesn't
change while it's read.

The proofs stop short of the text files and the output. That every line of a text file is handed to
the proved code, and that its answers are printed as they are, is only tested.

**Extracting**
- Packing keeps every name and letter that it's handed, with case and unknown letters, and opening
  the packed file finds them again. Reading the FASTA, saving the file, and that packing and opening
  succeed are only tested.
- Reading a stretch of such a reference, or of a line on it, gives exactly those letters of the
  edited sequence, however many blocks and edits it crosses. It never crashes, gets further at each
  step, and never reports a good block as damaged. If the disk or the output fails, the letters so
  far are right.
- A region that's accepted is the one that was typed, counted from 1, and is inside the line.
  That every valid region is accepted is only tested.

**Editing**
- An edit that's read from an edits file has the sequence, place and letters that were typed. It
  replaces exactly the letters that it expects, or inserts on the side of them that it names. That a
  well-formed edit is accepted is only tested, and so is refusing one that's misspelled, or a
  substitution that repeats its expected letters.
- Checking an edit refuses it exactly when the reference doesn't have its expected letters at that
  place, ignoring case, or it would put back the very letters that are there. A failing disk can stop
  the check too. Which position and letters a refusal names is only tested.
- The next check refuses new edits exactly when one is outside its sequence or overlaps another, new
  or old. Two overlap if they change the same letter, if one inserts inside the other, or if both
  insert at the same place. Edits that are side by side don't.
- An insertion or a deletion is never added if the line's file has the same one, anywhere in its
  repeat. If one is refused for that, it and the saved edit that's found really are the same. The
  refusal's words and line number, and that an overlap is reported first, are only tested.
- Reading an edits file only succeeds if it has at least one edit.
- The line's file isn't touched until the expected letters have all been checked. Its new contents
  have the old edits and the checked ones, each under its own sequence, and no others. If that file
  loads, it gives those edits, and it only loads with a reference that has the same fingerprint.
- It isn't proved that no edit is lost. That every edit that's read reaches the check, that `edit`
  starts from the line's existing file, and that the new one is saved and does load, is only tested.

**Reading VCF**
- After the header, every line that isn't blank is refused, is counted as skipped, or asks for edits.
- Given a record's columns, it's skipped only if it's filtered or no ALT is chosen. If it asks for
  edits, they turn all of REF into the chosen ALT, at the record's own sequence and position.
- The rest is only tested: reading the header, splitting the columns, choosing the sample and the
  ALT, just which shared letters are dropped, and that a well-formed record is accepted and its edits
  reach the check above.

**Writing VCF**

These rules are about the records that are made for one sequence, before they're turned into text.
- The records go by position, and no two share a letter of the reference. Each has the reference's
  own letters as REF, and a different ALT, and neither is empty. Putting each ALT in place of its REF
  gives exactly the line's letters, case included. Which edits share a record is only tested.
- Unless the disk fails, a sequence is refused exactly when it has no letters. One with no edits has
  no record.
- A record that just inserts or deletes after its first letter is at the left end of its repeat, or
  else directly after the record before it. Here `a` and `A` are different letters, so a variant
  caller may put it further left. Moving keeps the sizes of REF and ALT, and no other record moves.
- If two lines have the same letters in a sequence, case included, and just one insertion or deletion
  each there, they have the same record.
- Read back into a new line, the records ask for edits that match the reference, don't overlap, and
  give the same letters again. That `edit` accepts their printed text is only tested.

**Converting positions**
- Every position that's inside its sequence gets an answer, with no crash and no endless loop, and
  any other is refused. That a well-formed position is read as one is only tested.
- A position is reported as deleted exactly when a deletion covers it. Any other converts to the
  place that holds its letter, or the one substituted for it, and converts back to itself. A position
  of the line is reported as inserted exactly when no position of the reference leads to it.
- That each command converts in the right direction is only tested.

**Touched regions**
- The edits that are found for a region are exactly those that overlap it, and finding them always
  finishes. An insertion just before a region's first letter or after its last doesn't overlap it.
- A region gets a row in the report exactly when an edit of its own sequence overlaps it, even if its
  size is 0. A region that isn't in the reference is refused.
- When `touched` succeeds, it has checked at least one region.
- A region that's read has no control character in its name.
- A BED line that begins with a sequence's name is never skipped as a comment or a header. The rest
  of reading BED, and the words of a row, are only tested.

## What's only tested

- How each command joins the proved parts. All of extraction, conversion and the report of touched
  regions are compared with an independent model, on generated edits of two sequences. test/large.py
  does much the same on 30 million letters.
- The whole trip through VCF. What's printed is compared with the model, and read back. Thousands of
  ways to edit four letters are read back too, and test/large_vcf.py tries a million records.
- That moving records is quick. test/large_repeats.py moves a million, by millions of letters each.
- That looking for doubled edits is quick. test/large_doubles.py adds a million edits to a line with
  a million, in repeats of 25 million letters.
- That nothing is saved or printed from a file that's seen to change. Each kind of text is changed in
  six ways, at each of its command's file operations.
- That a record which meets a damaged block as it moves prints nothing.
- Reading FASTA, which is compared with a model too, and splitting the other text files into lines.
  Each is tried with any mix of LF, CR LF and CR, and with a byte-order mark that arrives in pieces.
- That every command reaches a sequence with an odd name, reports output that it can't write, and
  refuses an option that's given twice.
- That the fingerprint is a SHA-256 hash of every name and letter, and that every command refuses a
  line of another reference.
- That a change to any byte of either file is noticed, and that files from the first version still
  read the same.
- That a refusal for an overlap saves nothing, that a crash or a failing disk leaves the old file or
  the new one, and that two `edit` commands at once lose nothing.
- That `pack` keeps a file that appears at its output at any step, and that of two runs with the
  same output, only one succeeds.

slow/huge.sh tries a genome larger than wheat's, and takes about two minutes.

## What's checked at run time

- The checksum of each part of a file that's read, and a line's fingerprint. The proofs about
  reading say nothing of a block that's damaged, so these are all that stop it.
- That a loaded line's edits fit the reference and don't overlap.
- That no sequence or file grows past 2^56 letters or bytes, which would be a panic.

# cropgen

cropgen is for keeping many plant lines that each differ from one reference genome by a few edits.
It packs the reference at two bits a letter, and saves each line as a small file of just its edits.
It can then extract any stretch of a line without unpacking the rest, convert positions between the
line and the reference, and report which annotated regions the line's edits touch.

## Getting started

Build the program with `stet build -o tmp/cropgen`, and put that file on your PATH. The examples on
this page run in order, starting in an empty folder.

First, pack a reference from FASTA. A `-` in place of a text file reads standard input.

    $ printf '>chr1\nACGTacgtNNnnRYACGTACGT\n' | cropgen pack - -o crop.ref

Next, make a line. Each edit gives a position in the reference, the letters that you expect to find
there, and any new letters.

    $ printf 'substitute chr1:2 C T\ninsert-after chr1:4 T gg\ndelete chr1:7 gtNN\n' > dwarf.txt
    $ cropgen edit crop.ref dwarf.txt --line dwarf.line
    $ cropgen edits crop.ref --line dwarf.line
    substitution of chr1:2	T
    insertion of 2 letters after chr1:4	gg
    deletion of chr1:7-10

Now you can read a stretch of the line, and convert positions in either direction.

    $ cropgen extract crop.ref chr1:1-12 --line dwarf.line
    >chr1:1-12
    ATGTggacnnRY
    $ cropgen to-line crop.ref chr1:7 chr1:11 --line dwarf.line
    chr1:7	-	deleted
    chr1:11	chr1:9	unchanged
    $ cropgen to-reference crop.ref chr1:2 chr1:5 --line dwarf.line
    chr1:2	chr1:2	substituted
    chr1:5	-	inserted

To learn which genes the edits touch, give their regions as a BED file.

    $ printf 'chr1\t5\t12\theight\nchr1\t14\t22\tcolor\n' > genes.bed
    $ cropgen touched crop.ref genes.bed --line dwarf.line
    height	chr1:6-12	deletion of chr1:7-10

If you'd like a larger genome to try, `make-up` invents one. `info` lists its sequences' sizes.

    $ cropgen make-up --seed 7 --sequences 2 --size 1000000 | cropgen pack - -o made-up.ref
    $ cropgen info made-up.ref
    chr1	1000000
    chr2	1000000

Each command has `--help`. The exit code is 1 if something was refused, 2 for a wrong command line,
and 3 for a file that can't be read or written, or is damaged. Giving an option twice is a wrong
command line, even with the same value, so a command takes one `--line` at a time.

## Formats and limits

### Sequences and regions

- `pack` reads FASTA with A, C, G, T, N and the other IUPAC codes, in either case.
- Positions count from 1, and a region such as `chr1:5-8` includes both ends.
- `extract` takes regions, names of sequences, or nothing for the whole genome. With `--line` the
  positions are the line's own, and without it you get the reference. `--raw` prints just letters.
- **A sequence's name wins over a region,** with no warning. If a sequence is named `chr1:1-2`, as
  packing `extract`'s own output can leave one, `extract` gives all of it and not two letters of chr1.
- A BED file describes the reference. It counts from 0 and leaves out the end, as BED always does. If
  it's tab-separated, a region's name may have spaces.
- An insertion just before a region's first letter or after its last doesn't touch it.
- **BED's exon columns are ignored,** so an edit in an intron touches its transcript.
- A name with a control character is refused, whether it's a sequence's or any region's.

### Edits

An edits file has one edit on each line, and lines that start with `#` are comments. Its positions
are always the **reference's**, whatever edits the line already has.

| Edit | What it does |
|-|-|
| `substitute chr1:5 acg TTA` | Replaces letters 5 to 7 with as many new ones |
| `delete chr1:5 acg` | Removes letters 5 to 7 |
| `insert-before chr1:5 acg TT` | Adds letters between 4 and 5 |
| `insert-after chr1:5 acg TT` | Adds letters between 7 and 8 |

To replace letters with more or fewer, delete them and insert after them. New letters are stored as
you type them, and all others keep the reference's case.

`edit` makes the line or adds to it. It saves nothing if any edit has one of these faults:
- Its expected letters differ from the reference's in more than case. No code stands for others, so
  `N` matches only `N` or `n`.
- It's a substitution whose new letters are exactly the reference's, or exactly the expected ones as
  typed. Where the reference has `c`, both `C c` and `C C` are refused, and `c C` makes it a capital.
- It overlaps another edit, new or saved. Two overlap if they change the same letter, if one inserts
  inside the other, or if both insert at the same place. Edits that are side by side don't.
- It's an insertion or a deletion that the saved line has, anywhere in its repeat. Two are the same
  if they're in one sequence and each, alone on the reference, gives the same letters, ignoring case.

For example, deleting the first of these As is the same as deleting the last.

    $ printf '>chr1\nGCAAAAT\n' | cropgen pack - -o repeat.ref
    $ echo 'delete chr1:6 A' | cropgen edit repeat.ref - --line short.line
    $ echo 'delete chr1:3 A' | cropgen edit repeat.ref - --line short.line
    cropgen: line 1: the deletion of chr1:3 is the same as the saved deletion of chr1:6

That check has two limits. Edits are compared one to one, as `edits` lists them, so a deletion of
`AA` isn't the same as two saved deletions of `A`. And edits in one input aren't compared with each
other, so one file may still delete two of these As separately.

### Reading VCF

`edit --vcf` reads a VCF in place of an edits file, and checks its edits in the same way.

    $ tr ' ' '\t' > calls.vcf <<END
    ##fileformat=VCFv4.2
    #CHROM POS ID REF ALT QUAL FILTER INFO FORMAT tall early
    chr1 2 . C T,G 60 PASS . GT 1/1 2/2
    chr1 4 . TAC T 60 PASS . GT 0/0 0|1
    chr1 15 . A C 3 LowQual . GT 0/0 1/1
    chr1 16 . CGT CA 60 PASS . GT 0/0 1/1
    END
    $ cropgen edit crop.ref calls.vcf --vcf --sample early --haplotype 2 --line early.line
    cropgen: skipped 1 record

- The file is tab-separated, and needs its `#CHROM` header. A record with more or fewer columns than
  that is refused, even if it looks filtered.
- `--sample NAME` picks the sample, and is needed if there are several. With no samples, a record's
  allele is its ALT, and several ALTs are refused.
- A GT that agrees with itself, such as `1/1` or `1`, gives the allele. A mixed one, such as `0/1` or
  `./1`, is refused unless `--haplotype N` picks its Nth allele, counting from 1.
- **`--haplotype` ignores phase.** It reads `0/1` as `0|1`, and joins different phase sets. So
  unphased calls can give a sequence that the plant doesn't have.
- **Contig lengths and a sample's FT are ignored.** So only the letters of REF can show that a VCF is
  of another assembly, and a call that failed its sample's own filter is applied.
- A record is skipped, with no further checks, if its FILTER is neither `PASS` nor `.`, or its allele
  is 0, `.` or `*`. Standard error says how many were.
- All of REF is the expected letters. The chosen ALT has to be DNA letters and differ from REF, so
  `<DEL>` is refused.
- The letters that REF and ALT share, exactly as typed, are dropped: one at the start, then all at
  the end, then all at the start. What's left is an insertion, a deletion, a substitution, or a
  deletion with an insertion after it.
- If a record is malformed or its edit is refused, nothing is saved, and you're told its line number.
- A VCF with a header and no records is accepted, and so is one whose records are all skipped. It
  makes an unedited line, or leaves an existing one as it was.

### Printing VCF

`edits --vcf` prints a line's edits as a VCF, but refuses if a sequence has no letters left.

    $ cropgen edits crop.ref --vcf --line early.line
    ##fileformat=VCFv4.2
    ##contig=<ID=chr1,length=22>
    #CHROM	POS	ID	REF	ALT	QUAL	FILTER	INFO
    chr1	2	.	C	G	.	PASS	.
    chr1	4	.	Tac	T	.	PASS	.
    chr1	17	.	GT	A	.	PASS	.

- Edits with no unedited letter between them make one record, with its letters in their stored case.
- If REF or ALT would be empty, both gain the letter before. At a sequence's start they gain the
  letter after, and the record takes in any edits that directly follow that letter.
- Edits that cancel out make no record, but **they only cancel out when they're side by side.** An
  insertion and a deletion further apart in one repeat are two records, even if they undo each other.

An insertion or a deletion is printed at the left end of its repeat, as variant callers report it.
Only the VCF moves it, so short.line still deletes the last A of `GCAAAAT`.

    $ cropgen edits repeat.ref --vcf --line short.line | tail -n 1
    chr1	2	.	CA	C	.	PASS	.

- A record can move if one of REF and ALT is a single letter, and the other begins with it. A
  repeat's unit may have any size, so inserted letters may come out rotated.
- It stops early just after the record that's printed before it, so that the two share no letter. Two
  edits that are apart in one repeat stay two records.
- It also stops at a letter in the other case, so that the VCF keeps the line's case. **Capitals
  inserted in a lowercase repeat don't move,** so type them in the reference's case.

If you read a printed VCF into a new line, the letters are the same, but **the edits may be split or
placed differently.** So `edits`, `to-line`, `to-reference` and `touched` may answer differently. For
example, deleting a letter and inserting another there comes back as a substitution. Keep the line's
own file if that matters.

### Text that's incomplete or changing

- BED with no region and an edits file with no edit are refused, even if they have comments or
  headers, since that's what a failed pipe leaves.
- **FASTA that's cut short packs as a shorter genome,** so check its sizes with `info`.
- **A last line that's cut short can read as a different edit,** with no warning.
  `delete chr1:7 gtNN` cut to `delete chr1:7 gt` deletes two letters, and a GT of `1|0` cut to `1` is
  applied to either haplotype.

If a FASTA, edits, VCF or BED file that you name changes its size or modification time while it's
read, the command names it, exits with 3, and saves and prints nothing. Removing the file, or
renaming another over it, isn't an error, as the old one is read whole. But **a change goes
unnoticed** in these cases:
- It keeps both the size and the time. A program may put the time back, as `cp -p` can, write through
  a memory mapping, or write within one tick of the disk's clock, which is 2 seconds on FAT. A
  network disk may report a change late.
- It's only half done, and its writer is paused or in one long write for the whole of the read.
- It's behind a pipe, named or not, or behind `-`, even with `< file`.

### Saved files and speed

A reference is a series of blocks of 65,536 letters. Each has its two-bit bases, a run table of
unknown letters, a run table of lowercase regions, and a checksum in the file's directory. A line's
file has only its edits, a checksum and its reference's fingerprint. The layouts are at the top of
src/genome.stet and src/lines.stet.

On one machine, packing took about 3 seconds for each billion letters, and a short stretch of a line
of 17.6 billion letters took 10 ms and 13 MB of memory. Reading a million VCF records, or adding a
million edits to a line with a million, took about 2 seconds and up to 550 MB. Printing a million
records took 1 second and 200 MB, or 2 seconds in repeats of 60 million letters. Moving one record
across a billion letters took 6 seconds.

## What's proved

Each rule holds for every input on which its code finishes. That it does finish, with no crash, is
proved only where that's said. The rules suppose that the reference's file isn't damaged, and doesn't
change while it's read. They cover parts of each command, and the next section lists the rest.

**Extracting**
- If packing succeeds, it keeps every name and letter that it's handed, with case and unknown
  letters. If the packed file opens, they're found in it again.
- Reading a stretch of such a reference, or of a line on it, gives exactly those letters of the
  edited sequence, however many blocks and edits it crosses. It never crashes, gets further at each
  step, and never reports a good block as damaged. If the disk or the output fails, the letters so
  far are right.
- A region that's accepted is the one that was typed, counted from 1, and is inside the line.

**Editing**
- An edit that's read from an edits file has the sequence, place and letters that were typed. It
  replaces exactly the letters that it expects, or inserts on the side of them that it names. Reading
  the file only succeeds if it has at least one edit.
- Unless the disk fails, checking an edit refuses it exactly when the reference doesn't have its
  expected letters at that place, ignoring case, or it would put back the very letters that are there.
- The next check refuses new edits exactly when one is outside its sequence or overlaps another.
- An insertion or a deletion is never added if the line's file has the same one, anywhere in its
  repeat. If one is refused for that, it and the saved edit that's found really are the same.
- The line's file isn't touched until the expected letters have all been checked. Given its old
  contents, the new ones have the old edits and the checked ones, each under its own sequence, and no
  others. If they load, they give those edits, and only with a reference of the same fingerprint.

**Reading VCF**
- After the header, every line that isn't blank is refused, is counted as skipped, or asks for edits.
- Given a record's columns, it's skipped only if it's filtered or no ALT is chosen. If it asks for
  edits, they turn all of REF into the chosen ALT, at the record's own sequence and position.

**Making one sequence's VCF records, before they're turned into text**
- The records go by position, and no two share a letter of the reference. Each has the reference's
  own letters as REF, and a different ALT, and neither is empty. Putting each ALT in place of its REF
  gives exactly the line's letters, case included.
- Unless the disk fails, a sequence is refused exactly when it has no letters. One with no edits has
  no record.
- A record that just inserts or deletes after its first letter is at the left end of its repeat, or
  else directly after the record before it. Here `a` and `A` are different letters, so a variant
  caller may put it further left. Moving keeps the sizes of REF and ALT, and no other record moves.
- If two lines have the same letters in a sequence, case included, and just one insertion or deletion
  each there, they have the same record.
- Read back into a new line, the records ask for edits that match the reference, don't overlap, and
  give the same letters again.

**Converting positions**
- Once a position has been read, it gets an answer if it's inside its sequence, and is refused if it
  isn't, with no crash and no endless loop.
- A position is reported as deleted exactly when a deletion covers it. Any other converts to the
  place that holds its letter, or the one substituted for it, and converts back to itself. A position
  of the line is reported as inserted exactly when no position of the reference leads to it.

**Finding touched regions**
- The edits that are found for a region are exactly those that overlap it, and finding them always
  finishes.
- A region gets a row in the report exactly when an edit of its own sequence overlaps it, even if its
  size is 0. A region that isn't in the reference is refused.
- When `touched` succeeds, it has checked at least one region.
- A region that's read has no control character in its name, and a BED line that begins with a
  sequence's name is never skipped as a comment or a header.

## What's only tested

**Each command as a whole** is only tested. That includes saving its file, handing every line of text
to the proved code, and printing the answers as they are. The commands are compared with an
independent model on generated edits, and with a Python script on 30 million letters.

For **reading text,** the tests cover:
- all of FASTA, which is compared with a model, and the rest of BED;
- a VCF's header and columns, the choice of sample and ALT, and which shared letters are dropped;
- that a well-formed region, position, edit or record is accepted;
- that a misspelled edit is refused, as is a substitution that repeats its expected letters;
- any mix of LF, CR LF and CR, and a byte-order mark that arrives in pieces;
- that nothing is saved or printed from a file that's seen to change, at any file operation.

**It isn't proved that no edit is lost.** Tests show that every edit that's read reaches the checks,
that `edit` starts from the line's existing file, and that the new one is saved and loads. They also
show that a refusal for an overlap saves nothing, and that two `edit` commands at once lose nothing.

For **the safety of saved files,** the tests show that:
- a crash or a failing disk leaves the old file or the new one;
- `pack` keeps a file that appears at its output, and only one of two runs to one name succeeds;
- packing and opening succeed, and files from the first version still read the same;
- a change to any byte is noticed, and no VCF is printed if a record moves into a damaged block;
- the fingerprint is a SHA-256 hash of every name and letter, and every command refuses a line of
  another reference.

Against damage, the program relies on checks that it makes on every run. It checks the checksum of
each part of a file that it reads, a line's fingerprint, and that a loaded line's edits fit the
reference and don't overlap. It would panic if a sequence or a file grew past 2^56 letters or bytes.

**The text of a printed VCF** is only tested, as are which edits share a record and that `edit`
accepts the text. It's compared with the model, and thousands of ways to edit four letters are read
back.

For **the details of answers and errors,** the tests cover:
- that each command converts in the right direction, and the words of a row from `touched`;
- a refusal's words, position, letters and line number, and that an overlap is reported first;
- that every command reaches a sequence with an odd name, reports output that it can't write, and
  refuses an option that's given twice.

**Speed** is only tested. Scripts in test/ read a million records, move a million by millions of
letters each, and add a million edits to a million in repeats of 25 million letters. slow/huge.sh
tries a genome larger than wheat's, and takes about two minutes.

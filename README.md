# cropgen

Packs a crop's reference genome at two bits a letter, and keeps each edited plant line as a small
overlay on it. It extracts any stretch of a line without unpacking the rest, converts positions in
both directions, and reports which annotated regions a line's edits touch.

Build it with `stet build -o tmp/cropgen`, and put that file on your PATH.

## A tour

    $ printf '>chr1\nACGTacgtNNnnRYACGTACGT\n' | cropgen pack - -o crop.ref
    $ printf 'substitute chr1:2 C T\ninsert-after chr1:4 T gg\ndelete chr1:7 gtNN\n' > dwarf.txt
    $ cropgen edit crop.ref dwarf.txt --line dwarf.line
    $ cropgen extract crop.ref chr1:1-12 --line dwarf.line
    >chr1:1-12
    ATGTggacnnRY
    $ cropgen to-line crop.ref chr1:7 chr1:11 --line dwarf.line
    chr1:7	-	deleted
    chr1:11	chr1:9	unchanged
    $ cropgen to-reference crop.ref chr1:2 chr1:5 --line dwarf.line
    chr1:2	chr1:2	substituted
    chr1:5	-	inserted
    $ printf 'chr1\t5\t12\theight\nchr1\t14\t22\tcolor\n' > genes.bed
    $ cropgen touched crop.ref genes.bed --line dwarf.line
    height	chr1:6-12	deletion of chr1:7-10
    $ cropgen edits crop.ref --line dwarf.line
    substitution of chr1:2	T
    insertion of 2 letters after chr1:4	gg
    deletion of chr1:7-10
    $ cropgen make-up --seed 7 --sequences 2 --size 1000000 | cropgen pack - -o made-up.ref
    $ cropgen info made-up.ref
    chr1	1000000
    chr2	1000000

- `pack` reads FASTA with A, C, G, T, N and the other IUPAC codes, in either case.
- Positions count from 1, and a region includes both ends. BED files keep their own convention,
  which counts from 0 and leaves out the end. They describe the reference.
- `extract` takes regions, names of sequences, or nothing for the whole genome. With `--line` the
  positions are the line's own, and without it you get the reference. `--raw` prints just letters.
- `-` in place of a text file reads standard input. Each command has `--help`.
- The exit code is 1 if something was refused, 2 for a wrong command line, and 3 for a file that
  can't be read or written, or is damaged.

## Edits

Each line of an edits file has a position in the **reference**, the letters that are expected to
start there, and any new letters. Lines that start with `#` are comments.

| Edit | What it does |
|-|-|
| `substitute chr1:5 acg TTA` | Replaces letters 5 to 7 with as many new ones |
| `delete chr1:5 acg` | Removes letters 5 to 7 |
| `insert-before chr1:5 acg TT` | Adds letters between 4 and 5 |
| `insert-after chr1:5 acg TT` | Adds letters between 7 and 8 |

`edit` makes the line or adds to it. It saves nothing if any edit's expected letters differ, even in
case, or if an edit overlaps another. Edits may be side by side, so to replace letters with more or
fewer, delete them and insert after them.

## Files

A reference is a series of blocks of 65,536 letters. Each has its two-bit bases, a run table of
unknown letters, a run table of lowercase regions, and a checksum in the file's directory. A line's
file has only its edits, a checksum and its reference's fingerprint. The layouts are at the top of
src/genome.stet and src/lines.stet.

On one machine, packing took about 3 seconds for each billion letters. From a genome of 17.6 billion
letters, a short stretch of a line took 10 ms and 13 MB of memory.

## What's proved

These hold for every input on which the code returns an answer.

- Unpacking a block gives exactly the letters that were packed, with their case and unknown letters.
- Each piece that a stretch of a line is assembled from, whether it's from the reference or from an
  edit, is exactly the next letters of the edited sequence.
- An edit passes the check of its expected letters exactly when they equal the ones that were read
  from the reference.
- A sequence's edits are accepted exactly when all are inside it and no two overlap. None is lost.
- A position is reported as deleted exactly when a deletion covers it. Any other converts to the
  place that holds its letter, or the one substituted for it, and converts back to itself. A position
  of the line is reported as inserted exactly when no position of the reference leads to it.
- The edits that are found for a region are exactly those that overlap it.

## What's only tested

- Reading FASTA, edits, BED and positions, and printing the results.
- Finding the right blocks in the file, joining the pieces, and saving and loading lines.
- The definition of "overlap" that the proofs use. It's compared with an independent model on
  generated edits, as are extraction, conversion and touched regions.
- That a crash or a failing disk leaves the old file or the new one, and that two `edit` commands at
  once lose nothing.

Checksums and the fingerprint are checked at run time, for each part of a file that's read.
slow/huge.sh tries a genome larger than wheat's, and takes about two minutes.

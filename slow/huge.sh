#!/bin/sh
# Tries a genome that's larger than wheat's, with positions and file offsets past 2^32.
# Run it in an empty folder with 5 GB free, and with PROGRAM set to the built program.
set -eu

genome() { "$PROGRAM" make-up --sequences 4 --size 4400000000; }

genome | "$PROGRAM" pack - -o ref
test "$(genome | cksum)" = "$("$PROGRAM" extract ref | cksum)"

old=$("$PROGRAM" extract ref chr4:4300000001-4300000010 --raw)
next=$("$PROGRAM" extract ref chr4:4300000011-4300000030 --raw)
echo "delete chr4:4300000001 $old" | "$PROGRAM" edit ref - -l line
test "$("$PROGRAM" extract ref chr4:4300000001-4300000020 -l line --raw)" = "$next"
test "$("$PROGRAM" to-line ref -l line chr4:4300000010 | cut -f 3)" = deleted
test "$("$PROGRAM" to-reference ref -l line chr4:4399999990 | cut -f 2)" = chr4:4400000000
echo "chr4 4300000009 4300000020 gene" | "$PROGRAM" touched ref - -l line | grep -q '^gene'
"$PROGRAM" edits ref --vcf -l line | "$PROGRAM" edit ref - --vcf -l again
test "$("$PROGRAM" extract ref chr4:4300000001-4300000020 -l again --raw)" = "$next"

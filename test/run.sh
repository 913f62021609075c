#!/bin/sh
# Runs the built program on real files and pipes.
set -eu

printf '>chr1\nACGTacgtNN\n' | "$PROGRAM" pack - -o ref
test "$("$PROGRAM" info ref)" = "$(printf 'chr1\t10')"

# A pack that's refused leaves no hidden file behind.
printf '>chr1\nACGU\n' | "$PROGRAM" pack - -o refused 2> message && exit 1
test "$(cat message)" = "cropgen: line 2: 'U' isn't a DNA letter"
test -z "$(ls -A | grep refused)"

# A named pipe's modification time changes while it's read, and that isn't an error.
mkfifo pipe
{ printf '>chr1\nACGT'; sleep 0.2; printf 'acgtNN\n'; } > pipe &
"$PROGRAM" pack pipe -o piped
wait
cmp ref piped

# Output that can't be written is exit code 3, as any other file is.
loses_output() {
  code=0
  "$PROGRAM" "$@" > /dev/full 2> message || code=$?
  test "$code $(cat message)" = "3 cropgen: standard output: the disk is full" ||
    { echo "$1 exited with $code: $(cat message)"; exit 1; }
}

if [ -c /dev/full ]; then
  echo 'delete chr1:1 A' | "$PROGRAM" edit ref - -l line
  echo 'chr1 0 5' > bed
  loses_output make-up
  loses_output extract ref
  loses_output touched ref bed -l line
  loses_output info ref
  loses_output edits ref -l line
  loses_output edits ref --vcf -l line
  loses_output to-line ref chr1:1 -l line
  loses_output to-reference ref chr1:1 -l line
fi

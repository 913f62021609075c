#!/bin/sh
# Runs the built program on real files and pipes.
set -eu

printf '>chr1\nACGTacgtNN\n' | "$PROGRAM" pack - -o ref
test "$("$PROGRAM" info ref)" = "$(printf 'chr1\t10')"

# A pack that's refused leaves no hidden file behind.
printf '>chr1\nACGU\n' | "$PROGRAM" pack - -o refused 2> message && exit 1
test "$(cat message)" = "cropgen: line 2: 'U' isn't a DNA letter"
test -z "$(ls -A | grep refused)"

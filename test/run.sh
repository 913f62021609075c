#!/bin/sh
# Runs the built program on real files and pipes.
set -eu

printf '>chr1\nACGTacgtNN\n' | "$PROGRAM" pack - -o ref
test "$("$PROGRAM" info ref)" = "$(printf 'chr1\t10')"

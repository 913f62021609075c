#!/usr/bin/env python3
"""Prints a million records that each move millions of letters, in time that a user would wait."""
import random

from program import run

rng = random.Random(1)
HEADER = "#CHROM\tPOS\tID\tREF\tALT\tQUAL\tFILTER\tINFO\n"


def row(name, letters, start, size, is_deletion):
    """A record that deletes or repeats the letters after `start`, which counts from 0."""
    short, long = letters[start], letters[start:start + size + 1]
    old, new = (long, short) if is_deletion else (short, long)
    return f"{name}\t{start + 1}\t.\t{old}\t{new}\t.\tPASS\t.\n"


# Each sequence is one repeat. Its edits are spread over its second half, and have mixed sizes.
fasta, typed, expected = [], [], []
for name, unit, count in [("unknown", "N", 800_000), ("short", "cag", 200_000),
                          ("long", "A" * 170 + "C", 2_000), ("alone", "AT", 1)]:
    letters = "G" + unit * (60_000_000 // len(unit))
    fasta.append(f">{name}\n{letters}\n")
    first_free = 0
    for i in range(count):
        size, is_deletion = len(unit) * rng.randint(1, 9), rng.random() < 0.5
        start = 30_000_000 + i * (29_000_000 // count)
        typed.append(row(name, letters, start, size, is_deletion))
        expected.append(row(name, letters, first_free, size, is_deletion))
        first_free += 1 + size * is_deletion

run("pack", "-", "-o", "ref", text="".join(fasta))
run("edit", "ref", "-", "--vcf", "-l", "line", text=HEADER + "".join(typed))
vcf = run("edits", "ref", "--vcf", "-l", "line")
assert vcf.split(HEADER)[1] == "".join(expected)

run("edit", "ref", "-", "--vcf", "-l", "again", text=vcf)
assert run("extract", "ref", "-l", "again", "--raw") == run("extract", "ref", "-l", "line", "--raw")

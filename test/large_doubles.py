#!/usr/bin/env python3
"""Adds a million edits to a line with a million, in long repeats, in time that a user would wait."""
import random
from functools import partial

import program

run = partial(program.run, seconds=60)
rng = random.Random(1)

# Each sequence is one repeat, which a G breaks in two. Both halves get the same edits, so only the
# G tells a new edit from a saved one. They have up to 2,000 sizes, and some follow a shorter repeat
# inside the long one, or none.
fasta, saved, added = [], [], []
for name, unit, count, sizes in [("unknown", "N", 700_000, 2000), ("short", "cat", 280_000, 1000),
                                 ("nested", "A" * 170 + "C", 20_000, 100)]:
    half = unit * (25_000_000 // len(unit))
    fasta.append(f">{name}\n{half}G{half.swapcase()}\n")
    start = 0
    for i in range(count):
        letters = unit * (i // 2 + 1 if i < 2 * sizes else rng.randint(1, 3))
        action, rest = [("delete", letters), ("insert-before", f"{unit[0]} {letters}"),
                        ("delete", unit[0]), ("insert-before", f"{unit[0]} K")
                        ][i % 2 if i < 2 * sizes else rng.randrange(4)]
        saved.append(f"{action} {name}:{start + 1} {rest}\n")
        added.append(f"{action} {name}:{len(half) + start + 2} {rest}\n")
        start += len(letters) + len(unit) * (20 // len(unit) + 1)

rng.shuffle(added)
run("pack", "-", "-o", "ref", text="".join(fasta))
run("edit", "ref", "-", "-l", "line", text="".join(saved))

# This one is in the first half, 25 million letters from the saved edit that it repeats.
run("edit", "ref", "-", "-l", "line", text="".join(added) + "delete unknown:25000000 n\n",
    exit_code=1,
    message="line 1000001: the deletion of unknown:25000000 is the same as "
            "the saved deletion of unknown:1")

run("edit", "ref", "-", "-l", "line", text="".join(added))
assert run("edits", "ref", "-l", "line").count("\n") == 2_000_000

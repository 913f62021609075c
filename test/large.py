#!/usr/bin/env python3
"""Compares the built program with plain Python, on 30 million letters and about 200,000 edits."""
import os
import random
from functools import partial

import program

run = partial(program.run, seconds=None)  # This one checks answers, and not speed.
rng = random.Random(1)


def new_letters(size):
    return "".join(rng.choices("ACGTacgtNnRy", k=size))


def leftmost(action, start, letters):
    """What an edit is once it's moved left, so that two which are the same come out equal."""
    letters = letters.lower()
    while action != "substitute" and start > 0 and reference[start - 1].lower() == letters[-1]:
        start, letters = start - 1, letters[-1] + letters[:-1]
    return action, start, letters


fasta = run("make-up", "--size", "30000000")
reference = "".join(fasta.splitlines()[1:])
run("pack", "-", "-o", "ref", text=fasta)
assert os.path.getsize("ref") < len(reference) * 0.26
assert run("extract", "ref") == fasta

# Each step keeps some letters and then makes one edit. A few edits are longer than a block.
edits, pieces, forward, backward, bed, touched = [], [], {}, {}, [], []
moved = {}
at = line_size = 0
while at < len(reference) - 200_000:
    kept = rng.randint(1, 250)
    bed.append(f"chr1\t{at}\t{at + kept}\tkept")
    pieces.append(reference[at:at + kept])
    at += kept
    line_size += kept
    forward[at] = f"chr1:{line_size}\tunchanged"
    backward[line_size] = f"chr1:{at}\tunchanged"

    size = 150_000 if rng.random() < 0.0001 else rng.randint(1, 9)
    action = rng.choice(["substitute", "delete", "insert-before"])
    old = rng.choice([str, str.upper, str.lower, str.swapcase])(reference[at:at + size])
    new = "" if action == "delete" else "K" + new_letters(size - 1)
    edits.append(f"{action} chr1:{at + 1} {old} {new}")
    moved[edits[-1]] = leftmost(action, at, new or old)
    touched.append(f"edit{len(edits)}")
    bed.append(f"chr1\t{at - 1}\t{at + 1}\t{touched[-1]}")
    if action == "substitute":
        forward[at + 1] = f"chr1:{line_size + 1}\tsubstituted"
        backward[line_size + 1] = f"chr1:{at + 1}\tsubstituted"
    elif action == "delete":
        forward[at + 1] = "-\tdeleted"
    else:
        backward[line_size + 1] = "-\tinserted"

    pieces.append(new)
    line_size += len(new)
    at += 0 if action == "insert-before" else size

line = "".join(pieces) + reference[at:]
rng.shuffle(edits)

# Many deletions in runs of N are the same, and those are only accepted in one input.
halves, half_of = ([], []), {}
for i, edit in enumerate(edits):
    halves[half_of.setdefault(moved[edit], i % 2)].append(edit)

for half in halves:
    run("edit", "ref", "-", "-l", "line", text="\n".join(half))

assert run("extract", "ref", "-l", "line", "--raw") == line + "\n"

# Some of these records are longer than a block.
run("edit", "ref", "-", "--vcf", "-l", "again", text=run("edits", "ref", "--vcf", "-l", "line"))
assert run("extract", "ref", "-l", "again", "--raw") == line + "\n"

starts = [rng.randrange(len(line) - 1000) for _ in range(2000)]
regions = [f"chr1:{start + 1}-{start + 1000}" for start in starts]
stretches = run("extract", "ref", "-l", "line", "--raw", *regions).splitlines()
assert stretches == [line[start:start + 1000] for start in starts]

for command, answers in ("to-line", forward), ("to-reference", backward):
    positions = rng.sample(list(answers), 5000)
    rows = run(command, "ref", "-l", "line", *(f"chr1:{position}" for position in positions))
    assert rows.splitlines() == [f"chr1:{position}\t{answers[position]}" for position in positions]

report = run("touched", "ref", "-", "-l", "line", text="\n".join(bed))
assert [row.split("\t")[0] for row in report.splitlines()] == touched

# A reference that differs in one letter, hundreds of blocks in, isn't the line's.
run("pack", "-", "-o", "other", text=f">chr1\n{reference[:-1]}K")
assert run("extract", "other", "chr1:1-9", "-l", "line",
           exit_code=1, message="line is a line of a different reference") == ""

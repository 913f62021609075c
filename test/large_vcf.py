#!/usr/bin/env python3
"""Reads over a million VCF records in no order, prints the line's VCF, and reads that back."""
import random

from program import run

rng = random.Random(1)

run("pack", "-", "-o", "ref", text=run("make-up", "--sequences", "12", "--size", "1000000"))

rows, letters, skipped = [], [], 0
for number, reference in enumerate(run("extract", "ref", "--raw").splitlines(), 1):
    at = 0
    while at < len(reference) - 20:
        old = reference[at:at + rng.randint(1, 4)]
        new = rng.choice([old[0], "K"]) + "".join(rng.choices("ACGTacgtN", k=rng.randint(0, 3)))
        is_kept = new != old and rng.random() < 0.95
        genotype = "0|2" if is_kept else "2|0"
        rows.append(f"chr{number}\t{at + 1}\t.\t{old}\t<DEL>,{new}\t9\t.\t.\tGT\t1/1\t{genotype}\n")
        skipped += not is_kept
        end = at + len(old) + rng.randint(1, 14)
        letters += [new if is_kept else old, reference[at + len(old):end]]
        at = end

    letters += [reference[at:], "\n"]

assert len(rows) - skipped > 1_000_000
rng.shuffle(rows)
header = "#CHROM\tPOS\tID\tREF\tALT\tQUAL\tFILTER\tINFO\tFORMAT\ttall\tdwarf\n"
run("edit", "ref", "-", "--vcf", "--sample", "dwarf", "--haplotype", "2", "-l", "line",
    text=header + "".join(rows), message=f"skipped {skipped} records")
assert run("extract", "ref", "-l", "line", "--raw") == "".join(letters)

vcf = run("edits", "ref", "--vcf", "-l", "line")
run("edit", "ref", "-", "--vcf", "-l", "again", text=vcf)
assert run("extract", "ref", "-l", "again", "--raw") == "".join(letters)

# Records are in the reference's order, where chr2 is before chr10, and share no letter.
previous_end = (0, 0)
for row in vcf.splitlines():
    if not row.startswith("#"):
        name, position, _, old = row.split("\t")[:4]
        assert (int(name[3:]), int(position)) >= previous_end
        previous_end = (int(name[3:]), int(position) + len(old))

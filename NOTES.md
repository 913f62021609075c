# Notes

## Open questions
- Do an edit's expected letters have to match in case too? The spec says only "match". They do here, since a refusal is easy to mend and a wrong edit isn't.
- Does an insertion at the very edge of an annotated region touch it? It doesn't here, since the region's own letters stay whole and together.

## Rules that must always hold
1. What I extract is exactly the edited sequence, with its case and its unknown letters.
2. An edit is refused if the letters that it expects aren't in the reference.
3. An edit is refused if it overlaps another, and a refusal leaves my line as it was.
4. A deleted position is reported as deleted, and an inserted one as inserted. Neither is ever mapped to a neighbor.
5. Any other position converts to the same letter on the other side, and back again.
6. A region is reported if an edit touched it, and only then.
7. A damaged file, or a line with the wrong reference, gives an error and never wrong letters.

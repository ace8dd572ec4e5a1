# Notes

## Open questions
- Does "Replace the seal" mean a new seal, or putting the old one back? Manuals use it both ways.
  SPEC.md uses it for new parts, so here it means a new one.
- May "Discard the seal" stand without a sentence that removes it? Here it may: if none is on the
  bench, it takes the seal off first, and is flagged if something is in the way.
- What should "If it is worn, discard the bearing" order? Here the step counts as done, so the
  mechanic has the part in case it's needed.

## Rules that must always hold
1. No piece appears or vanishes. For each part, the numbers fitted, on the bench and discarded add
   up to the original stock plus the replacements.
2. A step that reaches through something still fitted is always flagged.
3. A drafted reassembly never fits a cover before what lies beneath it.
4. A drafted reassembly never reuses a discarded piece, or a used one that has to be replaced.
5. A drafted reassembly leaves nothing off the machine, and nothing on the bench.
6. Finished instructions have no flagged step, and order exactly the new pieces that they fit.
7. What I wrote is never lost, and the editor never silently overwrites someone else's changes.

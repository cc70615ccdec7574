# Notes

## Open questions
SPEC.md leaves these open. Each has the answer that the program gives today.

- **What does an edit rely on?** On every field that its author's node showed for that facility when
  the edit was made, and on whatever those edits relied on in turn. This lists too much rather than
  too little. A value that somebody copied from another facility isn't noticed.
- **How does an edit leave the review list?** Only when the notice is narrowed or lifted. There is no
  way to mark one as reviewed, so a new edit that's made beside a listed value is listed too.
- **What does it mean to narrow a notice?** To raise its number. A notice has no upper end, so it
  also covers the edits that the contributor makes after the import script is mended.
- **What if moderators disagree?** Each has their own notice about a contributor, and only they can
  change it. An edit is distrusted while any notice covers it.
- **Can a node lie?** No. Nodes crash and the network fails, but nothing is forged, so edits and
  notices aren't signed.

## Rules that must always hold
1. A distrusted edit has no effect, whether it arrives before or after the notice.
2. Each field shows its latest trusted value, and is empty if it has none.
3. No edit is ever erased, by a notice or by a crash.
4. Lifting every notice gives exactly the data that there would have been without them.
5. Every trusted edit that relied on a distrusted one is listed for review, and no other edit is.
6. A notice that was narrowed or lifted doesn't come back when an old copy of it arrives late.
7. Nodes that have heard the same edits and notices show the same data, and once the network lets
   them talk, they all hear everything.

# Notes

## Open questions
None.

## Rules that must always hold
README.md explains chains and repeats.

1. An edit is distrusted just when some moderator's notice covers it. It then has no effect, whether it
   arrives before or after the notice.
2. Each field shows its latest trusted value, and is empty if it has none.
3. No edit is ever erased, by a notice or by a crash.
4. Lifting every notice gives exactly the data that there would have been without them.
5. At any moment, a node that holds a trusted edit with an unanswered chain lists it for review or as
   not yet known, whichever edits it lacks. Only such an edit is listed for review. No edit is in both
   lists. Once a node has heard everything, nothing there is not yet known.
6. No crash or late copy brings back a notice that was narrowed or lifted, or an approval that was
   withdrawn.
7. Nodes that have heard the same edits, notices and approvals print the same, and once the network
   lets them talk, they all hear everything. A node answers a peer with every edit, notice, approval
   and withdrawal that it holds and the peer lacks, whichever earlier ones it has missed.
8. Approvals only change the lists.
9. The edit that's named beside a value wrote exactly that value to that field. Whether an edit is a
   repeat only affects which edit is named there, and the lists' statuses.
10. No cell of a table is ever shortened.

## Other rules
These are the ones that neither SPEC.md nor README.md gives.

### Edits
- An edit relies directly on the latest trusted edit to each field of its facility, as its author's node
  had them when it was made. That's so even if one of them is a repeat, and the data names another.
  Through those, it relies on whatever they did. A value that was copied from another facility isn't
  noticed.
- The latest edit is the one with the later reading of its node's clock. Within one reading, an edit
  follows those that its node held, and if that's a tie too, the author whose name sorts last wins. The
  command's clocks agree and move on at each edit, so there the later line of the script always wins.
- No edit is turned away for coming from a fast clock. A slow clock is moved up to every edit that its
  node holds, even a distrusted one, so that a lift restores the data exactly. So a bad edit can sway
  which of two trusted edits is later, if neither author had seen the other's, and either it came from
  a fast clock or all three share a reading.
- By rule 1, a distrusted edit is never named beside a value, and doesn't make the next edit a repeat.
  Nor does it count as a change: whoever puts back a value that only distrusted edits had changed has
  made a repeat, for as long as they're distrusted.

### Notices
- Each moderator has their own notice about a contributor, and only they can change it.
- A notice may name a number that the contributor hasn't reached yet, and they can go on editing. The
  edits that it covers are still kept and passed on.
- `distrust` is refused if it would leave out a number that the moderator's notice covers, and `narrow`
  if it would add one or leave none out. `narrow` and `lift` are refused if that moderator has no notice
  in force. A line without `through` asks for a notice with no end, even if it had one.

### Approvals
- `approve` is refused unless the moderator's node holds and trusts the edit, and has a notice in force.
  That may be anybody's, about anybody.
- `reopen` is refused unless that moderator's approval stands. It needs no notice.
- An approval of an edit that was distrusted afterwards still stands, still answers chains, and can
  still be withdrawn.

### Scripts
- Nodes and people have to be added before they're named. One person may have both roles.
- Names are compared exactly as they're written.
- A `#` later in a line doesn't begin a comment. It's part of a name or a value.
- A line that needs a node that the script crashed is a mistake. After any mistake, only the error is
  printed.

### Reports
- Control characters, including tabs, are printed as U+FFFD. The tables leave out the invisible
  direction marks U+200E, U+200F and U+061C, so two different names or values can look alike.
- A cell is measured as it's printed, and a Chinese character counts as two columns. After a cell that's
  too wide for its column, the rest of its row follows two spaces on, padded as usual.
- A listed edit that cleared its field shows `(cleared)`, as does one that set it to that word.
- A facility with no values left isn't printed.

### The network
- Nothing crosses the network between two lines, unless time passes. It passes at `wait` and `settle`,
  and when a line needs a node that crashed at random, which is back within 10 ticks.
- A node writes all that it takes in to its disk at once, and keeps its replica and its bookmarks there
  too. So a crash only loses the packets that it hadn't finished with, and those that arrive while it's
  down.
- Faults go on during `settle`, for up to 1,000 ticks. Then they pause until it's done.
- The seed and the faults never change the settled data. They can change what an author had seen, and
  so the review list, as well as what `show` prints.
- Edits and notices aren't signed. Nodes crash and the network fails, but nothing is forged.

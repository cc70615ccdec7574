# rollback

Several nodes each keep a copy of a list of public facilities. A moderator can distrust one
contributor's edits after a given number, with or without an end, and later narrow or lift that notice.
Each field then falls back to its latest trusted value, and the trusted edits that relied on the bad
ones are listed for review, until a moderator approves them. This command plays a script of such events
on a simulated network that loses, repeats and reorders packets, and whose nodes crash.

    stet build
    tmp/main examples/bad-import.txt
    tmp/main examples/bad-import.txt --seed 7 --loss 60 --repeat 30 --crash 10

Both runs end with this, and print a count of the faults on standard error:

    == Every node, once settled ==
    Data:
      facility      field    edit        value
      daan-library  address  importer#1  臺北市大安區辛亥路三段223號
      daan-library  hours    mei#1       08:30-21:00
      tainan-park   note     hao#1       bring your own paper for all 400
      tainan-park   toilets  importer#2  4
    Notices in force:
      contributor  distrusted after  moderator
      importer     2                 lin
    Edits to review:
      edit   relied on   status   facility     field  value
      hao#1  importer#4  current  tainan-park  note   bring your own paper for all 400

`importer#2` is the importer's second edit. The data's `edit` column names the edit that brought each
value in, so rerunning an import takes nobody's credit. It passes over *repeats*, which are edits that
give a field exactly the value that the trusted edit before them did, or clear it again. If a trusted
edit changed or cleared a value, the one that put it back is named. A node goes by what it has heard.

An edit to review stays in the data. Its status is `current` if the only trusted edits to follow it in
its field are repeats, and `replaced` otherwise. A repeat is relied on, listed and approved like any edit.

To finish the rollback, end the notice where the import was mended, and approve what you've checked:

    narrow lin importer after 2 through 5
    approve lin hao#1

An approval *answers for* every edit, held or not, that any notice at the moderator's node covered at
that moment. That never changes. A *chain* leads from an edit to a distrusted one, each edit relying
directly on the next, and it's *answered* if any edit on it has a standing approval that answers for its
last edit. A trusted edit is listed for review if it has an unanswered chain, of which the node holds
every edit but perhaps the last. `relied on` names the second edit of each such chain. So an approval
also clears what was listed only through its edit, and a wider notice can bring them back. While any
notice is in force, a report ends with the standing approvals, if there are any:

    Approvals:
      edit   moderator
      hao#1  lin

A node that's catching up may hold an edit without those that it relied on. So while any notice is in
force there, `show` prints the edits that it can't vouch for yet, straight after the edits to review:

    Edits to review: none
    Not yet known:
      edit   waiting for  status   facility  field  value
      ann#1  bo#1         current  park      note   paper for all 401

An edit is not yet known if the node holds and trusts it, doesn't list it for review, and it relied,
directly or through any others, on an edit that the node lacks. That's so even if it's approved.
`waiting for` names those it relied on directly that are lacking, or lead to a lacking one. It stays in
the data too. If there are no such edits, even the title is left out.

No cell is ever shortened. One that's wider than 120 terminal columns doesn't count toward its column's
width, so it only pushes along the rest of its own row.

The faults are percentages, which are 20 for `--loss`, 10 for `--repeat` and 2 for `--crash` by
default. The exit code is 1 for a mistake in the script, 2 for a wrong option or a file that can't be
read, 3 if the output can't be written, and 141 if it's a pipe that was closed.

## Scripts
A script is UTF-8 text, in a file or on standard input. A line that begins with `#` is a comment. A
name is one word, and a value is the rest of its line. Every script ends as if with `settle`.

| Line | What it does |
|-|-|
| `nodes NODE...` | Adds empty nodes. |
| `contributor NAME at NODE` | Adds a contributor, whose edits are all made at that node. |
| `moderator NAME at NODE` | Adds a moderator, whose notices and approvals are all made at that node. |
| `set CONTRIBUTOR FACILITY FIELD VALUE` | Makes the contributor's next edit. They count from 1. |
| `clear CONTRIBUTOR FACILITY FIELD` | Makes an edit that empties the field. |
| `distrust MODERATOR CONTRIBUTOR after NUMBER [through NUMBER]` | Issues a notice, or widens one. `after 0` covers every edit, and `after 2 through 4` just the third and fourth. |
| `narrow MODERATOR CONTRIBUTOR after NUMBER [through NUMBER]` | Replaces the notice with one that leaves some numbers out, and adds none. |
| `lift MODERATOR CONTRIBUTOR` | Lifts the notice. |
| `approve MODERATOR EDIT` | Approves an edit such as `ann#1`, in place of that moderator's earlier approval of it. The number follows the last `#`. |
| `reopen MODERATOR EDIT` | Withdraws that moderator's approval. |
| `partition NODE...` | Cuts these nodes off from the rest, in place of any earlier partition. |
| `heal` | Ends the partition. |
| `crash NODE`, `restart NODE` | Stops a node, which keeps only what's on its disk, and starts it again. |
| `wait TICKS` | Lets the nodes gossip. A packet takes 1 to 5 ticks. |
| `settle` | Heals, restarts every node, and runs until each has heard everything. |
| `show NODE` | Prints what that node knows now. |

100,000 edits on five nodes take under 1 s and 330 MB, and a million take 7 s and 3 GB, with five
fields to a facility. Each edit reads its facility's whole record, so giving one facility 20,000 fields
takes 6 s and 110 MB, from one node or from two. The time grows with the square of their number. Under
a notice, a `show` and the final report add about 13 s between them. A notice goes through its
contributor's edits, and redoes the facilities that it affects.

A node saves its tables to its simulated disk with each entry of its journal, so a restart has nothing
to replay. Importing 25,000 values on each of 30 nights, with the faults above, takes 5 s and 1.2 GB,
and 60 nights take twice that.

A node only compares what has changed since a peer last caught up with it. On five nodes, distrusting
5,000 spammers with a `settle` after each takes under 1 s and 70 MB, and so do 10,000 edits by 5,000
volunteers. With a `wait 1` after each, 100,000 of their edits take 5 s. Spreading 3,000 people's edits
among 300 nodes takes about 20 s and 1.4 GB.

Listing 100,000 repeats of one value takes under 1 s. Each report goes through the node's edits to find
the repeats, which takes about 10 ms for every 100,000.

Approving 100,000 rows takes about 2 s, and half a million in one chain of a million edits takes 10 s and
2.7 GB. A report goes through all that the approved edits were built on, which takes about 14 s for a
facility with 20,000 fields. If one facility's approvals are each made under different notices, that
grows with the square of their number, and 5,000 take up to 5 s.

## What's proved
A proof covers the runs that finish. That a run does finish is only tested. So is all printing: the
proofs say what belongs in the data and the two lists, and not that each row reaches the output.

**For one node,** with any edits, notices and approvals, in any order:
- A field shows the value of the latest trusted edit to it that the node holds, or nothing if there's
  none. Two nodes that hold the same trusted edits show the same values and name the same edits beside
  them, whichever distrusted ones they hold.
- "Latest" goes by the edits' times, and no edit is dated later than the fastest clock. If clocks run
  fast or tie, a distrusted edit can still sway which of two trusted ones is later (NOTES.md). This
  command's clocks never do.
- An edit is distrusted just when some moderator's newest notice covers it. An older revision that
  arrives late changes nothing.
- Making an edit adds just that edit to the journal, with its author's next number and a record of
  what the node showed for that facility. Making a notice adds just the one that was asked for, and
  it's refused only as NOTES.md says.
- Approving or reopening an edit adds just that decision, and it's refused just as NOTES.md says. An
  approval answers for just what the node distrusted then. It changes no edit, notice or field.
- An approval stands just when the node holds no later decision of its moderator's about that edit. So
  once a node has heard that it was withdrawn, it stays withdrawn there, whatever arrives late.
- The journal only grows. Up or down, a node has just the edits, notices and decisions that its journal
  says. So neither a notice nor a crash erases an edit, and no crash undoes a lift or a `reopen`.
- An edit that it holds is listed for review, once, just when it's trusted and has an unanswered chain,
  of which the node holds every edit but perhaps the last. `relied on` has just the second edits of
  those chains. With no notice in force, none is listed.
- An edit that it holds is listed as not yet known, once, just when a notice is in force, it's trusted
  and not up for review, and it relied on an edit that's lacking or leads to a lacking one.
  `waiting for` has just those that it relied on directly.
- In both lists, an edit is `replaced` just when the node holds a later trusted edit that gave its field
  another value. Otherwise it's `current`.
- The data's table has a row with the facility, field and value for each field that has a value, and
  for no other. The edit that it names wrote exactly that value to that field. It's the field's latest
  trusted edit that isn't a repeat.

**For several nodes,** with any clocks:
- Once every notice is lifted, a node shows the data that it would have if there had been none, even
  if people went on working in between. This compares two histories in which the same edits reach the
  same nodes at the same points.
- Nodes that have heard the same edits, notices and decisions show the same data, and list the same
  edits for review. That the rest of what they print is the same is only tested.

**For a script,** with any seed, faults, partitions and crashes:
- Each person writes at only one node, so no two edits share a number. A parsed line that writes,
  moderates, approves or reopens makes just what it says if it's accepted, and no other line makes
  anything.
- A node's answer to a peer has every edit, notice, approval and `reopen` that it holds and the peer
  lacks, whichever earlier ones either has missed. It makes nothing up.
- A node turns an edit or an allowed notice away only if the script crashed it. Checking the line's
  names is only tested.
- At any `show`, if the node holds a trusted edit with a chain that's unanswered by its notices and
  approvals, it lists that edit for review or as not yet known. That's so whichever of the edits in
  between it lacks. No edit is in both lists, and only one that does have an unanswered chain is listed
  for review.
- Once a node has heard everything, nothing there is not yet known. So the final report, which doesn't
  look for such edits, leaves none out.
- At the script's end, every node is running, and holds every edit, every decision and the newest
  revision of every notice. So the final report, which is made from one node, holds for all of them.
  That a `settle` line does the same earlier on is only tested.
- Each field then has the value of the last trusted line that wrote it. So the faults can't change the
  settled values, and nor can a notice that was lifted. That the faults can't change which edits are
  named beside them is only tested.

## What's only tested
- That answers are sent and get through, so that `settle` ends, and that a `wait` spreads what it can.
- That each line is read rightly and played once, in order. That a person's node is the one that the
  script named, and what `wait`, `partition`, `heal`, `crash`, `restart` and `show` do.
- The rates and delays of the simulated faults, the options, the messages and the exit codes.
- The memory that wide records need, and the work that notices, approvals, repeats, restarts and
  gossip take.
- The printed text: that every row is there and every cell is whole, their order and layout, the edits'
  labels, and the tables of notices and approvals.

Drawn scripts with two moderators compare the whole output, apart from its spacing, with a model's
(src/script_model.tests). Without faults, the model also predicts what each node has heard. With
faults it's told that, and works out the rest. Drawn runs with partial deliveries also check the two
lists that each node prints against every edit that was made, and that an answer has nothing that the
peer already held (src/gossip.tests).

## What's checked at run time
An edit is later than all that it records having seen, a notice ends after it begins, revisions and
decisions count from 1, and no approval answers for its own edit. A node is running when it's asked to
do anything, indexes are in range, and numbers don't overflow. If one of these fails, the program stops.

## The code
The rules that a node follows are in src/: edits, spans, trust, coverage, approvals, moderation,
dataset, credit, chains, review, replica, entries, numbers, summary, ledger, node and gossip. None of
them does any input or output. network and cluster are the simulation, and script, session, report,
layout and main are the command. history, lifting, reliance and repeats are only for proofs. NOTES.md
has the choices that the spec left open.

# rollback

This program takes a bad contributor's edits out of a shared dataset, and keeps everybody else's work.

Several nodes each hold a copy of a list of public facilities, and a faulty import can spread errors to
all of them. A moderator then issues a *notice* that distrusts the importer's edits after a given number.
Each field falls back to its latest trusted value, and the trusted edits that relied on the bad ones are
listed for review until a moderator approves them. Nothing is erased, so a notice can be narrowed or
lifted later.

You describe such events in a script. The command plays it on a simulated network that loses, duplicates
and reorders packets, and whose nodes crash. Then it prints the cleaned data and the edits to review.

## An example
This script, examples/start-to-finish.txt, goes from a bad import to an empty review list:

    nodes taipei tainan
    contributor importer at tainan
    contributor hao at tainan
    moderator lin at taipei

    # The import's second edit is wrong, and hao writes a note that relies on it.
    set importer park toilets 4
    set importer park toilets 400
    set hao park note bring your own paper
    settle

    # Lin distrusts every edit of the importer's after the first, and looks at the result.
    distrust lin importer after 1
    show taipei

    # The import has been mended, so lin ends the notice at the last bad edit.
    narrow lin importer after 1 through 2

    # Lin has checked hao's note, and approves it.
    approve lin hao#1
    settle

    # The importer's next edit is trusted again.
    set importer park toilets 6

Build the program, and play the script:

    stet build
    tmp/main examples/start-to-finish.txt

It prints one report for the `show` line, and another at the end, once every node has heard everything:

    == taipei ==
    Data:
      facility  field    edit        value
      park      note     hao#1       bring your own paper
      park      toilets  importer#1  4
    Notices in force:
      contributor  distrusted after  moderator
      importer     1                 lin
    Edits to review:
      edit   relied on   status   facility  field  value
      hao#1  importer#2  current  park      note   bring your own paper

    == Every node, once settled ==
    Data:
      facility  field    edit        value
      park      note     hao#1       bring your own paper
      park      toilets  importer#3  6
    Notices in force:
      contributor  distrusted after  moderator
      importer     1 through 2       lin
    Edits to review: none
    Approvals:
      edit   moderator
      hao#1  lin

`importer#2` means the importer's second edit. In the first report, the park is back to 4 toilets. Hao's
note is still in the data, but it's listed for review, because the park showed 400 when hao wrote it. In
the second, the note is approved, and the importer's third edit is past the notice's end, so it counts.

The program keeps nothing between runs. To carry a rollback on, add your `narrow` and `approve` lines to
the end of the script, and play it again. examples/bad-import.txt is another script to try, in which one
node is cut off from the notice.

## Running it
    tmp/main [SCRIPT] [--seed N] [--loss N] [--repeat N] [--crash N]

With no file, the command reads the script from standard input. The options choose the faults, and a
count of those is printed on standard error.

| Option | Default | What it sets |
|-|-|-|
| `--seed` | 1 | Which run of faults you get. The same seed gives the same run. |
| `--loss` | 20 | The percentage of packets that are lost. |
| `--repeat` | 10 | The percentage of packets that are delivered twice. |
| `--crash` | 2 | The chance, in percent, that a node crashes at each tick. |

The exit code is 1 for a mistake in the script, 2 for a wrong option or a file that can't be read, 3 if
the output can't be written, and 141 if it's a pipe that was closed.

## Scripts
A script is UTF-8 text, and a line that begins with `#` is a comment. A name is one word, so any space
ends it, even a full-width one. A value is the rest of its line. Every script ends as if with `settle`.

| Line | What it does |
|-|-|
| `nodes NODE...` | Adds empty nodes. |
| `contributor NAME at NODE` | Adds a contributor, whose edits are all made at that node. |
| `moderator NAME at NODE` | Adds a moderator, whose notices and approvals are all made at that node. |
| `set CONTRIBUTOR FACILITY FIELD VALUE` | Makes the contributor's next edit. They count from 1. |
| `clear CONTRIBUTOR FACILITY FIELD` | Makes an edit that empties the field. |
| `distrust MODERATOR CONTRIBUTOR after NUMBER [through NUMBER]` | Issues a notice, or widens one. `after 0` covers every edit, and `after 2 through 4` just the third and fourth. |
| `narrow MODERATOR CONTRIBUTOR after NUMBER [through NUMBER]` | Replaces the notice with one that leaves some numbers out, and adds none. |
| `lift MODERATOR CONTRIBUTOR` | Lifts the notice. |
| `approve MODERATOR EDIT` | Approves an edit such as `ann#1`, in place of that moderator's earlier approval of it. The number follows the last `#`. |
| `reopen MODERATOR EDIT` | Withdraws that moderator's approval. |
| `partition NODE...` | Cuts these nodes off from the rest, in place of any earlier partition. |
| `heal` | Ends the partition. |
| `crash NODE`, `restart NODE` | Stops a node, which keeps only what's on its disk, and starts it again. |
| `wait TICKS` | Lets the nodes gossip. A packet takes 1 to 5 ticks. |
| `settle` | Heals, restarts every node, and runs until each has heard everything. |
| `show NODE` | Prints what that node knows now. |

## The finer rules
NOTES.md has the rules that must always hold, and the small ones that aren't given here.

### Which edit is named beside a value
The data's `edit` column names the edit that brought each value in, so rerunning an import takes nobody's
credit. It passes over *repeats*, which are edits that give a field exactly the value that the trusted
edit before them did, or clear it again. If a trusted edit changed or cleared a value, the one that put
it back is named. A node goes by what it has heard. A repeat is relied on, listed and approved like any
edit.

### Edits to review, and approvals
An edit relies directly on what its facility showed at its author's node. A *chain* leads from an edit to
a distrusted one, each edit relying directly on the next.

An approval *answers for* every edit, held or not, that any notice at the moderator's node covered at
that moment. That never changes. A chain is *answered* if any edit on it has a standing approval that
answers for its last edit.

A trusted edit is listed for review if it has an unanswered chain, of which the node holds every edit but
perhaps the last. So it can be listed before the distrusted edit has arrived. `relied on` names the
second edit of each such chain. An approval therefore also clears what was listed only through its edit,
and a wider notice can bring them back. While any notice is in force, a report ends with the standing
approvals, if there are any.

A listed edit stays in the data. Its status is `current` if the only trusted edits to follow it in its
field are repeats, and `replaced` otherwise.

### Edits that are not yet known
A node that's catching up may hold an edit without those that it relied on. So while any notice is in
force there, `show` prints the edits that it can't vouch for yet, straight after the edits to review:

    Edits to review: none
    Not yet known:
      edit   waiting for  status   facility  field  value
      ann#1  bo#1         current  park      note   paper for all 401

An edit is not yet known if the node holds and trusts it, doesn't list it for review, and it relied,
directly or through any others, on an edit that the node lacks. That's so even if it's approved.
`waiting for` names those it relied on directly that are lacking, or lead to a lacking one. It stays in
the data too. If there are no such edits, even the title is left out.

### Wide cells
No cell is ever shortened. One that's wider than 120 terminal columns doesn't count toward its column's
width, so it only pushes along the rest of its own row.

## Time and memory
These figures are rough. Most of the jobs are on five nodes.

| Job | Time | Memory | How it grows |
|-|-|-|-|
| 100,000 edits, with five fields to a facility | under 1 s | 330 MB | |
| A million such edits | 7 s | 3 GB | |
| 25,000 values imported on each of 30 nights, with `--loss 60 --repeat 30 --crash 10` | 5 s | 1.2 GB | A restart has nothing to replay, so 60 nights take twice that. |
| 5,000 spammers distrusted, with a `settle` after each | under 1 s | 70 MB | A notice goes through its contributor's edits, and redoes the facilities that it affects. |
| 10,000 edits by 5,000 volunteers, with a `settle` after each | under 1 s | 70 MB | A node only compares what has changed since a peer last caught up with it. |
| 100,000 of their edits, with a `wait 1` after each | 5 s | 380 MB | |
| 200,000 people's edits, in one `settle` | 14 s | 1.5 GB | |
| 3,000 people's edits, on 300 nodes | 20 s | 1.4 GB | |
| 100,000 repeats of one value, all listed for review | under 1 s | 280 MB | Each report takes about 10 ms to find the repeats in 100,000 edits. |
| 100,000 rows approved | 3 s | 860 MB | |
| Half a million rows approved, in one chain of a million edits | 11 s | 3 GB | |
| 5,000 approvals in one facility, each under different notices | up to 5 s | | The time grows with the square of their number. |
| 20,000 fields in one facility, from one node or two | 7 s | 110 MB | Each edit reads its facility's whole record, so the time grows with the square of the fields. |
| The same under a notice, with a `show` | 19 s | 110 MB | |
| The same under a notice, with an approval | 21 s | 110 MB | A report goes through all that the approved edits were built on. |

## What's proved
A proof covers the runs that finish. That a run does finish is only tested. So is all printing: the
proofs say what belongs in the data and the two lists, and not that each row reaches the output.

Below, a *decision* is an `approve` or a `reopen`, and a node's *journal* is its record on disk of each
edit, notice and decision that it has taken in.

**For one node,** with any edits, notices and approvals, in any order:
- A field shows the value of the latest trusted edit to it that the node holds, or nothing if there's
  none. Two nodes that hold the same trusted edits show the same values and name the same edits beside
  them, whichever distrusted ones they hold.
- "Latest" goes by the edits' times, and no edit is dated later than the fastest clock. If clocks run
  fast or tie, a distrusted edit can still sway which of two trusted ones is later (NOTES.md). This
  command's clocks never do.
- An edit is distrusted just when some moderator's newest notice covers it. An older revision that
  arrives late changes nothing.
- Making an edit adds just that edit to the journal, with its author's next number and a record of
  what the node showed for that facility. Making a notice adds just the one that was asked for, and
  it's refused only as NOTES.md says.
- Approving or reopening an edit adds just that decision, and it's refused just as NOTES.md says. An
  approval answers for just what the node distrusted then. It changes no edit, notice or field.
- An approval stands just when the node holds no later decision of its moderator's about that edit. So
  once a node has heard that it was withdrawn, it stays withdrawn there, whatever arrives late.
- The journal only grows. Up or down, a node has just the edits, notices and decisions that its journal
  says. So neither a notice nor a crash erases an edit, and no crash undoes a lift or a `reopen`.
- An edit that it holds is listed for review, once, just when it's trusted and has an unanswered chain,
  of which the node holds every edit but perhaps the last. `relied on` has just the second edits of
  those chains. With no notice in force, none is listed.
- An edit that it holds is listed as not yet known, once, just when a notice is in force, it's trusted
  and not up for review, and it relied on an edit that's lacking or leads to a lacking one.
  `waiting for` has just those that it relied on directly.
- In both lists, an edit is `replaced` just when the node holds a later trusted edit that gave its field
  another value. Otherwise it's `current`.
- The data's table has a row with the facility, field and value for each field that has a value, and
  for no other. The edit that it names wrote exactly that value to that field. It's the field's latest
  trusted edit that isn't a repeat.

**For several nodes,** with any clocks:
- Once every notice is lifted, a node shows the data that it would have if there had been none, even
  if people went on working in between. This compares two histories in which the same edits reach the
  same nodes at the same points.
- Nodes that have heard the same edits, notices and decisions show the same data, and list the same
  edits for review. That the rest of what they print is the same is only tested.

**For a script,** with any seed, faults, partitions and crashes:
- Each person writes at only one node, so no two edits share a number. A parsed line that writes,
  moderates, approves or reopens makes just what it says if it's accepted, and no other line makes
  anything.
- A node's answer to a peer has every edit, notice, approval and `reopen` that it holds and the peer
  lacks, whichever earlier ones either has missed. It makes nothing up.
- A node turns an edit or an allowed notice away only if the script crashed it. Checking the line's
  names is only tested.
- At any `show`, if the node holds a trusted edit with a chain that's unanswered by its notices and
  approvals, it lists that edit for review or as not yet known. That's so whichever of the edits in
  between it lacks. No edit is in both lists, and only one that does have an unanswered chain is listed
  for review.
- Once a node has heard everything, nothing there is not yet known. So the final report, which doesn't
  look for such edits, leaves none out.
- At the script's end, every node is running, and holds every edit, every decision and the newest
  revision of every notice. So the final report, which is made from one node, holds for all of them.
  That a `settle` line does the same earlier on is only tested.
- Each field then has the value of the last trusted line that wrote it. So the faults can't change the
  settled values, and nor can a notice that was lifted. That the faults can't change which edits are
  named beside them is only tested.

## What's only tested
Tests check each of these, and no proof covers them:
- Answers are sent and get through, so `settle` ends, and a `wait` spreads what it can.
- Each line is read rightly and played once, in order. A person's node is the one that the script named,
  and `wait`, `partition`, `heal`, `crash`, `restart` and `show` do what the table above says.
- The simulated faults have the right rates and delays, and the options, the messages and the exit codes
  are as described.
- Wide records fit in little memory, and notices, approvals, repeats, restarts and gossip take little work.
- Every row is printed and every cell is whole, in the right order and layout. The edits' labels and the
  tables of notices and approvals are right.

Some tests draw scripts at random, with two moderators, and compare the whole output, apart from its
spacing, with a slow model's (src/script_model.tests). Without faults, the model also predicts what each
node has heard. With faults it's told that, and works out the rest. Random runs with partial deliveries
also check the two lists that each node prints against every edit that was made, and that an answer has
nothing that the peer already held (src/gossip.tests).

## What's checked at run time
An edit is later than all that it records having seen, a notice ends after it begins, revisions and
decisions count from 1, and no approval answers for its own edit. A node is running when it's asked to
do anything, indexes are in range, and numbers don't overflow. If one of these fails, the program stops.

## The code and its tests
`stet prove --thorough` checks the proofs, and `stet test --thorough --scripts` runs every test.

The code is in src/, and only main does any input or output. A module's own tests are beside it, so
those of trust.stet are in trust.tests. The tests in src/end_to_end/ play whole scripts.

| Subject | Modules | Tests in src/end_to_end/ |
|-|-|-|
| Edits, and what a field shows | edits, dataset, replica | drawn_scripts, notices |
| Notices | spans, trust, coverage, moderation | notices |
| Edits to review, and approvals | review, chains, approvals, moderation | approvals, notices |
| Edits that are not yet known | review | not_yet_known |
| Repeats, credit and status | credit | repeats |
| A node's disk, and gossip | node, entries, numbers, summary, ledger, gossip | spreading |
| The simulation | network, cluster | spreading |
| Reports | report, layout | printing |
| Scripts, options and exit codes | script, session, main | |
| All of these together | | drawn_scripts, speed, memory |

The scripts in test/ run the built program, mostly on large jobs. src/samples.tests has the values that
several files of tests share. history, lifting, reliance, repeats and cluster_proofs are only for proofs.

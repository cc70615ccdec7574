# rollback

Several nodes each keep a copy of a list of public facilities. A moderator can distrust one
contributor's edits after a given number, and later narrow or lift that notice. Each field then falls
back to its latest trusted value, and other people's edits that relied on the bad ones are listed for
review. This command plays a script of such events on a simulated network that loses, repeats and
reorders packets, and whose nodes crash.

    stet build
    tmp/main examples/bad-import.txt
    tmp/main examples/bad-import.txt --seed 7 --loss 60 --repeat 30 --crash 10

Both runs end with this, and print a count of the faults on standard error:

    == Every node, once settled ==
    Data:
      facility      field    edit        value
      daan-library  address  importer#1  臺北市大安區辛亥路三段223號
      daan-library  hours    mei#1       08:30-21:00
      tainan-park   note     hao#1       bring your own paper for all 400
      tainan-park   toilets  importer#2  4
    Notices in force:
      contributor  distrusted after  moderator
      importer     2                 lin
    Edits to review:
      edit   relied on   status   facility     field  value
      hao#1  importer#4  current  tainan-park  note   bring your own paper for all 400

`importer#2` is the importer's second edit. An edit to review stays in the data. Its status is
`current` if it still decides its field, and `replaced` if a later edit does.

The faults are percentages, which are 20 for `--loss`, 10 for `--repeat` and 2 for `--crash` by
default. The exit code is 1 for a mistake in the script, 2 for a wrong option or a file that can't be
read, and 3 if the output can't be written.

## Scripts
A script is UTF-8 text, in a file or on standard input. A line that begins with `#` is a comment. A
name is one word, and a value is the rest of its line. Every script ends as if with `settle`.

| Line | What it does |
|-|-|
| `nodes NODE...` | Adds empty nodes. |
| `contributor NAME at NODE` | Adds a contributor, whose edits are all made at that node. |
| `moderator NAME at NODE` | Adds a moderator, whose notices are all made at that node. |
| `set CONTRIBUTOR FACILITY FIELD VALUE` | Makes the contributor's next edit. They count from 1. |
| `clear CONTRIBUTOR FACILITY FIELD` | Makes an edit that empties the field. |
| `distrust MODERATOR CONTRIBUTOR after NUMBER` | Issues a notice, or widens one. `after 0` covers every edit. |
| `narrow MODERATOR CONTRIBUTOR after NUMBER` | Raises the notice's number. |
| `lift MODERATOR CONTRIBUTOR` | Lifts the notice. |
| `partition NODE...` | Cuts these nodes off from the rest, in place of any earlier partition. |
| `heal` | Ends the partition. |
| `crash NODE`, `restart NODE` | Stops a node, which keeps only its journal, and starts it again. |
| `wait TICKS` | Lets the nodes gossip. A packet takes 1 to 5 ticks. |
| `settle` | Heals, restarts every node, and runs until each has heard everything. |
| `show NODE` | Prints what that node knows now. |

100,000 edits on five nodes take about 2 s and 200 MB, and a million take 36 s and 1.8 GB. Each
restart replays a node's journal, so pass `--crash 0` if a script that large also waits for long.

## What's proved
These hold for any edits and notices, in any order:
- A field shows the latest trusted edit to it that its node holds, or nothing if there's none. Two
  nodes that hold the same trusted edits show the same data, so a distrusted edit has no effect.
- An edit is distrusted just when some moderator's newest notice covers it. An older revision that
  arrives late changes nothing.
- Once every notice is lifted, a node shows the same data as one that holds the same edits and never
  heard a notice. Notices don't change the number or the time that a new edit gets.
- A node's journal only grows, and a running node holds exactly the edits in it, also after a
  restart. So neither a notice nor a crash erases an edit.
- A new edit records just what its node showed for that facility. An edit is listed for review just
  when it's trusted, and something that it recorded is distrusted or is listed itself.

## What's only tested
- That gossip brings every edit and notice to every node, whatever the faults.
- That a whole script, with its notices lifted, prints the same as it would without them.
- That each person writes at only one node, which is what stops two edits from sharing a number.
- The simulated network, reading scripts, and the printed tables, with their `relied on` and `status`
  columns.

## The code
The rules that a node follows are in src/: edits, trust, moderation, dataset, review, replica, node
and gossip. None of them does any input or output. network and cluster are the simulation, and script,
session, report and main are the command. NOTES.md has the choices that the spec left open.

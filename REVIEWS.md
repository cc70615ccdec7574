# Reviews

## 2027-01-08, at c7c9538
One bug, of speed. I found no wrong value, credit or status, no lost edit and no panic.

### Bug: a month of nightly imports takes minutes
This has the ticket's 5,000 facilities, imported again each night, with 300 volunteers' edits a day:

    awk -v nights=30 'BEGIN { print "nodes a b c d e\ncontributor bot at a"
      for (v = 0; v < 300; v++) print "contributor v" v " at " substr("abcde", v % 5 + 1, 1)
      for (n = 0; n < nights; n++) {
        for (i = 0; i < 25000; i++) print "set bot f" int(i / 5) " k" i % 5 " x"
        for (v = 0; v < 300; v++) print "set v" v " f" v " k0 " n
        print "settle" } }' | tmp/main --seed 7 --loss 60 --repeat 30 --crash 10

It should take seconds, since README.md gives 8 s for a million edits on five nodes, and those options
are its own example. It printed the same as with `--crash 0`, but took nearly 7 minutes. The time grows
with about the square of the nights, and reaches minutes with the default options too:

| Nights | Edits | Options | Time | With `--crash 0` |
|-|-|-|-|-|
| 15 | 379,500 | as above | 101 s | |
| 30 | 759,000 | as above | 404 s | 5 s |
| 30 | 759,000 | none | 22 s | |
| 90 | 2,277,000 | none | 159 s | 16 s |

README.md advises `--crash 0` if a large script "waits for long". But this one has no `wait`, and
SPEC.md asks for crashes.

### For the owner to decide
README.md or NOTES.md allows each of these. I saw them all, and they could hurt a user. Worst first:

1. **A node can pass on an approval that it knows was withdrawn, and keep the withdrawal to itself.**
   With `--seed 149` (3 seeds of the first 1,000 do it):

       nodes a b c
       contributor bot at a
       contributor ann at a
       moderator lin at a
       set bot park toilets 400
       set ann park note paper for 400
       set ann pool hours 9-5
       distrust lin bot after 0
       settle
       partition c
       approve lin ann#1
       wait 50
       approve lin ann#2
       reopen lin ann#1
       wait 5
       partition a
       wait 1000
       show b
       show c

   `b` has heard the `reopen`, and lists `ann#1` for review. `c` first hears of the approval from `b`
   after that. After 1,000 ticks of talking to `b`, it still prints `Edits to review: none`, with
   `ann#1` approved and no warning. It's right again once settled. README.md names the gap, but rules
   6 and 7 in NOTES.md read as if this couldn't happen, and the ticket for approvals said that they
   "spread and survive crashes as notices do". I'd mend it.
2. **Whoever mends a distrusted value loses the credit.** `mei`, `bot` and `ann` set `hours` to `9-5`,
   `0-0` and `9-5`. Once `bot` is distrusted, the data names `mei#1`. The ticket says that it names "the
   edit that put it back", which is `ann#1`. SPEC.md's "no effect" supports today's answer, but the
   owner hasn't chosen, and NOTES.md has no open question about it.
3. **Distrusting a rerun that changed nothing lists the work that followed it.** `mei` and then `bot`
   set `hours` to `9-5`, and `ann` adds a note. Distrusting `bot` lists the note, though `ann` saw no
   wrong value. With nightly imports, such rows could bury those that matter.
4. **An invisible mark lets a rerun take the credit.** If `bot` resends `mei`'s `9-5` with U+200E before
   it, the value prints just as it did, but beside `bot#1`.
5. **A space in a facility's name shifts the line, with no warning.** `set mei 大安　圖書館 hours 9-5`, with
   a full-width space, gives the facility `大安` a field `圖書館` with the value `hours 9-5`.

### What I tried
- The 20 given cases, and 6,000 random scripts against a new model, with repeats, clears, ranges, three
  moderators, approvals, partitions, restarts and faults up to 100%. All matched, 656 of them by being
  refused at the right line.
- 90,000 `show`s of nodes that were catching up, without approvals. Each value that was built on a bad
  edit was in one of the lists, and nothing was listed for review without a chain.
- 23 odd spaces, controls and marks in names and values, CR and CRLF, a byte order mark, invalid UTF-8,
  the edges of numbers and options, and a 21 MB value.
- A script cut short at every byte, doubled, and read through a link and a pipe. The program piped into
  itself, and with a full or closed output.
- 2,000 nodes, 20,000 contributors, 1,000 moderators, 10,000 notices, 5,000 narrowings and 200,000
  decisions about one edit. Each took under 20 s.

## 2027-01-08, at ed580de
This one looked where the review above didn't. It found two bugs, one of speed and one of memory. I found
no wrong value, credit or list, no lost edit and no panic.

### Bug: distrusting 5,000 spammers one at a time takes 7 minutes
Each spammer makes one edit and is distrusted, and the nodes settle before the next:

    awk -v n=5000 'BEGIN { print "nodes a b c d e\nmoderator lin at b"
      for (i = 0; i < n; i++) {
        print "contributor s" i " at " substr("abcde", i % 5 + 1, 1)
        print "set s" i " f" i " hours spam\ndistrust lin s" i " after 0\nsettle" } }' | tmp/main --crash 0

It should take seconds. There are only 5,000 edits and 5,000 notices, and each `settle` has one of each
to spread. It took 460 s, and printed just what it prints in 0.5 s without the `settle` lines. This
isn't the bug above: it needs no faults, so README.md's advice to pass `--crash 0` doesn't help.

| Script | Options | Time |
|-|-|-|
| 1,000 spammers | `--crash 0` | 9 s |
| 2,000 spammers | `--crash 0` | 45 s |
| 2,000 spammers | `--crash 0 --loss 0 --repeat 0` | 49 s |
| 5,000 spammers | `--crash 0` | 460 s |
| 5,000 spammers | none | 414 s |
| 5,000 spammers, then one `settle` and `wait 10000`, with nothing left to hear | `--crash 0` | 122 s |

It needs no notices either. On five nodes with `--crash 0`, 5,000 volunteers who make 10,000 edits, with
a `settle` after each, take 118 s. With 100,000 edits and a `wait 1` after each, they take 126 s.

### Bug: a wide facility takes 40 times README.md's memory if two nodes write to it
This takes two writers who both keep adding fields to one facility, so it's less likely than the first:

    awk 'BEGIN { print "nodes a b\ncontributor bot at a\ncontributor ann at b"
      for (i = 0; i < 10000; i++)
        print "set bot hours x" i " 9-5\nset ann hours y" i " 9-5\nwait 1" }' | tmp/main --crash 0

README.md says that "giving one facility 20,000 fields takes 7 s and 120 MB". This took 11 s and 4.7 GB,
and half as many fields took 1.2 GB. With `contributor ann at a`, it prints the same in 106 MB.

### For the owner to decide
**One wide row makes every row of the review list as wide.** The owner chose to keep the padding and the
full `relied on` column, and this is what the two cost together. Say an import swaps facility and field,
so that `hours` gets 5,000 fields, and one volunteer then edits `hours`. Beside 1,628 ordinary rows to
review, the output is 72 MB, and each row has about 44,000 spaces before its status. With 20,000 fields
and 25,000 rows, it's 4.7 GB, and takes 9 GB of memory.

### What I tried
- `show` at nodes that were catching up, with approvals. I ran 8,000 random scripts against a new model,
  with ranges, reopening, partitions, crashes, late nodes and people with both roles. A scratch copy of
  the program told the model what each node had heard. All 467,000 reports matched. Of those, 97,000 were
  from a node that was behind and printed approvals, and 2,500 printed both approvals and edits not yet
  known. No node forgot anything, and each held everything after a `settle` line.
- In the same scripts, every notice, `approve` and `reopen` was accepted or refused as NOTES.md says.
- 100,000 approvals by ten moderators (4 s, or 17 s with README.md's example faults), 50,000 with a notice
  before every tenth (4 s), and 300 nodes with 3,000 contributors (17 s).
- Private-use and rare Han characters, variation selectors, Tâi-lô, Bopomofo, emoji and U+2028. Full-width
  digits and `＃`, malformed edit labels, UTF-16, a file name that isn't UTF-8, a folder, a closed input,
  and a full or closed standard error.
- Two scripts joined with `cat`, each with a byte order mark. The second's first line is refused, and the
  mark is invisible in the message, which reads `there's no command called #` for a comment.

# Reviews

## 2027-01-08, at c7c9538
One bug, of speed. I found no wrong value, credit or status, no lost edit and no panic.

### Bug: a month of nightly imports takes minutes
This has the ticket's 5,000 facilities, imported again each night, with 300 volunteers' edits a day:

    awk -v nights=30 'BEGIN { print "nodes a b c d e\ncontributor bot at a"
      for (v = 0; v < 300; v++) print "contributor v" v " at " substr("abcde", v % 5 + 1, 1)
      for (n = 0; n < nights; n++) {
        for (i = 0; i < 25000; i++) print "set bot f" int(i / 5) " k" i % 5 " x"
        for (v = 0; v < 300; v++) print "set v" v " f" v " k0 " n
        print "settle" } }' | tmp/main --seed 7 --loss 60 --repeat 30 --crash 10

It should take seconds, since README.md gives 8 s for a million edits on five nodes, and those options
are its own example. It printed the same as with `--crash 0`, but took nearly 7 minutes. The time grows
with about the square of the nights, and reaches minutes with the default options too:

| Nights | Edits | Options | Time | With `--crash 0` |
|-|-|-|-|-|
| 15 | 379,500 | as above | 101 s | |
| 30 | 759,000 | as above | 404 s | 5 s |
| 30 | 759,000 | none | 22 s | |
| 90 | 2,277,000 | none | 159 s | 16 s |

README.md advises `--crash 0` if a large script "waits for long". But this one has no `wait`, and
SPEC.md asks for crashes.

### For the owner to decide
README.md or NOTES.md allows each of these. I saw them all, and they could hurt a user. Worst first:

1. **A node can pass on an approval that it knows was withdrawn, and keep the withdrawal to itself.**
   With `--seed 149` (3 seeds of the first 1,000 do it):

       nodes a b c
       contributor bot at a
       contributor ann at a
       moderator lin at a
       set bot park toilets 400
       set ann park note paper for 400
       set ann pool hours 9-5
       distrust lin bot after 0
       settle
       partition c
       approve lin ann#1
       wait 50
       approve lin ann#2
       reopen lin ann#1
       wait 5
       partition a
       wait 1000
       show b
       show c

   `b` has heard the `reopen`, and lists `ann#1` for review. `c` first hears of the approval from `b`
   after that. After 1,000 ticks of talking to `b`, it still prints `Edits to review: none`, with
   `ann#1` approved and no warning. It's right again once settled. README.md names the gap, but rules
   6 and 7 in NOTES.md read as if this couldn't happen, and the ticket for approvals said that they
   "spread and survive crashes as notices do". I'd mend it.
2. **Whoever mends a distrusted value loses the credit.** `mei`, `bot` and `ann` set `hours` to `9-5`,
   `0-0` and `9-5`. Once `bot` is distrusted, the data names `mei#1`. The ticket says that it names "the
   edit that put it back", which is `ann#1`. SPEC.md's "no effect" supports today's answer, but the
   owner hasn't chosen, and NOTES.md has no open question about it.
3. **Distrusting a rerun that changed nothing lists the work that followed it.** `mei` and then `bot`
   set `hours` to `9-5`, and `ann` adds a note. Distrusting `bot` lists the note, though `ann` saw no
   wrong value. With nightly imports, such rows could bury those that matter.
4. **An invisible mark lets a rerun take the credit.** If `bot` resends `mei`'s `9-5` with U+200E before
   it, the value prints just as it did, but beside `bot#1`.
5. **A space in a facility's name shifts the line, with no warning.** `set mei 大安　圖書館 hours 9-5`, with
   a full-width space, gives the facility `大安` a field `圖書館` with the value `hours 9-5`.

### What I tried
- The 20 given cases, and 6,000 random scripts against a new model, with repeats, clears, ranges, three
  moderators, approvals, partitions, restarts and faults up to 100%. All matched, 656 of them by being
  refused at the right line.
- 90,000 `show`s of nodes that were catching up, without approvals. Each value that was built on a bad
  edit was in one of the lists, and nothing was listed for review without a chain.
- 23 odd spaces, controls and marks in names and values, CR and CRLF, a byte order mark, invalid UTF-8,
  the edges of numbers and options, and a 21 MB value.
- A script cut short at every byte, doubled, and read through a link and a pipe. The program piped into
  itself, and with a full or closed output.
- 2,000 nodes, 20,000 contributors, 1,000 moderators, 10,000 notices, 5,000 narrowings and 200,000
  decisions about one edit. Each took under 20 s.

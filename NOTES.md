# Notes

## Rules that must always hold
1. Every single failure and every pair that ends the service is listed, and nothing else is. A pair
   is listed only if neither member would end the service alone.
2. A part that I draw in several places is one part, and fails everywhere at once.
3. Names that differ only in case, spacing, invisible characters or the kind of dash are one part.
4. When a supply fails, everything that depends on it for power fails with it.
5. Moving blocks without changing their connections or groups never changes the report, the total or
   a part's figures, or whether those are given. Nor does the machine's speed.
6. The report puts likelier failures before less likely ones, by my odds. A pair with one estimate
   never ranks above a rated failure that's certain to be likelier.
7. The total is the true chance of losing the service by my odds, before rounding, however many
   failures it takes. A range holds the true chance, whatever the missing estimates are.
8. Copying never changes the odds or the supplies of a part that I already had, and never makes it
   likelier that the service is lost.
9. A plain arrow whose pieces all arrive within half a second never changes my design.
10. I don't lose my drawing. However I leave the program, my changes are in my file or in a new one
    beside it, if either can be written. No one else's file is overwritten, and nor is a file that
    the program can't read.
11. The only file that's read is my design, apart from what saving needs.
12. No other user can read a second file.

## Other rules

### Names and supplies
- A part keeps its first spelling until it's renamed. When a file is refused for spelling a name in
  two ways, the message gives the code of each odd dash.
- Marks for the direction of text are dropped from a typed name.
- A part that's circled by two supplies needs both. To say that either will do, draw the two
  supplies as parallel blocks in front of the part.
- A circle belongs to the part and not to one block, so it appears wherever that part is drawn.
- An erased part keeps its odds and supplies, in the file too, and has them again if it's redrawn.
- A rename never merges two parts, so a name that's in use is refused. So is the name of an erased
  part's supply. Taking the name of any other erased part forgets that part's odds and supplies.

### Odds and figures
- Failures are taken to be independent, and odds are for the part's own failure, without its
  supply's.
- Odds are kept to twelve decimal places. Odds that would round to zero are refused, and a failure
  whose odds are zero is still listed.
- The program never makes up odds. A pair with one estimate has "no estimate" beside its `≤4%`.
- At equal odds, single failures come first, then fully rated pairs, then pairs with one estimate.
  Within each kind they go by exact spelling, with capitals first, and an odd dash isn't a hyphen.
- A total above zero never reads as 0%. Below the least odds that a pair can have, it reads as
  `<0.0000000000000000000001%`, and so does "if it fails".
- A range whose ends read the same is shown as `3.54% (1 part has no estimate)`, with no "1 in".
- A share that's exactly halfway between two tenths rounds up. If the total is zero, each is 0.0%.
- Parts are printed with the largest share first, and those that read the same go in the order of
  the list of parts.
- An empty drawing has no failures, no total and no table of parts.

### Drawing
- The program lays the drawing out, so a block can only move along its chain or with its branch.
  It moves one place, and the move is refused if there's nothing to move past.
- A spare for one member of a two-of-three group backs up that member. It isn't a fourth member.
- Erasing a whole branch removes it, and leaves no bare wire. The group needs as many branches as
  before, or all that are left if that's fewer. A group with one branch left becomes that branch.
- An edit is refused if it would nest groups more than 127 deep, which a file can't hold.
- A selected failure is scrolled to the first stopped block that no spare makes up for. Left and
  Right go to the other stopped blocks, and any other key goes back to that one.
- Any key that arrives in pieces within half a second, such as Home or a Shift-arrow, does its own
  job, does nothing or acts as Esc. So if I type Esc, `[` and `H` that fast, it's taken for Home.

### Copies
- A copy's number is passed over if any part or supply has that name, in any spelling. It replaces
  an ending of exactly a space, `#` and the digits 0 to 9, so `Rx #2` gives `Rx #3`, but `Rx#2`
  gives `Rx#2 #2`.
- A copy may take the name of an erased part that never had odds or a circle, since that left no
  trace. An erased copy is remembered, even if it has neither.
- A copy stays on its original's supply, even if that supply was copied too.
- A copied supply counts as shared even if all that it powers was selected, but not if that's all
  erased. A warning that doesn't fit the screen's width wraps, to three rows at most.
- The copy of a group of plain spares is one more branch of that group, and is still a group. So it
  nests one level deeper than a spare from `p` would.

### Files
- `--report` on a missing file is an error.
- A file that has been removed is written again at the next save.
- A session whose changes were all undone still saves once more as it ends. If that last save fails,
  the exit code is 1, unless a signal ended the session.
- SIGINT, SIGQUIT, SIGTERM and SIGHUP end a session with that last save, and are ignored during it.
- A second file's number is passed over if anything has its name, even a broken link, or if another
  window is slowly writing it.

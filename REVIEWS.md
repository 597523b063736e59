# Reviews

## 2027-01-09, after `d` was added
One small bug, in who can read the second file. No wrong failure, total or copy, no panic and no
lost work was found.

### What was tried, all in the built program
- 600 random sessions of keys, with names that compete for numbers. Each copy was compared with the
  ticket's rules and with where `p` goes, and undone and redone. The rows and their order were
  compared with a separate model, and so were the total and each part's figures, up to 11 parts.
- Size: copies of up to 1,000 blocks (0.7 s and 240 MB for a million pairs), `d` 300 times, designs
  on a dozen buses copied whole, 900 of 1,000, and nesting up to the limit and opening that again.
- Text: emoji, combining marks, invisible characters and line breaks in names, and odd forms of odds.
- Files: empty, another program's JSON, misspelled or repeated fields, a pipe, a link, a broken
  link, a missing folder, one cut short while open, and two windows with one closed on "Not saved".

### Bugs
1. **A private design's second file can be read by everyone.**
   - Input: with the usual umask of 022, save the example as relay.json and `chmod 600` it. Open it,
     add a blank line to the file from another window, and press `d` and `q`.
   - Right: relay.json.unsaved-1 is no more readable than relay.json. It holds the whole design that
     she made private, and an ordinary save does keep the file's permissions.
   - Seen: relay.json is `-rw-------`, and relay.json.unsaved-1 is `-rw-r--r--`. Nothing says so.

### For the owner to decide
Each of these is what the ticket or NOTES.md says, but could mislead. The worst is first.

1. **Should `d` warn when it copies a part that's also drawn outside the selection?** In the example,
   press `l` `w` `d` to copy the string of Rx A and Clock. Both receivers share that clock, but the
   third gets its own, Clock #2. Clock is no longer a single failure, and the total falls from 4.16%
   to 3.61%. If there's really one clock, the spare looks safer than it is, and nothing warns of it.
2. **The same goes for supplies that are drawn as blocks,** which is how NOTES.md says to draw
   "either will do". Draw Bus A and Bus B (1% each) in parallel, then Rx (0.1%), and copy all three.
   The copy is on new buses, Bus A #2 and Bus B #2. The pair Bus A + Bus B leaves the report, and the
   total is 0.000121%. On the same two buses it's 0.0101%, some 80 times as much. She may not expect
   that, since README.md says that a copy is "on the same supplies", which is true only of circles.
3. **Should a rename warn before it forgets an erased part?** Give Rx B 5% and a circle, and erase
   it. Draw Rx (4%), press `d`, and rename the copy Rx B. The old odds and circle leave the file, and
   the prompt says only "It's renamed wherever it appears." Drawing Rx B would have brought them
   back. Undo mends it, until she quits.
4. **Should a long name be cut in the middle?** At 80 columns, Star tracker electronics and its
   copies all read `Star tracker …` in the list of parts, and their rows in the report look alike
   too. Selecting one gives its whole name.

Both open questions in NOTES.md were tried, and neither made a spare look safer.

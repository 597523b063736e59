# Reviews

## 2027-01-09, after `d` was added
One small bug, in who can read the second file. No wrong failure, total or copy, no panic and no
lost work was found.

### What was tried, all in the built program
- 600 random sessions of keys, with names that compete for numbers. Each copy was compared with the
  ticket's rules and with where `p` goes, and undone and redone. The rows and their order were
  compared with a separate model, and so were the total and each part's figures, up to 11 parts.
- Size: copies of up to 1,000 blocks (0.7 s and 240 MB for a million pairs), `d` 300 times, designs
  on a dozen buses copied whole, 900 of 1,000, and nesting up to the limit and opening that again.
- Text: emoji, combining marks, invisible characters and line breaks in names, and odd forms of odds.
- Files: empty, another program's JSON, misspelled or repeated fields, a pipe, a link, a broken
  link, a missing folder, one cut short while open, and two windows with one closed on "Not saved".

### Bugs
1. **A private design's second file can be read by everyone.**
   - Input: with the usual umask of 022, save the example as relay.json and `chmod 600` it. Open it,
     add a blank line to the file from another window, and press `d` and `q`.
   - Right: relay.json.unsaved-1 is no more readable than relay.json. It holds the whole design that
     she made private, and an ordinary save does keep the file's permissions.
   - Seen: relay.json is `-rw-------`, and relay.json.unsaved-1 is `-rw-r--r--`. Nothing says so.

### For the owner to decide
Each of these is what the ticket or NOTES.md says, but could mislead. The worst is first.

1. **Should `d` warn when it copies a part that's also drawn outside the selection?** In the example,
   press `l` `w` `d` to copy the string of Rx A and Clock. Both receivers share that clock, but the
   third gets its own, Clock #2. Clock is no longer a single failure, and the total falls from 4.16%
   to 3.61%. If there's really one clock, the spare looks safer than it is, and nothing warns of it.
2. **The same goes for supplies that are drawn as blocks,** which is how NOTES.md says to draw
   "either will do". Draw Bus A and Bus B (1% each) in parallel, then Rx (0.1%), and copy all three.
   The copy is on new buses, Bus A #2 and Bus B #2. The pair Bus A + Bus B leaves the report, and the
   total is 0.000121%. On the same two buses it's 0.0101%, some 80 times as much. She may not expect
   that, since README.md says that a copy is "on the same supplies", which is true only of circles.
3. **Should a rename warn before it forgets an erased part?** Give Rx B 5% and a circle, and erase
   it. Draw Rx (4%), press `d`, and rename the copy Rx B. The old odds and circle leave the file, and
   the prompt says only "It's renamed wherever it appears." Drawing Rx B would have brought them
   back. Undo mends it, until she quits.
4. **Should a long name be cut in the middle?** At 80 columns, Star tracker electronics and its
   copies all read `Star tracker …` in the list of parts, and their rows in the report look alike
   too. Selecting one gives its whole name.

Both open questions in NOTES.md were tried, and neither made a spare look safer.

## 2027-01-09, a second look
Two bugs: some regular designs of real size get no total, and one signal can cut the last save
short. No wrong failure or figure, and no panic, was found. The program hasn't changed since the
review above, so its bug and questions still stand.

### What was tried, all in the built program
- Over 1,000 designs with wide voting groups, rings of spares and shared spares, on up to a dozen
  buses. The totals for 4 to 12 groups of twelve were compared with a formula.
- A real terminal: pastes with and without a question open, Alt keys, arrows that arrive in pieces,
  resizing down to 1 by 1, wide characters in a break, and tiny odds at 80 columns.
- 150 random sessions of keys, each typed slowly and in one burst. Both always saved the same design.
  1,000 edits of 300 blocks took 17 s and 100 MB.
- Leaving: Ctrl-Z and then `fg`, `kill`, `exit` or closing the window, and signals during the last save.
- Files: names that are long, not UTF-8 or have a line break, `-`, a hard link, odd forms of odds,
  and supplies that power each other. A read-only file couldn't be judged, since this ran as root.

### Bugs
1. **A regular design of 96 blocks on a dozen buses gets no total, though a larger one does.**
   - Input: eight groups in series, A to H. Each has twelve branches of one block (A1 to A12, and so
     on, at 2% each), and needs nine. In every group, block i is circled by Bus i (0.5%).

         python3 -c 'import json; r=range(1,13); g="ABCDEFGH"; print(json.dumps({
           "chain": [{"group": {"needed": 9, "branches": [[{"block": f"{s}{i}"}] for i in r]}} for s in g],
           "parts": {f"{s}{i}": {"odds": 0.02, "supplies": [f"Bus {i}"]} for s in g for i in r}
             | {f"Bus {i}": {"odds": 0.005} for i in r}}))' > banks.json
         tmp/main banks.json --report

   - Right: 0.127% (1 in 790), by summing over the number of live buses, and each part's figures.
     The ticket for the total (f64dafc) says that designs of some 300 blocks and a dozen shared
     supplies "get all their figures". README.md says that designs of real size are within the limit.
   - Seen: "too tangled to work out", and `?` for every share, also when it's drawn with the keys. No
     single failure or pair ends this service, so she's left with no figure at all. With a ninth such
     group, the total is back, and is right: 0.142%. Seven groups work too.
   - Also too tangled, on twelve buses taken in turn: six groups of 6 of 12 (72 blocks), seven of 12
     of 16, six of 18 of 24, and one ring of 36 amplifiers where 30 of 36 channels are needed and
     each can use any of three neighbors (108 blocks).
2. **Ctrl-\ (SIGQUIT) during the last save loses her changes.** It's rare, since that save usually
   takes a few milliseconds. But it takes two seconds if the file is busy.
   - Input: open the example's file in two windows. Stop one in the middle of a save, with SIGSTOP,
     as a stalled disk might. In the other, press `d`, wait for "Not saved", and press `q`. A second
     after the screen has gone, while nothing seems to happen, press Ctrl-\.
   - Right: the design is in the `.unsaved-1` file and is printed, as it is with Ctrl-C at that
     moment, or with SIGQUIT before `q`. NOTES.md says "A signal that comes during that last save is
     ignored", and its rule 8 covers every way of leaving.
   - Seen: the program prints a stack trace and ends, 3 times of 3. The copy is in no file, and isn't
     printed. With just one window and a changed file, SIGQUIT sent as the screen went lost the
     changes 27 times of 28.

### For the owner to decide
1. **Should `C` say what it removed?** On a slow link, the Right arrow can arrive in two pieces. With
   a gap of 80 ms (40 ms is fine), it's read as the keys Esc, `[` and `C`, which remove circles. In
   the example, on Gyro 1, that takes Gyro PSU off the single failures, and the total falls from
   4.16% to 2.86%. It's saved with no message, though she only meant to move. Undo mends it.
2. **Should Alt keys do nothing in a question?** They're read as Esc and a letter. So Alt-d, which
   deletes a word in a shell, drops the name that she was typing and copies the selection.
3. **Should `1 in 10e9` read `1 in 1e10`?** It's the total for spares at 0.001% and 0.001004%. The
   value is right, but it's easily read as ten times likelier.

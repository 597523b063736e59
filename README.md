# Satellite Failure Paths

Draw a spacecraft's equipment as chains and spare branches, and see every single failure and every
pair of failures that would end its service, ranked by your own odds. Select one to see the break:

                   ╭Bus A╌╮             ╭Gyro PSU╮
    IN─[Antenna]─┬─┼[Rx A]┼─[Clock]─┬─┬─┼✗Gyro 1✗┼·┬(2 of 3)·┬·[Amp]·······┬·OUT
         0.1%    │ ╰╌╌4%╌╌╯ 0.4% ×2 │ │ ╰╌╌╌6%╌╌╌╯ │ 1 left  │  8%         │
                 │ ╭Bus B╌╮         │ │ ╭Gyro PSU╮ │         │             │
                 └─┼[Rx B]┼─[Clock]─┘ ├─┼✗Gyro 2✗┼·┤         └·[Spare amp]·┘
                   ╰╌╌4%╌╌╯ 0.4% ×2   │ ╰╌╌╌6%╌╌╌╯ │               8%
                                      │ ╭╌Bus B╌╌╮ │
                                      └─┼[Gyro 3]┼─┘
                                        ╰╌╌╌6%╌╌╌╯
            Service ends if Gyro PSU fails. No power to Gyro 1, Gyro 2.

It also gives the overall odds of losing the service, and each part's share of them.

Blocks that have the same name are one part, as Clock is here. A circle names a power supply, which
is a part too: it has odds, and can have a supply of its own.

Case and spacing don't matter in a name, and the dashes U+2010 to U+2015 and the minus sign U+2212
count as the plain hyphen. The hyphen itself matters, so "Bus -12V" and "Bus 12V" are two parts.
**Other look-alikes are separate parts,** such as a Latin and a Cyrillic A, or a full-width hyphen.
So when you paste a name that's already drawn, check that the prompt says "The same part".

## Running it

    stet build
    tmp/main relay.json                  # draw; press e for the example above, and ? for the keys
    tmp/main src/example.json --report   # print the total, the ranked failures and the parts

Each change is saved in the file, which is satellite.json if you name none. For a first drawing,
type `s` `Rx A` Enter, then `p` `Rx B` Enter. The report has one pair. Now press `w` to select both,
and type `c` `Bus` Enter: Bus is a single failure. Press Tab to see it break the path.

| Key | What it does |
|-|-|
| arrows or `hjkl` | go from block to block |
| `[` `]` `w` | select more: to the left, to the right, or the branch and then its group |
| `s` `S` | draw a block in series, after or before |
| `p` | draw a spare in parallel with the selection |
| `d` | copy the selection as its own spare |
| `g` | put the selection in a group where two of three must survive |
| `b` `+` `-` | add a branch to the group, or change how many must survive |
| `c` `C` | circle the selection with a power supply, or remove its circles |
| `o` | estimate odds: `2%`, `0.02` or `1 in 50` |
| Shift-arrows or `HJKL` | move a block along its chain, or a branch up or down |
| `x` `n` `r` | erase, draw another part here, or rename a part everywhere |
| `u` `U` | undo, redo |
| Tab, Esc | go to the report and then the list of parts, or back to the drawing |
| `q` | quit |

A terminal sends an arrow as Esc and a few characters, and a slow link may split them. If the pieces
all arrive within **half a second**, the arrow moves, does nothing or acts as Esc, and never changes
your design. Slower pieces can't be told from typing, so Right may then act as `C`. Whenever `C`
removes a circle, you read `Circles removed. Press u to undo.`

A supply has no block, so give it odds or a supply of its own in the list of parts, with `o` and
`c`. That list also shows what happens when any one part fails. To draw a cross-strap, repeat a part
in each branch that uses it.

`d` puts a copy where `p` would put a spare. The copy is more hardware, so Rx gives a new part,
`Rx #2`, or the lowest higher number that's free, and `Rx #2` gives `Rx #3`. It starts with its
original's odds and **on the same supplies**. All of the copy is selected, so press `C` and then `c`
to move it to another supply.

**Every selected block is copied as a new part,** even one that's shared. If it's also drawn outside
the selection, or powers a part in the list, you read `Clock is shared, but its copy is a separate
part.` until your next key. Supplies that are drawn as blocks are copied as new parts too, even
where there's no warning: copy Bus A and Bus B in parallel in front of Rx, and Rx #2 is on two new
buses. To share the original again, go to its copy, such as Clock #2, press `n` and answer Clock.

In the report, `?` marks a failure with no estimate. A pair with just one reads as `≤4%`, since it
can't be likelier than that member.

## The total, and each part's share
`Odds of losing the service: 4.16% (1 in 24.1)` is above the report, and is the first line of
`--report`. It counts every combination of failures that ends the service, however many parts that
takes, so it isn't the sum of the rows. It's worked out to some 24 digits, never sampled, and then
rounded like any odds.

The list of parts shows each part's odds and then its **share**: how much of the total would go if
that part could never fail. Shares overlap, so they can add up to more than 100%. Select a part there
to see the total **if it fails**, under the list. `--report` ends with both, largest share first.

While any part in that list has no estimate, the total and "if it fails" are ranges, from all such
parts never failing to all of them failing, and every share is `?`.

### The limit
The program has two orders in which to go through the parts, and gives up after **3,000,000 steps**
in one and **1,500,000** in the other, which together take under half a second. The total then reads
"too tangled to work out", each part's two figures are `?`, and all else still works. The steps are
counted and not timed. They depend on the connections, the groups and the supplies, and on the
names, which break ties. They don't depend on the odds, the order of the drawing or the machine.

Steps go up with the number of repeated parts and supplies that have to be kept in mind at once.
- Designs of 300 blocks, with cross-straps, voting groups and each part on any of a dozen buses,
  took from 30,000 to about a million steps in trials, and most took under 300,000.
- Up to 300 blocks get all their figures if they're in groups in series that each need at least
  three quarters of their one-block branches, on a dozen buses taken in turn, with or without a
  battery behind those. The costliest that was found takes just under a million steps.

These stay too tangled:
- Several wide groups on a dozen buses that need fewer of their branches, such as seven groups of 12
  of 24, or three of 67 of 100. Six groups of 6 of 12 do get their figures.
- Wide groups on more buses, such as eight of 18 of 24 on 24 buses.
- A ring of shared amplifiers on a dozen buses, where each channel can use any of three, and 50 of 60
  channels are needed. With 30 of 36, it depends on the names.
- About 70 stages of three spares, each picked at random from the same 100 parts.
- Size alone: a chain of some 7,000 blocks, or of some 400 in which each powers the next.

## If it says "Not saved"
Either the file can't be written, or another program has changed it. You can go on drawing. However
you leave, by `q`, Ctrl-C, closing the window, SIGTERM or SIGQUIT, it tries once more. If that
fails, look beside your file: the design for relay.json is in **relay.json.unsaved-1**, or the
lowest higher number that was free. Open it like any design. It's also printed, with that name. Only
you can read it (mode 600), whatever your own file's mode is, unless the disk ignores modes, as FAT
does.

Changes since the last good save can still be lost:
- if the second file can't be written either, as on a full disk or in a read-only folder. They're
  then only printed, so leave by `q` and copy them from the terminal.
- in a crash or a power cut, by `kill -9` or another fatal signal such as SIGUSR1, or if saving
  takes over five seconds after a signal.

Once you've left, nothing stops another program from replacing your file.

## What's proved
These hold for every drawing, whenever the work finishes. src/service.stet defines "ends the
service". A "failure" here is of one part or a pair, unless it says "any number".

**The report**
- It has every single failure and every pair that ends the service, each once, and nothing else. It
  has a pair only if neither member would end the service alone.
- In that analysis, a part fails wherever it's drawn, and takes down all that it powers, directly or
  through other supplies.
- If every branch of a group in the main chain has a block in series that relies on one part, that
  part is listed as a single failure.
- A failure's odds are exactly your estimate, or the product of the two for a pair. A pair with just
  one estimate ranks at that estimate. Failures with no estimate at all come first, and then
  likelier ones before less likely ones. At equal odds the order is single failures, fully rated
  pairs, and pairs with one estimate, and each kind goes by name.
- No failure is listed above a fully rated one that's certain to be likelier.
- After every edit, undo and redo, the report, the list of parts, the total and each part's figures
  are those of the current design. Putting them on the screen or printing them is only tested.

**The total**
- It's worked out from exactly the combinations of failures that end the service, with any number of
  parts. Repeated parts and supplies fail there as they do in the report.
- One more failure never brings the service back, after any number of them.
- The figures themselves are only tested: the total, its range, the shares and "if it fails". That
  includes counting a part's odds just once when it's drawn in several places or powers several.

**The break**
- Every listed failure has a break, at the first stage of the main chain that it stops. Half of a
  pair has none. The blocks that stop are exactly those that failed or lost power. Drawing that,
  scrolling to the block that cuts the path, and that it's the row you selected, are only tested.

**Editing**

Each of these is about the edit itself. That a key makes the right edit, on the blocks that are
highlighted, is only tested.
- Moving blocks along a chain, or a branch within its group, leaves the report the same, row for
  row. They do move one place, and the move is refused just when there's nothing to move past.
- Drawing a block, a spare, a group or a branch, changing how many must survive, and erasing each
  make just that change, in that place. None of them changes any part's odds or supplies.
- A block in series never hides a failure, and nor does erasing a branch that its group could spare.
- A spare from `p` or a branch from `b` never makes things worse, under any number of failures. Nor
  does it save the service from a failure that stops the new block too.
- A copy has the same groups as the selection, in the same order and needing as many branches, and
  all of it is selected.
- Each selected part gets one copy, however often it's drawn, with the same odds and circles. The
  copy is a new part, even of a shared part or of a supply that's drawn as a block. Its name is
  nowhere else in the design, in any spelling, but which name it gets is only tested.
- Copying never changes the odds or supplies of a part that you had, and never makes it likelier
  that the service is lost. It's only tested that the copy goes where `p` would put a spare, and
  that the rest of the drawing stays as it was.
- Odds and circles go to the parts that you chose, and change nothing else. A circled part stops
  when its supply does. Removing circles changes only the chosen parts' supplies.
- After a rename the same failures end the service, under the new name. Every part keeps its odds
  and supplies, but for an erased one whose name was taken. A rename is refused just when another
  part that's in use, or any other supply, has that name, and then nothing changes.
- Every change can be undone. Undo and redo bring back exactly the design and the selection.

**Names**
- A typed name means the part that already has it, in any spelling, and a rename never makes a
  second spelling. A file is refused if it spells a name in two ways.
- Here and above, which spellings count as one name (case, spacing, invisible characters and dashes)
  is only tested.

**The file**
- The only file that's read is the design that you named, apart from what saving needs. That it's
  satellite.json if you named none is only tested.
- Only saving writes a file, and nothing is saved unless the file was missing or held a valid design
  when it was opened. A save goes to your file, or to a second file that replaces nothing and is
  written only by the library's save for private files. Its mode is only tested.
- A save counts as done only if the write succeeded. If you changed anything, the program saves once
  more as it exits. It tries a second file, and prints, only when that last save fails.
- It's only tested that each change is saved as you work, that what's written to your file or
  printed is your design, and that the second file is beside yours, under the right name.

## What's checked at run time
- A group needs between one and all of its branches, and has no empty one.
- Odds are between 0 and 1.
- After each edit, the whole design has one spelling for each part, and is shallow enough to save.

## What's only tested
- The arithmetic of the total, the shares and "if it fails", against exact sums over every
  combination in small designs, and a second method in designs of 300 blocks.
- That moving blocks changes none of those, or whether they're given. They're worked out from a
  sorted copy of the drawing.
- That the designs above are within the limit, and the order of the table of parts.
- Reading the names and odds that you type, and rounding odds for display.
- The keys, even in pieces, moving the selection, and all that's on the screen.
- Which copies get a warning that a part is shared.
- That a saved design reads back the same, and is printed if it can't be saved.
- That a closed window or a signal leaves time for the last save.
- Saving through crashes, power cuts and a failing disk, and never over another program's change.

With 300 blocks an edit takes about a tenth of a second at most, unless the total is near its limit
or needs both orders, and with 1,000 under a second. That's for a few levels of supplies. If each
of 1,000 blocks powers the next, every key takes seconds.

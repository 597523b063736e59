# Satellite Failure Paths

This terminal program shows whether a satellite's spares are as independent as they look. You draw
its equipment as chains and spare branches, and circle the blocks that share a power supply. The
program lists every single failure and every pair of failures that would end the service, ranked by
your own odds. Select one to see the break:

                   ╭Bus A╌╮             ╭Gyro PSU╮
    IN─[Antenna]─┬─┼[Rx A]┼─[Clock]─┬─┬─┼✗Gyro 1✗┼·┬(2 of 3)·┬·[Amp]·······┬·OUT
         0.1%    │ ╰╌╌4%╌╌╯ 0.4% ×2 │ │ ╰╌╌╌6%╌╌╌╯ │ 1 left  │  8%         │
                 │ ╭Bus B╌╮         │ │ ╭Gyro PSU╮ │         │             │
                 └─┼[Rx B]┼─[Clock]─┘ ├─┼✗Gyro 2✗┼·┤         └·[Spare amp]·┘
                   ╰╌╌4%╌╌╯ 0.4% ×2   │ ╰╌╌╌6%╌╌╌╯ │               8%
                                      │ ╭╌Bus B╌╌╮ │
                                      └─┼[Gyro 3]┼─┘
                                        ╰╌╌╌6%╌╌╌╯
            Service ends if Gyro PSU fails. No power to Gyro 1, Gyro 2.

Blocks that have the same name are one part, as Clock is here. A supply is a part too, so it has
odds and can have a supply of its own.

## Getting started
Build the program, and print the report for the satellite above:

    stet build
    tmp/main src/example.json --report

It prints this:

    Odds of losing the service: 4.16% (1 in 24.1)
    What would end the service: 4 single failures, 10 pairs

     #  Kind    Odds                Failure
     1  single  1.5%   1 in 66.7    Gyro PSU
     2  pair    0.64%  1 in 156     Amp + Spare amp
     3  single  0.4%   1 in 250     Clock
     4  pair    0.36%  1 in 278     Gyro 1 + Gyro 2
     5  pair    0.36%  1 in 278     Gyro 1 + Gyro 3
     6  pair    0.36%  1 in 278     Gyro 2 + Gyro 3
     7  single  0.2%   1 in 500     Battery
     8  pair    0.16%  1 in 625     Rx A + Rx B
     9  single  0.1%   1 in 1,000   Antenna
    10  pair    0.06%  1 in 1,667   Bus B + Gyro 1
    11  pair    0.06%  1 in 1,667   Bus B + Gyro 2
    12  pair    0.04%  1 in 2,500   Bus A + Rx B
    13  pair    0.04%  1 in 2,500   Bus B + Rx A
    14  pair    0.01%  1 in 10,000  Bus A + Bus B

    Share  Odds  If it fails  Part
    35.1%  1.5%  100%         Gyro PSU
    16.9%  6%    15.2%        Gyro 1
    16.9%  6%    15.2%        Gyro 2
    15.6%  6%    14.3%        Gyro 3
    14.9%  8%    11.3%        Amp
    14.9%  8%    11.3%        Spare amp
    9.3%   0.4%  100%         Clock
    4.6%   0.2%  100%         Battery
    4.5%   4%    8.69%        Rx B
    4.4%   4%    8.59%        Rx A
    3.5%   1%    18.4%        Bus B
    2.3%   0.1%  100%         Antenna
    1.1%   1%    8.59%        Bus A

The **total** on the first line counts every combination of failures that ends the service, so it
isn't the sum of the rows. A part's **share** is how much of the total would go if that part could
never fail. Shares overlap, so they can add up to more than 100%.

## Drawing your own
Run `tmp/main relay.json` to start a drawing. Each change is saved in the file that you name, or in
satellite.json if you name none.

1. Type `s` `Rx A` Enter to draw a block, and `p` `Rx B` Enter to give it a spare. The report has
   one pair.
2. Press `w` to select both, and type `c` `Bus` Enter to circle them. Bus is now a single failure.
3. Press Tab to see it break the path, and `q` to quit.

In an empty drawing, `e` opens the example. `?` lists the keys.

| Key | What it does |
|-|-|
| arrows or `hjkl` | go from block to block |
| `[` `]` `w` | select more: to the left, to the right, or the branch and then its group |
| `s` `S` | draw a block in series, after or before |
| `p` | draw a spare in parallel with the selection |
| `d` | copy the selection as its own spare |
| `g` | put the selection in a group where two of three must survive |
| `b` `+` `-` | add a branch to the group, or change how many must survive |
| `c` `C` | circle the selection with a power supply, or remove its circles |
| `o` | estimate odds: `2%`, `0.02` or `1 in 50` |
| Shift-arrows or `HJKL` | move a block along its chain, or a branch up or down |
| `x` `n` `r` | erase, draw another part here, or rename a part everywhere |
| `u` `U` | undo, redo |
| Tab, Esc | go to the report and then the list of parts, or back to the drawing |
| `q` | quit |

A supply has no block, so give it odds or a supply of its own in the list of parts, with `o` and
`c`. That list also shows what happens when any one part fails. To draw a cross-strap, repeat a part
in each branch that uses it.

## What's proved
These hold for every drawing, whenever the work finishes. src/service.stet defines "ends the
service". A failure here is of one part or a pair, unless it says "any number".

- **The report** has every single failure and every pair that ends the service, each once, and
  nothing else. It has a pair only if neither member would end the service alone. A part fails
  wherever it's drawn, and stops all that it powers, directly or through other supplies.
- **A failure's odds** are exactly your estimate, or the product of the two for a pair. Failures
  with no estimate at all come first, and then the likeliest. None is listed above a fully rated one
  that's certain to be likelier.
- **The total** is worked out from exactly the combinations of any number of failures that end the
  service. One more failure never brings the service back.
- **Every listed failure has a break,** at the first stage of the main chain that it stops, and half
  of a pair has none. The blocks that stop are exactly those that failed or lost power.
- **The results are never stale.** After every edit, undo and redo, they're those of the current
  design. Every change can be undone, which brings back exactly the design and the selection.
- **Moving** blocks along a chain, or a branch within its group, leaves the report the same, row for
  row.
- **Drawing and erasing** make just the change that's asked for, and leave every part's odds and
  supplies alone. A block in series never hides a failure, and nor does erasing a branch that its
  group could spare. A spare never makes things worse, under any number of failures.
- **A copy** has the selection's groups, and one new part for each selected part, with the same odds
  and circles. Copying never changes the odds or supplies of a part that you had. Any number of
  failures that the service survived before, it still survives.
- **Odds and circles** go to the chosen parts, and change nothing else.
- **After a rename** the same failures end the service, under the new name. A typed name means the
  part that already has it, and a file that spells one name in two ways is refused.
- **Only your design is read,** apart from what saving needs. Nothing is saved unless that file was
  missing or held a valid design. If you changed anything, the program saves once more as it exits,
  and only if that fails does it try a second file, which replaces nothing.

Three rules are checked as the program runs. A group needs between one and all of its branches, and
has no empty one. Odds are between 0 and 1. After each edit, the design has one spelling for each
part, and is shallow enough to save.

## What's only tested
- The arithmetic of the total, its range, the shares and "if it fails" is only tested. That includes
  counting a part's odds just once, however often it's used. It's compared with exact sums in small
  designs, and with a second method in designs of 300 blocks.
- So is the rule that moving blocks changes none of those figures, or whether they're given, and so
  is which designs are too tangled.
- All that's shown or printed is only tested, including the rounding, the order of the table of
  parts, and drawing and scrolling to the break that you selected.
- So are the keys: that each makes the right edit on the highlighted blocks, that one in pieces does
  no harm, and how typed names and odds are read. That includes which spellings count as one name.
- Which name a copy gets, where it goes, that the rest of the drawing stays as it was, and which
  copies get a warning are only tested.
- So is the rest of saving: that each change is saved as you work, that what's written or printed is
  your design and reads back the same, and the files' names and modes. Tests also cover crashes,
  power cuts, failing disks, signals, closed windows and another program's changes.

## Fine points

### Missing estimates
In the report, `?` marks a failure with no estimate. A pair with just one ranks at that estimate and
reads as `≤4%`, since it can't be likelier than that member. While any part in the list has no
estimate, every share is `?`. The total and "if it fails" are then ranges, from all such parts never
failing to all of them failing.

### Look-alike names
Case and spacing don't matter in a name, and the dashes U+2010 to U+2015 and the minus sign U+2212
count as the plain hyphen. The hyphen itself matters, so "Bus -12V" and "Bus 12V" are two parts.
**Other look-alikes are separate parts,** such as a Latin and a Cyrillic A, or a full-width hyphen.
So when you paste a name that's already drawn, check that the prompt says "The same part".

### Copies of shared parts
`d` puts a copy where `p` would put a spare. The copy is more hardware, so Rx gives a new part,
`Rx #2`, or the lowest higher number that's free. It starts with its original's odds and **on the
same supplies**. All of the copy is selected, so press `C` and then `c` to move it to another
supply.

**Every selected block is copied as a new part,** even one that's shared. If it's also drawn outside
the selection, or powers a part in the list, you read `Clock is shared, but its copy is a separate
part.` until your next key. To share the original again, go to Clock #2, press `n` and answer Clock.
Supplies that are drawn as blocks become new parts too, even where there's no warning. If you copy
Bus A and Bus B in parallel in front of Rx, then Rx #2 is on two new buses.

### Slow arrows
A terminal sends an arrow as Esc and a few characters, and a slow link may split them. If the pieces
all arrive within **half a second**, the arrow moves, does nothing or acts as Esc, and never changes
your design. Slower pieces can't be told from typing, so Right may then act as `C`. Whenever `C`
removes a circle, you read `Circles removed. Press u to undo.`

### What's too tangled
The total is worked out to some 24 digits, and never sampled. The program has two orders in which to
go through the parts, and gives up after **3,000,000 steps** in one and **1,500,000** in the other.
The total then reads "too tangled to work out", each part's two figures are `?`, and all else still
works. The steps depend on the connections, the groups, the supplies and the names, and not on the
odds, the order of the drawing or the machine.

They go up with the number of repeated parts and supplies that have to be kept in mind at once. In
trials, designs of 300 blocks with cross-straps, voting groups and a dozen buses took from 30,000 to
about a million. Up to 300 blocks get all their figures if they're in groups in series that each
need at least three quarters of their one-block branches, on a dozen buses taken in turn, with or
without a battery behind those.

These stay too tangled:
- Several wide groups on a dozen buses that need fewer of their branches, such as seven groups of 12
  of 24, or three of 67 of 100. Six groups of 6 of 12 do get their figures.
- Wide groups on more buses, such as eight of 18 of 24 on 24 buses.
- A ring of shared amplifiers on a dozen buses, where each channel can use any of three, and 50 of
  60 channels are needed. With 30 of 36, it depends on the names.
- About 70 stages of three spares, each picked at random from the same 100 parts.
- A chain of some 7,000 blocks, or of some 400 in which each powers the next.

### Speed
An edit of 300 blocks takes about a tenth of a second at most, and one of 1,000 under a second. A
total that's near its limit or needs both orders adds up to half a second. That's for a few levels
of supplies. If each of 1,000 blocks powers the next, every key takes seconds.

### How changes can be lost
If the screen says "Not saved", either the file can't be written or another program has changed it.
You can go on drawing. However you leave, by `q`, Ctrl-C, closing the window, SIGTERM or SIGQUIT,
the program tries once more. If that fails, the design for relay.json goes to
**relay.json.unsaved-1**, or the lowest higher number that's free, and is printed with that name.
Open it like any design. Only you can read it (mode 600), whatever your own file's mode is, unless
the disk ignores modes, as FAT does.

If the second file can't be written either, as on a full disk or in a read-only folder, your changes
are only printed. So leave by `q`, and copy them from the terminal. Changes since the last good save
can also be lost in a crash or a power cut, by `kill -9` or another fatal signal such as SIGUSR1, or
if saving takes over five seconds after a signal. Once you've left, nothing stops another program
from replacing your file.

# Satellite Failure Paths

Draw a spacecraft's equipment as chains and spare branches, and see every single failure and every
pair of failures that would end its service, ranked by your own odds. Select one to see the break:

                   ╭Bus A╌╮             ╭Gyro PSU╮
    IN─[Antenna]─┬─┼[Rx A]┼─[Clock]─┬─┬─┼✗Gyro 1✗┼·┬(2 of 3)·┬·[Amp]·······┬·OUT
         0.1%    │ ╰╌╌4%╌╌╯ 0.4% ×2 │ │ ╰╌╌╌6%╌╌╌╯ │ 1 left  │  8%         │
                 │ ╭Bus B╌╮         │ │ ╭Gyro PSU╮ │         │             │
                 └─┼[Rx B]┼─[Clock]─┘ ├─┼✗Gyro 2✗┼·┤         └·[Spare amp]·┘
                   ╰╌╌4%╌╌╯ 0.4% ×2   │ ╰╌╌╌6%╌╌╌╯ │               8%
                                      │ ╭╌Bus B╌╌╮ │
                                      └─┼[Gyro 3]┼─┘
                                        ╰╌╌╌6%╌╌╌╯
            Service ends if Gyro PSU fails. No power to Gyro 1, Gyro 2.

Blocks that have the same name are one part, as Clock is here. A circle names a power supply, which
is a part too: it has odds, and can have a supply of its own.

## Running it

    stet build
    tmp/main relay.json                  # draw; press e for the example above, and ? for the keys
    tmp/main src/example.json --report   # print a design's ranked failures

Each change is saved in the file, which is satellite.json if you name none. For a first drawing,
type `s` `Rx A` Enter, then `p` `Rx B` Enter. The report has one pair. Now press `w` to select both,
and type `c` `Bus` Enter: Bus is a single failure. Press Tab to see it break the path.

| Key | What it does |
|-|-|
| arrows or `hjkl` | go from block to block |
| `[` `]` `w` | select more: to the left, to the right, or the branch and then its group |
| `s` `S` | draw a block in series, after or before |
| `p` | draw a spare in parallel with the selection |
| `g` | put the selection in a group where two of three must survive |
| `b` `+` `-` | add a branch to the group, or change how many must survive |
| `c` `C` | circle the selection with a power supply, or remove its circles |
| `o` | estimate odds: `2%`, `0.02` or `1 in 50` |
| Shift-arrows or `HJKL` | move a block along its chain, or a branch up or down |
| `x` `n` `r` | erase, draw another part here, or rename a part everywhere |
| `u` `U` | undo, redo |
| Tab, Esc | go to the report and then the list of parts, or back to the drawing |
| `q` | quit |

A supply has no block, so give it odds or a supply of its own in the list of parts, with `o` and
`c`. That list also shows what happens when any one part fails. To draw a cross-strap, repeat a part
in each branch that uses it.

## What's proved
These hold for every drawing, whenever the analysis finishes. src/service.stet defines "ends the
service".

- The report has every single failure and every pair that ends the service, and nothing else. It has
  a pair only if neither member would end the service alone.
- In that analysis, a part fails wherever it's drawn, and takes down all that it powers, directly or
  through other supplies.
- If a group in the main chain has a block in every branch that relies on one part, that part is
  listed as a single failure.
- A failure's odds are exactly your estimate, or the product of the two for a pair. Failures with no
  estimate come first, and then likelier ones before less likely ones.
- Moving blocks along a chain, or a branch within its group, never changes which single failures and
  pairs end the service.

## What's only tested
- That nothing is listed twice, and that ties keep their order when blocks move.
- Reading the names and odds that you type, rounding odds for display, and the other editing keys.
- The screen: the picture, the break, and that the report shown is the current drawing's.
- Saving, including crashes, a failing disk and two programs on one file.

That a group needs between one and all of its branches, and has no empty one, is checked at run
time, as are a file's odds and names. With 300 blocks an edit takes under a tenth of a second, and
with 1,000 under a second.

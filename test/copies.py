#!/usr/bin/env python3
"""Copies 1,000 blocks in the built program, all of whose names compete for the same numbers."""
import json

from program import LEAVE_SCREEN, Window, group, save

CELLS = 1000


def pairs(names):
    return [group(1, [[{"block": a}], [{"block": b}]]) for a, b in zip(names[::2], names[1::2])]


names = [f"Cell #{number}" for number in range(1, CELLS + 1)]
parts = {
    name: {"odds": (at % 17 + 1) / 1000, "supplies": [f"Bus {at % 12}"]}
    for at, name in enumerate(names)
}
save("copies.json", pairs(names), parts)

window = Window(["copies.json"])
window.wait_for(b"Odds of losing", seconds=30)
window.type(b"wwdq")
window.wait_for(LEAVE_SCREEN, seconds=30)
assert window.exit_code() == 0

# The list of parts is in alphabetical order, so Cell #10 has its turn before Cell #2.
copies = {name: f"Cell #{CELLS + 1 + at}" for at, name in enumerate(sorted(names))}
with open("copies.json") as file:
    saved = json.load(file)
assert saved["chain"] == [group(1, [pairs(names), pairs([copies[name] for name in names])])]
assert saved["parts"] == parts | {copies[name]: parts[name] for name in names}

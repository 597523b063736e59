#!/usr/bin/env python3
"""Runs the built program's report on designs of 1,000 blocks, whose answers are known."""
from program import group, report, save

UNITS = 500


def block(unit, side):
    return {"block": f"{side}{unit}"}


def check(chain, singles, pairs):
    parts = {
        f"{side}{unit}": {"odds": (unit % 17 + 1) / 1000, "supplies": [f"Bus {side}"]}
        for unit in range(UNITS)
        for side in "AB"
    }
    parts.update({f"Bus {side}": {"odds": 0.005} for side in "AB"})
    save("large.json", chain, parts)

    lines = report("large.json")
    assert "% (1 in " in lines[0], lines[0]
    assert lines[1].endswith(f": {singles} single failures, {pairs:,} pairs"), lines[1]

    rows = lines[4 : lines.index("", 4)]
    assert len({row.split("  ")[-1].strip() for row in rows}) == len(rows) == singles + pairs
    percentages = [float(row.split()[2].rstrip("%")) for row in rows]
    assert percentages == sorted(percentages, reverse=True)


# Each unit has its own spare: it pairs with that, and with the other side's bus.
check([group(1, [[block(unit, side)] for side in "AB"]) for unit in range(UNITS)], 0, 3 * UNITS + 1)

# Two long strings: anything on one side pairs with anything on the other.
strings = [[block(unit, side) for unit in range(UNITS)] for side in "AB"]
check([group(1, strings)], 0, (UNITS + 1) ** 2)

# All but one must survive: every two blocks are a pair, and each bus is fatal alone.
voters = [[block(unit, side)] for unit in range(UNITS) for side in "AB"]
check([group(len(voters) - 1, voters)], 2, len(voters) * (len(voters) - 1) // 2)

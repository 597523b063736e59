#!/usr/bin/env python3
"""Checks the built program's total on designs of real size, and on either side of its limit."""
import itertools
import math
import random

from program import group, report, save

TANGLED = "Odds of losing the service: too tangled to work out"
BUSES = [f"Bus {number}" for number in range(12)]

# Each kind of stage is how many branches it needs, and their parts: spares, voters, a cross-strap
# and a bridge.
KINDS = [
    (1, ["A", "B"]),
    (1, ["A", "B", "C", "D"]),
    (2, ["A", "B", "C"]),
    (1, ["AC", "AD", "BC", "BD"]),
    (1, ["AB", "CD", "AXD", "CXB"]),
]

rng = random.Random(1)


def shuffled_report(stages, parts):
    """Prints a design, with its stages, branches and blocks in a new order each time."""

    def shuffled(items):
        return rng.sample(items, len(items))

    chain = []
    for needed, branches in shuffled(stages):
        drawn = [[{"block": name} for name in shuffled(branch)] for branch in shuffled(branches)]
        chain.append(group(needed, drawn))
    save("totals.json", chain, parts)
    return report("totals.json")


def outcomes(odds):
    """Each set of these parts that may fail, with its chance."""
    for fails in itertools.product([False, True], repeat=len(odds)):
        chance = math.prod(p if failed else 1 - p for p, failed in zip(odds.values(), fails))
        yield {name for name, failed in zip(odds, fails) if failed}, chance


def model_total(stages, parts, changes):
    """Tries each set of dead buses. Given that, the stages are independent."""
    odds = {name: part["odds"] for name, part in parts.items()} | changes
    tables = []
    for needed, branches in stages:
        names = sorted(set().union(*branches))
        buses = frozenset(parts[name]["supplies"][0] for name in names)
        table = {}
        for dead, _ in outcomes(dict.fromkeys(buses, 0)):
            own = {name: 1 if parts[name]["supplies"][0] in dead else odds[name] for name in names}
            table[frozenset(dead)] = sum(
                chance
                for down, chance in outcomes(own)
                if sum(down.isdisjoint(branch) for branch in branches) >= needed
            )
        tables.append((buses, table))
    works = sum(
        chance * math.prod(table[buses & dead] for buses, table in tables)
        for dead, chance in outcomes({bus: odds[bus] for bus in BUSES})
    )
    return 1 - works * (1 - odds["Battery"])


def check(stages, parts):
    lines = shuffled_report(stages, parts)
    assert lines == shuffled_report(stages, parts)
    total = model_total(stages, parts, {})
    assert lines[0].startswith(f"Odds of losing the service: {total * 100:.3g}% ("), lines[0]
    rows = {row.split(maxsplit=3)[3]: row.split() for row in lines[-len(parts) :]}
    for name in ["Battery", "Bus 0", "A0"]:
        share = 1 - model_total(stages, parts, {name: 0}) / total
        after = model_total(stages, parts, {name: 1})
        assert (rows[name][0], rows[name][2]) == (f"{share:.1%}", f"{after * 100:.3g}%"), rows[name]


def supplies():
    buses = {bus: {"odds": 0.005, "supplies": ["Battery"]} for bus in BUSES}
    return buses | {"Battery": {"odds": 0.002}}


def voters(*groups):
    """Prints groups of so many needed and so many blocks, on the buses in turn."""
    stages, parts = [], {bus: {"odds": 0.005} for bus in BUSES}
    for letter, (needed, size) in zip("ABCDEFGH", groups):
        stages.append((needed, [[f"{letter}{at}"] for at in range(size)]))
        for at in range(size):
            parts[f"{letter}{at}"] = {"odds": 0.02, "supplies": [BUSES[at % 12]]}
    lines = shuffled_report(stages, parts)
    assert lines == shuffled_report(stages, parts)
    return lines


def check_ring():
    """150 pairs of spares on a ring of buses."""
    stages, parts = [], supplies()
    for at in range(150):
        stages.append((1, [[f"A{at}"], [f"B{at}"]]))
        parts[f"A{at}"] = {"odds": 0.01, "supplies": [BUSES[at % 12]]}
        parts[f"B{at}"] = {"odds": 0.01, "supplies": [BUSES[(at + 1) % 12]]}
    check(stages, parts)


def check_kinds_of_stage():
    """Some 300 blocks of one kind of stage, or of all kinds, with each part on any bus."""
    for kinds in [[kind] for kind in KINDS] + [KINDS]:
        stages, parts = [], supplies()
        while sum(len(branch) for _, branches in stages for branch in branches) < 300:
            needed, letters = rng.choice(kinds)
            branches = [[f"{letter}{len(stages)}" for letter in branch] for branch in letters]
            stages.append((needed, branches))
            for name in itertools.chain(*branches):
                parts[name] = {"odds": rng.randint(1, 50) / 1000, "supplies": [rng.choice(BUSES)]}
        check(stages, parts)


def check_voting_groups():
    lines = voters(*[(9, 12)] * 8)
    assert lines[0] == "Odds of losing the service: 0.127% (1 in 790)", lines[0]
    rows = [line.split() for line in lines]
    assert ["5.9%", "0.5%", "1.62%", "Bus", "1"] in rows and ["3.2%", "2%", "0.326%", "A1"] in rows
    assert "% (1 in " in voters((108, 144), (108, 144), (9, 12))[0]


def check_voters_near_the_limit():
    """README.md says which side of the limit these are on."""
    assert voters(*[(6, 12)] * 6)[0] != TANGLED
    assert voters(*[(12, 24)] * 7)[0] == voters(*[(67, 100)] * 3)[0] == TANGLED


def check_growing_tangle():
    """Finds a stage that takes a tangle over the limit. No order changes either side."""
    tangle = [(1, [[f"P{part}"] for part in rng.sample(range(100), 3)]) for _ in range(200)]
    within, over = 1, len(tangle)
    while over - within > 1:
        middle = (within + over) // 2
        if shuffled_report(tangle[:middle], {})[0] == TANGLED:
            over = middle
        else:
            within = middle
    for _ in range(3):
        total = shuffled_report(tangle[:within], {})[0]
        assert total.startswith("Odds of losing the service: 0% to 100% (")
        assert shuffled_report(tangle[:over], {})[0] == TANGLED


check_ring()
check_kinds_of_stage()
check_voting_groups()
check_voters_near_the_limit()
check_growing_tangle()

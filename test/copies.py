#!/usr/bin/env python3
"""Copies 1,000 blocks in the built program, all of whose names compete for the same numbers."""
import json
import os
import pty
import select
import termios

PROGRAM = os.environ["PROGRAM"]
CELLS = 1000


def group(branches):
    return {"group": {"needed": 1, "branches": branches}}


def pairs(names):
    return [group([[{"block": a}], [{"block": b}]]) for a, b in zip(names[::2], names[1::2])]


def wait_for(terminal, word):
    shown = b""
    while word not in shown:
        assert select.select([terminal], [], [], 30)[0], shown
        shown += os.read(terminal, 65536)


names = [f"Cell #{number}" for number in range(1, CELLS + 1)]
parts = {
    name: {"odds": (at % 17 + 1) / 1000, "supplies": [f"Bus {at % 12}"]}
    for at, name in enumerate(names)
}
with open("copies.json", "w") as file:
    json.dump({"chain": pairs(names), "parts": parts}, file)

pid, terminal = pty.fork()
if pid == 0:
    termios.tcsetwinsize(0, (24, 80))
    os.execv(PROGRAM, [PROGRAM, "copies.json"])
wait_for(terminal, b"Odds of losing")
os.write(terminal, b"wwdq")
wait_for(terminal, b"\x1b[?1049l")
assert os.waitstatus_to_exitcode(os.waitpid(pid, 0)[1]) == 0

# The list of parts is in alphabetical order, so Cell #10 has its turn before Cell #2.
copies = {name: f"Cell #{CELLS + 1 + at}" for at, name in enumerate(sorted(names))}
with open("copies.json") as file:
    saved = json.load(file)
assert saved["chain"] == [group([pairs(names), pairs([copies[name] for name in names])])]
assert saved["parts"] == parts | {copies[name]: parts[name] for name in names}

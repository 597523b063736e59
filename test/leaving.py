#!/usr/bin/env python3
"""Leaves the built program after "Not saved", and looks for the design in a second file.

Only this shows a terminal that has really closed, real signals, and package.stet's limits.
"""
import os
import signal
import time
from pathlib import Path

from program import ENDING_SIGNALS, LEAVE_SCREEN, Window, report

THEIRS = '{"chain":[{"block":"Rx A"},{"block":"Amp"}]}'


def quit(window):
    window.type(b"q")
    window.wait_for(b".unsaved-2")
    assert window.exit_code() == 1


def close(window):
    os.close(window.terminal)
    assert window.exit_code() == -signal.SIGHUP


def terminate(window):
    os.kill(window.pid, signal.SIGTERM)
    assert window.exit_code() == -signal.SIGTERM


# These signals come once the screen has gone, so they race with the last save.
def quit_and_signal(window, key, number):
    window.type(key)
    window.wait_for(LEAVE_SCREEN)
    os.kill(window.pid, number)
    assert window.exit_code() in (1, -number)  # It may also come after the save.


def quit_and_close(window):
    quit_and_signal(window, b"q", signal.SIGHUP)


def quit_and_terminate(window):
    quit_and_signal(window, b"q", signal.SIGTERM)


def quit_and_sigquit(window):
    quit_and_signal(window, b"q", signal.SIGQUIT)


def interrupt_twice(window):
    quit_and_signal(window, b"\x03", signal.SIGINT)


# A closed window may bring several hangups, since the shell passes on its own.
def keep_hanging_up(window):
    os.close(window.terminal)
    deadline = time.monotonic() + 20
    while os.waitpid(window.pid, os.WNOHANG)[0] == 0:
        assert time.monotonic() < deadline
        os.kill(window.pid, signal.SIGHUP)
        time.sleep(0.0002)


def check(leave, arguments):
    file = Path(arguments[0] if arguments else "satellite.json")
    file.write_text('{"chain":[{"block":"Rx A"}]}')
    first, second = Path(f"{file}.unsaved-1"), Path(f"{file}.unsaved-2")
    first.symlink_to("../nowhere")

    window = Window(arguments)
    window.wait_for(b"[Rx A]")
    file.write_text(THEIRS)
    window.type(b"pRx B\r")
    window.wait_for(b"saved:")
    leave(window)

    assert file.read_text() == THEIRS and first.is_symlink() and not first.exists()
    assert second.exists(), f"{leave.__name__} left no {second}"
    assert (file.stat().st_mode & 0o777, second.stat().st_mode & 0o777) == (0o644, 0o600)
    lines = report(second)
    assert lines[4:6] == ["1  pair  ?     no estimate  Rx A + Rx B", ""], lines
    first.unlink()
    second.unlink()


def check_signal_storm(number, keys):
    """Sends a signal again and again, from the end of the screen to the end of the program."""
    file, second = Path("storm.json"), Path("storm.json.unsaved-1")
    file.unlink(missing_ok=True)
    window = Window([str(file)])
    window.wait_for(b"example")
    window.type(b"e")
    deadline = time.monotonic() + 20
    while not file.exists():
        assert time.monotonic() < deadline
        time.sleep(0.01)
    theirs = file.read_text() + "\n"
    file.write_text(theirs)

    window.type(b"d")
    window.wait_for(b"saved:")
    if keys:
        window.type(keys)
    else:
        os.kill(window.pid, number)
    shown = window.wait_for(LEAVE_SCREEN)
    try:
        while True:
            assert time.monotonic() < deadline
            os.kill(window.pid, number)
            shown += window.read(0.0002) or b""
    except OSError:  # The terminal closes when the program ends.
        assert window.exit_code() in (1, -number)

    assert file.read_text() == theirs
    assert second.exists(), f"{number.name} left no {second}"
    assert "Antenna #2" in second.read_text()
    assert second.read_bytes().replace(b"\n", b"\r\n") in shown, f"{number.name} cut the print"
    second.unlink()


os.umask(0o022)
os.mkdir("here")
os.mkdir("elsewhere")
os.chdir("here")
races = (quit_and_close, quit_and_terminate, quit_and_sigquit, interrupt_twice, keep_hanging_up)
for leave in (quit, close, terminate, *races):
    for arguments in ([], ["relay.json"], [os.path.abspath("../elsewhere/relay.json")]):
        check(leave, arguments)

for number in ENDING_SIGNALS:
    for keys in (b"q", b"\x03", b""):
        check_signal_storm(number, keys)

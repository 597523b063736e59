#!/usr/bin/env python3
"""Leaves the built program after "Not saved", and looks for the design in a second file.

Only this shows a terminal that has really closed, real signals, and package.stet's limits.
"""
import os
import pty
import resource
import select
import signal
import subprocess
import termios
import time
from pathlib import Path

PROGRAM = os.environ["PROGRAM"]
THEIRS = '{"chain":[{"block":"Rx A"},{"block":"Amp"}]}'
LEAVE_SCREEN = b"\x1b[?1049l"
ENDING_SIGNALS = (signal.SIGHUP, signal.SIGINT, signal.SIGQUIT, signal.SIGTERM)


class Window:
    def __init__(self, arguments):
        self.pid, self.terminal = pty.fork()
        if self.pid == 0:
            termios.tcsetwinsize(0, (24, 80))
            for number in ENDING_SIGNALS:
                signal.signal(number, signal.SIG_DFL)
            resource.setrlimit(resource.RLIMIT_CORE, (0, 0))
            os.execv(PROGRAM, [PROGRAM, *arguments])

    def wait_for(self, word):
        shown = b""
        while word not in shown:
            assert select.select([self.terminal], [], [], 20)[0], shown
            shown += os.read(self.terminal, 65536)
        return shown

    def exit_code(self):
        return os.waitstatus_to_exitcode(os.waitpid(self.pid, 0)[1])


def quit(window):
    os.write(window.terminal, b"q")
    window.wait_for(b".unsaved-2")
    assert window.exit_code() == 1


def close(window):
    os.close(window.terminal)
    assert window.exit_code() == -signal.SIGHUP


def terminate(window):
    os.kill(window.pid, signal.SIGTERM)
    assert window.exit_code() == -signal.SIGTERM


# These signals come once the screen has gone, so they race with the last save.
def quit_and_signal(window, key, number):
    os.write(window.terminal, key)
    window.wait_for(LEAVE_SCREEN)
    os.kill(window.pid, number)
    assert window.exit_code() in (1, -number)  # It may also come after the save.


def quit_and_close(window):
    quit_and_signal(window, b"q", signal.SIGHUP)


def quit_and_terminate(window):
    quit_and_signal(window, b"q", signal.SIGTERM)


def quit_and_sigquit(window):
    quit_and_signal(window, b"q", signal.SIGQUIT)


def interrupt_twice(window):
    quit_and_signal(window, b"\x03", signal.SIGINT)


# A closed window may bring several hangups, since the shell passes on its own.
def keep_hanging_up(window):
    os.close(window.terminal)
    deadline = time.monotonic() + 20
    while os.waitpid(window.pid, os.WNOHANG)[0] == 0:
        assert time.monotonic() < deadline
        os.kill(window.pid, signal.SIGHUP)
        time.sleep(0.0002)


def check(leave, arguments):
    file = Path(arguments[0] if arguments else "satellite.json")
    file.write_text('{"chain":[{"block":"Rx A"}]}')
    first, second = Path(f"{file}.unsaved-1"), Path(f"{file}.unsaved-2")
    first.symlink_to("../nowhere")

    window = Window(arguments)
    window.wait_for(b"[Rx A]")
    file.write_text(THEIRS)
    os.write(window.terminal, b"pRx B\r")
    window.wait_for(b"saved:")
    leave(window)

    assert file.read_text() == THEIRS and first.is_symlink() and not first.exists()
    assert second.exists(), f"{leave.__name__} left no {second}"
    assert (file.stat().st_mode & 0o777, second.stat().st_mode & 0o777) == (0o644, 0o600)
    report = subprocess.run([PROGRAM, second, "--report"], check=True, capture_output=True).stdout
    assert report.splitlines()[4:6] == [b"1  pair  ?     no estimate  Rx A + Rx B", b""], report
    first.unlink()
    second.unlink()


os.umask(0o022)
os.mkdir("here")
os.mkdir("elsewhere")
os.chdir("here")
races = (quit_and_close, quit_and_terminate, quit_and_sigquit, interrupt_twice, keep_hanging_up)
for leave in (quit, close, terminate, *races):
    for arguments in ([], ["relay.json"], [os.path.abspath("../elsewhere/relay.json")]):
        check(leave, arguments)


def check_signal_storm(number, keys):
    """Sends a signal again and again, from the end of the screen to the end of the program."""
    file, second = Path("storm.json"), Path("storm.json.unsaved-1")
    file.unlink(missing_ok=True)
    window = Window([str(file)])
    window.wait_for(b"example")
    os.write(window.terminal, b"e")
    deadline = time.monotonic() + 20
    while not file.exists():
        assert time.monotonic() < deadline
        time.sleep(0.01)
    theirs = file.read_text() + "\n"
    file.write_text(theirs)

    os.write(window.terminal, b"d")
    window.wait_for(b"saved:")
    if keys:
        os.write(window.terminal, keys)
    else:
        os.kill(window.pid, number)
    shown = window.wait_for(LEAVE_SCREEN)
    try:
        while True:
            assert time.monotonic() < deadline
            os.kill(window.pid, number)
            if select.select([window.terminal], [], [], 0.0002)[0]:
                shown += os.read(window.terminal, 65536)
    except OSError:  # The terminal closes when the program ends.
        assert window.exit_code() in (1, -number)

    assert file.read_text() == theirs
    assert second.exists(), f"{number.name} left no {second}"
    assert "Antenna #2" in second.read_text()
    assert second.read_bytes().replace(b"\n", b"\r\n") in shown, f"{number.name} cut the print"
    second.unlink()


for number in ENDING_SIGNALS:
    for keys in (b"q", b"\x03", b""):
        check_signal_storm(number, keys)

"""What the scripts share: the built program, a terminal to run it on, and the form of its file."""
import json
import os
import pty
import resource
import select
import signal
import subprocess
import termios

PROGRAM = os.environ["PROGRAM"]
ENDING_SIGNALS = (signal.SIGHUP, signal.SIGINT, signal.SIGQUIT, signal.SIGTERM)
LEAVE_SCREEN = b"\x1b[?1049l"


def group(needed, branches):
    return {"group": {"needed": needed, "branches": branches}}


def save(path, chain, parts):
    with open(path, "w") as file:
        json.dump({"chain": chain, "parts": parts}, file)


def report(path):
    """The lines that --report prints."""
    command = [PROGRAM, path, "--report"]
    return subprocess.run(command, check=True, capture_output=True, text=True).stdout.splitlines()


class Window:
    """The program, running on a terminal of its own."""

    def __init__(self, arguments):
        self.pid, self.terminal = pty.fork()
        if self.pid == 0:
            termios.tcsetwinsize(0, (24, 80))
            for number in ENDING_SIGNALS:
                signal.signal(number, signal.SIG_DFL)
            resource.setrlimit(resource.RLIMIT_CORE, (0, 0))
            os.execv(PROGRAM, [PROGRAM, *arguments])

    def type(self, keys):
        os.write(self.terminal, keys)

    def read(self, seconds):
        """What it shows next, or None if it shows nothing in that time."""
        if select.select([self.terminal], [], [], seconds)[0]:
            return os.read(self.terminal, 65536)

    def wait_for(self, word, seconds=20):
        shown = b""
        while word not in shown:
            more = self.read(seconds)
            assert more is not None, shown
            shown += more
        return shown

    def exit_code(self):
        return os.waitstatus_to_exitcode(os.waitpid(self.pid, 0)[1])

#!/usr/bin/env python3
# Runs the built program on a real pseudo-terminal, for the things that only a terminal shows.
import os
import pty
import select
import signal
import termios
import time
from pathlib import Path

ORIGINAL = "title: Ave verum\ncomposer: Bird\nid: a\n"
shared = Path("choir.txt")


class Librarian:
    """The program on a terminal of its own, with a shell script for its editor."""

    def __init__(self, home, editor, command="sh {}"):
        script = Path(f"{home}.sh").absolute()
        script.write_text(editor)
        env = {"PATH": os.environ["PATH"], "HOME": os.path.abspath(home)}
        env["EDITOR"] = command.format(script.name)
        self.seen = b""
        self.pid, self.terminal = pty.fork()
        if self.pid == 0:
            for number in signal.SIGHUP, signal.SIGINT:
                signal.signal(number, signal.SIG_DFL)
            os.execve(os.environ["PROGRAM"], ["repertoire", str(shared)], env)

    def expect(self, text):
        while text.encode() not in self.seen:
            assert select.select([self.terminal], [], [], 30)[0], f"no {text!r} in {self.seen!r}"
            self.seen += os.read(self.terminal, 4096)
        self.seen = self.seen.partition(text.encode())[2]

    def type(self, keys):
        os.write(self.terminal, keys.encode())

    def wait(self):
        return os.waitstatus_to_exitcode(os.waitpid(self.pid, 0)[1])


def wait_until(condition):
    deadline = time.monotonic() + 30
    while not condition():
        assert time.monotonic() < deadline
        time.sleep(0.02)


def the_editor_gets_the_keyboard_and_ctrl_c():
    editor = """
        trap 'echo interrupted' INT
        test -t 0 && test -t 1 && echo ready
        until read name; do :; done
        sed -i "s/Bird/$name/" "$1"
    """
    for command in "sh {}", "true && sh {}":
        shared.write_text(ORIGINAL)
        ann = Librarian("keyboard", editor, command)
        ann.expect("ready")
        ann.type("\x03")
        ann.expect("interrupted")
        ann.type("Byrd\r")
        ann.expect("Saved.")
        assert ann.wait() == 0 and "Byrd" in shared.read_text()


def a_closed_terminal_or_a_kill_loses_nothing():
    editor = """
        trap 'echo typing > "$1.save"; exit 1' HUP
        sed -i s/Bird/Byrd/ "$1"
        echo ready
        for tick in $(seq 300); do sleep 0.1; done
    """
    for home in "closed", "killed":
        shared.write_text(ORIGINAL)
        ann = Librarian(home, editor)
        ann.expect("ready")
        if home == "closed":
            os.close(ann.terminal)
        else:
            os.kill(ann.pid, signal.SIGKILL)
        assert ann.wait() < 0 and shared.read_text() == ORIGINAL
        wait_until(lambda: list(Path(home).rglob("*.save")))

        ann = Librarian(home, "exit 1")
        ann.expect("changed Ave verum (composer)")
        ann.expect("repertoire.txt.save")
        ann.type("s\r")
        ann.expect("Saved.")
        assert ann.wait() == 0 and "Byrd" in shared.read_text()


def an_editor_that_crashes_leaves_a_usable_terminal():
    shared.write_text(ORIGINAL)
    ann = Librarian("crash", 'sed -i s/Bird/Byrd/ "$1"; stty raw -echo; kill -KILL $$')
    ann.expect("killed by signal 9")
    ann.expect("[e] ")
    modes = termios.tcgetattr(ann.terminal)[3]
    assert modes & termios.ECHO and modes & termios.ICANON
    ann.type("s\r")
    ann.expect("Saved.")
    assert ann.wait() == 0


the_editor_gets_the_keyboard_and_ctrl_c()
a_closed_terminal_or_a_kill_loses_nothing()
an_editor_that_crashes_leaves_a_usable_terminal()

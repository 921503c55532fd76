#!/usr/bin/env python3
# Tries the question about which piece is meant, with real terminals, pipes and files.
import os
import pty
import select
import subprocess
from pathlib import Path

PIECES = int(os.environ.get("PIECES", 20000))
ORIGINAL = "".join(
    f"title: Ave verum\ncomposer: {composer}\nid: {key}\n\n"
    for composer, key in [("Byrd", "a"), ("Mozart", "m"), ("Elgar", "e")]
)
QUESTION = b"Which number, or Enter for none? "
REFUSAL = b"""\
repertoire: Several pieces have that title. Use the id of the one that you mean:
  Ave verum (Byrd), id: a
  Ave verum (Mozart), id: m
  Ave verum (Elgar), id: e
"""
shared = Path("shared/choir.txt")
shared.parent.mkdir()
keyboard, terminal = pty.openpty()


def lend(stdin=terminal, stderr=terminal):
    command = [os.environ["PROGRAM"], shared, "--lend", "ave verum", "--to", "Cy"]
    return subprocess.Popen(command, stdin=stdin, stdout=subprocess.PIPE, stderr=stderr)


def finish(process):
    output = process.communicate(timeout=30)[0]
    return process.returncode, output


def read_until(ending):
    seen = bytearray()
    while not seen.endswith(ending):
        assert select.select([keyboard], [], [], 30)[0], f"no {ending!r} after {seen[-500:]!r}"
        seen += os.read(keyboard, 65536)
    return seen


def stamps():
    return [(stat.st_ino, stat.st_ctime_ns) for stat in map(os.stat, [shared, shared.parent])]


def picking_none_touches_neither_the_file_nor_its_folder():
    shared.write_text(ORIGINAL)
    before = stamps()
    for keys in b"\r", b"\x04":
        process = lend()
        read_until(QUESTION)
        os.write(keyboard, keys)
        assert read_until(b"changed.\r\n") == b"\r\nrepertoire: Nothing was changed.\r\n"
        assert finish(process) == (2, b"")
        assert stamps() == before and shared.read_text() == ORIGINAL


def a_pipe_is_left_unread():
    shared.write_text(ORIGINAL)
    reader, writer = os.pipe()
    os.write(writer, b"2\n")
    os.close(writer)
    assert finish(lend(stdin=reader)) == (2, b"")
    assert read_until(b"id: e\r\n").replace(b"\r", b"") == REFUSAL
    assert os.read(reader, 100) == b"2\n" and shared.read_text() == ORIGINAL


def a_terminal_is_left_unread_if_errors_go_to_a_file():
    shared.write_text(ORIGINAL)
    os.write(keyboard, b"2\r")
    with open("errors", "wb") as errors:
        assert finish(lend(stderr=errors)) == (2, b"")
    assert Path("errors").read_bytes() == REFUSAL and shared.read_text() == ORIGINAL
    assert select.select([terminal], [], [], 30)[0] and os.read(terminal, 100) == b"2\n"


def one_of_very_many_identical_pieces_can_be_picked():
    shared.write_text("title: Ave verum\n\n" * PIECES)
    process = lend()
    assert read_until(QUESTION).count(b"0 out") == PIECES
    os.write(keyboard, b"11\r")
    assert finish(process) == (0, b"Ave verum: 1 out\n")
    pieces = shared.read_text().split("\n\n")
    assert [number for number, piece in enumerate(pieces, 1) if "Cy" in piece] == [11]


picking_none_touches_neither_the_file_nor_its_folder()
a_pipe_is_left_unread()
a_terminal_is_left_unread_if_errors_go_to_a_file()
one_of_very_many_identical_pieces_can_be_picked()

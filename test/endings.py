#!/usr/bin/env python3
"""Ends the built program, $PROGRAM, in each way that a real terminal can, just after a change.

A sync may replace grid.json before that change, or after it's saved.
"""
import fcntl
import itertools
import os
import pty
import signal
import struct
import subprocess
import termios
import time


def wait_for(keyboard, text):
    output = b""
    while text not in output:
        output += os.read(keyboard, 4096)


def replace_grid(folder):
    with open(f"{folder}/grid.json", "w") as file:
        file.write("theirs")


signal.alarm(60)
endings = [("quit", 0), ("interrupt", 130), ("term", -15), ("hangup", -1)]
for (ending, exit_code), replaced in itertools.product(endings, ["never", "before", "after"]):
    folder = f"{ending}-{replaced}"
    keyboard, terminal = pty.openpty()
    fcntl.ioctl(terminal, termios.TIOCSWINSZ, struct.pack("4H", 24, 80, 0, 0))
    settings = termios.tcgetattr(terminal)
    program = subprocess.Popen(
        [os.environ["PROGRAM"], folder], stdin=terminal, stdout=terminal, start_new_session=True,
        preexec_fn=lambda: fcntl.ioctl(0, termios.TIOCSCTTY, 0))
    wait_for(keyboard, b"Person")
    if replaced == "before":
        replace_grid(folder)

    os.write(keyboard, b"pAnn\r")
    wait_for(keyboard, b"Born:")
    if replaced == "after":
        while not os.path.exists(f"{folder}/grid.json"):
            time.sleep(0.01)
        replace_grid(folder)

    if ending == "hangup":
        os.close(keyboard)
    elif ending == "term":
        program.terminate()
    else:
        os.write(keyboard, b"q" if ending == "quit" else b"\x03")

    assert program.wait() == exit_code, (ending, program.returncode)
    assert ending == "hangup" or termios.tcgetattr(keyboard) == settings, ending
    with open(f"{folder}/grid.json") as file:
        assert '"Ann"' in file.read(), ending

    if replaced != "never":
        with open(f"{folder}/grid.other-1.json") as file:
            assert file.read() == "theirs", ending
        if ending != "hangup":
            wait_for(keyboard, f"kept as {folder}/grid.other-1.json".encode())

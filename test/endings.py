#!/usr/bin/env python3
"""Ends the built program, $PROGRAM, in each way that a real terminal can, just after a change."""
import fcntl
import os
import pty
import signal
import struct
import subprocess
import termios


def wait_for(keyboard, text):
    output = b""
    while text not in output:
        output += os.read(keyboard, 4096)


signal.alarm(60)
for ending, exit_code in [("quit", 0), ("interrupt", 130), ("term", -15), ("hangup", -1)]:
    keyboard, terminal = pty.openpty()
    fcntl.ioctl(terminal, termios.TIOCSWINSZ, struct.pack("4H", 24, 80, 0, 0))
    settings = termios.tcgetattr(terminal)
    program = subprocess.Popen(
        [os.environ["PROGRAM"], ending], stdin=terminal, stdout=terminal, start_new_session=True,
        preexec_fn=lambda: fcntl.ioctl(0, termios.TIOCSCTTY, 0))
    wait_for(keyboard, b"Person")
    os.write(keyboard, b"pAnn\r")
    wait_for(keyboard, b"Born:")

    if ending == "hangup":
        os.close(keyboard)
    elif ending == "term":
        program.terminate()
    else:
        os.write(keyboard, b"q" if ending == "quit" else b"\x03")

    assert program.wait() == exit_code, (ending, program.returncode)
    assert ending == "hangup" or termios.tcgetattr(keyboard) == settings, ending
    with open(f"{ending}/grid.json") as file:
        assert '"Ann"' in file.read(), ending

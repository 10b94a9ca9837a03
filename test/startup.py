#!/usr/bin/env python3
"""Checks what the program says, and how it exits, when it can't start."""
import os
import subprocess

from support.client import PORT, running_server

LISTEN = ["--listen", f"127.0.0.1:{PORT}"]


def complaint(options, exit_code):
    ended = subprocess.run([os.environ["PROGRAM"], *options], capture_output=True, text=True, timeout=60)
    assert ended.returncode == exit_code and "listening" not in ended.stdout + ended.stderr, ended
    return ended.stderr


assert "--listen" in complaint([], exit_code=2)
assert "--memory-mb" in complaint([*LISTEN, "--memory-mb", "0"], exit_code=2)
with running_server():
    complaint(LISTEN, exit_code=1)

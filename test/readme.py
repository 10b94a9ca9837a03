#!/usr/bin/env python3
"""Runs README.md's example."""
import pathlib
import re
import subprocess
import sys

from support.client import PORT, Client, running_server
from support.diagrams import torus_knot

README = (pathlib.Path(__file__).parent.parent / "README.md").read_text()
EXAMPLE, OUTPUT = (re.search(f"```{kind}\n(.*?)```", README, re.DOTALL)[1] for kind in ["python", "text"])


def printed_by(program):
    command = [sys.executable, "-c", program.replace("9000", str(PORT))]
    return sorted(subprocess.run(command, stdout=subprocess.PIPE, text=True, check=True).stdout.splitlines())


def it_prints_what_is_shown():
    assert printed_by(EXAMPLE) == sorted(OUTPUT.splitlines())


def it_finishes_a_call_that_pauses_and_forgets_its_handle():
    program = EXAMPLE.replace("diagrams = {", f'diagrams = {{"slow": {torus_knot(9, 10)},')
    program, count = re.subn(r"time_ms=[\d_]+", "time_ms=0", program)
    slow = "slow: t^36 + t^38 + t^40 + t^42 + t^44 - t^47 - t^49 - t^51 - t^53"
    assert count == 2 and printed_by(program) == sorted([*OUTPUT.splitlines(), slow])
    assert Client().call("handles")["count"] == 0


with running_server():
    it_prints_what_is_shown()
    it_finishes_a_call_that_pauses_and_forgets_its_handle()

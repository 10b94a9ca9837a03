#!/usr/bin/env python3
"""Checks every size up to which src/naming.stet is sure of a knot. It takes about five minutes.

From the project's top, after a build: PROGRAM=tmp/main PORT=9000 slow/naming.py
"""
import pathlib
import sys

sys.path.insert(0, str(pathlib.Path(__file__).parent.parent / "test"))
from support.client import Client, running_server
from support.lookalikes import check_names
from support.names import SMALL_KNOTS

with running_server():
    check_names(Client(), max_crossings=max(limit for _, limit in SMALL_KNOTS.values()))

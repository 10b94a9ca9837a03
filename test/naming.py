#!/usr/bin/env python3
"""Checks the names of all prime diagrams of up to 10 crossings. slow/naming.py goes on to 12."""
from support.client import Client, running_server
from support.lookalikes import check_names

with running_server():
    check_names(Client(), max_crossings=10)

#!/usr/bin/env python3
"""Drops and shares resumes of T(13,14), which takes about five times as long as that knot does.

From the project's top, after a build: PROGRAM=tmp/main PORT=9000 slow/reconnecting.py
"""
import pathlib
import sys
import time

sys.path.insert(0, str(pathlib.Path(__file__).parent.parent / "test"))
from support.client import AN_HOUR, Client, running_server, terms
from support.diagrams import SLOW_KNOT, torus_terms


def start(client):
    handle = client.call("jones", crossings=SLOW_KNOT, time_ms=0)["handle"]
    client.send("resume", handle=handle, time_ms=AN_HOUR)
    return handle


def seconds_to_finish(client):
    started = time.monotonic()
    assert terms(client.receive()) == torus_terms(13, 14)
    return time.monotonic() - started


def seconds_while_another_call_resumes(client):
    handle, started = start(client), time.monotonic()
    time.sleep(1)
    reply = Client().call("resume", handle=handle, time_ms=500)
    assert (reply["status"], reply["handle"]) == ("paused", handle)
    assert 1.5 <= time.monotonic() - started < 2
    return 1.5 + seconds_to_finish(client)


def seconds_after_reconnecting(dropped_after, pause):
    leaver = Client()
    handle = start(leaver)
    time.sleep(dropped_after)
    leaver.close()
    time.sleep(pause)
    client = Client()
    client.send("resume", handle=handle, time_ms=AN_HOUR)
    return seconds_to_finish(client)


with running_server("--memory-mb", "8192"):
    whole = seconds_while_another_call_resumes(Client())
    patient, *hasty = [seconds_after_reconnecting(whole * 3 / 4, pause) for pause in [10, 1, 0]]
    assert max(hasty) < patient + 5, (whole, patient, hasty)

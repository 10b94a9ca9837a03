"""Keeps the server busy with calls that won't end during a test."""
import select
import time

from .client import AN_HOUR


def start_slow_calls(client, calls, settle_seconds=4):
    """Sends a jones call with each set of fields, and gives them time to take their seats."""
    for fields in calls:
        client.send("jones", **fields, time_ms=AN_HOUR)
    time.sleep(settle_seconds)


def check_none_has_ended(client):
    assert select.select([client.socket], [], [], 0)[0] == [], "a slow call ended first"

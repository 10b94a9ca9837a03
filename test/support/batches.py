"""Resumes a batch of calls in rounds, as a user's script does."""
import time


def finish_in_rounds(client, diagrams, time_ms, reorder=list.sort, max_seconds=600):
    """Returns each diagram's last reply, and forgets no handle."""
    replies, started = {}, time.monotonic()
    for n, crossings in enumerate(diagrams):
        client.send("jones", id=str(n), crossings=crossings, time_ms=time_ms)
    open_calls = len(diagrams)
    while open_calls:
        paused, has_advanced = [], False
        for reply in [client.receive() for _ in range(open_calls)]:
            if reply["status"] == "paused":
                gained = reply["crossings_done"] - replies.get(reply["id"], {}).get("crossings_done", 0)
                assert gained >= 0
                has_advanced |= reply["progress_saved"] or gained > 0
                paused.append(reply["id"])
            else:
                has_advanced = True
            replies[reply["id"]] = reply
        assert has_advanced, "a whole round got nowhere"
        assert time.monotonic() - started < max_seconds, f"{len(paused)} are still paused"
        reorder(paused)
        for id in paused:
            client.send("resume", id=id, handle=replies[id]["handle"], time_ms=time_ms)
        open_calls = len(paused)
    return [replies[str(n)] for n in range(len(diagrams))]

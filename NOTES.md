# Notes

## Rules that must always hold
1. The polynomial that I'm given is the Jones polynomial of the diagram that I sent, with its circles, and every coefficient is exact, however large it is.
2. A calculation that I resume, however often, gives the same polynomial, name or diagram as one that was never interrupted.
3. A diagram with a loose strand is refused, and a sound one isn't.
4. I'm never told that two knots are the same because their polynomials are equal. If I'm given a knot's name, it's the knot that I sent, and a link has no name.
5. A knot and its mirror image are never mixed up.
6. A simplified diagram is the same oriented knot or link that I sent, and the server accepts it. Its crossings never rise on the way, no shortening is left in it, and the same diagram, written the same way, always gives the same one, label for label.
7. Each call gets exactly one reply, as soon as it's ready, even if I send my whole batch before I read.
8. Once it has been read, a trivial diagram isn't held back by slow ones, even while they're being simplified, and even if it's a huge one that's only trivial once it's simplified.
9. Until it expires or I give it up, my handle keeps its work, whatever other calls do, unless that calculation itself is too large. `progress_saved: true` means that it holds the furthest point that the call reached.
10. If I keep resuming all my handles, and forget those that end, every calculation ends, with the answer that it would have had alone.
11. With at least 256 MB, the server stays within the memory that I set, apart from unsent replies, on any number of connections.

## Other rules

### Requests and answers
- A request with an unknown field is refused, and blank lines are skipped. After a line that's too long or has no valid `id`, the calls before it are answered and the connection is closed.
- If a diagram has several flaws, a loose strand is the one that's reported. A wrong number of circles, or a null, is a `bad_request` whatever the crossings are.
- Simple twists are kinks, where a strand loops over itself (Reidemeister I).
- `different` is about oriented knots and links, so a knot may differ from its mirror image.
- While a comparison is being simplified, its `crossings_total` is what remains of both sides.
- A call's time is by the clock, from when its request is let in, and includes simplifying and waiting for its turn.
- Every call does a little work, even with a `time_ms` of 0. So a flawed diagram is always refused, and one of a few crossings needs no handle.
- A calculation that's over its share of memory after any step, simplifying included, is refused as `too_large`, even if it has finished by the time that's seen. Each side of a comparison is judged by itself.

### Handles
- A calculation keeps one handle through all its pauses. Resuming doesn't use it up, even once the calculation has finished, so a lost reply can be asked for again.
- Listing the handles doesn't count as using them.
- Calls that resume the same handle take turns, and each goes on from what the last one saved. One whose time runs out first does only a little work, and is `paused` where the handle was last saved. If the handle is forgotten before its turn, it gets `unknown_handle`.
- Handles have a quarter of the memory. Half of that is kept for the largest paused calculation, and all the other handles share the rest. They may only grow into half of it, so that there's room for new ones. If there's none, a call that runs out of time is refused as `busy`. If the largest is a comparison, it may overfill the quarter by the side that's at rest.
- If there's no room for a finished calculation's result, the reply still has it, and the handle stays `paused` where it was.

### Who waits for whom
- For rule 8, a trivial diagram is one that needs up to about half a second alone and 1/256 of the memory, such as T(10,11), or 1/1,024 if its plan suggests over eight times that work. Any other can wait behind slow ones for as long as they run.
- Wherever calls wait for their turn, connections take turns. So a diagram that takes long to simplify can wait for a whole batch of about its size on its own connection, but only for a few calls of each other connection.
- Simplifying is done in ever longer *stints*. A diagram only waits for those of about its size that have had as few stints, and one that's quickly losing crossings needs only the first. The call then waits for its turn as if it had been sent the simplified diagram.
- A quick calculation runs in a *lane*, which slow ones can't hold. There it waits only for others that look about as quick, each of which gets at most about a second of a core. One that turns out to need more moves to a slower lane or joins the slow ones. One that looks slow is still tried once, in a lane for those that do, so it may wait for such a try of each that's ahead of it.
- A slow calculation needs a *seat* for its size. There are 3 large seats (2 with under 1,024 MB) and 32 of medium size. The other calls wait, and get a handle if their time runs out first. The largest paused calculation may run without a seat, if it finds none when it's resumed. Its handle then moves on during the call.
- While a call waits for a lane or a seat, its work so far is kept in the memory that handles aren't using. If that runs out, the calls with the most time left lose theirs first. They do it again, or say `progress_saved: false` if their time runs out before they have. A call that's resuming a handle saves its first steps there, and after a wait it goes on from no further back than the handle is. If the handle is forgotten meanwhile, it may have to calculate from the start.

### Who is let in
- A connection may have 1,000 calls open. Further requests are read as those are answered, whether or not the client has read the replies.
- The *room* for open calls is an eighth of the memory, or 32 MB if that's more. Each is counted as 128 KB, and 128 bytes for each crossing. A request that doesn't fit is let in later. An eighth of the room is kept for requests of up to 500 crossings.
- Slow calls may fill three quarters of that room, and one more is refused as `busy` once it turns out to be slow. A connection that holds over a third of the room isn't read until its next call is sure to fit, or until it has held that much for the call's `time_ms`.
- There may be 1,024 connections, or one for each 2.5 MB if that's more. A new one then takes the place of one that has had nothing to do for five seconds, or is refused as `busy`.
- Only 4 lines of over 4 KB are read at once, or one for each 128 MB if that's more. Others wait, even for senders that have stalled.

### Connections
- If a connection drops, its calls stop. A client may close just its sending side, and still get its replies. While the server isn't reading from a client that's waiting, it sends a space every two seconds, and a tenth of a second after the input ends, to learn whether the client is still there.
- A connection that has no open calls, and whose replies have all arrived, is closed after ten minutes. One that stalls for a minute partway through a line is dropped.
- Once a client is over 256 MiB behind, no more of its calls are read until it catches up. It's then dropped if it reads nothing for ten seconds, or if its open calls put it 512 MiB behind. If unsent replies use up the machine's memory, others' calls are refused as `failed`.
- At shutdown, unfinished calls are refused as `shutting_down`.

# Reviews

## 2027-01-07, of be0a598
I found no wrong polynomial, diagram or name. I found two bugs, both in batches of the largest diagrams. `torus_knot`, `braid_closure` and `Client` below are those of test/support/knots.py.

### What I tried
- 66,000 random knots and links, some of them split or with circles, and with shuffled labels. Simplifying in `time_ms` 0 steps kept the polynomial, components and linking numbers, left no shortening, and gave the promised labels. Names followed README.md's table. The 18,000 smallest matched a state sum of my own. 10_132 and its mirror image got no name.
- About 70 odd requests, between good ones: limits, huge numbers, repeated fields, bad UTF-8 and deep nesting.
- 120 mixed calls resumed in rounds with 8, 24 and 200 MB, while another connection resumed the same handles and hung up. Each ended as it did alone. Also a disconnect, a shutdown while busy and a restart.
- 23 quick diagrams behind 100 calls of T(13,14). None took over half a second.
- Torus and pretzel knots, braids, sums and random walks, of up to 5,000 crossings, for time.

### Bugs
**1. A batch that's sent before its replies are read hangs for a minute, and then nearly all of its replies are lost.**
- Input: on one connection, send 400 `simplify` calls of `torus_knot(2, 4999)`, 128 KB each, and then read. That's how test/support/batches.py sends a batch.
- Right answer: 400 replies. README.md says to send hundreds of diagrams on one connection, and rule 6 gives each call a reply. The batch is within NOTES.md's 1,000 open calls, and its replies come to about 50 MB, well within the 256 MiB that a client may fall behind.
- What happened: the server stopped reading, so the client blocked in sending. After 61 s the connection was reset, with 1 to 3 replies, no refusal and no handles. That was so in all four runs, of 300 to 900 calls. NOTES.md does allow dropping a client that stalls for a minute, but this one was only waiting for the server to read. A batch of 200 took 1.1 s, and 400 took 1.8 s if another thread read meanwhile.

**2. Waiting calls take the server far beyond `--memory-mb`.**
- Input: with `--memory-mb 256`, send 900 `jones` calls of `torus_knot(70, 71)` on one connection, with `simplify: true` and `time_ms` 25000, and then read the replies.
- Right answer: about 256 MB at most. README.md says that the server plans for that amount, and that the work of waiting calls stays within a quarter of it. NOTES.md only excepts unsent replies, and these replies are a line each.
- What happened: the peak resident size was 454 MiB, or 393 MiB without `simplify`. With `--memory-mb 128` and 500 calls it was 279 MiB. That's roughly half a megabyte for each open call, so it matters on a small machine, or with many such connections. I didn't try it under a hard limit.

### For the owner to decide
README.md or NOTES.md allows each of these, and I saw each happen.
- **Should a client that stops reading for a minute lose its batch?** I sent 900 `jones` calls of `braid_closure([1, -2] * 100)`, and began to read 70 s later. I got 8 replies and a reset, and no handles.
- **Should a moderate diagram wait for very slow ones?** T(11,12) takes 2 s alone. Behind 40 calls of T(13,14), with 8 GB, it was `paused` after 30 s. And a trefoil that's sent after 1,000 slow calls on one connection isn't read until one of those ends, which may take a day.
- **Should handles survive a restart?** After one, a resume gets `unknown_handle`, and the work is gone.
- **Should finished handles crowd out new ones?** README.md's sample client never forgets a handle. With 64 MB, after 2,308 finished handles of T(7,8), a call that ran out of time was refused as `busy`.
- **Do you want a hint for a small knot that stays tangled?** This is NOTES.md's open question. A scrambled cinquefoil came down to `[[1,15,2,14],[7,1,8,20],[10,17,11,18],[12,6,13,5],[15,3,16,2],[4,10,5,9],[8,14,9,13],[18,11,19,12],[19,7,20,6],[3,17,4,16]]`, which gets no name. It was the first in 3,270 tries.
- **Do you send sums of hundreds of knots?** A sum of 300 trefoils takes 0.07 s if they're tied in a row. Tied into each other, as below, it takes 45 s and 2 GB, and with `--memory-mb 8192` it's refused as `too_large`. No random walk that I tried was like that.

  ```python
  rng, crossings = random.Random(1), [[1, 5, 2, 4], [3, 1, 4, 6], [5, 3, 6, 2]]
  for k in range(6, 6 * 300, 6):
      host = rng.choice(crossings)
      old, host[0] = host[0], k + 1
      crossings += [[old, k+5, k+2, k+4], [k+3, k+1, k+4, k+6], [k+5, k+3, k+6, k+2]]
  ```

## 2027-01-07, of 6ab9e19
The code is the same as above, so I looked elsewhere, and the two bugs above still stand. I found no wrong polynomial or diagram. I found two more bugs, each of which costs minutes where seconds would do. `torus_knot` is again that of test/support/knots.py.

### What I tried
- Simplifying 1,100 large diagrams, of up to 5,000 crossings: grids, cables, plats, wide braids, and diagrams with very long runs. Each kept its components, its linking numbers and a value of its Alexander polynomial, which I worked out separately, and had no shortening left. None took over 0.3 s.
- About 550 braids, plats, cables, and Montesinos and arborescent knots, with and without `simplify`. The polynomials agreed wherever both calls finished, and simplifying never made a quick diagram slow.
- The same diagram with its crossings in other orders, and two copies of a knot, side by side or summed.
- A bad or overlong line in the middle of a batch, a slow reader, a half-closed one, 900 connections at once, and 1,300 calls whose first 1,000 took 70 s. No reply that was owed was lost, nor was any in a shutdown just after 900 of the largest calls.
- Quick calls behind hundreds of the largest diagrams, and reconnecting or forgetting during a resume.
- The earlier bug 2 under a hard limit, `STET_MEMORY=256M`. Of its 900 calls, 522 were refused as `failed`. The server stayed up, and another connection kept its handle and got its answers.

### Bugs
**1. A diagram that takes a second can run for minutes, or be refused as `too_large`, if its crossings are listed in another order.**
- Input: with `--memory-mb 16384`, send each of these to `jones`, without `simplify` and with a `time_ms` of 200000.

  ```python
  knot = torus_knot(201, 7)
  random.Random(0).shuffle(knot)

  longer = torus_knot(499, 6)
  random.Random(0).shuffle(longer)

  first = torus_knot(31, 7)
  second = [[label + 1000 for label in crossing] for crossing in first]
  random.Random(0).shuffle(first)
  random.Random(9).shuffle(second)
  link = first + second
  ```

- Right answer: the polynomial, about as quickly as without the shuffles. The order of a PD code's crossings has no meaning, and README.md says that time depends on how wide the diagram is.
- What happened:

  | Diagram | Crossings | Not shuffled | Shuffled |
  |-|-:|-|-|
  | `knot` | 1,400 | `done` in 1.5 s and 14 MB | `too_large` after 78 s, "needs more than 2048 MiB" |
  | `longer` | 2,988 | `done` in 1.1 s | `paused` after 200 s, at 89 crossings |
  | `link` | 420 | `done` in 0.1 s | `too_large` after 37 s |

  Of the seeds 0 to 9, one stalls `knot` like this, and seven stall `longer`. It doesn't take a shuffle, either. I numbered T(301,6) along its strand and sorted the crossings by their least label. From two starting points it took 0.3 s, and from a third it was `paused` after 200 s, at 86 of 1,800 crossings. With `simplify: true`, each of these four took about a second or less, but nothing in the reply suggests trying that.

**2. A client that reconnects and resumes within four seconds does all of the dropped call's work again.**
- Input: with `--memory-mb 8192`, get a handle for `torus_knot(13, 14)` with `time_ms` 0, and resume it with `time_ms` 3600000. Close the connection after 60 s. A second later, resume the handle on a new one, as a script does when it's restarted or reconnects by itself.
- Right answer: the result in about 20 s, which is what it took when I waited six seconds before resuming. NOTES.md says that if a connection drops, the calls that were resuming a handle save their progress.
- What happened: it took 85 s, as long as the whole calculation, and gave the right polynomial. Five seconds into that call, `handles` showed 95 of 168 crossings saved, but the call made no use of them. A handle only moved on 4.0 s after the close, in three runs out of three. A call may last a day, so that much work can be repeated.

### For the owner to decide
NOTES.md allows each of these, and I saw each happen.
- **Should a trivial knot wait while slow ones are simplified?** T(7,8) takes 4 ms alone. Sent after 900 `jones` calls of T(70,71) with `simplify: true`, it took 32 s, so with the default `time_ms` it's `paused`. Without `simplify` on those calls it took 0.4 s at most. NOTES.md starts all simplifying in the quickest lane, but rule 6 reads as if this couldn't happen.
- **Should `forget` stop a call that's resuming the handle?** I forgot a handle of T(12,13) one second into a resume, and the call ran on for 17 s, to its end. The only way to stop a slow call is to close its connection, which also throws away the work of that connection's calls that have no handle yet.

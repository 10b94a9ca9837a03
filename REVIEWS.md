# Reviews

## 2027-01-07, of be0a598
I found no wrong polynomial, diagram or name. I found two bugs, both in batches of the largest diagrams. `torus_knot`, `braid_closure` and `Client` below are those of test/support/knots.py.

### What I tried
- 66,000 random knots and links, some of them split or with circles, and with shuffled labels. Simplifying in `time_ms` 0 steps kept the polynomial, components and linking numbers, left no shortening, and gave the promised labels. Names followed README.md's table. The 18,000 smallest matched a state sum of my own. 10_132 and its mirror image got no name.
- About 70 odd requests, between good ones: limits, huge numbers, repeated fields, bad UTF-8 and deep nesting.
- 120 mixed calls resumed in rounds with 8, 24 and 200 MB, while another connection resumed the same handles and hung up. Each ended as it did alone. Also a disconnect, a shutdown while busy and a restart.
- 23 quick diagrams behind 100 calls of T(13,14). None took over half a second.
- Torus and pretzel knots, braids, sums and random walks, of up to 5,000 crossings, for time.

### Bugs
**1. A batch that's sent before its replies are read hangs for a minute, and then nearly all of its replies are lost.**
- Input: on one connection, send 400 `simplify` calls of `torus_knot(2, 4999)`, 128 KB each, and then read. That's how test/support/batches.py sends a batch.
- Right answer: 400 replies. README.md says to send hundreds of diagrams on one connection, and rule 6 gives each call a reply. The batch is within NOTES.md's 1,000 open calls, and its replies come to about 50 MB, well within the 256 MiB that a client may fall behind.
- What happened: the server stopped reading, so the client blocked in sending. After 61 s the connection was reset, with 1 to 3 replies, no refusal and no handles. That was so in all four runs, of 300 to 900 calls. NOTES.md does allow dropping a client that stalls for a minute, but this one was only waiting for the server to read. A batch of 200 took 1.1 s, and 400 took 1.8 s if another thread read meanwhile.

**2. Waiting calls take the server far beyond `--memory-mb`.**
- Input: with `--memory-mb 256`, send 900 `jones` calls of `torus_knot(70, 71)` on one connection, with `simplify: true` and `time_ms` 25000, and then read the replies.
- Right answer: about 256 MB at most. README.md says that the server plans for that amount, and that the work of waiting calls stays within a quarter of it. NOTES.md only excepts unsent replies, and these replies are a line each.
- What happened: the peak resident size was 454 MiB, or 393 MiB without `simplify`. With `--memory-mb 128` and 500 calls it was 279 MiB. That's roughly half a megabyte for each open call, so it matters on a small machine, or with many such connections. I didn't try it under a hard limit.

### For the owner to decide
README.md or NOTES.md allows each of these, and I saw each happen.
- **Should a client that stops reading for a minute lose its batch?** I sent 900 `jones` calls of `braid_closure([1, -2] * 100)`, and began to read 70 s later. I got 8 replies and a reset, and no handles.
- **Should a moderate diagram wait for very slow ones?** T(11,12) takes 2 s alone. Behind 40 calls of T(13,14), with 8 GB, it was `paused` after 30 s. And a trefoil that's sent after 1,000 slow calls on one connection isn't read until one of those ends, which may take a day.
- **Should handles survive a restart?** After one, a resume gets `unknown_handle`, and the work is gone.
- **Should finished handles crowd out new ones?** README.md's sample client never forgets a handle. With 64 MB, after 2,308 finished handles of T(7,8), a call that ran out of time was refused as `busy`.
- **Do you want a hint for a small knot that stays tangled?** This is NOTES.md's open question. A scrambled cinquefoil came down to `[[1,15,2,14],[7,1,8,20],[10,17,11,18],[12,6,13,5],[15,3,16,2],[4,10,5,9],[8,14,9,13],[18,11,19,12],[19,7,20,6],[3,17,4,16]]`, which gets no name. It was the first in 3,270 tries.
- **Do you send sums of hundreds of knots?** A sum of 300 trefoils takes 0.07 s if they're tied in a row. Tied into each other, as below, it takes 45 s and 2 GB, and with `--memory-mb 8192` it's refused as `too_large`. No random walk that I tried was like that.

  ```python
  rng, crossings = random.Random(1), [[1, 5, 2, 4], [3, 1, 4, 6], [5, 3, 6, 2]]
  for k in range(6, 6 * 300, 6):
      host = rng.choice(crossings)
      old, host[0] = host[0], k + 1
      crossings += [[old, k+5, k+2, k+4], [k+3, k+1, k+4, k+6], [k+5, k+3, k+6, k+2]]
  ```

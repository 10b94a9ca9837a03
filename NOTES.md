# Notes

## Open questions
- **Should a handle outlive a restart?** SPEC.md says only "later". For now handles are kept in memory, since a paused calculation can take hundreds of megabytes. After a restart the diagram has to be sent again.
- **Are "simple twists" only kinks?** They're taken to be a strand that loops over itself (Reidemeister I). Other moves would change only the speed, and no polynomial.
- **Who may call?** SPEC.md has one user and no accounts. So anyone who can reach the port may compute, and anyone who has a handle may use it.

## Rules that must always hold
1. Every coefficient that I'm given is exact, however large it is.
2. The polynomial is the Jones polynomial of the diagram that I sent. Removing twists and merging partial diagrams never change it.
3. A calculation that I resume, however often, gives the same polynomial as one that was never interrupted.
4. A diagram with a loose strand is refused, and a sound one isn't.
5. I'm never told that two knots are the same because their polynomials are equal.
6. Each call gets exactly one reply, as soon as it's ready. Slow diagrams don't hold back a trivial one.
7. Until it expires or I give it up, my handle keeps its work, whatever other calls do.

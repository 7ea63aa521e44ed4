# Notes

## Open questions about the spec
- **Who agrees on the next link?** The spec doesn't say. Here it's the sealed segment's own servers, so there's no separate registry. The log can't leave a segment while most of that segment's servers are out of reach.
- **Does a move that loses try again?** Here it doesn't. Its city adopts the winner's segment.
- **May a translation that was never acknowledged be in the log?** Here it may, if a move found it on a server. It then keeps that position, and isn't added again.

## Rules that must always hold
1. An acknowledged translation keeps its position for good.
2. No translation is in the log twice, however often it's sent.
3. Each segment starts exactly where the one before it ends.
4. A sealed segment acknowledges nothing beyond its recorded end.
5. However many moves compete, a segment gets one successor, and everyone adopts it.
6. All readers see the same unbroken sequence, though some may be behind.
7. Losing a minority of a segment's servers loses no entry.

# Notes

## Open questions about the spec
- **Who agrees on the next link?** The spec doesn't say. Here it's the sealed segment's own servers, so there's no separate registry. The log can't leave a segment while most of that segment's servers are out of reach.
- **Does a move that loses try again?** Here it doesn't. Its city adopts the winner's segment. A recovery can beat a move too, so under heavy loss a race may leave the log where it was. The alternative is to bid again on the next segment.
- **May a translation that was never acknowledged be in the log?** Here it may, if a move found it on a server. It then keeps that position, and isn't added again.
- **Whose aim does a mover keep when it gives up on a proposal?** Here it starts again for the city that the proposal named. If it was carrying a rival's link through, that's the rival's choice, even in a recovery. Going back to its own aim would be just as safe.
- **Who starts the next segment's machines?** Here the simulator does, the moment that a link is first announced, even in a city that's cut off. The alternative is a message that starts them, which could be lost.
- **Does a cut-off stop packets that are already under way?** Here it stops only those that are sent while it lasts, so a repeated packet can still arrive up to a second into it.

## Rules that must always hold
1. An acknowledged translation keeps its position for good.
2. No translation is in the log twice, however often it's sent.
3. Each segment starts exactly where the one before it ends.
4. A sealed segment acknowledges nothing beyond its recorded end.
5. However many moves compete, a segment gets one successor, and everyone adopts it.
6. All readers see the same unbroken sequence, though some may be behind.
7. Losing a minority of a segment's servers loses no entry.

## Other rules
- The log starts in Strasbourg. All of a segment's servers, and its sequencer, are in its home city.
- A translation is a document's number and a language. Approving the same one again, in any city, adds nothing.
- An office submits one translation at a time, in the order that it approved them. It skips any that another city has got in first.
- A recovery asks to keep the log in the same city. Strasbourg starts one after about 0.3 s without a heartbeat, Brussels after 0.5 s and Luxembourg after 0.7 s. A city that was merely cut off may so replace a healthy segment.
- When a city times out, the events call its new attempt a recovery only if it asks to keep the log where it is. Otherwise they say whose bid it renews.
- A segment may be empty. A sealed segment's servers go on serving readers, and nothing is ever trimmed.
- In a race, the two cities that don't have the log each bid within 60 ms. If the second has already followed the first one's link, its bid is for the new segment, and the log moves twice.
- A crash hits the current sequencer, one of the current servers, or a city just after it starts a move of its own. A city's office is down along with its mover, but loses nothing.
- The machines inside a city that's cut off still reach each other.
- A crash or a bid that falls on a machine that's already down doesn't happen, so a run may show fewer than were asked for.
- The simulator never destroys so many of a segment's servers that no majority is left, though any number may be down for a while.
- Packets stop being lost at random a second after the period in which translations and incidents are scheduled, so even `--loss 100` finishes. A run has stalled if a simulated minute then passes with no office reading a new entry, or adopting a link that was made before the losses stopped.

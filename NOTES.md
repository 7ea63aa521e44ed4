# Notes

## Open questions about the spec
None.

## Rules that must always hold
1. An acknowledged translation keeps its position for good.
2. No translation is in the log twice, however often it's sent.
3. Each segment starts exactly where the one before it ends.
4. A sealed segment acknowledges nothing beyond its recorded end.
5. However many moves compete, a segment gets one successor, and everyone adopts it.
6. All readers see the same unbroken sequence, though some may be behind.
7. Losing a minority of a segment's servers loses no entry.
8. A run with sittings that exits 0 leaves the open segment in the last sitting's city.
9. The log never moves to a city that didn't bid. Apart from `bid` lines and random incidents, only the city that's sitting bids.
10. Under any plan, whatever it cancels, rules 1 to 7 hold, and every approved translation gets in once.
11. A bid that Events reports as cancelled never moves the log.
12. A run exits 0 only if a majority of the open segment's servers survives, and none of the survivors is sealed.
13. Once a city sets out to close a segment, that segment gets a successor before the run exits 0, unless the city crashes.
14. `--translations N` adds exactly N entries to those that the plan approves.
15. A plan gives the same run whichever line ends it has.

## Other rules
- The log starts in Strasbourg. All of a segment's servers, and its sequencer, are in its home city.
- The sealed segment's own servers agree on the next link, so the log can't leave a segment while most of them are out of reach.
- The simulator starts the next segment's machines the moment that a link is first announced, even in a city that's cut off.
- A translation is a document's number and a language. Approving the same one again, in any city, adds nothing.
- A translation that was never acknowledged may be in the log, if a move found it on a server. It then keeps that position.
- An office submits one translation at a time, in the order that it approved them. It skips any that another city has got in first.
- A recovery asks to keep the log in the same city. Strasbourg starts one after about 0.3 s without a heartbeat, Brussels after 0.5 s and Luxembourg after 0.7 s. A city that was merely cut off may so replace a healthy segment.
- A move that loses doesn't try again, unless its city is sitting. The city adopts the winner's segment. A recovery can beat a move too, so under heavy loss a race may leave the log where it was.
- A city that a server has turned down starts a recovery if it hears of no link within its usual wait, even if heartbeats still come.
- A mover that gives up on a proposal starts again for the city that the proposal named, even if that's a rival.
- When a city times out, the events call its new attempt a recovery only if it asks to keep the log where it is. Otherwise they say whose bid it renews.
- A segment may be empty. A sealed segment's servers go on serving readers, and nothing is ever trimmed.
- In a race, the two cities that don't have the log each bid within 60 ms. If the second has already followed the first one's link, its bid is for the new segment, and the log moves twice.
- A random crash hits the current sequencer, one of the current servers, or a city just after it starts a move of its own. A city's office is down along with its mover, but loses nothing.
- The machines inside a city that's cut off still reach each other. A cut-off stops only the packets that are sent while it lasts, so a repeated one can still arrive up to a second into it.
- A crash or a bid that falls on a machine that's already down doesn't happen, so a run may show fewer than were asked for.
- The simulator never destroys so many of a segment's servers that no majority is left, though any number may be down for a while.
- A seal on a server that's lost for good holds up no run. One on a server that's only down does, until the segment has been replaced.
- Packets stop being lost at random a second after the period in which translations and incidents are scheduled, or after the plan's period if that's longer, so even `--loss 100` finishes. A run has stalled if a simulated minute then passes with no office reading a new entry, or adopting a link that was made before the losses stopped.
- In a plan, any run of spaces or tabs separates words, and a line may be indented, even a comment. A number has no sign or exponent, and a point needs a digit on each side.
- A line of the plan comes before anything else that's due at the same instant. So a random translation at 0 s belongs to a sitting that begins at 0 s.
- The plan's period counts each outage as it's written, even if its line turns out to be skipped.
- A sequencer that a seal has stopped counts as down, so `crash sequencer` is then skipped. A `cut` is never skipped, and cuts that overlap last until the later one ends.
- The sitting city decides whether to bid every 50 ms, counting from 0 s, so a shorter sitting may make no bid. Its bid takes the place of a recovery of its own that's still sealing, but waits for any other attempt that it has under way.
- Random translations count in the sittings like the plan's. If a run stalls, the waits leave out the translations that their offices never read.
- A `cancel` is skipped once the city has proposed itself for that segment, usually 10 to 40 ms into a bid, even if the proposal was in fact lost. So is a `cancel` of that city's later bids for the same segment, even after a crash, since the first proposal may still win.
- A city has heard that its bid lost once it hears of another link, a server turns it down for a later attempt, or it takes up a rival's proposal in place of its own. A `cancel` is then skipped. Until then it takes effect, even if the segment already has a successor.
- A city's bid to follow a segment in that same city takes the log from no one, so a `cancel` of it is skipped.

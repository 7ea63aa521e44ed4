# Notes

## Open questions about the spec
None.

## Rules that must always hold
These hold under any options and any plan, whatever it cancels.
1. An acknowledged translation keeps its position for good.
2. Every approved translation gets into the log, and none is there twice, however often it's sent.
3. Each segment starts exactly where the one before it ends.
4. A sealed segment acknowledges nothing beyond its recorded end.
5. However many moves compete, a segment gets only one successor, and everyone adopts it. Once a city sets out to close a segment, it gets that successor before the run exits 0, unless the city crashes.
6. All readers see the same unbroken sequence, though some may be behind.
7. Losing a minority of a segment's servers loses no entry.
8. The log never moves to a city that didn't bid, and a bid that Events reports as cancelled never moves it.
9. Apart from `bid` lines and random incidents, only the city that's sitting bids.
10. A run exits 0 only if a majority of the open segment's servers survives, and none of the survivors is sealed. If it had sittings, that segment is in the last sitting's city.
11. `--translations N` adds exactly N entries to those that the plan approves.
12. A plan gives the same run whichever line ends it has.

## Other rules

### Translations and segments
- A translation is a document's number and a language. Approving the same one again, in any city, adds nothing.
- A translation that was never acknowledged may be in the log, if a move found it on a server. It then keeps that position.
- A segment may be empty. A sealed segment's servers go on serving readers, and nothing is ever trimmed.
- The simulator starts the next segment's machines the moment that a link is first announced, even in a city that's cut off.

### Bids and recoveries
- Strasbourg starts a recovery after about 0.3 s without a heartbeat, Brussels after 0.5 s and Luxembourg after 0.7 s. A city that was merely cut off may so replace a healthy segment. A city that a server has turned down waits just as long for a link, even if heartbeats still come.
- A city whose bid loses adopts the winner's segment. Any recovery can beat a bid, so under heavy loss a race may leave the log where it was.
- A mover that times out on a proposal starts again for the city that the proposal named, even if that's a rival. The events call the new attempt a recovery only if it asks to keep the log where it is. Otherwise they say whose bid it renews.
- The sitting city decides whether to bid every 50 ms, counting from 0 s, so a shorter sitting may make no bid. Its bid takes the place of a recovery of its own that's still sealing, but waits for any other attempt that it has under way.
- A `cancel` is too late, and is skipped, once the city has proposed itself or has heard that its bid lost. Until then it takes effect, even if the segment already has a successor.
  - A city usually proposes itself 10 to 40 ms into a bid. That counts even if the proposal was lost, and for the city's later bids for the same segment, even after a crash.
  - A city has heard that it lost once it hears of another link, a server turns it down for a later attempt, or it takes up a rival's proposal in place of its own.

### Faults and incidents
- In a race, the two cities that don't have the log each bid within 60 ms. If the second has already followed the first one's link, its bid is for the new segment, and the log moves twice.
- A random crash hits the current sequencer, one of the current servers, or a city just after it makes a bid of its own.
- An incident doesn't happen where a line of a plan would be skipped, so a run may show fewer than were asked for. No segment loses so many servers that no majority is left, though any number may be down for a while.
- An office loses nothing when its city crashes.
- A sequencer that a seal has stopped counts as down, so `crash sequencer` is then skipped.
- A cut is never skipped, and cuts that overlap last until the later one ends. The machines inside the city still reach each other. A cut stops only the packets that are sent while it lasts, so a repeated one can still arrive up to a second into it.

### Plans, and the end of a run
- In a plan, any run of spaces or tabs separates words, and a line may be indented, even a comment. A number has no sign or exponent, and a point needs a digit on each side.
- A line of the plan comes before anything else that's due at the same instant. Random translations count in the sittings like the plan's, so one at 0 s belongs to a sitting that begins at 0 s.
- The plan's period counts each outage as it's written, even if its line turns out to be skipped.
- A seal on a server that's lost for good holds up no run. One on a server that's only down does, until the segment has been replaced.
- Packets stop being lost at random a second after the period in which translations and incidents are scheduled, or after the plan's period if that's longer, so even `--loss 100` finishes.
- A run has stalled if, after the losses stop, a simulated minute passes with no office reading a new entry, or adopting a link that was made before they stopped. The waits then leave out the translations that their offices never read.

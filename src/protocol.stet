// The messages that nodes exchange. Each is about one segment, and an offset counts entries from
// the start of that segment. Only offices turn offsets into positions in the whole log.

pub table City | title: Str {
  strasbourg   | "Strasbourg"
  brussels     | "Brussels"
  luxembourg   | "Luxembourg"
}

pub table Language | title: Str {
  french           | "French"
  german           | "German"
  italian          | "Italian"
  polish           | "Polish"
}

pub data Translation { document: Size, language: Language }

// A server's number within its segment.
pub type Seat = Size

// Consecutive entries of a segment, of which the first is at `offset`.
pub data Run { offset: Size, entries: List<Translation> }

pub type Message =
  | submit(Translation)              // An office asks the sequencer to append this.
  | store(Run)                       // The sequencer asks the servers to keep these.
  | stored(seat: Seat, count: Size)  // An unsealed server holds this many entries.
  | acknowledged(Run)                // The sequencer tells the offices that a majority holds these.
  | heartbeat(acknowledged: Size)    // The sequencer is alive, and has acknowledged this many.
  | fetch(seat: Seat, offset: Size)  // A server asks its peers for the entries that it lacks.
  | fetched(seat: Seat, Run)         // A peer's answer, which may go beyond what's acknowledged.
  | read(city: City, offset: Size)   // An office asks the servers what comes next.
  | page(city: City, Run)            // A server's answer, which has only permanent entries.

// Adds the part of a run that `entries` lacks, where the run's segment begins at `start`. A run
// that would leave a gap adds nothing.
pub fn Run.add_to(self, edit entries: List<Translation>, start: Size = 0) {
  known = entries.size - start - @offset
  if 0 <= known < @entries.size { entries.extend(@entries[known..]) }
}

pub fn Run.of(entries: [Translation], from: Size, to: Size) -> Run {
  Run { offset: from, entries: copy entries[from..to] }
}

pub fn is_majority(count: Size, server_count: Size) -> Bool { 2 * count > server_count }

// Short ways to write values in tests.
import ./plan { Plan }
import ./protocol { Ballot, City, Link, Proposal, Run, Translation }
import ./settings { Settings }

pub type Few = Int where 0 <= it <= 4

pub const quiet = Settings { moves: 0, crashes: 0, partitions: 0, loss: 0 }
pub const plan_only = Settings { ..quiet, translations: 0 }

pub fn french(document: Size) -> Translation { Translation { document, language: :french } }

pub fn run_at(offset: Size, documents: [Size]) -> Run {
  Run { offset, entries: documents.map(document => french(document)) }
}

pub fn ballot_of(round: Size, city: City) -> Ballot { Ballot { round, city } }

// A city's proposal to end the segment at `length`, and bring the log to itself.
pub fn proposal_of(round: Size, city: City, length: Size) -> Proposal {
  Proposal { ballot: ballot_of(round, city), link: Link { length, home: city } }
}

pub fn plan_of(text: Str, server_count: Size = 3) -> Plan { Plan.parse(text, server_count) }

// Keeps the record of each sitting: what was first approved in it, and how long that had to wait.
import ./protocol { City, Translation }

pub data Sitting {
  city: City,
  start: Duration,
  approved: List<Translation> = [],
  longest_wait: Duration? = none,
}

// A translation's first approval. `sitting` is none if no sitting had begun.
type Approval { office: City, at: Duration, sitting: Size? }

pub type Sittings {
  pub readonly begun: List<Sitting> = [],
  first_approvals: Map<Translation, Approval> = Map(),
}

pub fn Sittings.new() -> Sittings { Sittings {} }

pub fn Sittings.current_city(self) -> City? { @begun.last()?.city }

pub fn Sittings.begin(edit self, city: City, now: Duration) {
  @begun.push(Sitting { city, start: now })
}

pub fn Sittings.record_approval(edit self, office: City, translation: Translation, now: Duration) {
  if @first_approvals.has(translation) { return }
  sitting = Size.of(@begun.size - 1)
  @first_approvals[translation] = Approval { office, at: now, sitting }
  if sitting is some(index) { @begun[index].approved.push(translation) }
}

// The office has just read these entries for the first time.
pub fn Sittings.record_reading(edit self, office: City, entries: [Translation], now: Duration) {
  for entry in entries {
    approval = @first_approvals.get(entry) else continue
    if approval.office == office and approval.sitting is some(index) {
      edit longest = @begun[index].longest_wait
      longest = max(longest else 0s, now - approval.at)
    }
  }
}

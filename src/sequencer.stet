// The rules of a sequencer, which puts one segment's translations in order. It has no disk, and
// once it stops it never runs again: the log has to go on in a new segment.
import ./history { History, may_send }
import ./protocol { Message, Run, Seat, Translation, is_majority }

pub type Sequencer {
  pub readonly entries: List<Translation> = [],
  pub readonly seen: Set<Translation> = Set(),
  pub readonly stored: List<Size>,  // How many entries each server has said that it holds.
  pub readonly acknowledged: Size = 0,
}

pub fn Sequencer.new(server_count: Size) -> Sequencer {
  Sequencer { stored: List.filled(server_count, 0) }
}

pub fn Sequencer.heartbeat(self) -> Message { :heartbeat(@acknowledged) }

pub fn Sequencer.receive(edit self, message: Message) -> Message? {
  claim may_send(:sequencer, result)
  claim every past: History {
    if past.is_lawful() and (old self).fits(past) and past.has(message) {
      past.allows(result) and @fits(past.after(result))
    }
  }

  match message {
    :submit(translation) => @append(translation)
    :stored(seat, count) => @confirm(seat, count)
    else => none
  }
}

// This sends all that's still unacknowledged, so an office's retry also makes up for a lost store.
fn Sequencer.append(edit self, translation: Translation) -> Message? {
  if not @seen.has(translation) {
    @seen.add(translation)
    @entries.push(translation)
  }

  if @acknowledged == @entries.size { return none }
  :store(Run.of(@entries, @acknowledged, @entries.size))
}

fn Sequencer.confirm(edit self, seat: Seat, count: Size) -> Message? {
  @stored[seat] = max(@stored[seat], count)
  first = @acknowledged
  @acknowledged = held_by_majority(@stored, at_least: first)
  if @acknowledged == first { return none }
  :acknowledged(Run.of(@entries, first, @acknowledged))
}

fn held_by_majority(stored: [Size], at_least: Size) -> Size {
  claim result >= at_least
  claim result == at_least or 2 * stored.count(count => count >= result) > stored.size

  var held = at_least
  while is_majority(stored.count(count => count > held), stored.size) { held += 1 }
  held
}

// What the sequencer believes is true of the history.
pub spec fn Sequencer.fits(self, past: History) -> Bool {
  @entries == past.order
    and @acknowledged <= past.permanent_count
    and (every entry in @entries { @seen.has(entry) })
    and @stored.size == past.server_count
    and every seat in 0..@stored.size {
      @stored[seat] == 0 or past.has(:stored(seat, @stored[seat]))
    }
}

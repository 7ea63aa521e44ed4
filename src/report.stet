// Describes a run: what happened, the chain, its entries, and how each sitting fared.
import ./events { Event }
import ./office { Office }
import ./parliament { Packet, first_home }
import ./protocol { City, Translation }
import ./simulation { Outcome }
import ./sittings { Sitting }

// A segment as a reader sees it, with the positions from `start` up to but not including `end`.
type Span { home: City, start: Size, end: Size, is_sealed: Bool }

// The chain and the entries are what an office has read, and not the simulator's own record.
pub fn describe(outcome: Outcome, is_brief: Bool = false) -> Text {
  reader = outcome.parliament.offices[0]
  var text = ""
  if not is_brief { text += section("Events", event_lines(outcome)) }
  text += section("Chain", chain_lines(reader))
  text += section("Entries", entry_lines(reader))
  if not outcome.sittings.is_empty() {
    text += section("Sittings", sitting_lines(reader, outcome.sittings, is_brief))
  }

  text + verdict(outcome)
}

pub fn describe_packet(at: Duration, packet: Packet) -> Text {
  "{timestamp(at)}  segment {packet.segment}  {packet.sender} sends {packet.message}"
}

fn timestamp(at: Duration) -> Text { "{at.float_seconds().to_fixed(3)}s" }

fn section(title: Str, lines: [Text]) -> Text {
  body = if lines.is_empty() { "none" } else { lines.join("\n  ") }
  "{title}\n  {body}\n\n"
}

fn event_lines(outcome: Outcome) -> List<Text> {
  outcome.events.map(((at, event)) => "{timestamp(at)}  {describe_event(event)}")
}

fn describe_event(event: Event) -> Text {
  match event {
    :bid_made(city, segment) => "{city.title} bids to follow segment {segment}"
    :bid_cancelled(city, segment) => "{city.title} cancels its bid to follow segment {segment}"
    :timed_out(city, segment) => "{city.title} times out, and tries to recover segment {segment}"
    :bid_renewed(city, segment, bidder) =>
      "{city.title} times out, and renews {bidder.title}'s bid to follow segment {segment}"
    :linked(segment, link) =>
      "segment {segment} ends with {entries(link.length)}, and the next is in {link.home.title}"
    :sequencer_crashed(segment) => "the sequencer of segment {segment} crashes"
    :server_crashed(segment, seat, downtime) =>
      "server {seat} of segment {segment} crashes, and is down for {downtime}"
    :server_lost(segment, seat) => "server {seat} of segment {segment} is lost for good"
    :city_crashed(city, downtime) => "{city.title}'s mover crashes, and is down for {downtime}"
    :cut_off(city, downtime) => "{city.title} is cut off for {downtime}"
    :skipped(line) => "line {line} of the plan is skipped"
  }
}

fn entries(count: Int) -> Text { count.with_noun("entry", "entries") }

fn spans(reader: Office) -> List<Span> {
  var spans = List<Span>(), home = first_home, start: Size = 0
  for link in reader.chain {
    spans.push(Span { home, start, end: start + link.length, is_sealed: true })
    home = link.home
    start += link.length
  }

  spans.push(Span { home, start, end: reader.log.size, is_sealed: false })
  spans
}

fn Span.positions(self) -> Text {
  match @end - @start {
    0 => "empty"
    1 => "position {@start}"
    else => "positions {@start}-{@end - 1}"
  }
}

fn chain_lines(reader: Office) -> List<Text> {
  var lines = List<Text>()
  for number, span in spans(reader) {
    state = if span.is_sealed { "sealed" } else { "open  " }
    lines.push("{label(reader, number, span)}  {state}  {span.positions()}")
  }

  lines
}

fn entry_lines(reader: Office) -> List<Text> {
  var lines = List<Text>()
  for number, span in spans(reader) {
    segment = label(reader, number, span)
    for position in span.start..span.end {
      entry = reader.log[position]
      title = "document {entry.document} in {entry.language.title}"
      lines.push("{aligned(position, reader.log.size - 1)}  {segment}  {title}")
    }
  }

  lines
}

fn sitting_lines(reader: Office, sittings: [Sitting], is_brief: Bool) -> List<Text> {
  var homes = Map<Translation, City>()
  for span in spans(reader) {
    for entry in reader.log[span.start..span.end] { homes[entry] = span.home }
  }

  sittings.map(sitting => {
    logged_there = sitting.approved.count(translation => homes.get(translation) == sitting.city)
    var line = "{sitting.city.title} from {timestamp(sitting.start)}: "
    line += "{sitting.approved.size} approved, {logged_there} logged there"
    if not is_brief and sitting.longest_wait is some(wait) {
      line += ", longest wait {timestamp(wait)}"
    }

    line
  })
}

fn label(reader: Office, number: Int, span: Span) -> Text {
  "segment {aligned(number, reader.segment())}  {span.home.title.pad_end(10)}"
}

fn aligned(number: Int, largest: Int) -> Text { "{number}".pad_start("{largest}".size) }

fn verdict(outcome: Outcome) -> Text {
  offices = outcome.parliament.offices
  if outcome.is_settled {
    return "Every office has read the same {progress(offices[0])}."
  }

  "The run stalled. "
    + offices.map(office => "{office.city.title} has read {progress(office)}.").join(" ")
}

fn progress(office: Office) -> Text {
  "{entries(office.log.size)} in {(office.segment() + 1).with_noun("segment", "segments")}"
}

// Checks the rules in NOTES.md from outside, by what's sent and what the offices have read. It
// shares no logic with the nodes.
import ./parliament { Packet, Parliament }
import ./protocol { Link, Translation }

pub type Audit {
  acknowledged: Map<(Int, Int), Translation> = Map(),  // By segment and offset.
  links: Map<Int, Link> = Map(),
}

pub fn Audit.new() -> Audit { Audit {} }

pub fn Audit.observe(edit self, packet: Packet) {
  if packet.message is :linked(link) { expect @links.get_or_insert(packet.segment, link) == link }

  if packet.message is :acknowledged(run) {
    for index, entry in run.entries {
      expect @acknowledged.get_or_insert((packet.segment, run.offset + index), entry) == entry
    }
  }
}

fn Audit.start_of(self, segment: Int) -> Int {
  var start = 0
  for earlier in 0..segment { start += @links[earlier].length }
  start
}

pub fn Audit.check(self, parliament: Parliament) {
  // Every sighting of a position, in an acknowledgment or by a reader, has to agree.
  var log = Map<Int, Translation>()
  for (segment, offset), entry in @acknowledged {
    if @links.get(segment) is some(link) { expect offset < link.length }
    expect log.get_or_insert(@start_of(segment) + offset, entry) == entry
  }

  for office in parliament.offices {
    for segment, link in office.chain { expect @links.get(segment) == link }
    for position, entry in office.log { expect log.get_or_insert(position, entry) == entry }
  }

  // Most of a segment's servers, sealed or not, have the same copy of it, with every entry seen.
  seen_end = (log.keys().max() else -1) + 1
  var start = 0
  for number, segment in parliament.segments {
    length = @links.get(number)?.length else max(seen_end - start, 0)
    copies = segment.servers.map(server => copy server.entries.first_items(length))
    shared_copy = copies.first_where(one => 2 * copies.count(other => other == one) > copies.size)
      else panic("no majority has the same copy")
    expect shared_copy.size == length
    for offset, entry in shared_copy { expect log.get_or_insert(start + offset, entry) == entry }
    start += length
  }

  expect Set.of(log.values()).size == log.size
}

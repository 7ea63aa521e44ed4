// Reads a plan, in which each line is a time and something that happens then.
import ./protocol { City, Language, Seat, Translation }

pub type Action =
  | approve(City, Translation)
  | sit(City)
  | bid(City)
  | cancel(City)
  | crash_sequencer
  | crash_server(Seat, downtime: Duration)
  | lose_server(Seat)
  | crash_city(City, downtime: Duration)
  | cut(City, downtime: Duration)

pub data Line { number: Size, at: Duration, action: Action }

pub type Plan { pub readonly lines: List<Line> = [] }
  // The lines are in time order, and ties are in file order.
  claim every j in 0..@lines.size {
    every i in 0..j { not @lines[j].is_before(@lines[i]) }
  }

spec fn Line.is_before(self, other: Line) -> Bool {
  @at < other.at or (@at == other.at and @number < other.number)
}

pub table Problem | message: LogLine {
  bad_words       | "a word is unknown, missing or extra"
  bad_seconds     | "expected seconds from 0 to 86400, with three decimals at most"
  bad_document    | "expected a document from 1 to 999999999"
  bad_city        | "expected Strasbourg, Brussels or Luxembourg"
  bad_language    | "expected French, German, Italian or Polish"
  bad_server      | "there's no such server (they count from 0)"
}

pub data BadLine { number: Size, problem: Problem }

const max_seconds = 86_400
const max_document = 999_999_999

pub fn Plan.empty() -> Plan { Plan {} }

// Fails at the first bad line. A line ends with LF, CR LF or a lone CR.
pub fn Plan.parse(text: Str, server_count: Size) -> Plan {
  var parsed = List<Line>()
  for index, line in text.replace("\r\n", "\n").replace("\r", "\n").lines() {
    number = index + 1
    words = line.words().list()
    if words.is_empty() or words[0].starts_with("#") { continue }
    (at, action) = (parse_seconds(words[0]), parse_action(words[1..], server_count)) catch problem {
      fail BadLine { number, problem }
    }

    parsed.push(Line { number, at, action })
  }

  parsed.sort_by(line => (line.at, line.number))
  Plan { lines: parsed }
}

// How long it is until the last line and the last outage are over.
pub fn Plan.period(self) -> Duration {
  @lines.map(line => line.at + line.action.downtime()).max() else 0s
}

// All that the plan approves, at any time and in any city.
pub fn Plan.translations(self) -> Set<Translation> {
  var translations = Set<Translation>()
  for line in @lines {
    if line.action is :approve(_, translation) { translations.add(translation) }
  }

  translations
}

// The city where the log has to end up, if the plan has any sittings.
pub fn Plan.last_to_sit(self) -> City? {
  claim (result is none) == every line in @lines { line.action is not :sit(_) }
  claim if result is some(city) {
    any last in @lines {
      last.action == :sit(city)
        and every line in @lines { line.action is not :sit(_) or not last.is_before(line) }
    }
  }

  last = try @lines.last_where(line => line.action is :sit(_))
  if last.action is :sit(city) { city } else { none }
}

fn Action.downtime(self) -> Duration {
  match self {
    :crash_server(_, downtime) | :crash_city(_, downtime) | :cut(_, downtime) => downtime
    :approve(_, _) | :sit(_) | :bid(_) | :cancel(_) | :crash_sequencer | :lose_server(_) => 0s
  }
}

fn parse_action(words: [Str], server_count: Size) -> Action {
  match words {
    ["approve", city, document, language] =>
      :approve(parse_city(city), parse_translation(document, language))
    ["sit", city] => :sit(parse_city(city))
    ["bid", city] => :bid(parse_city(city))
    ["cancel", city] => :cancel(parse_city(city))
    ["crash", "sequencer"] => :crash_sequencer
    ["crash", "server", seat, downtime] =>
      :crash_server(parse_seat(seat, server_count), parse_seconds(downtime))
    ["lose", "server", seat] => :lose_server(parse_seat(seat, server_count))
    ["crash", city, downtime] if city != "sequencer" and city != "server" =>
      :crash_city(parse_city(city), parse_seconds(downtime))
    ["cut", city, downtime] => :cut(parse_city(city), parse_seconds(downtime))
    else => fail Problem.bad_words
  }
}

fn parse_city(word: Str) -> City {
  City.all.first_where(city => city.title == word) else fail Problem.bad_city
}

fn parse_translation(digits: Str, title: Str) -> Translation {
  document = digits.parse_digits(10) else fail Problem.bad_document
  if not (1 <= document <= max_document) { fail Problem.bad_document }
  language = Language.all.first_where(each => each.title == title) else fail Problem.bad_language
  Translation { document, language }
}

fn parse_seat(word: Str, server_count: Size) -> Seat {
  if word.parse_digits(10) is some(seat) and seat < server_count { return seat }
  fail Problem.bad_server
}

fn parse_seconds(word: Str) -> Duration {
  (whole, fraction) = word.cut('.')
  decimals = fraction else "0"
  if whole.is_empty() or not (1 <= decimals.size <= 3) { fail Problem.bad_seconds }
  ms = "{whole}{decimals.pad_end(3, '0')}".parse_digits(10) else fail Problem.bad_seconds
  if ms > 1000 * max_seconds { fail Problem.bad_seconds }
  Duration.from_ms(ms)
}

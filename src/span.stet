// A stretch of listed times. Those are whole milliseconds since 1970, though a record's own time is
// finer, since what's compared and sorted has to be what an engineer sees.
import time

pub data Span { since: Int, until: Int }

pub const always: Span = Span { since: Int.min_value(), until: Int.max_value() }

pub fn Span.has(self, listed: Int) -> Bool { @since <= listed < @until }

// ## Gathering times into spans

// It's quicker to read through a gap this short than to start again after it.
const max_gap = 10

pub type Times { runs: List<Span> = [] }

pub fn no_times() -> Times { Times {} }

// They may come in any order, but take least memory when they rise.
pub fn Times.add(edit self, listed: Int) {
  add_span(edit @runs, Span { since: listed, until: listed + 1 })
}

// Returns spans that have each of the times, in order and with no overlap.
pub fn Times.spans(self) -> List<Span> {
  var joined = List<Span>()
  for run in @runs.sorted_by(it => it.since) { add_span(edit joined, run) }
  joined
}

fn add_span(edit spans: List<Span>, next: Span) {
  if edit spans.last() is some(last) and last.since <= next.since <= last.until + max_gap {
    last.until = max(last.until, next.until)
  } else {
    spans.push(next)
  }
}

// ## Parsing

// Reads a time as it's listed, with or without milliseconds, or an age such as 5m.
pub fn parse_time(text: Str, now: Moment) -> Int? {
  if parse_age(text) is some(age) { return now.ms().checked_sub(age) else always.since }
  moment = try time.parse(text)
  listed = time.format_ms(moment)
  if text == listed or text == listed.replace(".000Z", "Z") { moment.ms() } else { none }
}

table AgeUnit | ms: Int {
  s           | 1_000
  m           | 60_000
  h           | 3_600_000
  d           | 86_400_000
}

// Returns milliseconds, since a Duration stops at about 31 years.
fn parse_age(text: Str) -> Int? {
  unit = try AgeUnit.from_name(text.last_bytes(1))
  digits = text.trim_suffix(unit.name)
  if digits.is_empty() or not digits.bytes.all(it => it.is_digit()) { return none }

  // One that's too large for an Int is older than any record.
  digits.parse_digits(10)?.checked_mul(unit.ms) else Int.max_value()
}

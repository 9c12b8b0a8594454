// Times as people type and read them. Nobody at an after-school program writes "pm", so most times
// don't say which half of the day they're in. README.md has the rules, under "Typing a time".
import unicode
import ./spans { Minute, Span, minutes_in_day }

const noon = 12 * 60

// Care before school and a late evening both start in these hours on the clock's face.
const unclear_hours = Span { from: 6 * 60, to: 8 * 60 }

// A `bare` time doesn't say, so it counts from either midnight or noon.
type Time = exact(Int) | bare(Int)

pub type NeedsAmOrPm { typed: Text }

pub fn NeedsAmOrPm.message(self) -> Text { "“{@typed}” could be morning or evening. Add am or pm." }

// Reads "3", "3:05", "3.05" or "305".
fn read_digits(text: Str) -> (Int, Int)? {
  spelled = text.replace(".", ":")
  if spelled.cut(':') is (hour, some(minute)) {
    if hour.size > 2 or minute.size != 2 { return none }
    return (try hour.parse_digits(10), try minute.parse_digits(10))
  }

  if text.size > 4 { return none }
  number = try text.parse_digits(10)
  if text.size <= 2 { (number, 0) } else { (number / 100, number % 100) }
}

// A leading zero marks a 24-hour clock, unless the other end of the span says am or pm.
fn read_time(text: Str, says_am_or_pm: Bool) -> Time? {
  for (suffix, offset) in [("am", 0), ("a", 0), ("pm", noon), ("p", noon)] {
    digits = text.strip_suffix(suffix) else continue
    (hour, minute) = try read_digits(digits.trim())
    if not (1 <= hour <= 12) or minute > 59 { return none }
    return :exact(offset + hour % 12 * 60 + minute)
  }

  (hour, minute) = try read_digits(text)
  if hour > 24 or minute > 59 { return none }
  is_24_hour = not (1 <= hour <= 12) or (text.starts_with("0") and not says_am_or_pm)
  if is_24_hour { :exact(hour * 60 + minute) } else { :bare(hour % 12 * 60 + minute) }
}

// With nothing else to go by, a bare start is in the afternoon if it's before the unclear hours,
// and in the morning if it's after them. In those hours it's none, and the page has to ask.
fn start_by_itself(time: Int) -> Int? {
  if unclear_hours.has(time) { return none }
  if time < unclear_hours.from { time + noon } else { time }
}

// If the end says when it is, a bare start is as late as it can be. But a span such as "5-3pm" is
// backward, and isn't moved to before dawn.
fn start_before(time: Int, end: Int) -> Int? {
  if time + noon < end { return time + noon }
  if time < unclear_hours.from and end > noon { none } else { time }
}

// A bare end is the first such time that isn't before the start.
fn end_after(time: Int, start: Int) -> Int {
  if time >= start { time } else { time + noon }
}

// As an end, "12am" is the midnight that closes the day.
fn as_end(time: Int) -> Int {
  if time == 0 { minutes_in_day } else { time }
}

fn span_between(start: Time, end: Time) -> Span? {
  claim if start is :bare(time) and end is :exact(until) and 0 <= time < noon <= until <= 24 * 60 {
    if time + noon < until {
      result is some(span) and span.from == time + noon and span.to == until
    } else if time >= 6 * 60 or until == noon {
      result is some(span) and span.from == time and span.to == until
    } else {
      // A span that's backward isn't moved to before dawn.
      result is none
    }
  }

  (from, to) = match (start, end) {
    (:exact(time), :exact(until)) => (time, as_end(until))
    (:exact(time), :bare(until)) => (time, end_after(until, time))
    (:bare(time), :exact(until)) => (try start_before(time, as_end(until)), as_end(until))
    (:bare(time), :bare(until)) => {
      begun = try start_by_itself(time)
      (begun, end_after(until, begun))
    }
  }

  if 0 <= from < to <= minutes_in_day { Span { from, to } } else { none }
}

fn plain_spelling(text: Str) -> Text {
  var plain = unicode.words(text).join(" ").lower_ascii()
  for (spelling, usual) in [("–", "-"), ("—", "-"), ("to", "-"), (".m.", "m")] {
    plain = plain.replace(spelling, usual)
  }

  plain
}

// Reads a span such as "3-5:30", "7am to 8:15" or "15:00–17:30". It returns none if the text isn't
// a span, and fails if it's one such as "6:30-8", which doesn't say when it is.
pub fn read_span(text: Str) -> Span? {
  plain = plain_spelling(text)
  (start, some(end)) = plain.cut('-') else return none
  says_am_or_pm = plain.has('a') or plain.has('p')
  from = try read_time(start.trim(), says_am_or_pm)
  to = try read_time(end.trim(), says_am_or_pm)
  if from is :bare(time) and to is :bare(_) and start_by_itself(time) is none {
    fail NeedsAmOrPm { typed: text.trim() }
  }

  span_between(from, to)
}

// Reads one time, as if it started a span whose end said nothing more.
pub fn read_start(text: Str) -> Minute? {
  match try read_time(plain_spelling(text), false) {
    :exact(time) => Minute.of(time)
    :bare(time) => Minute.of(start_by_itself(time) else fail NeedsAmOrPm { typed: text.trim() })
  }
}

// Returns what's between the commas of a cell. A day off has nothing.
pub fn parts_of(text: Str) -> List<Text> {
  if text.trim().lower_ascii() is "off" | "-" | "–" | "—" { return [] }
  text.replace(";", ",")
    .split(',')
    .list()
    .filter(it => not it.is_blank())
    .map(it => Text(it.trim()))
}

// Reads a day's hours, which are several spans for a child who leaves for a club and comes back.
pub fn read_hours(text: Str) -> List<Span>? {
  var hours = List<Span>()
  for part in parts_of(text) { hours.push(try read_span(part)) }
  hours
}

// Times are shown with no suffix from noon until this, so one that was taken for the morning stands
// out.
const evening = 19 * 60

pub fn time_text(minute: Int) -> Text {
  suffix = if minute % minutes_in_day < noon { "am" } else if minute < evening { "" } else { "pm" }
  "{digits_of(minute)}{suffix}"
}

fn digits_of(minute: Int) -> Text { "{(minute / 60 + 11) % 12 + 1}:{(minute % 60).zero_pad(2)}" }

// The end says "pm" if the start is in the morning, or would be asked about when it's read back.
pub fn span_text(span: Span) -> Text {
  has_bare_end = noon <= span.to < evening
  needs_pm = has_bare_end and (span.from < noon or unclear_hours.has(span.from - noon))
  "{time_text(span.from)}–{time_text(span.to)}{if needs_pm { "pm" } else { "" }}"
}

// Writes a time so that `read_start` needn't ask about it.
pub fn start_text(minute: Minute) -> Text {
  needs_pm = noon <= minute < evening and unclear_hours.has(minute - noon)
  "{time_text(minute)}{if needs_pm { "pm" } else { "" }}"
}

pub fn hours_text(hours: [Span]) -> Text { hours.map(span_text).join(", ") }

pub fn length_text(minutes: Int) -> Text {
  match (minutes / 60, minutes % 60) {
    (0, rest) => "{rest} min"
    (hours, 0) => "{hours} h"
    (hours, rest) => "{hours} h {rest} min"
  }
}

// Minutes, stretches of minutes, and the days of a school week.
import json { Json }

pub const minutes_in_day = 24 * 60

// A minute of the day, counted from midnight.
pub type Minute = Int where 0 <= it < minutes_in_day

// A span has its first minute and not its last, so a child who is picked up at 5:00 is counted
// through 4:59, and a shift that starts at 5:00 follows one that ends then without a gap.
pub data Span is Json { from: Int, to: Int } where 0 <= from < to <= minutes_in_day

pub fn Span.has(self, minute: Int) -> Bool { @from <= minute < @to }

pub fn Span.length(self) -> Int { @to - @from }

pub fn Span.overlaps(self, other: Span) -> Bool { @from < other.to and other.from < @to }

pub fn Span.touches(self, other: Span) -> Bool { @from == other.to or other.from == @to }

pub fn is_within(minute: Int, spans: [Span]) -> Bool { spans.any(span => span.has(minute)) }

// Returns the unbroken stretches of the minutes that are marked, in order.
pub fn stretches(is_marked: [Bool]) -> List<Span> {
  require is_marked.size <= minutes_in_day
  claim every minute in 0..is_marked.size { is_within(minute, result) == is_marked[minute] }
  claim result.is_empty() == every minute in 0..is_marked.size { not is_marked[minute] }
  claim every span in result { span.to <= is_marked.size }
  claim every i in 1..result.size { result[i - 1].to < result[i].from }

  var found = List<Span>(), from = 0
  for minute in 0..is_marked.size {
    // A marked minute is either in a finished stretch, or in the one that began at `from`.
    invariant from <= minute and every done in 0..minute {
      if done < from { is_within(done, found) == is_marked[done] } else { is_marked[done] }
    }

    if not is_marked[minute] {
      if from < minute { found.push(Span { from, to: minute }) }
      from = minute + 1
    }
  }

  if from < is_marked.size { found.push(Span { from, to: is_marked.size }) }
  found
}

pub table Weekday | label: Str  | short: Str {
  monday          | "Monday"    | "Mon"
  tuesday         | "Tuesday"   | "Tue"
  wednesday       | "Wednesday" | "Wed"
  thursday        | "Thursday"  | "Thu"
  friday          | "Friday"    | "Fri"
}

// A value for each weekday, from Monday on.
pub type Weekly<T> = List<T> where it.size == 5

// The part of the day that's drawn, and where a minute falls along it.
import ./people { Child }
import ./sheet { Sheet }
import ./spans { Span, Weekday }

const usual_afternoon = Span { from: 15 * 60, to: 18 * 60 }

spec fn takes_in(from: Int, to: Int, children: [Child], day: Weekday) -> Bool {
  children.all(child => child.week[Int(day)].all(span => from <= span.from and span.to <= to))
}

spec fn has_hours_of(spans: [Span], children: [Child], day: Weekday) -> Bool {
  children.all(child => child.week[Int(day)].all(span => spans.has(span)))
}

// Returns the whole half hours that take in everybody's time on these days.
pub fn axis_for(sheet: Sheet, days: [Weekday]) -> Span {
  // A room is only short while it has a child, so no shortage is off the end of the timeline.
  claim every day in days { takes_in(result.from, result.to, sheet.children, day) }

  var spans = List<Span>()
  for i, day in days {
    invariant every done in days[..i] { has_hours_of(spans, sheet.children, done) }

    for child in sheet.children { spans.extend(child.week[Int(day)]) }

    for adult in sheet.staff { spans.extend(adult.week[Int(day)].working_spans()) }
  }

  first = spans.map(span => span.from).min() else return usual_afternoon
  last = spans.map(span => span.to).max() else return usual_afternoon
  Span { from: first / 30 * 30, to: last.ceil_div(30) * 30 }
}

pub fn percent_along(axis: Span, minute: Int) -> F64 {
  F64(minute - axis.from) * 100.0 / F64(axis.length())
}

// Returns the minutes to label, which are further apart on a longer day.
pub fn ticks(axis: Span) -> List<Int> {
  step = [30, 60, 120].first_where(it => axis.length() <= it * 8) else 240
  var found = List<Int>()
  for minute in axis.from..=axis.to {
    if minute % step == 0 { found.push(minute) }
  }

  found
}

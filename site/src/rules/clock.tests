// Writes what was read on a 24-hour clock, without the code under test.
fn read_as(text: Str) -> Text {
  found = read_span(text) catch _ { return "needs am or pm" }
  span = found else return "refused"
  [span.from, span.to].map(it => "{it / 60}:{(it % 60).zero_pad(2)}").join(" ")
}

test "bare times are after school, unless they start from 8 to 11" {
  expect read_as("3-5:30") == "15:00 17:30"
  expect read_as(" 2.45 TO 6 ") == "14:45 18:00"
  expect read_as("315–530") == "15:15 17:30"
  expect read_as("12-7") == "12:00 19:00"
  expect read_as("5:59-8") == "17:59 20:00"
  expect read_as("8-8:15") == "8:00 8:15"
  expect read_as("11:30-6") == "11:30 18:00"
  expect read_as("9-12") == "9:00 12:00"
}

test "am, pm and a 24-hour clock are taken at their word" {
  expect read_as("6:30-8am") == "6:30 8:00"
  expect read_as("6:30a-8") == "6:30 8:00"
  expect read_as("7-7:15 p.m.") == "19:00 19:15"
  expect read_as("7-6pm") == "7:00 18:00"
  expect read_as("3:00 PM — 5:30 PM") == "15:00 17:30"
  expect read_as("15:00-1730") == "15:00 17:30"
  expect read_as("06:30-08:00") == "6:30 8:00"
  expect read_as("6:30-08:00") == "6:30 8:00" and read_as("7-19:30") == "19:00 19:30"
  expect read_as("07-8") == "7:00 8:00" and read_as("18:30-8") == "18:30 20:00"
  expect read_as("10-12am") == "22:00 24:00"
}

test "care before school isn't put in the evening" {
  expect ["6-6:30", "6:30-8", "6:59-8", "7-8:15", "7:59-9"].all(
    it => read_as(it) == "needs am or pm"
  )
  expect ["6:30-8am", "6:30am-8", "06:30-08:00"].all(it => read_as(it) == "6:30 8:00")
  expect ["5:59-6:30", "8-9", "18:00-18:30"].map(it => read_as(it))
    == ["17:59 18:30", "8:00 9:00", "18:00 18:30"]
}

fn shown_as(text: Str) -> Text { read_span(text).map(it => span_text(it)) else "refused" }

test "a start at 6-something is in the morning if it can't be in the evening" {
  expect ["6:30-5:30pm", "6:30-17:30"].all(it => shown_as(it) == "6:30am–5:30pm")
  expect ["6:30-2pm", "6:30-12:30pm", "6-6pm"].map(it => shown_as(it))
    == ["6:30am–2:00pm", "6:30am–12:30pm", "6:00am–6:00pm"]
  expect ["6-6:30pm", "7-5:30pm", "5:30-4pm"].map(it => shown_as(it))
    == ["6:00–6:30pm", "7:00am–5:30pm", "refused"]
  expect read_as("6:30-5:30") == "needs am or pm"
}

test "a start from 6:00 to 7:59 is read with any end from noon on, and is as late as it can be" {
  for start in 6 * 60..8 * 60 {
    for end in 12 * 60..24 * 60 by 5 {
      from = if start + 12 * 60 < end { start + 12 * 60 } else { start }
      (begun, minute) = ("{start / 60}:{(start % 60).zero_pad(2)}", (end % 60).zero_pad(2))
      expect read_span("{begun}-{(end / 60 - 1) % 12 + 1}:{minute}pm") == Span { from, to: end }
      if end >= 13 * 60 {
        expect read_span("{begun}-{end / 60}:{minute}") == Span { from, to: end }
      }
    }
  }
}

test "a padded afternoon from a spreadsheet doesn't start before dawn" {
  expect read_as("03:00-05:30 PM") == "15:00 17:30"
}

test "in any span that says am or pm, a zero before an hour changes nothing" {
  (first, second) = each(("", "am"), ("", "pm"), ("a", ""), ("p", ""), (" AM", " PM"))
  for from in 1..=12 {
    for to in 1..=12 {
      expect read_as("{from.zero_pad(2)}:15{first}-{to.zero_pad(2)}:30{second}")
        == read_as("{from}:15{first}-{to}:30{second}")
    }
  }
}

test "times are read with the spaces that a calendar puts in them" {
  space = each("\u{202f}", "\u{2009}", "\u{a0}")
  expect read_as("3:00 PM – 5:30 PM".replace(" ", space)) == "15:00 17:30"
}

test "what isn't a span is refused" {
  expect read_as(each("", "3", "3-", "-5", "3-4-5", "soon", "3:5-6", "+3-5")) == "refused"
  expect read_as(each("5-3", "4-4", "9-9", "3:60-5", "3-25", "3-24:01", "13pm-14pm")) == "refused"
}

test "a span that's backward isn't moved to before dawn" {
  expect read_as(each("5-3pm", "4-4pm", "5:30-15:00")) == "refused"
}

test "a day has any number of spans" {
  expect read_hours(each("", " ", "Off", "-")) == some([])
  expect read_hours("3-4; 4:45-6,").map(it => hours_text(it)) == "3:00–4:00, 4:45–6:00"
  expect read_hours("3-4, later") is none
}

test "a cell is split into just the parts that were typed" (drawn: List<Text>, is_comma: Bool) {
  parts = drawn.map(it => "3{it.replace(",", "").replace(";", "")}5")
  expect parts_of(parts.join(if is_comma { ", " } else { ";" })) == parts
}

test "a span reads back as it's written" (span: Span) { expect read_span(span_text(span)) == span }

test "so does each span of whole half hours" {
  for from in 0..minutes_in_day by 30 {
    for to in from + 30..=minutes_in_day by 30 {
      expect read_span(span_text(Span { from, to })) == Span { from, to }
    }
  }
}

fn start_as(text: Str) -> Text {
  found = read_start(text) catch _ { return "needs am or pm" }
  minute = found else return "refused"
  "{minute / 60}:{(minute % 60).zero_pad(2)}"
}

test "one time is read like the start of a span" {
  expect ["4:30", " 430 ", "4.30 P.M.", "04:30 pm", "16:30"].all(it => start_as(it) == "16:30")
  expect ["5:59", "8", "11:59", "12", "06:15", "6:15pm", "12am"].map(it => start_as(it))
    == ["17:59", "8:00", "11:59", "12:00", "6:15", "18:15", "0:00"]
  expect ["6", "6:15", "7:59"].all(it => start_as(it) == "needs am or pm")
  expect ["", "soon", "4:60", "4-5", "24:00", "13pm"].all(it => start_as(it) == "refused")
}

test "every minute reads back as it's written" {
  for minute in 0..minutes_in_day { expect read_start(start_text(minute)) == minute }
}

expect span_text(Span { from: 450, to: 1080 }) == "7:30am–6:00pm"
expect [1, 60, 135].map(length_text) == ["1 min", "1 h", "2 h 15 min"]

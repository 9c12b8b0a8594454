import ./fixtures { empty_sheet }
import ./rooms { Room }
import ./spans { Span }

// Everywhere that a span can be typed, in place of the #. "A" is a room, though it looks like "am".
table Place    | roster: Roster | row: Str {
  stay         | :children      | "Kim\t7\tRed\t#"
  second_stay  | :children      | "Kim\t7\tRed\t1am-2am, #"
  shift        | :staff         | "Ann\tRed\t#"
  break_before | :staff         | "Ann\tRed\t0:00-24:00, break #"
  break_after  | :staff         | "Ann\tRed\t0:00-24:00, # break"
  room_before  | :staff         | "Ann\tRed\t0:00-24:00, A #"
  room_after   | :staff         | "Ann\tRed\t# A"
}

fn last_span(sheet: Sheet) -> Span? {
  if sheet.children.first() is some(child) { return child.week[0].last() }
  shift = sheet.staff[0].week[0]
  (shift.working_spans() + shift.breaks).last()
}

fn on_clock_face(minute: Int) -> Text {
  hour = minute / 60
  "{if hour > 12 { hour - 12 } else { hour }}:{(minute % 60).zero_pad(2)}"
}

test "hours that start from 6am to 7:59pm are saved as they were meant, or ask for am or pm" {
  place = Place.all[each(0..Place.all.size)]
  var empty = empty_sheet()
  empty.set_rooms(empty.rooms + [Room { id: 4, name: "A", capacity: 9 }])
  for hour in 6..=19 {
    for (minute, length) in [(0, 1), (0, 30), (30, 90), (59, 240)] {
      meant = Span { from: hour * 60 + minute, to: hour * 60 + minute + length }
      var sheet = copy empty, typed = "{on_clock_face(meant.from)}-{on_clock_face(meant.to)}"
      if hour is 6 | 7 | 18 | 19 {
        var refusal = ""
        add_pasted(edit sheet, place.roster, place.row.replace("#", typed)) catch mistake {
          refusal = mistake.message
        }

        expect refusal == "Row 1: “{typed}” could be morning or evening. Add am or pm."
        typed.add(if hour < 12 { " am" } else { " pm" })
      }

      add_pasted(edit sheet, place.roster, place.row.replace("#", typed))
      expect last_span(sheet) == meant

      // What the cell then shows means the same when it's typed into another.
      var retyped = copy empty
      place.roster.enter(edit retyped, Entry { ..place.roster.entries(sheet)[0], id: none })
      expect retyped == sheet
    }
  }
}

import ./doubt { staff_warnings }
import ./entries { adult_entry }
import ./fixtures {
  acorn_joins_maple, add_unchecked_hours, kept_on_monday, maple, oak, pm, sheet_of,
}
import ./spans { Span }

const gap = Visit { room: 1, span: Span { from: pm(4, 0), to: pm(4, 15) } }

fn can_cover(bea: Str, cy: Str) -> Text {
  staff = [("Ann", "Red", "3-6"), ("Bea", "Blue", bea), ("Cy", "Blue", cy)]
  spare_adult(sheet_of([(9, "Blue", "3-6")], staff), :monday, gap)?.name else "nobody"
}

test "an adult has to be spare for every minute of the shortage" {
  expect can_cover("3-6", "4-4:15") == "Bea"
  expect can_cover("3-6", "4-4:14") == "nobody"
  expect can_cover("3-6", "3-6, break 3:45-4:01") == "nobody"
}

test "an adult who is booked in a room isn't booked again" {
  expect can_cover("Blue 3-6", "3-6") == "Cy"
  expect can_cover("3-6, Green 4-5", "3-6") == "nobody"
}

test "adults are sent one at a time, until their own room has none to spare" {
  children = [(4, "Red", "4-4:15"), (9, "Red", "4-4:15"), (9, "Red", "4-4:15"), (9, "Blue", "3-6")]
  staff = [
    ("Ann", "Blue", "4-4:15, 5-6, break 5:30-5:45"),
    ("Bea", "Blue", "3-6"),
    ("Cy", "Blue", "3-6"),
  ]
  var sheet = sheet_of(children, staff)
  for (in_red, in_blue) in [(1, 2), (2, 1), (2, 1)] {
    send_cover(edit sheet, :monday, gap)
    expect [1, 2].map(room => Int(tally_at(sheet, room, :monday, pm(4, 14)).adults))
      == [in_red, in_blue]
  }

  expect adult_entry(sheet.staff[0], sheet.rooms).days[0]
    == "4:00–4:15, 5:00–6:00, Red 4:00–4:15, break 5:30–5:45"
  expect staff_warnings(sheet.staff) == []
}

test "cover that runs up to another part of a shift leaves one that could have been typed" {
  shift = each("3-3:55, break 3:55-4, 4-4:20", "4-4:15, Green 4:15-6", "3-4:15, 4:16-4:20")
  var sheet = sheet_of([], [("Ann", "Blue", shift)])
  booked = copy sheet.staff[0].week[0].visits
  send_cover(edit sheet, :monday, gap)
  expect sheet.staff[0].week[0].visits == booked + [gap] and staff_warnings(sheet.staff) == []
}

test "nobody is sent across two parts of a saved shift, since one may be a break" {
  var sheet = sheet_of([], [("Ann", "Blue", "3-4:10")])
  add_unchecked_hours(edit sheet, :monday, Span { from: pm(4, 10), to: pm(4, 20) })
  send_cover(edit sheet, :monday, gap)
  expect sheet.staff[0].week[0].visits == []
}

test "an adult whose room has closed is spare only while its host can spare them" {
  sheet = kept_on_monday([acorn_joins_maple])
  spare = [pm(4, 59), pm(5, 0)].map(from => {
    spare_adult(sheet, :monday, Visit { room: oak, span: Span { from, to: pm(5, 40) } })?.name
      else "nobody"
  })

  expect spare == ["nobody", "Ann"]
}

test "nobody is sent to the room that they've already moved into" {
  sheet = kept_on_monday([acorn_joins_maple])
  visit = Visit { room: maple, span: Span { from: pm(5, 30), to: pm(5, 45) } }
  expect spare_adult(sheet, :monday, visit) is none
  expect spare_adult(sheet, :tuesday, visit)?.name == "Ann"
}

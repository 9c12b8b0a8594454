import ./clock { hours_text }
import ./entries { Entry, enter_adult, enter_child }
import ./fixtures {
  acorn_joins_maple, add_unchecked_hours, kept_on_monday, maple_joins_oak, pm, sheet_of,
}

fn red_shortages(sheet: Sheet, day: Weekday = :monday) -> Text {
  hours_text(count_rooms(sheet, day)[0].shortages(sheet.ratios))
}

test "the youngest child sets the ratio only while she's there" {
  sheet =
    sheet_of([(9, "Red", "3-6"), (4, "Red", "4-4:30"), (9, "Red", "3-6")], [("Ann", "Red", "3-6")])
  expect red_shortages(sheet) == "4:00–4:30"
  expect count_rooms(sheet, :monday)[0].minutes[pm(4, 0)]
    == Tally { children: 3, youngest: 4, adults: 1 }
}

test "a minute between two shifts is a shortage, and a clean handover isn't" {
  sheet =
    sheet_of([(6, "Red", "3-6|3-6")], [("Ann", "Red", "3-4|3-4"), ("Bea", "Red", "4:01-6|4-6")])
  expect red_shortages(sheet) == "4:00–4:01"
  expect red_shortages(sheet, day: :tuesday) == ""
}

test "an adult who is on a break or in another room covers nobody here" {
  sheet = sheet_of(
    [(6, "Red", "3-6"), (6, "Blue", "5-6")],
    [("Ann", "Red", "3-6, break 4-4:15, Blue 5-5:30")],
  )
  expect red_shortages(sheet) == "4:00–4:15, 5:00–5:30"
  expect hours_text(count_rooms(sheet, :monday)[1].shortages(sheet.ratios)) == "5:30–6:00"
}

test "spans that overlap count a person once" {
  var sheet = sheet_of([(6, "Red", "4-6, 3-5")], [("Ann", "Red", "3-5, Red 4-5")])
  add_unchecked_hours(edit sheet, :monday, Span { from: pm(4, 0), to: pm(6, 0) })
  expect count_rooms(sheet, :monday)[0].minutes[pm(4, 30)]
    == Tally { children: 1, youngest: 6, adults: 1 }
}

test "the first and last minutes of the day count" {
  sheet = sheet_of([(6, "Red", "0:00-24:00")], [("Ann", "Red", "0:01-23:59")])
  expect red_shortages(sheet) == "12:00am–12:01am, 11:59pm–12:00am"
}

test "a room that's just full isn't over its capacity" {
  sheet = sheet_of(
    [(9, "Green", "3-6"), (9, "Green", "3-6"), (9, "Green", "3-5"), (9, "Green", "4:59-6")],
    [],
  )
  expect hours_text(count_rooms(sheet, :monday)[2].overflows()) == "4:59–5:00"
}

// Gives each room's children and adults.
fn heads(sheet: Sheet, day: Weekday, minute: Int) -> Text {
  count_rooms(sheet, day)
    .map(it => "{it.minutes[minute].children}+{it.minutes[minute].adults}")
    .join(" ")
}

test "a closed room's people count in its host, and move on with it, on that day alone" {
  sheet = kept_on_monday([acorn_joins_maple, maple_joins_oak])
  expect [pm(4, 29), pm(4, 30), pm(5, 14), pm(5, 15)].map(it => heads(sheet, :monday, it))
    == ["4+1 6+1 8+1", "0+0 7+2 8+1", "0+0 4+2 8+1", "0+0 0+0 6+3"]
  expect count_rooms(sheet, :monday)[2].minutes[pm(5, 15)].youngest == 4
  expect heads(sheet, :tuesday, pm(5, 15)) == "1+1 3+1 2+1"
}

test "so do those who arrive or visit after it has closed" {
  var sheet = kept_on_monday([acorn_joins_maple])
  enter_child(edit sheet, Entry {
    name: "Juno",
    age: "9",
    room: "Acorn",
    days: List.filled(5, "4:45-4:46"),
  })

  enter_adult(edit sheet, Entry {
    name: "Di",
    room: "Oak",
    days: List.filled(5, "3-6, Acorn 4:45-5"),
  })

  expect heads(sheet, :monday, pm(4, 45)) == "0+0 8+3 8+1"
  expect hours_text(count_rooms(sheet, :monday)[1].overflows()) == "4:45–4:46"
}

import ./clock { span_text, time_text }
import ./fixtures { sheet_of }

test "the axis takes in every child, shift and visit" {
  sheet = sheet_of([(6, "Red", "2:59-4|7:45-9am")], [("Ann", "Red", "3-4, Blue 4-5:01")])
  expect span_text(axis_for(sheet, [:monday])) == "2:30–5:30"
  expect span_text(axis_for(sheet, [:friday])) == "3:00–6:00"
  expect ticks(axis_for(sheet, Weekday.all)).map(time_text)
    == ["8:00am", "10:00am", "12:00", "2:00", "4:00"]
}

import ./fixtures { sheet_of }
import ./spans { Weekday }

test "every room's shortages are added up, and come before a crowded room" {
  children = List.filled(3, (9, "Green", "3-6|3-6|3-6"))
    + [(9, "Green", "4-4:01|4-4:01"), (9, "Red", "5:58-6")]
  sheet = sheet_of(children, [("Ann", "Green", "3-5:59|3-6|3-6|3-6")])
  expect Weekday.all.map(day => standing_of(DayPlan(sheet, day)))
    == [:short(3), :over_capacity, :covered, :no_children, :no_children]
}

import ./fixtures { add_unlabeled_break, sheet_of }
import ./spans { Weekday }

test "every room's shortages are added up, and come before a crowded room" {
  children = List.filled(3, (9, "Green", "3-6|3-6|3-6"))
    + [(9, "Green", "4-4:01|4-4:01"), (9, "Red", "5:58-6")]
  sheet = sheet_of(children, [("Ann", "Green", "3-5:59|3-6|3-6|3-6")])
  expect Weekday.all.map(day => standing_of(DayCounts(sheet, day)))
    == [:short(3), :over_capacity, :covered, :no_children, :no_children]
}

test "doubt takes the place of covered, and of nothing else" {
  children = List.filled(3, (9, "Green", "3-6|3-6|3-6")) + [(9, "Green", "|4-4:01")]
  var sheet = sheet_of(children, [("Ann", "Green", "3-5:59|3-6|3-6|3-6")])
  days = Weekday.all[..4]
  for day in days { add_unlabeled_break(edit sheet, day) }

  expect days.map(day => standing_of(DayCounts(sheet, day)))
    == [:short(1), :over_capacity, :in_doubt, :no_children]
}

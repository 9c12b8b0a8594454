import json
import ./entries { Entry, enter_adult }
import ./fixtures { sheet_of }
import ./sheet { Sheet }

// Opens a file that differs from a good sheet, and returns the days that are then in doubt.
fn days_in_doubt(staff: [(Str, Str, Str)], good: Str, bad: Str) -> List<Weekday> {
  typed = sheet_of([], staff)
  expect not Weekday.all.any(day => is_in_doubt(typed.staff, day))
  opened = json.decode<Sheet>(json.encode(typed).replace(good, bad))
  expect staff_warnings(opened.staff).size == 1
  Weekday.all.filter(day => is_in_doubt(opened.staff, day))
}

test "each kind of shift that would be refused puts its own day in doubt, under a warning" {
  (shift, good, bad) = each(
    ("3-4, 4:01-6", `"from":961`, `"from":960`),
    ("Red 3-4:01, Blue 4:01-6", `"from":961`, `"from":960`),
    ("4-6, break 3:45-4:01", `"to":961`, `"to":960`),
  )
  week = "3-6|{shift}|3-6"
  staff = [("Ann", "Red", "3-6|3-6|3-6"), ("Bea", "Red", week[..])]
  expect days_in_doubt(staff, good, bad) == [:tuesday]
}

test "two rows put a day in doubt even if their hours don't meet, or one only visits" {
  staff = [
    ("O'Neil", "Red", "3-4|3-4|3-4"), ("Ann", "Red", "3-6|3-6"),
    ("Bea", "Red", "5-6||Blue 3-4|3-4"),
  ]
  expect days_in_doubt(staff, "Bea", "O’Neil") == [:monday, :wednesday]
}

test "a saved sheet that has an adult twice opens under a warning, and the rows can be joined" {
  saved = json.encode(sheet_of([], [("O'Neil", "Red", "3-4"), ("Bea", "Blue", "4-5")]))
  var sheet = json.decode<Sheet>(saved.replace("Bea", "O’Neil"))
  enter_adult(edit sheet, Entry { id: 1, name: "O'Neil", room: "Red", days: List.filled(5, "3-5") })
  expect staff_warnings(sheet.staff)
    == ["O’Neil has two rows, and may count twice. Keep all their hours in one."]
  sheet.remove_adult(2)
  expect staff_warnings(sheet.staff) == []
}

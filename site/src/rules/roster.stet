// The two lists of people, which are edited in the same ways.
import ./entries {
  Entry, adult_entry, child_entry, enter_adult, enter_child, read_day, read_workday, row_is_gone,
}
import ./rooms { Id }
import ./sheet { Sheet }

pub table Roster | title: Str | one: Str   | example: Str {
  children       | "Children" | "a child"  | "3-5:30"
  staff          | "Staff"    | "an adult" | "2:30-6, break 4-4:15"
}

pub fn Roster.entries(self, sheet: Sheet) -> List<Entry> {
  match self {
    :children => sheet.children.map(child => child_entry(child, sheet.rooms))
    :staff => sheet.staff.map(adult => adult_entry(adult, sheet.rooms))
  }
}

pub fn Roster.check_day(self, text: Str, sheet: Sheet) {
  match self {
    :children => _ = read_day(text)
    :staff => _ = read_workday(text, sheet.rooms)
  }
}

pub fn Roster.enter(self, edit sheet: Sheet, entry: Entry) {
  match self {
    :children => enter_child(edit sheet, entry)
    :staff => enter_adult(edit sheet, entry)
  }
}

// Each change is a row as it was seen, and then as it was typed.
pub fn Roster.amend(self, edit sheet: Sheet, changes: [(Entry, Entry)]) {
  rows = @entries(sheet)
  for (seen, typed) in changes {
    row = rows.first_where(it => it.id == seen.id) else fail row_is_gone
    @enter(edit sheet, row.with_changes(seen, typed))
  }
}

pub fn Roster.remove(self, edit sheet: Sheet, id: Id) {
  match self {
    :children => sheet.remove_child(id)
    :staff => sheet.remove_adult(id)
  }
}

// Adding many people at once, from rows that were copied in a spreadsheet.
import extra/data_table/clipboard_text
import ./entries { Entry }
import ./mistake { Mistake }
import ./names { name_key }
import ./roster { Roster }
import ./sheet { Sheet }

fn cell(cells: [Text], at: Int) -> Text { cells.get(at) else "" }

fn entry_of(cells: [Text], roster: Roster) -> Entry {
  monday = if roster == :children { 3 } else { 2 }
  if cells.find_last_where(it => not it.is_blank()) is some(last) and last >= monday + 5 {
    fail Mistake { message: "There's a column after Friday." }
  }

  Entry {
    name: cell(cells, 0),
    age: if roster == :children { cell(cells, 1) } else { "" },
    room: cell(cells, monday - 1),
    days: List.filled_by(5, day => cell(cells, monday + day)),
  }
}

// Skips blank rows, and a first row of headings.
pub fn add_pasted(edit sheet: Sheet, roster: Roster, text: Str) {
  claim (old sheet.children).is_prefix_of(sheet.children)
    and (old sheet.staff).is_prefix_of(sheet.staff)
  claim sheet.has_setup_of(old sheet)

  for i, cells in clipboard_text.read(text) {
    if cells.all(it => it.is_blank()) or (i == 0 and name_key(cells[0]) == "name") { continue }
    roster.enter(edit sheet, entry_of(cells, roster)) catch mistake {
      fail Mistake { message: "Row {i + 1}: {mistake.message}" }
    }
  }
}

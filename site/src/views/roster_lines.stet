// A roster's people as a grid's rows, and the columns that show them.
import fields
import extra/data_table { Column, FilterOption, column }
import ../rules/entries { Entry }
import ../rules/rooms { Id, Room }
import ../rules/roster { Roster }
import ../rules/sheet { Sheet }
import ../rules/spans { Weekday }

// The grid needs a field for each column. `age` is a number so that it sorts as one.
pub data Line {
  sheet_title: Text,
  id: Id?,
  name: Text,
  age: Int?,
  room: Text,
  monday: Text,
  tuesday: Text,
  wednesday: Text,
  thursday: Text,
  friday: Text,
}

pub Line is fields.Fields

fn line_of(entry: Entry, sheet_title: Str) -> Line {
  [monday, tuesday, wednesday, thursday, friday] = entry.days else panic("a week has five days")
  Line {
    sheet_title,
    id: entry.id,
    name: entry.name,
    age: entry.age.to_int(),
    room: entry.room,
    monday,
    tuesday,
    wednesday,
    thursday,
    friday,
  }
}

pub fn lines_of(roster: Roster, sheet: Sheet) -> List<Line> {
  roster.entries(sheet).map(entry => line_of(entry, sheet.title))
}

pub fn Line.entry(self) -> Entry {
  days = [@monday, @tuesday, @wednesday, @thursday, @friday]
  Entry { id: @id, name: @name, age: @age.map(years => "{years}") else "", room: @room, days }
}

// Another sheet may give the same id to somebody else.
pub fn Line.is_same_person(self, other: Line) -> Bool {
  @id == other.id and (@name == other.name or @sheet_title == other.sheet_title)
}

pub fn columns_for(roster: Roster, rooms: [Room]) -> List<Column> {
  options = rooms.map(room => FilterOption { value: room.name, label: room.name })
  var columns: List<Column> = [
    column("name", "Name", width: 140),
    column("room", "Room", options: options),
  ]
  if roster == :children { columns.insert(1, column("age", "Age", width: 76)) }
  days = Weekday.all.map(day => column(day.name, day.label, sortable: false, cell_class: "wrap"))
  columns + days + [data_table.actions_column("Edit")]
}

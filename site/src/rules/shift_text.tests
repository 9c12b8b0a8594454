import ./people { Adult }

const school: List<Room> = [
  Room { id: 1, name: "Maple", capacity: 10 },
  Room { id: 2, name: "Room 2", capacity: 10 },
  Room { id: 3, name: "A", capacity: 10 },
]

fn tidied(text: Str) -> Text {
  write_shift(read_shift(text, school), school) catch problem { problem.message() }
}

test "a shift's parts come in any order, with their labels on either side" {
  expect tidied("4-4:15 BREAK; 2:30-6") == "2:30–6:00, break 4:00–4:15"
  expect tidied("room  2 3 - 4, 4 to 5 maple") == "Room 2 3:00–4:00, Maple 4:00–5:00"
  expect tidied("3-5 A") == "A 3:00–5:00"
  expect tidied("off") == ""
}

test "what's written reads back" {
  written = "7:00am–8:30am, 2:30–6:00, Room 2 3:00–4:00, break 4:00–4:15"
  expect tidied(written) == written
}

test "a mistake is explained" {
  expect tidied("3-6, Gym 4-5").starts_with("“Gym 4-5” isn't hours")
  expect tidied("Maple 3-4:01, A 4-6")
    == "Nobody can be in two rooms at once, and 4:00–4:01 is booked twice."
  expect tidied("3-9, break 8-8:15") == "The break at 8:00am–8:15am isn't during this shift."
  expect tidied("3-8, break 7-7:15") == "“7-7:15” could be morning or evening. Add am or pm."
}

fn is_refused_at(text: Str, hours: Str) -> Bool {
  tidied(text).starts_with("{hours} runs into the rest of this shift.")
}

test "a second break that isn't labeled is refused, and not taken as work" {
  typed = each(
    "12-6, break 2-2:15, 4-4:15",
    "12-6, 4-4:15, 5-5:15 break",
    "break 2-2:15; 4-4:15; 12-6",
    "12-4:05, break 2-2:15, 4-4:15",
    "12-4, break 2-2:15, 4-4:15, 4:15-6",
    "Maple 12-6, break 2-2:15, 4-4:15",
    "Maple 12-4, A 4-6, break 2-2:15, 4-4:15",
  )
  expect is_refused_at(typed, "4:00–4:15")
}

test "so is an only break, or a second visit" {
  expect is_refused_at(each("12-6, 4-4:15", "12-6, Maple 2-3, 4-4:15"), "4:00–4:15")
}

test "so is an only break, when the shift names its room" {
  expect is_refused_at(each("Maple 12-6, 4-4:15", "Maple 12-4:05, A 4:05-6, 4-4:15"), "4:00–4:15")
}

test "so are hours that touch, in a shift with no break" {
  expect is_refused_at("3-4, 4-6", "3:00–4:00")
}

test "a break between two spans has to fill the gap to the minute" {
  rest = each("4:01–4:15", "4:00–4:14")
  expect tidied("12-4, break {rest}, 4:15-6") == "The break at {rest} isn't during this shift."
}

test "two labeled breaks, a split shift and a visit past its end are accepted" {
  written = each(
    "12:00–6:00, break 2:00–2:15, break 4:00–4:15",
    "3:00–4:00, 4:01–6:00",
    "3:00–6:00, Maple 5:30–6:30, break 4:00–4:15",
    "3:00–4:00, 5:00–6:00, Maple 3:00–4:00, break 5:15–5:30",
    "5:00–6:00, Maple 2:00–5:00, break 4:00–4:15",
  )
  expect tidied(written) == written
  expect tidied("12-2, break 1-1:15, 3-6") == "12:00–2:00, 3:00–6:00, break 1:00–1:15"
}

test "a visit takes an adult out of their room, and a break out of every room" {
  shift = read_shift("1-6, A 3-5, break 4-4:30", school)
  dana = Adult {
    id: 1,
    name: "Dana",
    room: 1,
    week: [Shift {}, shift, Shift {}, Shift {}, Shift {}],
  }

  minutes = [779, 780, 899, 900, 959, 960, 989, 990, 1020, 1079, 1080]
  expect minutes.map(it => dana.room_at(:tuesday, it) else 0) == [0, 1, 1, 3, 3, 0, 0, 3, 1, 1, 0]
  expect dana.room_at(:monday, 900) is none
}

// A few quarter hours, starting from noon to 5:45.
type Quarter = Int where 0 <= it <= 23
type Extra = Int where 0 <= it <= 2
type Label = before | after | forgotten
data Rest { start: Quarter, extra: Extra, label: Label }

fn typed_quarters(from: Int, to: Int) -> Text {
  [from, to]
    .map(quarter => "{if quarter < 4 { 12 } else { quarter / 4 }}:{(quarter % 4 * 15).zero_pad(2)}")
    .join("-")
}

fn Rest.typed(self) -> Text {
  hours = typed_quarters(@start, @start + @extra + 1)
  match @label {
    :before => "Break {hours}"
    :after => "{hours} break"
    :forgotten => hours
  }
}

test "however breaks are typed, the shift is refused or the adult is away for just those" (
  first: Rest,
  drawn: List<Rest>,
  is_visiting: Bool,
  is_reversed: Bool,
) {
  rests = [first] + drawn[..min(drawn.size, 2)]
  var parts = [Text(if is_visiting { "A 12-6" } else { "12-6" })] + rests.map(it => it.typed())
  if is_reversed { parts.reverse() }
  shift = read_shift(parts.join(", "), school) catch problem {
    expect problem is :unlabeled(_) and rests.any(it => it.label == :forgotten)
    return
  }

  adult = Adult { id: 1, name: "Dana", room: 1, week: List.filled(5, shift) }
  for minute in 0..6 * 60 {
    is_away = rests.any(it => it.start <= minute / 15 <= it.start + it.extra)
    expect (adult.room_at(:monday, 12 * 60 + minute) is none) == is_away
  }

  expect read_shift(write_shift(shift, school), school) == shift
}

// What a quarter hour is typed as, and the room that it puts the adult in, where 0 is no room.
table Piece | label: Str | room: Int {
  unlabeled | ""         | 1
  visit     | "A "       | 3
  rest      | "break "   | 0
  left_out  | ""         | 0
}

test "parts laid end to end are accepted unless two lack labels, or a break isn't between work" {
  choices = Piece.all.size
  for number in 0..choices.pow(5) {
    pieces = List.filled_by(5, i => Piece.all[number / choices.pow(i) % choices])
    var parts = List<Text>(), is_clear = true
    for i, piece in pieces {
      neighbors = [i - 1, i + 1].map(at => pieces.get(at) else Piece.left_out)
      if piece == :unlabeled and neighbors.has(:unlabeled) { is_clear = false }
      if piece == :rest and neighbors.any(it => it.room == 0) { is_clear = false }
      if piece != :left_out { parts.push("{piece.label}{typed_quarters(i, i + 1)}") }
    }

    for typed in [parts.join(", "), parts.reversed().join(", ")] {
      shift = read_shift(typed, school) catch _ {
        expect not is_clear
        continue
      }

      adult = Adult { id: 1, name: "Dana", room: 1, week: List.filled(5, shift) }
      expect is_clear and read_shift(write_shift(shift, school), school) == shift
      expect List.filled_by(5, i => adult.room_at(:monday, 12 * 60 + i * 15) else 0)
        == pieces.map(it => it.room)
    }
  }
}

import ./people { Adult }

const school: List<Room> = [
  Room { id: 1, name: "Maple", capacity: 10 },
  Room { id: 2, name: "Room 2", capacity: 10 },
  Room { id: 3, name: "A", capacity: 10 },
]

fn tidied(text: Str) -> Text {
  write_shift(read_shift(text, school), school) catch problem { problem.message() }
}

test "a shift's parts come in any order, with their labels on either side" {
  expect tidied("4-4:15 BREAK; 2:30-6") == "2:30–6:00, break 4:00–4:15"
  expect tidied("room  2 3 - 4, 4 to 5 maple") == "Room 2 3:00–4:00, Maple 4:00–5:00"
  expect tidied("3-5 A") == "A 3:00–5:00"
  expect tidied("off") == ""
}

test "what's written reads back" {
  written = "7:00am–8:30am, 2:30–6:00, Room 2 3:00–4:00, break 4:00–4:15"
  expect tidied(written) == written
}

test "a mistake is explained" {
  expect tidied("3-6, Gym 4-5").starts_with("“Gym 4-5” isn't hours")
  expect tidied("Maple 3-4:01, A 4-6")
    == "Nobody can be in two rooms at once, and 4:00–4:01 is booked twice."
  expect tidied("3-8, break 7-7:15") == "The break at 7:00am–7:15am isn't during this shift."
}

test "a visit takes an adult out of their room, and a break out of every room" {
  shift = read_shift("1-6, A 3-5, break 4-4:30", school)
  dana = Adult {
    id: 1,
    name: "Dana",
    room: 1,
    week: [Shift {}, shift, Shift {}, Shift {}, Shift {}],
  }

  minutes = [779, 780, 899, 900, 959, 960, 989, 990, 1020, 1079, 1080]
  expect minutes.map(it => dana.room_at(:tuesday, it) else 0) == [0, 1, 1, 3, 3, 0, 0, 3, 1, 1, 0]
  expect dana.room_at(:monday, 900) is none
}

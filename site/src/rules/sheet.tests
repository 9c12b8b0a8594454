import ./fixtures { sheet_of }

test "a room stays while anybody is placed in it, even for a visit" {
  var sheet = sheet_of([(6, "Red", "3-5")], [("Ann", "Blue", "3-5, Green 4-5")])
  gone = each(1, 2, 3)
  expect sheet.set_rooms(sheet.rooms.filter(room => room.id != gone)) fails Refusal.room_in_use

  sheet.remove_child(1)
  sheet.remove_adult(1)
  sheet.set_rooms(sheet.rooms.filter(room => room.id != gone))
  expect sheet.rooms.size == 2
}

test "there's always a room, and no two share a name" {
  var sheet = sheet_of([], [])
  twins = [Room { id: 1, name: "Red", capacity: 4 }, Room { id: 2, name: "RED ", capacity: 4 }]
  expect sheet.set_rooms([]) fails Refusal.no_rooms
  expect sheet.set_rooms(twins) fails Refusal.room_twice
}

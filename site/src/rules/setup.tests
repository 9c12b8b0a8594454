import ./entries { Entry, enter_adult, enter_child }
import ./fixtures { empty_sheet }
import ./people { Adult, Child, Shift }

test "a room, a ratio, a child and an adult can be added, whatever ids a file has" (id: Id) {
  var sheet = empty_sheet()
  sheet.set_rooms([Room { id, name: "Red", capacity: 4 }])
  sheet.put_child(Child { id, name: "Bo", age: 6, room: id, week: [[], [], [], [], []] })
  sheet.put_adult(Adult { id, name: "Ann", room: id, week: List.filled(5, Shift {}) })

  var setup = setup_of(sheet)
  setup.add_room()
  setup.add_band()
  expect setup.rooms[1].id != id and Set.of(setup.bands.map(it => it.id)).size == 4

  enter_child(edit sheet, Entry { name: "Cy", age: "6", room: "Red" })
  enter_adult(edit sheet, Entry { name: "Di", room: "Red" })
  expect sheet.children.size == 2 and sheet.staff.size == 2
}

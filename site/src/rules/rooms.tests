fn meant_among(names: [Str], text: Str) -> Text {
  rooms = List.filled_by(names.size, i => Room { id: i, name: names[i], capacity: 1 })
  room_meant(rooms, text)?.name else "none"
}

test "a room is meant by its whole name, or by a beginning that's its alone" {
  names = ["Room 10", "Room 1", "École", "Big room"]
  expect ["room 1", "ROOM 10", "éc", " big  r"].map(it => meant_among(names, it))
    == ["Room 1", "Room 10", "École", "Big room"]
  expect meant_among(names, each("Room", "Room 100", "cole", "1")) == "none"
}

test "blank text means no room, even if there's only one" {
  expect meant_among(["Oak"], each("", " ")) == "none"
}

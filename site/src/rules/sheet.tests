import json
import ./fixtures {
  acorn, acorn_joins_maple, kept_on_monday, maple, maple_joins_oak, oak, sheet_of, three_rooms,
}

test "a room stays while anybody is placed in it, even for a visit" {
  var sheet = sheet_of([(6, "Red", "3-5")], [("Ann", "Blue", "3-5, Green 4-5")])
  gone = each(1, 2, 3)
  expect sheet.set_rooms(sheet.rooms.filter(room => room.id != gone)) fails room_in_use

  sheet.remove_child(1)
  sheet.remove_adult(1)
  sheet.set_rooms(sheet.rooms.filter(room => room.id != gone))
  expect sheet.rooms.size == 2
}

test "there's always a room, and no two share a name" {
  var sheet = sheet_of([], [])
  twins = [Room { id: 1, name: "Red", capacity: 4 }, Room { id: 2, name: "RED ", capacity: 4 }]
  expect sheet.set_rooms([]) fails no_rooms
  expect sheet.set_rooms(twins) fails room_twice
}

test "a room stays while a plan names it, as a guest or a host" {
  var sheet = kept_on_monday([acorn_joins_maple])
  sheet.remove_everyone()
  sheet.set_rooms(sheet.rooms.filter(room => room.id != oak).reversed())
  gone = each(acorn, maple)
  expect sheet.set_rooms(sheet.rooms.filter(room => room.id != gone)) fails room_in_plan

  sheet.remove_plans()
  sheet.set_rooms(sheet.rooms.filter(room => room.id != gone))
  expect sheet.rooms.size == 1
}

test "plans are saved with the sheet, and an older sheet opens with none" {
  planned = kept_on_monday([acorn_joins_maple, maple_joins_oak])
  expect json.decode<Sheet>(json.encode(planned)) == planned
  older = json.encode(planned).cut_text(`,"plans"`).0 + "}"
  expect not older.contains("guest") and json.decode<Sheet>(older) == three_rooms()
}

test "a copy that was downloaded in January 2027 still opens, and is written the same" {
  saved = [
    `{"title":"Test","ratios":{"bands":[{"from_age":0,"per_adult":4}]},`,
    `"rooms":[{"id":30,"name":"Acorn","capacity":6},{"id":10,"name":"Maple","capacity":7}],`,
    `"children":[{"id":1,"name":"Kim","age":4,"room":30,`,
    `"week":[[{"from":900,"to":1020}],[],[],[],[]]}],`,
    `"staff":[{"id":1,"name":"Ann","room":10,"week":[{"hours":[{"from":900,"to":1080}],`,
    `"visits":[{"room":30,"span":{"from":900,"to":960}}],"breaks":[{"from":960,"to":975}]}`,
    `,{"hours":[],"visits":[],"breaks":[]}`.repeat(4),
    `]}],"plans":[[{"guest":30,"host":10,"from":990}],[],[],[],[]]}`,
  ].join("")
  sheet = json.decode<Sheet>(saved)
  expect sheet.plans[0] == [acorn_joins_maple] and json.encode(sheet) == saved
}

test "a file is refused if its plan could lose somebody, or reopen a room" {
  (good, bad) = each(
    (`"host":20`, `"host":99`),
    (`"guest":30`, `"guest":99`),
    (`"host":20`, `"host":10`),
    (`"host":20`, `"host":30`),
    (`"guest":10`, `"guest":30`),
    (`"host":20,"from":1035`, `"host":20,"from":989`),
    (`"host":20,"from":1035`, `"host":20,"from":1440`),
  )
  saved = json.encode(kept_on_monday([acorn_joins_maple, maple_joins_oak]))
  expect json.try_decode<Sheet>(saved.replace(good, bad)) is none
}

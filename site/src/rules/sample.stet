// The made-up program that a first visit shows. Its ratios aren't those of any authority.
import ./entries { Entry, enter_adult, enter_child }
import ./ratios { Band, Ratios }
import ./rooms { Room }
import ./sheet { Sheet }

pub const sample_title = "Sample week"

// A child has the same hours on each day that isn't a dash.
const children = [
  ("Ivy Chen", 4, "Acorn", "2:30-4:30", "MTWT-"),
  ("Theo Marsh", 4, "Acorn", "2:30-4", "M-W-F"),
  ("Amara Obi", 5, "Acorn", "2:45-4:15", "MTWTF"),
  ("Ben Kowalski", 5, "Acorn", "2:45-4:45", "M-WT-"),
  ("Cleo Park", 5, "Acorn", "2:45-5", "MTWT-"),
  ("Diego Ruiz", 5, "Acorn", "2:45-5:15", "MTWTF"),
  ("Esme Hart", 5, "Acorn", "2:45-5:30", "M-WT-"),
  ("Finn Doyle", 5, "Acorn", "2:45-5:45", "MTWTF"),
  ("Gia Romano", 5, "Acorn", "2:45-6", "MTWTF"),
  ("Hana Sato", 6, "Maple", "3-4", "MTWTF"),
  ("Isaac Levy", 6, "Maple", "3-4:30", "MTWT-"),
  ("Jade Nguyen", 7, "Maple", "3-4:30", "M-W-F"),
  ("Kofi Mensah", 7, "Maple", "3-4:45", "MTWTF"),
  ("Lila Shah", 6, "Maple", "3-5", "MTWT-"),
  ("Mateo Cruz", 7, "Maple", "3-5", "MTWTF"),
  ("Nora Quinn", 6, "Maple", "3-5:15", "MTWTF"),
  ("Omar Haddad", 7, "Maple", "3-5:30", "MTWT-"),
  ("Pia Berg", 6, "Maple", "3:20-5:30", "MTWTF"),
  ("Quincy Bell", 8, "Maple", "3:20-5:45", "MTWTF"),
  ("Ruby Stone", 8, "Maple", "3:20-6", "MTWT-"),
  ("Sam Okafor", 9, "Oak", "3:15-4", "MTWTF"),
  ("Tess Walker", 10, "Oak", "3:15-4", "MTWT-"),
  ("Uma Rao", 9, "Oak", "3:15-4:30", "MTWTF"),
  ("Victor Lam", 11, "Oak", "3:15-4:30", "M-W--"),
  ("Wren Ellis", 8, "Oak", "3:15-4:40", "MTWTF"),
  ("Xavi Torres", 10, "Oak", "3:15-5", "MTWT-"),
  ("Yara Aziz", 9, "Oak", "3:15-5", "MTWTF"),
  ("Zeke Foster", 11, "Oak", "3:15-5:10", "MTWTF"),
  ("Ada Novak", 10, "Oak", "3:15-5:20", "MTWT-"),
  ("Bram Visser", 9, "Oak", "3:15-5:30", "MTWTF"),
  ("Cora Diaz", 8, "Oak", "3:15-5:30", "MTWTF"),
  ("Dev Patel", 11, "Oak", "3:15-3:45, 4:45-5:45", "MTWT-"),
  ("Elsa Lind", 10, "Oak", "3:15-6", "MTWTF"),
  ("Felix Grant", 9, "Oak", "3:15-6", "MTWTF"),
]

// An adult has a usual shift, and perhaps another on one day, which counts from Monday as 0.
const staff: List<(Text, Text, Text, (Int, Text)?)> = [
  ("Rosa", "Acorn", "2:15-6, break 4:45-5", none),
  ("Jonah", "Acorn", "2:30-4:30", (0, "2:30-4:29")),
  ("Priya", "Maple", "2:45-6, break 4-4:15", none),
  ("Marcus", "Maple", "3:15-5", none),
  ("Luis", "Oak", "3-6", (3, "3-5:30")),
  ("Dana", "Oak", "3:15-5:30, Maple 4-4:15, Acorn 4:45-5", (0, "3:15-5:30, Acorn 4:45-5")),
]

fn build_sample() -> Sheet {
  bands = [
    Band { from_age: 0, per_adult: 6 },
    Band { from_age: 5, per_adult: 8 },
    Band { from_age: 8, per_adult: 12 },
  ]
  rooms = [
    Room { id: 1, name: "Acorn", capacity: 12 },
    Room { id: 2, name: "Maple", capacity: 12 },
    Room { id: 3, name: "Oak", capacity: 14 },
  ]

  var sheet = Sheet(sample_title, Ratios(bands), rooms)
  for (name, age, room, hours, attends) in children {
    days = List.filled_by(5, day => Text(if attends[day] == '-' { "" } else { hours }))
    enter_child(edit sheet, Entry { name, age: "{age}", room, days })
  }

  for (name, room, usual, exception) in staff {
    var days = List.filled(5, usual)
    if exception is some((day, shift)) { days[day] = shift }
    enter_adult(edit sheet, Entry { name, room, days })
  }

  sheet
}

pub fn sample_sheet() -> Sheet {
  build_sample() catch _ { panic("the sample has a mistake") }
}

import ./clock { time_text }
import ./fixtures { acorn_joins_maple, blue, green, kept_on_monday, maple, oak, pm, red, sheet_of }
import ./preview { preview_merger }
import ./rooms { room_name }

const all_afternoon = [("Ann", "Red", "3-6"), ("Bea", "Blue", "3-6"), ("Cy", "Green", "3-6")]

fn described(counts: DayCounts) -> List<Text> {
  rooms = counts.rooms.map(it => it.room)
  suggestions(counts).map(it => {
    "{room_name(rooms, it.guest)} to {room_name(rooms, it.host)} at {time_text(it.from)}"
  })
}

// Each group is how many children there are, and their age, room and hours.
fn counts_of(groups: [(Int, Int, Str, Str)], staff: [(Str, Str, Str)]) -> DayCounts {
  var children = List<(Int, Str, Str)>()
  for (count, age, room, hours) in groups { children.grow_by(count, (age, room, hours)) }
  DayCounts(sheet_of(children, staff), :monday)
}

test "rooms merge into the larger one at the minute that it's just full" {
  counts = counts_of(
    [(2, 9, "Red", "3-6"), (4, 9, "Blue", "3-6"), (1, 9, "Blue", "3-4:47")],
    all_afternoon,
  )
  expect described(counts) == ["Red to Blue at 4:47"]
  expect outcome_of(counts, suggestions(counts)[0]) == Outcome { places: 6, most_children: 6 }
}

test "a child who comes late, even for a minute, puts the merger off" {
  counts = counts_of(
    [(2, 9, "Red", "3-6"), (4, 9, "Blue", "3-6"), (1, 9, "Red", "5:30-5:31")],
    all_afternoon,
  )
  expect described(counts) == ["Red to Blue at 5:31"]
}

test "the youngest child of either room sets the merged ratio" {
  counts =
    counts_of([(1, 4, "Red", "3-6"), (3, 9, "Blue", "3-6"), (1, 9, "Blue", "3-5")], all_afternoon)
  expect described(counts) == ["Red to Blue at 5:00"]
}

test "rooms that never have children at the same time aren't merged" {
  expect described(counts_of([(1, 9, "Red", "3-4"), (1, 9, "Blue", "4-6")], all_afternoon)) == []
  expect described(counts_of([], all_afternoon)) == []
}

test "nor are rooms that would end the day uncovered" {
  expect described(counts_of([(1, 9, "Red", "3-6"), (1, 9, "Blue", "3-6:01")], all_afternoon)) == []
}

test "a merger can free an adult, and cover for one who has left" {
  counts = counts_of(
    [(1, 9, "Red", "4-5:30"), (2, 9, "Blue", "3-6")],
    [("Ann", "Red", "3-5"), ("Bea", "Blue", "3-6")],
  )
  expect described(counts) == ["Red to Blue at 4:00"]
  outcome = outcome_of(counts, suggestions(counts)[0])
  expect outcome
    == Outcome { places: 6, most_children: 3, minutes_freed: 90, covers_shortage: true }
}

test "a second merger counts the children of the first" {
  groups = [
    (2, 9, "Red", "3-6"), (2, 9, "Blue", "3-6"), (1, 9, "Blue", "3-5"), (2, 9, "Green", "3-6"),
  ]
  var counts = counts_of(groups, all_afternoon)
  expect described(counts)
    == ["Red to Blue at 3:00", "Green to Red at 3:00", "Green to Blue at 3:00"]

  preview_merger(edit counts, red, blue)
  expect described(counts) == ["Green to Blue at 5:00"]
  preview_merger(edit counts, green, blue)
  preview_merger(edit counts, green, blue)
  expect counts.previewed().size == 2
  expect counts.rooms.map(it => it.minutes[pm(4, 59)].children) == [0, 5, 2]
  expect counts.rooms.map(it => it.minutes[pm(5, 0)].children) == [0, 6, 0]
  expect counts.rooms.map(it => it.minutes[pm(5, 0)].adults) == [0, 3, 0]
}

test "an adult follows each merger from its first minute, except on a break" {
  children = [(9, "Red", "4-6"), (9, "Green", "3-6"), (9, "Blue", "5-6")]
  sheet = sheet_of(children, all_afternoon + [("Di", "Green", "3-6, break 5:10-5:20")])
  var counts = DayCounts(sheet, :monday)
  preview_merger(edit counts, green, red)
  preview_merger(edit counts, red, blue)
  minutes = [pm(3, 59), pm(4, 0), pm(4, 59), pm(5, 0), pm(5, 10), pm(5, 20), pm(6, 0)]
  expect minutes.map(it => counts.room_of(sheet.staff[3], it) else 0) == [3, 1, 1, 2, 0, 2, 0]
  expect minutes.map(it => Int(counts.rooms[1].minutes[it].adults)) == [1, 1, 1, 4, 3, 4, 0]
}

test "suggestions and previews carry on from the last kept merger" {
  sheet = kept_on_monday([acorn_joins_maple])
  var counts = DayCounts(sheet, :monday)
  expect described(counts) == ["Maple to Oak at 5:15"]
  preview_merger(edit counts, maple, oak)
  expect [pm(5, 14), pm(5, 15)].map(it => counts.room_of(sheet.staff[0], it) else 0) == [maple, oak]

  late = kept_on_monday([Merger { ..acorn_joins_maple, from: pm(5, 20) }])
  expect described(DayCounts(late, :monday)) == ["Maple to Oak at 5:20"]
}

// Random afternoons are a few minutes long, so that people often come and go together.
type Few = Int where 0 <= it <= 5
type RoomNumber = Int where 0 <= it <= 2
data Stay { room: RoomNumber, start: Few, extra: Few, years: Few }

const room_names = ["Red", "Blue", "Green"]
const room_ids = [red, blue, green]
const capacities = [4, 6, 3]

fn Stay.hours(self) -> Text { "3:0{@start}-3:{(@start + @extra + 1).zero_pad(2)}" }

fn present(stays: [Stay], rooms: [Int], minute: Int) -> List<Stay> {
  stays.filter(it => rooms.has(it.room) and it.start <= minute <= it.start + it.extra)
}

// This is written from the brief and the fixture's ratios, and shares no code with the rules.
fn model_start(children: [Stay], adults: [Stay], guest: Int, host: Int) -> Int? {
  for start in 0..12 {
    var works = [guest, host].all(room => not present(children, [room], start).is_empty())
    for minute in start..12 {
      ages = present(children, [guest, host], minute).map(it => 4 + it.years)
      per_adult = if ages.any(age => age < 5) {
        2
      } else if ages.any(age => age < 8) {
        3
      } else {
        5
      }

      supervised = present(adults, [guest, host], minute).size * per_adult
      if ages.size > min(capacities[host], supervised) { works = false }
    }

    if works { return pm(3, start) }
  }

  none
}

test "every pair that can merge is suggested, at its earliest" (
  drawn: List<Stay>,
  helpers: List<Stay>,
) {
  regulars = List.filled_by(3, room => Stay { room, start: 3, extra: 5, years: 5 })
  children = regulars + drawn[..min(drawn.size, 12)]
  adults = regulars[..2] + helpers[..min(helpers.size, 6)]
  (child_hours, adult_hours) = (children.map(it => it.hours()), adults.map(it => it.hours()))
  names = List.filled_by(adults.size, i => "Adult {i}")
  var typed_children = List<(Int, Str, Str)>(), typed_staff = List<(Str, Str, Str)>()
  for i, it in children {
    typed_children.push((4 + it.years, room_names[it.room], child_hours[i]))
  }

  for i, it in adults {
    typed_staff.push((names[i], room_names[it.room], adult_hours[i]))
  }

  found = suggestions(DayCounts(sheet_of(typed_children, typed_staff), :monday))
  for (a, b) in [(0, 1), (0, 2), (1, 2)] {
    starts =
      [(a, b), (b, a)].filter_map(((guest, host)) => model_start(children, adults, guest, host))
    pair = [room_ids[a], room_ids[b]]
    suggested = found.first_where(it => pair.has(it.guest) and pair.has(it.host))
    expect suggested?.from == starts.min()
  }
}

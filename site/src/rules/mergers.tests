import ./clock { time_text }
import ./fixtures { pm, sheet_of }

const all_afternoon = [("Ann", "Red", "3-6"), ("Bea", "Blue", "3-6"), ("Cy", "Green", "3-6")]

fn described(plan: DayPlan) -> List<Text> {
  plan.suggestions().map(it => {
    "{plan.rooms[it.guest].room.name} to {plan.rooms[it.host].room.name} at {time_text(it.from)}"
  })
}

// Each group is how many children there are, and their age, room and hours.
fn plan_of(groups: [(Int, Int, Str, Str)], staff: [(Str, Str, Str)]) -> DayPlan {
  var children = List<(Int, Str, Str)>()
  for (count, age, room, hours) in groups { children.grow_by(count, (age, room, hours)) }
  DayPlan(sheet_of(children, staff), :monday)
}

test "rooms merge into the larger one at the minute that it's just full" {
  plan =
    plan_of([(2, 9, "Red", "3-6"), (4, 9, "Blue", "3-6"), (1, 9, "Blue", "3-4:47")], all_afternoon)
  expect described(plan) == ["Red to Blue at 4:47"]
  expect plan.outcome(plan.suggestions()[0]) == Outcome { most_children: 6 }
}

test "a child who comes late, even for a minute, puts the merger off" {
  plan = plan_of(
    [(2, 9, "Red", "3-6"), (4, 9, "Blue", "3-6"), (1, 9, "Red", "5:30-5:31")],
    all_afternoon,
  )
  expect described(plan) == ["Red to Blue at 5:31"]
}

test "the youngest child of either room sets the merged ratio" {
  plan =
    plan_of([(1, 4, "Red", "3-6"), (3, 9, "Blue", "3-6"), (1, 9, "Blue", "3-5")], all_afternoon)
  expect described(plan) == ["Red to Blue at 5:00"]
}

test "rooms that never have children at the same time aren't merged" {
  expect described(plan_of([(1, 9, "Red", "3-4"), (1, 9, "Blue", "4-6")], all_afternoon)) == []
  expect described(plan_of([], all_afternoon)) == []
}

test "nor are rooms that would end the day uncovered" {
  expect described(plan_of([(1, 9, "Red", "3-6"), (1, 9, "Blue", "3-6:01")], all_afternoon)) == []
}

test "a merger can free an adult, and cover for one who has left" {
  plan = plan_of(
    [(1, 9, "Red", "4-5:30"), (2, 9, "Blue", "3-6")],
    [("Ann", "Red", "3-5"), ("Bea", "Blue", "3-6")],
  )
  expect described(plan) == ["Red to Blue at 4:00"]
  outcome = plan.outcome(plan.suggestions()[0])
  expect outcome == Outcome { most_children: 3, minutes_freed: 90, covers_shortage: true }
}

test "a second merger counts the children of the first" {
  groups = [
    (2, 9, "Red", "3-6"), (2, 9, "Blue", "3-6"), (1, 9, "Blue", "3-5"), (2, 9, "Green", "3-6"),
  ]
  var plan = plan_of(groups, all_afternoon)
  expect described(plan) == ["Red to Blue at 3:00", "Green to Red at 3:00", "Green to Blue at 3:00"]

  plan.merge(0, 1)
  expect described(plan) == ["Green to Blue at 5:00"]
  plan.merge(2, 1)
  plan.merge(2, 1)
  expect plan.mergers.size == 2
  expect plan.rooms.map(it => it.minutes[pm(4, 59)].children) == [0, 5, 2]
  expect plan.rooms.map(it => it.minutes[pm(5, 0)].children) == [0, 6, 0]
  expect plan.rooms.map(it => it.minutes[pm(5, 0)].adults) == [0, 3, 0]
}

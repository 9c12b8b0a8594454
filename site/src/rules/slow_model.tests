// A slow model of closing plans, copies, cover, early leaves and enrolling, tried on random
// afternoons. It's written from the rules in README.md, and shares no code with them. An afternoon
// is twelve slots of five minutes, so that times often tie.
import ./copying { copy_plan }
import ./cover { send_cover }
import ./day_counts { DayCounts }
import ./doubt { would_be_refused }
import ./entries { read_workday }
import ./fixtures { empty_sheet }
import ./keeping { keep, remove_merger, retime, trouble_with }
import ./leaving { early_leaves, send_home }
import ./mergers { Merger, closed_by }
import ./people { Adult, Child, Shift, Visit }
import ./preview { preview_merger }
import ./rooms { Id }
import ./sheet { Sheet }
import ./shift_text { write_shift }
import ./spans { Minute, Span }
import ./suggestions { suggestions }
import ./trial { enroll }

type Slot = Int where 0 <= it <= 11
type Place = Int where 1 <= it <= 3
data Stay { room: Place, one_end: Slot, other_end: Slot }
data Worker { usual: Stay, visit: Stay?, rest: Stay? }

type Step =
  | add(guest: Place, host: Place, slot: Slot)
  | move(which: Slot, slot: Slot)
  | remove(which: Slot)
  | keep_suggestion(which: Slot)
  | copy_from_friday(mergers: List<(Place, Place, Slot)>)
  | go_home(which: Slot)
  | cover(Stay)
  | enroll(Stay)
  | arrive(Stay)

const capacities = [0, 4, 6, 3]
const places: List<Int> = [1, 2, 3]

fn minute_of(slot: Int) -> Minute { 15 * 60 + slot * 5 }

fn Stay.span(self) -> Span {
  Span { from: minute_of(min(@one_end, @other_end)), to: minute_of(max(@one_end, @other_end) + 1) }
}

fn Stay.child(self, id: Id) -> Child {
  Child { id, name: "Kid", age: 4 + @one_end, room: @room, week: [[@span()], [], [], [], []] }
}

fn Worker.adult(self, id: Id) -> Adult {
  var shift = Shift { hours: [@usual.span()] }
  if @visit is some(stay) {
    shift.visits.push(Visit { room: stay.room, span: stay.span() })
  }

  if @rest is some(stay) { shift.breaks.push(stay.span()) }
  Adult { id, name: "Adult {id}", room: @usual.room, week: [shift] + List.filled(4, Shift {}) }
}

fn afternoon(workers: [Worker]) -> Sheet {
  var sheet = empty_sheet()
  for room in 1..=3 {
    usual = Stay { room, one_end: 11, other_end: 0 }
    sheet.put_child(Stay { ..usual, one_end: 8 + room }.child(room))
    sheet.put_adult(Worker { usual, visit: none, rest: none }.adult(room))
  }

  for i, worker in workers {
    adult = worker.adult(i + 4)
    if not would_be_refused(adult.week[0]) { sheet.put_adult(adult) }
  }

  sheet
}

fn covers(spans: [Span], slot: Int) -> Bool { spans.any(it => it.from <= minute_of(slot) < it.to) }

fn model_room(plan: [Merger], room: Id, slot: Int) -> Id {
  closed = plan.first_where(it => it.guest == room and it.from <= minute_of(slot)) else return room
  model_room(plan, closed.host, slot)
}

fn model_place(plan: [Merger], adult: Adult, slot: Int) -> Id? {
  shift = adult.week[0]
  if covers(shift.breaks, slot) { return none }
  visited = shift.visits.first_where(it => covers([it.span], slot))?.room
  if visited is none and not covers(shift.hours, slot) { return none }
  model_room(plan, visited else adult.room, slot)
}

data Heads { children: Int, adults: Int, spare: Int, is_sound: Bool }

fn model_heads(sheet: Sheet, plan: [Merger], room: Id, slot: Int) -> Heads {
  here = sheet.children.filter(
    it => covers(it.week[0], slot) and model_room(plan, it.room, slot) == room
  )
  per_adult = if here.any(it => it.age < 5) {
    2
  } else if here.any(it => it.age < 8) {
    3
  } else {
    5
  }

  adults = sheet.staff.count(it => model_place(plan, it, slot) == room)
  spare = adults - (here.size + per_adult - 1) / per_adult
  Heads {
    children: here.size,
    adults,
    spare,
    is_sound: spare >= 0 and here.size <= capacities[room],
  }
}

fn model_trouble(sheet: Sheet, plan: [Merger], merger: Merger) -> (Id, Int)? {
  for slot in 0..12 {
    room = model_room(plan, merger.guest, slot)
    if minute_of(slot) >= merger.from and not model_heads(sheet, plan, room, slot).is_sound {
      return (room, minute_of(slot))
    }
  }

  none
}

// Returns the plan with the merger in it, or none if that's refused.
fn model_keep(sheet: Sheet, others: [Merger], merger: Merger) -> List<Merger>? {
  slot = (merger.from - minute_of(0)) / 5
  plan = (others + [merger]).sorted_by(it => it.from)
  is_allowed = merger.guest != merger.host
    and [merger.guest, merger.host].all(it => model_heads(sheet, others, it, slot).children > 0)
    and plan.all(a => plan.count(b => b.guest == a.guest) == 1)
    and plan.all(a => plan.all(b => b.host != a.guest or b.from <= a.from))
  if is_allowed and model_trouble(sheet, plan, merger) is none { plan } else { none }
}

// Each is an adult, when they could leave, and the minutes saved.
fn model_leaves(sheet: Sheet) -> List<(Id, Int, Int)> {
  var found = List<(Id, Int, Int)>()
  for adult in sheet.staff {
    var at = 0, saved = 0
    for slot in 0..12 {
      room = model_place(sheet.plans[0], adult, slot) else continue
      spare = places.map(it => model_heads(sheet, sheet.plans[0], it, slot).spare)
      saved += 5
      if spare[room - 1] < 1 or spare.any(it => it < 0) { (at, saved) = (minute_of(slot + 1), 0) }
    }

    if saved >= 15 {
      found.insert(found.count(it => it.2 >= saved), (adult.id, at, saved))
    }
  }

  found
}

fn pick<T: Copy + Owned>(choices: [T], which: Int) -> T? {
  copy try choices.get(which % max(choices.size, 1))
}

// Takes the step, and returns the plan that the model expects after it.
fn take_step(edit sheet: Sheet, step: Step) -> List<Merger> {
  (before, kept) = (copy sheet, copy sheet.plans[0])
  match step {
    :add(guest, host, slot) => {
      merger = Merger { guest, host, from: minute_of(slot) }
      keep(edit sheet, :monday, merger) catch _ {}
      return model_keep(before, kept, merger) else kept
    }
    :move(which, slot) => if pick(kept, which) is some(merger) {
      retime(edit sheet, :monday, merger, minute_of(slot)) catch _ {}
      moved = Merger { ..merger, from: minute_of(slot) }
      return model_keep(before, kept.filter(it => it != merger), moved) else kept
    }
    :remove(which) => if pick(kept, which) is some(merger) {
      remove_merger(edit sheet, :monday, merger)
      return kept.filter(it => it != merger)
    }
    :keep_suggestion(which) => {
      var preview = DayCounts(sheet, :monday)
      merger = pick(suggestions(preview), which) else return kept
      preview_merger(edit preview, merger.guest, merger.host)
      keep(edit sheet, :monday, merger)
      expect DayCounts(sheet, :monday).rooms == preview.rooms
      return preview.mergers
    }
    :copy_from_friday(mergers) => {
      var wanted = List<Merger>()
      for (guest, host, slot) in mergers.sorted_by(it => it.2) {
        if guest != host and wanted.all(it => it.guest != guest and it.guest != host) {
          wanted.push(Merger { guest, host, from: minute_of(slot) })
        }
      }

      sheet.set_plan(:friday, wanted)
      outcome = copy copy_plan(edit sheet, :friday)[0]
      troubles = wanted.filter_map(it => model_trouble(before, wanted, it))
      if outcome is :does_not_fit(trouble) {
        expect troubles.has((trouble.room.id, trouble.minute))
        expect troubles.all(it => it.1 >= trouble.minute)
      }

      // Nobody comes on the other days, so any plan fits them.
      expect sheet.plans[1..].all(it => it == wanted)
      if troubles.is_empty() { return wanted }
    }
    :go_home(which) => {
      leave = pick(early_leaves(DayCounts(sheet, :monday), sheet.staff), which) else return kept
      send_home(edit sheet, :monday, leave)
      for i, adult in before.staff {
        for slot in 0..12 {
          has_left = adult.id == leave.adult and minute_of(slot) >= leave.at
          expect model_place(kept, sheet.staff[i], slot)
            == if has_left { none } else { model_place(kept, adult, slot) }
        }
      }
    }
    :cover(stay) => send_cover(edit sheet, :monday, Visit { room: stay.room, span: stay.span() })
    :enroll(stay) => {
      var tried = copy before
      tried.put_child(stay.child(0))
      fits = every slot in 0..12 {
        not covers([stay.span()], slot)
          or model_heads(tried, kept, model_room(kept, stay.room, slot), slot).is_sound
      }

      enroll(edit sheet, stay.child(0))
      expect sheet.children[before.children.size].week[0].is_empty() != fits
    }
    :arrive(stay) => sheet.put_child(stay.child(sheet.new_child_id()))
  }

  kept
}

fn expect_as_modeled(sheet: Sheet) {
  (counts, kept) = (DayCounts(sheet, :monday), sheet.plans[0])
  for room_counts in counts.rooms {
    for slot in 0..12 {
      (tally, heads) =
        (room_counts.minutes[minute_of(slot)], model_heads(sheet, kept, room_counts.room.id, slot))
      expect tally.children == heads.children and tally.adults == heads.adults
      expect tally.adults - tally.needed(sheet.ratios) == heads.spare

      is_open = model_room(kept, room_counts.room.id, slot) == room_counts.room.id
      expect (closed_by(counts.mergers, room_counts.room.id, minute_of(slot)) is none) == is_open
    }
  }

  for merger in kept {
    expect trouble_with(counts, merger).map(it => (it.room.id, Int(it.minute)))
      == model_trouble(sheet, kept, merger)
  }

  expect early_leaves(counts, sheet.staff).map(it => (it.adult, it.at, it.minutes_saved))
    == model_leaves(sheet)
  for adult in sheet.staff {
    expect read_workday(write_shift(adult.week[0], sheet.rooms), sheet.rooms) == adult.week[0]
  }
}

test "plans, counts and early leaves agree with the model" (
  workers: List<Worker>,
  steps: List<Step>,
) {
  set_time_limit(5m)
  var sheet = afternoon(workers[..min(workers.size, 5)])
  for step in steps[..min(steps.size, 12)] {
    before = copy sheet
    expected = take_step(edit sheet, step)
    expect sheet.plans[0] == expected
    expect_as_modeled(sheet)
    if step is not :go_home(_) | :cover(_) | :enroll(_) { continue }

    // None of these makes any room short.
    for room in places {
      for slot in 0..12 {
        expect model_heads(before, expected, room, slot).spare < 0
          or model_heads(sheet, expected, room, slot).spare >= 0
      }
    }
  }
}

// Children and adults, and where each of them is at a given minute.
import json { Json }
import ./names { Name }
import ./ratios { Age }
import ./rooms { Id, Room, has_room }
import ./spans { Span, Weekday, Weekly, is_within }

pub data Child is Json { key id: Id, name: Name, age: Age, room: Id, week: Weekly<List<Span>> }

pub fn Child.is_present(self, day: Weekday, minute: Int) -> Bool {
  is_within(minute, @week[Int(day)])
}

// The counts' claims are all stated through `is_present`, so this one spells it out.
pub proof fn present_until_pickup(child: Child, day: Weekday, minute: Int) {
  claim child.is_present(day, minute)
    == any stay in child.week[Int(day)] { stay.from <= minute < stay.to }
}

// Time that an adult spends in a room that's named, in place of their usual one.
pub data Visit is Json { room: Id, span: Span }

// An adult's day. They work through their `hours` and their `visits`, apart from their `breaks`.
pub data Shift is Json { hours: List<Span> = [], visits: List<Visit> = [], breaks: List<Span> = [] }

pub fn Shift.working_spans(self) -> List<Span> { @hours + @visits.map(visit => visit.span) }

pub data Adult is Json { key id: Id, name: Name, room: Id, week: Weekly<Shift> }

// Returns the room that the adult is scheduled in. Every count of adults goes through here, and
// there's only one answer, so nobody counts in two rooms however their spans overlap.
pub fn Adult.room_at(self, day: Weekday, minute: Int) -> Id? {
  spec today = @week[Int(day)]
  claim (result is not none) == @is_on_duty(day, minute)
  claim if is_within(minute, today.breaks) { result is none }
  claim if result is some(room) {
    if today.visits.any(visit => visit.span.has(minute)) {
      today.visits.any(visit => visit.span.has(minute) and visit.room == room)
    } else {
      room == @room
    }
  }

  shift = @week[Int(day)]
  if is_within(minute, shift.breaks) { return none }
  if shift.visits.first_where(it => it.span.has(minute)) is some(visit) { return visit.room }
  if is_within(minute, shift.hours) { @room } else { none }
}

pub spec fn Adult.is_on_duty(self, day: Weekday, minute: Int) -> Bool {
  shift = @week[Int(day)]
  is_at_work = shift.hours.any(span => span.from <= minute < span.to)
    or shift.visits.any(visit => visit.span.from <= minute < visit.span.to)
  is_at_work and shift.breaks.all(span => minute < span.from or span.to <= minute)
}

pub fn Adult.works_only_in(self, rooms: [Room]) -> Bool {
  has_room(rooms, @room) and @week.all(shift => shift.visits.all(it => has_room(rooms, it.room)))
}

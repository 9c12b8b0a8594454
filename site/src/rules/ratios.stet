// The director's adult-to-child ratios.
import json { Json }

pub const oldest_age = 21

pub type Age = Int where 0 <= it <= oldest_age, "must be a whole number of years, up to 21"
pub type GroupSize = Int where 1 <= it <= 999, "must be a whole number from 1 to 999"

// One adult may look after `per_adult` children, from this age until the next band's.
pub data Band is Json { from_age: Age, per_adult: GroupSize }

pub type RatioProblem = youngest_left_out | ages_out_of_order | older_is_stricter

// The youngest child sets a room's ratio. That only protects the older ones if their own ratio is
// never the stricter, so a table in which it is can't be made.
pub type Ratios { pub readonly bands: List<Band> }
  claim @bands.size > 0 and @bands[0].from_age == 0
  claim ages_rise(@bands) and ratios_loosen(@bands)

pub Ratios is Json

fn ages_rise(bands: [Band]) -> Bool {
  every later in 0..bands.size {
    every earlier in 0..later { bands[earlier].from_age < bands[later].from_age }
  }
}

fn ratios_loosen(bands: [Band]) -> Bool {
  every later in 0..bands.size {
    every earlier in 0..later { bands[earlier].per_adult <= bands[later].per_adult }
  }
}

pub fn Ratios.new(take bands: List<Band>) -> Ratios {
  claim if succeeds { result.bands == old bands }

  if bands.is_empty() or bands[0].from_age != 0 { fail RatioProblem.youngest_left_out }
  if not ages_rise(bands) { fail RatioProblem.ages_out_of_order }
  if not ratios_loosen(bands) { fail RatioProblem.older_is_stricter }
  Ratios { bands }
}

// Returns how many children of this age one adult may look after.
pub fn Ratios.per_adult(self, age: Age) -> GroupSize {
  claim any band in @bands { band.from_age <= age and result == band.per_adult }
  claim every band in @bands {
    if band.from_age <= age { band.per_adult <= result }
  }

  band = @bands.last_where(it => it.from_age <= age) else panic("the first band starts at 0")
  band.per_adult
}

pub fn Ratios.adults_for(self, children: Size, youngest: Age) -> Size {
  // The need is rounded up: that many adults are enough, and one fewer isn't.
  claim result * @per_adult(youngest) >= children
  claim (result - 1) * @per_adult(youngest) < children

  children.ceil_div(@per_adult(youngest))
}

pub fn Ratios.summary(self) -> Text {
  first_ages = if @bands.get(1) is some(next) { "under {next.from_age}" } else { "at any age" }
  older = @bands[1..].map(band => ", 1:{band.per_adult} from {band.from_age}")
  "1:{@bands[0].per_adult} {first_ages}{older.join("")}"
}

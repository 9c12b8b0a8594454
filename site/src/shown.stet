// What's being looked at. None of it is saved.
import ./rules/axis { axis_for }
import ./rules/spans { Weekday }
import ./store

pub var day = Weekday.monday
var wanted_minute = 16 * 60 + 5

pub live axis = axis_for(store.sheet, [@day])
pub live minute = @wanted_minute.clamp(@axis.from, @axis.to - 1)
pub live plan = store.week[Int(@day)]

pub fn show_day(chosen: Weekday) { @day = chosen }

pub fn show_minute(chosen: Int) { @wanted_minute = chosen }

// The sheet, and what's worked out from it for the whole week.
import ./rules/mergers { DayPlan }
import ./rules/sample { sample_sheet }
import ./rules/spans { Weekday }

pub live sheet = sample_sheet()
pub live week = Weekday.all.map(day => DayPlan(@sheet, day))

// What's being looked at. None of it is saved.
import ./rules/spans { Weekday }

pub var day = Weekday.monday

pub fn show_day(chosen: Weekday) { @day = chosen }

// The week that a warehouse's rotas repeat over. Day 1 is a Monday.

import ./recruit { Day }
import ./rules { is_open }

// For each day from Monday to Sunday, whether something happens on it.
pub type Weekdays = [Bool; 7]

pub const every_day: Weekdays = [true; 7]

// Returns a day's position in the week, where Monday is 0.
pub fn weekday(day: Day) -> Size { (day - 1).floor_mod(7) }

pub fn falls_on(day: Day, days: Weekdays) -> Bool {
  claim result == is_open(days, day)

  days[weekday(day)]
}

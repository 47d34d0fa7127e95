// The reef's clock and its seasons. A year has twelve months of thirty days.

pub const minutes_per_day = 1440
pub const days_per_month = 30
pub const days_per_year = 360
pub const sunrise = 6 * 60
pub const noon = 12 * 60
pub const sunset = 18 * 60

// Corals watch for darkness from the end of twilight until three hours later.
pub const dusk = sunset + 30
pub const watch_minutes = 180

pub type Minute = Int where 0 <= it < minutes_per_day
pub type Day = Int where 0 <= it < days_per_year

pub data Date { year: Int, day: Day, minute: Minute }

pub fn Date.next_minute(self) -> Date {
  claim minutes_so_far(result) == minutes_so_far(self) + 1

  if @minute + 1 < minutes_per_day { return Date { ..self, minute: @minute + 1 } }
  if @day + 1 < days_per_year { return Date { ..self, day: @day + 1, minute: 0 } }
  Date { year: @year + 1, day: 0, minute: 0 }
}

pub spec fn minutes_so_far(date: Date) -> Int {
  (date.year * days_per_year + date.day) * minutes_per_day + date.minute
}

pub fn Date.minutes_after(self, other: Date) -> Int {
  claim result == minutes_so_far(self) - minutes_so_far(other)

  days = (@year - other.year) * days_per_year + @day - other.day
  days * minutes_per_day + @minute - other.minute
}

pub fn is_watch(minute: Minute) -> Bool { dusk <= minute < dusk + watch_minutes }

// Nothing happens to a coral from minute to minute in the daytime.
pub fn is_night(minute: Minute) -> Bool { minute >= sunset or minute < sunrise }

claim every minute: Minute {
  if is_watch(minute) { is_night(minute) }
}

// Temperatures are in hundredths of a degree Celsius.
const warmest = 2950
const coldest = 2400
const warmest_day = 240

// The water near the surface, which eases from one extreme to the other in half a year.
pub fn temperature(day: Day) -> Int {
  half = days_per_year / 2
  apart = (day - warmest_day).abs()
  days = min(apart, days_per_year - apart)
  warmest - (warmest - coldest) * days * days * (3 * half - 2 * days) / half.pow(3)
}

expect Date { year: 1, day: 7, minute: 1438 }.next_minute()
  == Date { year: 1, day: 7, minute: 1439 }

expect Date { year: 1, day: 7, minute: 1439 }.next_minute() == Date { year: 1, day: 8, minute: 0 }
expect Date { year: 1, day: 359, minute: 1439 }.next_minute() == Date { year: 2, day: 0, minute: 0 }
expect [60, 150, 240, 330].map(day => temperature(day)) == [2400, 2675, 2950, 2675]

// The moon. How far it trails the sun decides both its phase and when it rises.
import ./calendar { Minute, days_per_month, dusk, minutes_per_day, noon }

const month_minutes = days_per_month * minutes_per_day

// A moon that's nearer to the sun than this is a crescent, too thin for a coral to notice.
const crescent_lag = 300

// Where something is on its daily circle, in minutes from the top. It rises at -360 and sets
// at 360.
pub type HourAngle = Int where -noon <= it < noon

// `age` is the minutes since the moon was new.
pub data Moon { age: Int } where 0 <= age < month_minutes

pub fn Moon.after(self, minutes: Size) -> Moon { Moon { age: (@age + minutes) % month_minutes } }

// The minutes by which it trails the sun. That's 0 when it's new, and half a day when it's full.
pub fn Moon.lag(self) -> Minute { @age / days_per_month }

pub fn Moon.hour_angle(self, minute: Minute) -> HourAngle {
  (minute - @lag()).floor_mod(minutes_per_day) - noon
}

// The moon that stands at this place in the sky at this time of day.
pub fn Moon.placed(hour_angle: HourAngle, minute: Minute) -> Moon {
  claim result.hour_angle(minute) == hour_angle

  Moon { age: (minute - noon - hour_angle).floor_mod(minutes_per_day) * days_per_month }
}

pub fn Moon.is_up(self, minute: Minute) -> Bool { @hour_angle(minute).abs() <= noon / 2 }

// Whether it lights the reef.
pub fn Moon.shines(self, minute: Minute) -> Bool {
  @is_up(minute) and crescent_lag <= @lag() <= minutes_per_day - crescent_lag
}

// How long the sky will stay dark during this evening's watch, for a moon as it is at dusk.
pub fn Moon.dark_minutes(self) -> Int {
  var dark = 0
  for minutes in 0..calendar.watch_minutes {
    if not @after(minutes).shines(dusk + minutes) { dark += 1 }
  }

  dark
}

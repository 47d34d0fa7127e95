// What the page says about the world.
import ../rules/calendar { Date, Day, days_per_month, minutes_per_day }
import ../rules/colony { Stage }
import ../rules/moon { Moon }
import ../rules/species { Species }
import ../sea/world { World }
import ./moon_display

const months: List<Text> =
  "January February March April May June July August September October November December".words()
    .list()
    .map(word => Text(word))

// The hour stands still while days are skipped, so it's left out.
pub fn date(today: Date, is_skipping: Bool) -> Text {
  if is_skipping {
    return "Year {today.year}, {months[today.day / days_per_month]}"
  }

  "Year {today.year}, {day(today.day)}, {clock(today.minute)}"
}

pub fn day(number: Day) -> Text {
  "{months[number / days_per_month]} {number % days_per_month + 1}"
}

pub fn clock(minute: Int) -> Text { "{minute / 60 % 24}:{(minute % 60).zero_pad(2)}" }

// Ids count from 0, and names from 1.
pub fn name(kind: Species, id: Int) -> Text { "{kind.title} {id + 1}" }

pub fn phase(tonight: Moon) -> Text {
  past_full = (tonight.age + minutes_per_day / 2) / minutes_per_day - days_per_month / 2
  match past_full {
    0 => "Full moon"
    1..=7 => "{past_full.with_noun("night", "nights")} past full"
    8..=13 => "Waning moon"
    -13..=-1 => "Waxing moon"
    else => "New moon"
  }
}

fn count_at(sea: World, stage: Stage) -> Int {
  sea.reef.colonies.count(coral => coral.stage == stage)
}

// One sentence on what's most worth noticing now. From here to the end of the file, the first line
// that applies is the one that's told.
pub fn story(sea: World) -> Text {
  if sea.reef.colonies.is_empty() {
    return "The last colony has died. You can found a new reef in the logbook."
  }

  spawning_story(sea) else waiting_story(sea) else resting_story(sea)
}

// News of what's in the water.
fn spawning_story(sea: World) -> Text? {
  if count_at(sea, :spawning) > 0 and count_at(sea, :ready) > 0 {
    return "Rings of scent spread, and neighbors of the same kind answer."
  }

  if sea.spawn.is_hatching {
    return "Larvae swim down in search of bare rock. Only a few will live."
  }

  if not sea.spawn.drifters.is_empty() {
    return "An egg turns gold if it meets another colony’s cloud in time."
  }

  none
}

// What keeps the colonies that have ripe eggs from spawning, if there are any.
fn waiting_story(sea: World) -> Text? {
  is_any_ready = count_at(sea, :ready) > 0
  primed = sea.reef.colonies.filter(coral => coral.stage == :primed)
  if not is_any_ready and primed.is_empty() and count_at(sea, :ripe) == 0 { return none }

  is_night_hidden = not primed.is_empty() and primed.all(coral => sea.lamp.reaches(coral.spot))
  if is_night_hidden and not is_any_ready {
    return "The lamp hides the night from {primed.size.with_noun("colony", "colonies")}."
  }

  is_crescent_up = sea.moon.is_up(sea.date.minute) and not sea.moon.shines(sea.date.minute)
  if is_crescent_up and not moon_display.would_flicker(sea) {
    return "The moon is too thin for the corals to notice."
  }

  if is_any_ready {
    return "It has been dark for long enough. Which will go first?"
  }

  if primed.is_empty() {
    return "Warm water has ripened the eggs. Now the corals wait for a bright evening."
  }

  if not calendar.is_watch(sea.date.minute) {
    return "The corals are waiting for a long darkness after sunset."
  }

  if sea.moon.shines(sea.date.minute) {
    return "The moon is up, and the corals hold on to their eggs."
  }

  "No moon shines. The corals are counting the minutes of darkness."
}

fn resting_story(sea: World) -> Text {
  (year, missed) = (sea.this_year(), count_at(sea, :missed))
  if year.eggs == 0 and missed > 0 {
    return "The water has cooled. {missed.with_noun("colony", "colonies")} missed the night, and absorbed the eggs."
  }

  if year.eggs == 0 {
    return "The corals feed, and put what they can spare into eggs."
  }

  "This year’s {year.eggs.with_noun("egg", "eggs")} left {year.settled.with_noun("new colony", "new colonies")}."
}

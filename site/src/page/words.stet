// What the page says about the world.
import ../rules/calendar { Date, Day, days_per_month, minutes_per_day }
import ../rules/colony { Stage }
import ../rules/moon { Moon }
import ../rules/species { Species }
import ../sea/world { World }

const months: List<Text> =
  "January February March April May June July August September October November December".words()
    .list()
    .map(word => Text(word))

// The hour stands still while days are skipped, so it's left out.
pub fn date(today: Date, is_skipping: Bool) -> Text {
  if is_skipping {
    return "Year {today.year}, {months[today.day / days_per_month]}"
  }

  "Year {today.year}, {day(today.day)}, {clock(today.minute)}"
}

pub fn day(number: Day) -> Text {
  "{months[number / days_per_month]} {number % days_per_month + 1}"
}

pub fn clock(minute: Int) -> Text { "{minute / 60 % 24}:{(minute % 60).zero_pad(2)}" }

// Ids count from 0, and names from 1.
pub fn name(kind: Species, id: Int) -> Text { "{kind.title} {id + 1}" }

pub fn phase(tonight: Moon) -> Text {
  past_full = (tonight.age + minutes_per_day / 2) / minutes_per_day - days_per_month / 2
  match past_full {
    0 => "Full moon"
    1..=7 => "{past_full.with_noun("night", "nights")} past full"
    8..=13 => "Waning moon"
    -13..=-1 => "Waxing moon"
    else => "New moon"
  }
}

fn count_at(sea: World, stage: Stage) -> Int {
  sea.reef.colonies.count(coral => coral.stage == stage)
}

// One sentence on what's most worth noticing now.
pub fn story(sea: World) -> Text {
  if sea.reef.colonies.is_empty() {
    return "The last colony has died. You can found a new reef in the logbook."
  }

  spawning_story(sea) else waiting_story(sea) else resting_story(sea)
}

fn spawning_story(sea: World) -> Text? {
  if count_at(sea, :spawning) > 0 and count_at(sea, :ready) > 0 {
    return "Rings of scent spread, and neighbors of the same kind answer."
  }

  if sea.spawn.is_hatching {
    return "Larvae swim down in search of bare rock. Only a few will live."
  }

  if not sea.spawn.drifters.is_empty() {
    return "An egg turns gold if it meets another colony’s cloud in time."
  }

  if count_at(sea, :ready) > 0 {
    return crescent_story(sea) else "It has been dark for long enough. Which will go first?"
  }

  none
}

fn waiting_story(sea: World) -> Text? {
  primed = sea.reef.colonies.filter(coral => coral.stage == :primed)
  if primed.is_empty() {
    if count_at(sea, :ripe) == 0 { return none }
    return crescent_story(sea)
      else "Warm water has ripened the eggs. Now the corals wait for a bright evening."
  }

  if primed.all(coral => sea.lamp.reaches(coral.spot)) {
    return "The lamp hides the night from {primed.size.with_noun("colony", "colonies")}."
  }

  if crescent_story(sea) is some(told) { return told }
  if not calendar.is_watch(sea.date.minute) {
    return "The corals are waiting for a long darkness after sunset."
  }

  if sea.moon.shines(sea.date.minute) {
    return "The moon is up, and the corals hold on to their eggs."
  }

  "No moon shines. The corals are counting the minutes of darkness."
}

// The viewer can see a moon that the corals can't. While the days race by, this would flicker.
fn crescent_story(sea: World) -> Text? {
  is_unnoticed = sea.moon.is_up(sea.date.minute) and not sea.moon.shines(sea.date.minute)
  if not is_unnoticed or sea.is_racing() { return none }
  "The moon is too thin for the corals to notice."
}

fn resting_story(sea: World) -> Text {
  (year, missed) = (sea.this_year(), count_at(sea, :missed))
  if year.eggs == 0 and missed > 0 {
    return "The water has cooled. {missed.with_noun("colony", "colonies")} missed the night, and absorbed the eggs."
  }

  if year.eggs == 0 {
    return "The corals feed, and put what they can spare into eggs."
  }

  "This year’s {year.eggs.with_noun("egg", "eggs")} left {year.settled.with_noun("new colony", "new colonies")}."
}

expect date(Date { year: 3, day: 228, minute: 1085 }, false) == "Year 3, August 19, 18:05"
expect date(Date { year: 3, day: 359, minute: 900 }, true) == "Year 3, December"

expect [0, 7, 15, 16, 18, 25].map(days => phase(Moon { age: days * minutes_per_day })) == [
  "New moon", "Waxing moon", "Full moon", "1 night past full", "3 nights past full", "Waning moon",
]

test "the story follows a year from the first evening to the next ripening" {
  var sea = World(1), told = List<Text>()
  while sea.date.year == 1 or count_at(sea, :primed) == 0 {
    sea.step(0.1)
    opening = story(sea).words().list()[..3].join(" ")
    if not told.has(opening) { told.push(opening) }
  }

  expect told[..6] == [
    "The corals are", "No moon shines.", "It has been", "Rings of scent", "An egg turns",
    "Larvae swim down",
  ]
  expect told[6].starts_with("This year’s") and told[7..] == ["The corals feed,", "Warm water has"]
}

test "a reef that's kept from spawning is told to have missed its night, and not to be making eggs" {
  set_time_limit(120s)
  var sea = World(1)
  while sea.date.day < 340 {
    sea.move_moon(-300)
    sea.step(0.1)
    expect count_at(sea, :growing) > 0 or not story(sea).contains("into eggs")
  }

  expect count_at(sea, :missed) == 60
  expect story(sea) == "The water has cooled. 60 colonies missed the night, and absorbed the eggs."
}

// These are the page's own steps, since a flicker may last for just one of them.
test "the story doesn't flicker between eggs and larvae" {
  set_time_limit(300s)
  var sea = World(each(1..=3)), told = "", told_since = 0.0
  while sea.date.year <= 4 {
    sea.step(1.0 / 60.0)
    now = story(sea)
    if now == told { continue }
    is_swap = [told, now].all(line => line.starts_with("An egg") or line.starts_with("Larvae"))
    expect not is_swap or sea.seconds - told_since > 2.0
    (told, told_since) = (now, sea.seconds)
  }
}

test "the story goes back to eggs if more come after the larvae have gone" {
  var sea = World(1)
  sea.switch_lamp()
  while not story(sea).starts_with("Larvae") { sea.step(0.1) }
  sea.switch_lamp()
  while sea.date.day == 228 or count_at(sea, :spawning) == 0 or count_at(sea, :ready) > 0 {
    sea.step(0.1)
  }

  expect story(sea).starts_with("An egg turns gold")
}

// The colonies are waiting for the watch, counting the dark, and ready.
test "wherever the moon is put, the story calls it too thin just if it's up and isn't felt" {
  (minute, is_ready) = each((17 * 60 + 15, false), (19 * 60, false), (19 * 60 + 55, true))
  var sea = World(1)
  while sea.date.minute < minute { sea.step(0.1) }
  expect (count_at(sea, :ready) > 0) == is_ready
  for angle in -calendar.noon..calendar.noon {
    sea.move_moon(angle)
    (told, is_up, is_felt) = (story(sea), angle.abs() <= 360, sea.moon.shines(sea.date.minute))
    expect told.contains("too thin") == (is_up and not is_felt)
    expect not (told.contains("No moon") and is_up)
    expect is_felt or not told.contains("hold on")
  }
}

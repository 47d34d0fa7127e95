import ../sea/world_helpers { hold_moon_until, long_step, page_step, run_until }

expect date(Date { year: 3, day: 228, minute: 1085 }, false) == "Year 3, August 19, 18:05"
expect date(Date { year: 3, day: 359, minute: 900 }, true) == "Year 3, December"

expect [0, 7, 15, 16, 18, 25].map(days => phase(Moon { age: days * minutes_per_day })) == [
  "New moon", "Waxing moon", "Full moon", "1 night past full", "3 nights past full", "Waning moon",
]

test "the story follows a year from the first evening to the next ripening" {
  var sea = World(1), told = List<Text>()
  while sea.date.year == 1 or count_at(sea, :primed) == 0 {
    sea.step(page_step)
    opening = story(sea).words().list()[..3].join(" ")
    if not told.has(opening) { told.push(opening) }
  }

  expect told[..6] == [
    "The corals are", "No moon shines.", "It has been", "Rings of scent", "An egg turns",
    "Larvae swim down",
  ]
  expect told[6].starts_with("This year’s") and told[7..] == ["The corals feed,", "Warm water has"]
}

test "a reef that's kept from spawning is told to have missed its night, and not to be making eggs" {
  set_time_limit(120s)
  var sea = World(1)
  while sea.date.day < 340 {
    sea.move_moon(-300)
    sea.step(long_step)
    expect count_at(sea, :growing) > 0 or not story(sea).contains("into eggs")
  }

  expect count_at(sea, :missed) == 60
  expect story(sea) == "The water has cooled. 60 colonies missed the night, and absorbed the eggs."
}

test "a reef that never has a dark night dies in twelve years, and the years go on" {
  set_time_limit(300s)
  var sea = World(1)
  hold_moon_until(edit sea, now => now.reef.colonies.is_empty(), step: long_step)
  expect (sea.date.year, sea.date.day) == (13, 0)
  expect sea.past_years.map(row => row.colonies) == [60, 58, 52, 48, 42, 36, 32, 18, 14, 9, 4, 1]
  expect story(sea) == "The last colony has died. You can found a new reef in the logbook."
  expect sea.past_years.all(row => row.spawned == 0) and not sea.can_go_back()

  hold_moon_until(edit sea, now => now.date.year == 14, step: long_step)
  expect sea.past_years[12].colonies == 0 and not sea.can_go_back()
}

// These are the page's own steps, since a flicker may last for just one of them.
test "the story doesn't flicker between eggs and larvae" {
  set_time_limit(300s)
  var sea = World(each(1..=3)), told = "", told_since = 0.0
  while sea.date.year <= 4 {
    sea.step(page_step)
    now = story(sea)
    if now == told { continue }
    is_swap = [told, now].all(line => line.starts_with("An egg") or line.starts_with("Larvae"))
    expect not is_swap or sea.seconds - told_since > 2.0
    (told, told_since) = (now, sea.seconds)
  }
}

test "the story goes back to eggs if more come after the larvae have gone" {
  var sea = World(1)
  sea.switch_lamp()
  run_until(edit sea, now => story(now).starts_with("Larvae"))
  sea.switch_lamp()
  run_until(
    edit sea,
    now => now.date.day != 228 and count_at(now, :spawning) > 0 and count_at(now, :ready) == 0,
  )
  expect story(sea).starts_with("An egg turns gold")
}

// The colonies are waiting for the watch, counting the dark, and ready.
test "wherever the moon is put, the story calls it too thin just if it's up and isn't felt" {
  (minute, is_ready) = each((17 * 60 + 15, false), (19 * 60, false), (19 * 60 + 55, true))
  var sea = World(1)
  run_until(edit sea, now => now.date.minute >= minute)
  expect (count_at(sea, :ready) > 0) == is_ready
  for angle in -calendar.noon..calendar.noon {
    sea.move_moon(angle)
    (told, is_up, is_felt) = (story(sea), angle.abs() <= 360, sea.moon.shines(sea.date.minute))
    expect told.contains("too thin") == (is_up and not is_felt)
    expect not (told.contains("No moon") and is_up)
    expect is_felt or not told.contains("hold on")
  }
}

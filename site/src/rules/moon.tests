fn after_days(days: Int) -> Moon { Moon { age: days * minutes_per_day } }

test "a full moon rises as the sun sets" {
  expect not after_days(15).is_up(calendar.sunset - 1)
  expect after_days(15).is_up(calendar.sunset)
  expect after_days(15).hour_angle(0) == 0
}

test "each night after the full moon has a longer darkness" {
  expect [14, 15, 16, 17, 18, 19, 20].map(day => after_days(day).dark_minutes())
    == [0, 0, 18, 68, 117, 167, 180]
}

test "a thin crescent doesn't light the reef, though a half moon does" {
  expect after_days(3).is_up(dusk) and not after_days(3).shines(dusk)
  expect after_days(8).shines(dusk)
}

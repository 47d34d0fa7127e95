import ../sea/world_helpers { finish_night }

test "while the months race by, the moon has no place to be seen or pressed, until a pause" {
  var sea = World(1)
  finish_night(edit sea)
  expect MoonDisplay.of(sea, false).place is none and MoonDisplay.of(sea, true).place is not none
}

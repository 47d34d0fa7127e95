import ../sea/world_helpers { august, finish_night, run_to }

test "the reef opens ripe, with its darkness still to come" {
  expect of(World(1), true).map(cue => (cue.outcome, cue.progress))
    == [("60 of 60 ripened", 100), ("0 ready", 0), ("0 spawned", 0)]
}

test "a colony stops counting as ready once it spawns" {
  var sea = World(1)
  run_to(edit sea, august(19, 21, 0))
  waiting = sea.reef.colonies.count(coral => coral.released == 0)
  expect 0 < waiting < 60
  expect of(sea, true)[1..].map(cue => cue.outcome) == ["{waiting} ready", "{60 - waiting} spawned"]

  finish_night(edit sea)
  expect of(sea, true)[1..].map(cue => cue.outcome) == ["0 ready", "60 spawned"]
}

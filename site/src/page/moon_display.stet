// What the page shows of the moon, which it hides whenever it would only be a flicker.
import shading { Vec2 }
import ../rules/moon { HourAngle }
import ../sea/pace
import ../sea/stage
import ../sea/world { World }

// `place` is the middle of the moon or its ring. There's none while they and the track are hidden.
pub data MoonDisplay { place: Vec2?, shows_phase: Bool }

pub fn MoonDisplay.of(sea: World, is_paused: Bool) -> MoonDisplay {
  claim if is_paused { result.place is not none and result.shows_phase }

  shows_phase = is_paused or not would_flicker(sea)

  // The days go more slowly once the eggs are ripe, so the moon itself can be followed.
  if not shows_phase and not pace.has_ripe_eggs(sea.reef) {
    return MoonDisplay { place: none, shows_phase }
  }

  MoonDisplay { place: stage.place_in_sky(F32(sea.moon.hour_angle(sea.date.minute))), shows_phase }
}

// The moon changes at every frame while days are skipped. Once the viewer wants to see tonight, the
// skipping will stop at the next step.
pub fn would_flicker(sea: World) -> Bool { sea.is_skipping and not sea.is_tonight_wanted }

// The viewer sees where the moon has gone, even on a page that isn't paused.
pub proof fn a_moved_moon_shows(sea: World, hour_angle: HourAngle) {
  spec shown = MoonDisplay.of(after_moving(sea, hour_angle), false)
  claim shown.place is not none and shown.shows_phase
}

spec fn after_moving(sea: World, hour_angle: HourAngle) -> World {
  var later = sea
  later.move_moon(hour_angle)
  later
}

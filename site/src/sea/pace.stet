// How fast the reef's clock runs. It lingers on what matters, and races through the rest. The
// corals live through every minute all the same.
import ../rules/calendar { Minute, dusk, minutes_per_day, sunset, watch_minutes }
import ../rules/lamp { Lamp }
import ../rules/moon { Moon }
import ../rules/reef { Reef }
import ../rules/species { least_darkness }

// When whole days are skipped, the picture stays at this hour, so that it doesn't flicker.
pub const afternoon = 15 * 60
pub const evening = sunset - 45
pub const end_of_watch = dusk + watch_minutes

// The clock keeps exactly this pace while there's any spawn in the water, which moves by real time.
// Otherwise a colony that changed the pace would change how far everyone else's spawn got.
pub const spawning: F32 = 6

const expecting: F32 = 13
pub const watching: F32 = 16
const hurrying: F32 = 260

// The pace while the water is clear. `is_wanted` says that the viewer has moved the moon or the
// lamp, and will want to see what follows.
pub fn minutes_per_second(
  corals: Reef,
  minute: Minute,
  is_dark_for_any: Bool,
  is_wanted: Bool,
) -> F32 {
  if corals.colonies.any(coral => coral.stage == :ready) { return expecting }
  if evening <= minute < end_of_watch and (minute < dusk or is_dark_for_any or is_wanted) {
    return watching
  }

  // It slows down as the evening comes near.
  min(hurrying, watching + F32((evening - minute).floor_mod(minutes_per_day)) * 2.2)
}

// Skipping slows down once eggs are ripe, so that the moon can be seen to wax.
pub fn days_per_second(corals: Reef) -> F32 {
  if has_ripe_eggs(corals) { 9 } else { 30 }
}

pub fn has_ripe_eggs(corals: Reef) -> Bool {
  corals.colonies.any(coral => coral.stage is :ripe | :primed)
}

// Whether any colony is waiting for a darkness that the lamp doesn't hide from it.
pub fn is_any_waiting(corals: Reef, light: Lamp) -> Bool {
  corals.colonies.any(coral => coral.stage == :primed and not light.reaches(coral.spot))
}

// Whether any colony could spawn tonight, given the moon as it is this afternoon.
pub fn is_promising(corals: Reef, tonight: Moon, light: Lamp) -> Bool {
  is_any_waiting(corals, light) and tonight.after(dusk - afternoon).dark_minutes() >= least_darkness
}

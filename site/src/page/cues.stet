// How far the reef has got with each of its three cues.
import ../rules/calendar { Minute, dusk }
import ../rules/colony { Colony, adult_age }
import ../rules/lamp { Spot }
import ../rules/reef
import ../sea/world { World }
import ./words

// `progress` is in percent. `reading` is what the corals feel, and `outcome` is how many have
// got that far. A colony that spawns is no longer ready.
pub data Cue { key name: Text, reading: Text, outcome: Text, progress: Int }

const middle_of_reef = Spot { x: 800, y: 700 }

pub fn of(sea: World, shows_phase: Bool) -> List<Cue> {
  adults = sea.reef.colonies.filter(coral => coral.age >= adult_age)
  degrees = F64(reef.temperature_at(middle_of_reef, sea.date.day)) / 100.0
  ripened = adults.count(coral => coral.stage != :growing)
  ready = adults.count(coral => coral.stage == :ready)
  spawned = adults.count(coral => coral.released > 0)
  [
    Cue {
      name: "Warmth",
      reading: "{degrees.to_fixed(1)} °C",
      outcome: "{ripened} of {adults.size} ripened",
      progress: mean(adults, coral => percent(coral.warmth, coral.genes.warmth)),
    },
    Cue {
      name: "Darkness",
      reading: if shows_phase { words.phase(sea.moon) } else { "" },
      outcome: "{ready} ready",
      progress: mean(adults, coral => darkness_percent(coral, sea.date.minute)),
    },
    Cue {
      name: "Scent",
      reading: if sea.spawn.traces.is_empty() { "" } else { "In the water" },
      outcome: "{spawned} spawned",
      progress: percent(spawned, adults.size),
    },
  ]
}

// Darkness only counts once a colony has had its bright evening, and only for that night.
fn darkness_percent(coral: Colony, minute: Minute) -> Int {
  match coral.stage {
    :growing | :ripe | :missed => 0
    :primed => if minute < dusk { 0 } else { percent(coral.darkness, coral.genes.darkness) }
    :ready | :spawning | :spent => 100
  }
}

fn percent(part: Int, whole: Int) -> Int { min(100 * part / max(whole, 1), 100) }

fn mean(corals: [Colony], measure: fn(Colony) -> Int) -> Int {
  corals.sum(measure) / max(corals.size, 1)
}

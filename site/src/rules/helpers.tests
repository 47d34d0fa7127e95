import ./calendar { dusk, watch_minutes }
import ./colony { Colony, warm_water }
import ./lamp { Spot }
import ./species { Genes, Species }

pub const quick_genes = Genes { warmth: 3000, darkness: 60, patience: 20 }

// A colony that has had all its cues, and has eight eggs to release.
pub fn spawning_colony(id: Int, species: Species) -> Colony {
  var coral = Colony(id, species, quick_genes, Spot { x: 800, y: 700 }, 4)
  for _ in 0..30 { coral.pass_day(warm_water + 100) }
  for is_dark in [false, true] {
    for minute in dusk..dusk + watch_minutes { coral.pass_minute(minute, is_dark) }
  }

  coral
}

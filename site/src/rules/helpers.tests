// Colonies and reefs at each point of their year, for the tests of every folder.
import random
import ./calendar { Date, dusk, minutes_per_day, watch_minutes }
import ./colony { Colony, warm_water }
import ./lamp { Lamp, Spot }
import ./ledger { Account, Ledger }
import ./moon { Moon }
import ./reef { Founder, Reef }
import ./species { Genes, Species }

pub const quick_genes = Genes { warmth: 3000, darkness: 60, patience: 20 }
pub const new_moon = Moon { age: 0 }
pub const full_moon = Moon { age: 15 * minutes_per_day }

// This is in mid-August, when the water has ripened the eggs of every adult in these tests.
pub const ripe_day = 225

// A colony that has had all its cues, and has eight eggs to release.
pub fn spawning_colony(id: Int, species: Species) -> Colony {
  var coral = Colony(id, id, species, quick_genes, Spot { x: 800, y: 700 }, 4)
  for _ in 0..30 { coral.pass_day(warm_water + 100) }
  for is_dark in [false, true] {
    for minute in dusk..dusk + watch_minutes { coral.pass_minute(minute, is_dark) }
  }

  coral
}

pub fn founder(
  spot: Spot,
  species: Species = :brain,
  genes: Genes = quick_genes,
  age: Int = 4,
) -> Founder {
  Founder { species, genes, spot, age }
}

// Passes the days from new year to `ripe_day`.
pub fn ripen(edit corals: Reef) {
  for day in 0..ripe_day { corals.pass_day(day) }
}

// Passes the watch, or its first minutes, under a moon that keeps its phase.
pub fn pass_watch(
  edit corals: Reef,
  sky: Moon,
  light: Lamp = Lamp {},
  minutes: Int = watch_minutes,
) {
  for minute in dusk..dusk + minutes { corals.pass_minute(minute, sky, light) }
}

pub fn ripe_reef(founders: [Founder]) -> Reef {
  var corals = Reef(founders)
  ripen(edit corals)
  corals
}

// Its colonies have had their bright evening, and are waiting for a dark one.
pub fn primed_reef(founders: [Founder]) -> Reef {
  var corals = ripe_reef(founders)
  pass_watch(edit corals, full_moon)
  corals
}

// Its colonies have all just become ready, and will wait four hours for a scent.
pub fn ready_reef(places: [(Species, Spot)]) -> Reef {
  genes = Genes { ..quick_genes, patience: 240 }
  var corals = primed_reef(places.map(((kind, spot)) => founder(spot, species: kind, genes: genes)))
  pass_watch(edit corals, new_moon, minutes: genes.darkness)
  corals
}

// A plate coral has released 50 eggs, and its neighbor has fertilized 20 of them. Fish have eaten
// three of those, and one has settled.
pub fn one_recruit_reef() -> Reef {
  var corals = ready_reef([(:plate, Spot { x: 700, y: 750 }), (:plate, Spot { x: 800, y: 750 })])
  for index in 0..2 { corals.smell(index, :plate) }
  for _ in 0..25 { corals.release(0) }
  corals.release(1)
  for egg in 0..20 { expect corals.fertilize(egg, 50) }
  for egg in 0..3 { corals.lose(egg, :eaten) }
  var rng = random.new(1)
  expect corals.settle(3, Spot { x: 900, y: 750 }, edit rng)
  corals
}

// A plate coral spawns at `first`. The only other colony stands `offset` to its right, and spawns
// at `second`.
pub fn accounts_of_pair(first: Date, kind: Species, offset: Int, second: Date) -> List<Account> {
  var corals =
    ready_reef([(:plate, Spot { x: 700, y: 600 }), (kind, Spot { x: 700 + offset, y: 800 })])
  var book = Ledger()
  for index, now in [first, second] {
    corals.smell(index, corals.colonies[index].species)
    corals.release(index)
    book.pass_minute(corals, now, new_moon, Lamp {})
  }

  book.this_year(corals)
}

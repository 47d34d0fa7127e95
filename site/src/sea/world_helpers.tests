// How tests run a world forward, and what the first reef comes to.
import ../rules/calendar { Date }
import ../rules/colony { Colony }
import ./record { Record }
import ./world { World }

// Luck is drawn at every step, so the length of a step decides which eggs are fertilized and
// settle. With the page's own step, a test gets the same counts as a viewer does.
pub const page_step: F32 = 1.0 / 60.0

// This is for a test that runs for years, or does a lot at every step. Its luck is not the page's.
pub const long_step: F32 = 0.1

// The first reef's rows, when it's left alone at the page's step.
pub const first_year = Record {
  year: 1,
  colonies: 60,
  spawned: 60,
  eggs: 3929,
  fertilized: 2722,
  settled: 10,
}

pub const second_year = Record {
  year: 2,
  colonies: 68,
  spawned: 58,
  eggs: 4056,
  fertilized: 2819,
  settled: 5,
}

pub fn august(day: Int, hour: Int, minute: Int, year: Int = 1) -> Date {
  Date { year, day: 209 + day, minute: hour * 60 + minute }
}

pub fn run_until(edit world: World, is_done: fn(World) -> Bool, step: F32 = page_step) {
  while not is_done(world) { world.step(step) }
}

pub fn run_to(edit world: World, date: Date, step: F32 = page_step) {
  run_until(edit world, now => now.date.minutes_after(date) >= 0, step: step)
}

pub fn run_for(edit world: World, seconds: Int) {
  for _ in 0..seconds * 60 { world.step(page_step) }
}

// Stops once the days begin to be skipped, when the spawning is over.
pub fn finish_night(edit world: World) { run_until(edit world, now => now.is_skipping) }

pub fn finish_year(edit world: World) {
  run_to(edit world, Date { year: world.date.year + 1, day: 0, minute: 0 })
}

// A moon that's held low on the left leaves the corals no darkness.
pub fn hold_moon_until(edit world: World, is_done: fn(World) -> Bool, step: F32 = page_step) {
  while not is_done(world) {
    world.move_moon(-300)
    world.step(step)
  }
}

pub fn colony_with(id: Int, world: World) -> Colony {
  world.reef.colonies.first_where(coral => coral.id == id) else panic("it's alive")
}

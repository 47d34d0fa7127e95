import ../rules/brood { Brood }
import ../rules/colony { Colony }
import ../rules/lamp { Aim }
import ../rules/ledger { Timing }
import ../rules/species
import ./world_helpers {
  august, finish_night, finish_year, first_year, hold_moon_until, long_step, page_step, run_for,
  run_to, run_until, second_year,
}
import ./seabed

fn recruits(world: World) -> Int { world.reef.colonies.count(coral => coral.age == 0) }

test "left alone, the reef spawns together and leaves new colonies" {
  var world = World(1)
  finish_night(edit world)
  eggs = world.reef.brood.eggs
  expect world.reef.colonies.count(coral => coral.stage == :spent) == 60
  expect world.this_year().fertilized > eggs.size / 3
  expect recruits(world) >= 8
  expect world.spawn.drifters.is_empty() and eggs.all(egg => egg.fate != :adrift)
}

test "scent brings most colonies to spawn before their patience runs out" {
  var world = World(1)
  finish_night(edit world)
  hurried =
    world.reef.colonies.count(coral => coral.released > 0 and coral.waited < coral.genes.patience)

  // Each of the four species needs one colony to go first.
  expect 30 < hurried <= 56
}

// The minute at which each colony released its first eggs.
fn spawning_minutes(stroke: F32) -> List<Int> {
  var world = World(1), minutes = List.filled(60, 0)
  while minutes.has(0) {
    world.stir(shading.vec2(-900, 300), shading.vec2(stroke, 0))
    world.step(long_step)
    for index in 0..60 {
      if minutes[index] == 0 and world.reef.colonies[index].released > 0 {
        minutes[index] = world.date.minute
      }
    }
  }

  minutes
}

test "stirring changes when colonies smell each other, but not when the first one goes" {
  (calm, stirred) = (spawning_minutes(0), spawning_minutes(2000))
  expect calm.min() == stirred.min()
  expect List.filled_by(60, index => (calm[index] - stirred[index]).abs()).count(gap => gap > 3)
    > 20
}

test "a gale sweeps the spawn off the reef" {
  var world = World(1)
  while not world.is_skipping {
    world.stir(shading.vec2(-900, 300), shading.vec2(-2000, 0))
    run_for(edit world, 1)
  }

  // Only eggs from the harbor end are still near the reef when they hatch, and that's at its far
  // end.
  expect world.reef.brood.eggs.size > 3000 and recruits(world) < 5
  expect world.reef.colonies.all(coral => coral.age > 0 or coral.spot.x < 700)
}

test "colonies under the lamp miss their night, and all the others spawn" {
  var world = World(1)
  world.switch_lamp()
  finish_night(edit world)
  adults = world.reef.colonies.filter(coral => coral.age > 0)
  expect adults.count(coral => world.lamp.reaches(coral.spot)) > 10
  for coral in adults {
    expect (coral.released == 0) == world.lamp.reaches(coral.spot)
  }
}

test "a moon that's kept up all evening puts the spawning off" {
  var world = World(1)
  hold_moon_until(edit world, now => now.date.minute >= pace.end_of_watch)
  expect world.reef.brood.eggs.is_empty()
  finish_year(edit world)
  expect world.past_years[0].spawned == 60
}

// This is what About advises.
test "an evening moon that's dropped anywhere in the left half of the sky puts the spawning off" {
  (minute, angle) = (each(pace.evening, 18 * 60, 19 * 60), each(-360, -180, 0))
  var world = World(1)
  run_until(edit world, now => now.date.minute >= minute)
  world.move_moon(angle)
  run_until(edit world, now => now.date.day != opening_day)
  expect world.reef.colonies.all(coral => coral.stage == :primed)
}

// The lamp lets each of the colonies on its edge go on a different night, as it swings away.
test "colonies that spawn apart have far fewer of their eggs fertilized" {
  var together = World(1), apart = World(1)
  finish_year(edit together)
  apart.set_lamp(Lamp { is_lit: true, aim: 700 })
  finish_night(edit apart)
  before = apart.this_year()
  for aim in 760..=1500 by 60 {
    apart.set_lamp(Lamp { is_lit: true, aim })
    apart.step(page_step)
    finish_night(edit apart)
  }

  (late_eggs, late_fertilized) =
    (apart.this_year().eggs - before.eggs, apart.this_year().fertilized - before.fertilized)
  expect late_eggs > 500 and late_fertilized * 3 < late_eggs
  expect together.past_years[0].fertilized * 3 > together.past_years[0].eggs * 2
}

test "the fish eat some of a mass spawning, but are swamped by it" {
  var world = World(1)
  finish_night(edit world)
  eggs = world.reef.brood.eggs
  expect 100 < eggs.count(egg => egg.fate == :eaten) < eggs.size / 6
}

test "the new colonies are on next year's reef, and the oldest are gone" {
  var world = World(1)
  dying = world.reef.colonies.count(life.is_in_last_year)
  finish_year(edit world)
  first = world.past_years[0]
  expect dying > 0 and (first.year, first.colonies, first.spawned) == (1, 60, 60)
  expect world.reef.colonies.count(coral => coral.age == 1) == first.settled
  expect world.reef.colonies.size == 60 - dying + first.settled
}

test "left alone, all four species last for twenty years, and none spawns on a day that's skipped" {
  set_time_limit(300s)
  var world = World(each(1..=3))
  while world.date.year <= 20 {
    (was_skipping, eggs) = (world.is_skipping, world.reef.brood.eggs.size)
    world.step(long_step)
    expect not was_skipping or world.reef.brood.eggs.size <= eggs
  }

  for kind in species.Species.all {
    expect world.reef.colonies.count(coral => coral.species == kind) >= 6
  }
}

test "in its second year, a colony has only what it has earned and felt since new year's day" {
  var world = World(1)
  finish_year(edit world)
  world.set_lamp(Lamp { is_lit: each(false, true) })
  run_until(edit world, now => now.date.day >= 100)
  noons = world.date.day + (if world.date.minute >= calendar.noon { 1 } else { 0 })
  for coral in world.reef.colonies {
    expect coral.earned == noons * coral.daily_income() and coral.released == 0
    expect coral.stage == :growing and not coral.has_seen_bright_evening
  }
}

// ## The lamp and the clock

// When each of these adults first releases eggs, if the lamp is switched at each of these steps.
fn spawning_dates(
  take world: World,
  is_watched: fn(Colony) -> Bool,
  switches: [Int],
) -> List<Date> {
  count = world.reef.colonies.count(coral => coral.age >= colony.adult_age and is_watched(coral))
  var dates = Map<Int, Date>(), steps = 0
  while dates.size < count {
    for _ in 0..switches.count(step => step == steps) { world.switch_lamp() }
    world.step(long_step)
    steps += 1
    for coral in world.reef.colonies {
      if coral.released == 0 or dates.has(coral.id) or not is_watched(coral) { continue }

      // One step can pass two minutes.
      late = (coral.released - 1) / colony.eggs_per_minute
      dates[coral.id] = Date { ..world.date, minute: world.date.minute - late }
    }
  }

  dates.keys().sorted().map(id => dates[id])
}

test "a lamp that's flicked on and off on new year's day doesn't change the summer's spawning" {
  var world = World(1)
  finish_year(edit world)
  expect spawning_dates(world, _ => true, [0, 0]) == spawning_dates(world, _ => true, [])
}

test "a ring is drawn widening at every step, and at each minute is the one that's smelled" {
  var world = World(1)
  run_until(edit world, now => not now.spawn.traces.is_empty())
  for _ in 0..120 {
    (before, minute) = (world.rings()[0], world.date.minute)
    world.step(page_step)
    ring = world.rings()[0]
    expect 1 < ring.radius() - before.radius() < 2 and (ring.at - before.at).length() < 1
    if world.date.minute != minute { expect ring.radius() - world.spawn.traces[0].radius() < 2 }
  }
}

test "the swell moves on with the reef's minutes" {
  var world = World(1)
  (minute, time) = (world.date.minute, world.current.swell_time)
  run_for(edit world, 5)
  expect ((world.current.swell_time - time) * 6).round() == F32(world.date.minute - minute)
}

type Step = Int where 0 <= it <= 400
type Switches = List<Step> where it.size <= 6

test "whenever the lamp is lit, a species that's out of its reach spawns just as it would have" (
  switches: Switches,
) {
  set_time_limit(300s)

  // The full moon puts the spawning off, so that there are days to skip or linger on.
  var world = World(4)
  world.move_moon(-405)
  beam = Lamp { is_lit: true, aim: 1500 }
  world.set_lamp(Lamp { ..beam, is_lit: false })
  lit = world.reef.colonies.filter(coral => beam.reaches(coral.spot)).map(coral => coral.species)
  unlit = spawning_dates(world, coral => not lit.has(coral.species), [])
  expect unlit.size == 15
  expect spawning_dates(world, coral => not lit.has(coral.species), switches) == unlit
}

// ## Whatever the viewer does

type Seconds = Int where 0 <= it <= 15
type Stroke = Int where -2000 <= it <= 2000
type Action = watch | move_moon(HourAngle) | switch_lamp | aim(Aim) | stir(Stroke, Stroke)
type Visit = List<(Action, Seconds)> where it.size <= 8

fn act(edit world: World, action: Action) {
  match action {
    :watch => {}
    :move_moon(angle) => world.move_moon(angle)
    :switch_lamp => world.switch_lamp()
    :aim(aim) => world.set_lamp(Lamp { is_lit: true, aim })
    :stir(x, y) => world.stir(shading.vec2(800, 450), shading.vec2(F32(x), F32(y)))
  }
}

fn step_and_check(edit world: World) {
  (before, was_skipping) = (copy world.reef, world.is_skipping)
  (year, time, had_eggs) =
    (world.date.year, world.time_of_day(), not world.spawn.drifters.is_empty())
  world.step(long_step)
  if world.date.year != year { return }

  // An egg lives for as many of the reef's minutes, whatever the other colonies are doing.
  if had_eggs and not world.spawn.drifters.is_empty() {
    expect (shading.modulo(world.time_of_day() - time, F32(minutes_per_day)) - 0.6).abs() < 0.001
  }

  // Eggs only come at night, while the viewer can see them.
  eggs = world.reef.brood.eggs
  expect eggs.size == before.brood.eggs.size
    or (not was_skipping and calendar.is_night(world.date.minute))

  // Each fish that has just been filled has had an egg of its own.
  expect world.fish.count(swimmer => swimmer.full_for == fish.seconds_between_bites)
    == eggs.count(egg => egg.fate == :eaten) - before.brood.eggs.count(egg => egg.fate == :eaten)

  // No colony in the beam gets any nearer to being ready.
  for index, coral in before.colonies {
    if world.lamp.reaches(coral.spot) {
      expect world.reef.colonies[index].darkness <= coral.darkness
    }
  }

  // The water has each living egg once, and it's gold just if it has a father.
  var living = 0
  for number, egg in eggs {
    if egg.fate != :adrift { continue }
    drifter = world.spawn.drifters[living]
    expect drifter.egg == number and drifter.species == egg.mother.species
    expect (drifter.fertilized_at is none) == (egg.father is none)
    living += 1
  }

  expect world.spawn.drifters.size == living
  expect recruits(world) == world.this_year().settled
}

fn check_sums(accounts: [Account], row: Record) {
  all = accounts.map(account => account.credits)
  expect accounts.size == row.colonies + row.settled
  expect accounts.count(account => account.first_egg() is not none) == row.spawned
  expect all.sum(own => own.eggs) == row.eggs
  expect all.sum(own => own.fertilized) == row.fertilized == all.sum(own => own.fathered)
  expect all.sum(own => own.as_mother) == row.settled == all.sum(own => own.as_father)
}

fn pay_visit(visit: [(Action, Seconds)]) -> World {
  var world = World(1)
  for (action, seconds) in visit {
    act(edit world, action)
    finished = copy world.ledger.past_years
    for _ in 0..seconds * 10 { step_and_check(edit world) }
    expect world.ledger.past_years[..finished.size] == finished
    for row in world.past_years + [world.this_year()] { check_sums(world.accounts(row.year), row) }
  }

  world
}

test "whatever the viewer does, the water agrees with the reef's record" (visit: Visit) {
  set_time_limit(300s)
  _ = pay_visit(visit)
}

fn meddle(edit rng: Rng) -> Action {
  match rng.below(4) {
    0 => :move_moon(rng.between(-720, 719))
    1 => :switch_lamp
    2 => :aim(rng.between(700, 1500))
    else => :stir(rng.between(-300, 300), rng.between(-300, 300))
  }
}

// Generated visits are mostly too short to see a second night.
test "the same goes for a viewer who meddles all through a season" {
  set_time_limit(300s)
  var rng = random.new(each(1..=3))
  world = pay_visit(List.filled_by(30, _ => (meddle(edit rng), rng.between(2, 15))))
  expect (world.past_years + [world.this_year()]).any(year => year.settled > 0)
}

// ## The accounts

// What someone would write down who watched one colony all year. Times are in minutes since new
// year.
data Notes { first_egg: Int? = none, dark_lost: Int = 0 }

fn watch_minute(edit world: World, edit notes: List<Notes>) {
  was_waiting = world.reef.colonies.map(coral => coral.stage is :ripe | :primed)
  world.pass_minute()
  minute = world.date.minute
  is_dark = 18 * 60 + 30 <= minute < 21 * 60 + 30 and not world.moon.shines(minute)
  for i, coral in world.reef.colonies {
    if is_dark and was_waiting[i] and world.lamp.reaches(coral.spot) { notes[i].dark_lost += 1 }
    if coral.released > 0 and notes[i].first_egg is none {
      notes[i].first_egg = world.date.day * 1440 + minute
    }
  }
}

fn timing_by_hand(i: Size, corals: [Colony], notes: [Notes]) -> Timing {
  own = notes[i].first_egg else return if corals[i].stage == :missed { :missed } else { :waiting }
  date = Date { year: 1, day: own / 1440, minute: own % 1440 }
  for j, other in corals {
    theirs = notes[j].first_egg else continue
    is_near = (other.spot.x - corals[i].spot.x).abs() * 5 <= 1600 and (theirs - own).abs() <= 30
    if j != i and other.species == corals[i].species and is_near { return :in_step(date) }
  }

  :alone(date)
}

test "the accounts agree with notes taken minute by minute, as the lamp and the moon are moved" {
  set_time_limit(120s)
  seed = each(1..=6)
  var world = World(seed), notes = List.filled(60, Notes {}), rng = random.new(seed)
  for _ in 0..120 {
    world.set_lamp(Lamp { is_lit: rng.chance(0.8), aim: rng.between(700, 1500) })
    if rng.chance(0.3) { world.move_moon(rng.between(-720, 719)) }
    for _ in 0..rng.between(1, 200) { watch_minute(edit world, edit notes) }
    for i, account in world.accounts(1) {
      expect account.timing == timing_by_hand(i, world.reef.colonies, notes)
      expect account.dark_lost == notes[i].dark_lost
    }
  }

  expect notes.any(own => own.dark_lost > 0) and notes.any(own => own.first_egg is not none)
}

// These rows were taken at the long step, before there were any accounts. That's other luck than
// the page's, so year 1 has 2,739 fertilized and not 2,722.
test "keeping accounts, and reading them at every step, changes nothing on the first reef" {
  set_time_limit(120s)
  var world = World(1)
  while world.date.year <= 3 {
    world.step(long_step)
    _ = world.accounts(world.date.year)
  }

  expect world.past_years.map(row => (row.spawned, row.eggs, row.fertilized, row.settled))
    == [(60, 3929, 2739, 12), (58, 4056, 2795, 5), (64, 4311, 3047, 5)]
}

// ## Trying a night again

// This year's row, once the spawning is over.
fn final_row(take world: World) -> Record {
  run_to(edit world, Date { year: world.date.year, day: 340, minute: 0 })
  world.this_year()
}

// What the viewer can see of a world. A World itself can't be compared, since its dice can't.
data Scene {
  date: Date,
  colonies: List<Colony>,
  brood: Brood,
  sky: (Moon, Lamp),
  water: (Current, Spawn, List<Fish>),
  logbook: (List<Record>, Ledger),
  seconds: F64,
}

fn scene(world: World) -> Scene {
  Scene {
    date: world.date,
    colonies: world.reef.colonies,
    brood: world.reef.brood,
    sky: (world.moon, world.lamp),
    water: (world.current, world.spawn, world.fish),
    logbook: (world.past_years, world.ledger),
    seconds: world.seconds,
  }
}

test "there's no night to go back to until the first egg" {
  var world = World(1)
  run_to(edit world, august(19, 20, 4))
  before = scene(world)
  world.go_back()
  expect not world.can_go_back() and scene(world) == before
  run_to(edit world, august(19, 20, 5))
  expect world.can_go_back()
}

test "a night that's left alone both times comes out the same" {
  var world = World(1)
  run_to(edit world, august(19, 22, 0))
  first_try = scene(world)
  expect world.this_year().spawned == 60
  world.go_back()
  expect world.date == august(19, 17, 15) and scene(world) == scene(World(1))

  run_to(edit world, august(19, 22, 0))
  expect scene(world) == first_try
  expect final_row(world) == first_year
}

test "a lamp that's lit for the second try makes 16 colonies miss their night" {
  var world = World(1)
  run_to(edit world, august(19, 22, 0))
  world.go_back()
  world.switch_lamp()
  run_to(edit world, Date { year: 1, day: 359, minute: 0 })
  expect (world.this_year().spawned, world.this_year().eggs) == (44, 2862)
  missed = world.accounts(1).filter(account => account.timing == :missed)
  expect missed.size == 16 and missed.all(account => account.dark_lost > 0)
}

test "going back undoes the first try's lamp and stirring" {
  var world = World(1)
  world.switch_lamp()
  run_to(edit world, august(19, 21, 0))
  world.stir(shading.vec2(800, 450), shading.vec2(400, 0))
  run_to(edit world, august(19, 22, 0))
  expect world.accounts(1).any(account => account.dark_lost > 0)
  world.go_back()
  expect not world.lamp.is_lit and world.accounts(1).all(account => account.dark_lost == 0)
  expect final_row(world) == first_year
}

test "an evening can still be gone back to after a try in which none spawned" {
  var world = World(1)
  run_to(edit world, august(19, 21, 0))
  world.go_back()
  hold_moon_until(edit world, now => now.date.minute >= 22 * 60)

  // The next evening doesn't take its place just by beginning.
  run_to(edit world, each(august(19, 22, 0), august(20, 18, 0)))
  expect world.this_year().spawned == 0
  world.go_back()
  expect world.date == august(19, 17, 15) and world.moon == World(1).moon
}

test "a first egg on a later evening makes that the one to go back to" {
  var world = World(1)
  world.switch_lamp()
  run_to(edit world, august(19, 23, 0))
  world.switch_lamp()
  run_to(edit world, august(20, 21, 0))
  expect world.this_year().spawned == 47
  for _ in 0..2 {
    world.go_back()
    expect world.date == august(20, 17, 15)
    expect (world.this_year().spawned, world.this_year().eggs) == (44, 2862)
  }

  row = final_row(world)
  expect (row.spawned, row.eggs) == (60, first_year.eggs)
}

test "the second year's night can be tried again, and the first year stays as it was" {
  set_time_limit(120s)
  var world = World(1)
  run_to(edit world, august(19, 22, 0, year: 2))
  (rows, accounts) = (copy world.past_years, world.accounts(1))
  world.go_back()
  expect world.date == august(19, 17, 15, year: 2)
  expect world.past_years == rows and world.accounts(1) == accounts
  expect final_row(world) == second_year
}

test "a night can be tried again until the last minute of its year, and then no longer" {
  var world = World(1)
  finish_night(edit world)
  while world.date.next_minute().year == 1 { world.pass_minute() }
  expect world.can_go_back()
  world.pass_minute()
  before = scene(world)
  world.go_back()
  expect not world.can_go_back() and scene(world) == before
}

// A first egg after midnight needs more patience than the founders have.
test "a first egg after midnight belongs to the evening before" {
  genes = species.Genes { warmth: 3000, darkness: 115, patience: 240 }
  founder = reef.Founder { species: :fan, genes, spot: seabed.sites[0].spot, age: 4 }
  var world = World { reef: Reef([founder]), rng: random.new(1) }
  run_until(edit world, now => now.this_year().eggs > 0)
  first_egg = world.date
  expect first_egg.minute < 60
  world.go_back()
  expect world.date == Date { year: 1, day: first_egg.day - 1, minute: 17 * 60 + 15 }
}

// The fish swim in the swell of the minute, so they show if the water moves before those minutes
// have passed. They soon rejoin their schools, so the end of the night wouldn't show it.
test "going back finishes the minutes of the step in which 17:15 began, before it takes another" {
  var world = World(1)
  evening = august(19, 17, 15, year: 2)
  run_to(edit world, evening, step: 0.25)
  expect world.date.minutes_after(evening) > 1
  world.step(0.25)
  first_try = scene(world)

  run_until(edit world, now => now.can_go_back(), step: 0.25)
  world.go_back()
  world.step(0.25)
  expect scene(world) == first_try
}

// A step this long passes several minutes, so 17:15 begins partway through one.
test "a night comes out the same both times, whatever the length of a step" {
  set_time_limit(120s)
  seconds: F32 = each(0.05, 0.1, 0.25)
  var world = World(1)
  run_until(edit world, now => now.date.year > 1 and now.this_year().settled > 0, step: seconds)
  (first_try, settled) = (scene(world), world.this_year().settled)
  world.go_back()
  expect world.date == august(19, 17, 15, year: 2)
  run_until(edit world, now => now.seconds >= first_try.seconds, step: seconds)
  colonies = first_try.colonies.map(coral => renumbered_if_new(coral, settled))
  expect scene(world) == Scene { ..first_try, colonies }
}

fn renumbered_if_new(coral: Colony, by: Int) -> Colony {
  if coral.age > 0 { return coral }
  Colony(
    coral.id + by,
    coral.birth_order,
    coral.species,
    coral.genes,
    coral.spot,
    0,
    parents: coral.parents,
  )
}

// What someone would keep who watched every step: the world as the last 17:15 began, and as it
// began on the last evening of this year when a colony's count of eggs left 0.
data Album { latest: Scene, wanted: Scene? = none }

fn watch_step(edit world: World, edit album: Album) {
  (before, idle) = (world.date, world.reef.colonies.map(coral => coral.released == 0))
  world.step(page_step)
  if world.date.minute == 17 * 60 + 15 and world.date != before { album.latest = scene(world) }
  if world.date.year != before.year {
    album.wanted = none
    return
  }

  for i, was_idle in idle {
    if was_idle and world.reef.colonies[i].released > 0 {
      expect 0 < world.date.minutes_after(album.latest.date) < 13 * 60
      album.wanted = album.latest
    }
  }
}

test "a viewer who meddles, and often goes back, always finds the latest night as it began" {
  set_time_limit(300s)
  seed = each(1..=4)
  var world = World(seed), rng = random.new(seed), evenings = Set<Date>()
  var album = Album { latest: scene(world) }
  while world.date.year <= 3 {
    act(edit world, meddle(edit rng))
    finished = copy world.ledger.past_years
    for _ in 0..rng.between(1, 900) {
      watch_step(edit world, edit album)
      expect world.can_go_back() == (album.wanted is not none)
    }

    var again = copy world
    again.go_back()
    expect scene(again) == (album.wanted else scene(world))
    expect again.ledger.past_years == world.ledger.past_years
    expect again.ledger.past_years[..finished.size] == finished
    if album.wanted is some(wanted) and rng.chance(0.15) {
      evenings.add(wanted.date)
      (world, album.latest) = (again, wanted)
    }
  }

  expect evenings.size >= 3
}

// ## Numbers

fn november(year: Int) -> Date { Date { year, day: 300, minute: 0 } }

// The numbers in the names of this year's new colonies.
fn new_numbers(world: World) -> List<Int> {
  world.reef.colonies.filter(coral => coral.age == 0).map(coral => coral.id + 1)
}

test "the second try's new colonies take the numbers after the first try's" {
  set_time_limit(120s)
  var world = World(1)
  run_to(edit world, november(1))
  expect new_numbers(world) == List.filled_by(10, k => 61 + k)
  world.go_back()
  world.switch_lamp()
  run_to(edit world, november(1))
  expect world.this_year()
    == Record { year: 1, colonies: 60, spawned: 44, eggs: 2862, fertilized: 1766, settled: 7 }
  expect new_numbers(world) == List.filled_by(7, k => 71 + k)
  expect world.reef.colonies[60].species == :plate
}

test "a night that's left alone both times leads to the same twelve years, but for the numbers" {
  set_time_limit(300s)
  var once = World(1)
  run_to(edit once, november(1))
  var twice = copy once
  twice.go_back()
  run_to(edit twice, november(1))
  expect new_numbers(twice) == List.filled_by(10, k => 71 + k)
  run_to(edit twice, november(2))
  expect new_numbers(twice) == List.filled_by(5, k => 81 + k)

  run_to(edit once, november(12))
  run_to(edit twice, november(12))
  expect twice.past_years == once.past_years and twice.this_year() == once.this_year()
  expect twice.this_year()
    == Record { year: 12, colonies: 68, spawned: 60, eggs: 3989, fertilized: 2914, settled: 5 }

  // Accounts and parents go by the new numbers too.
  for year in 1..=12 {
    expect twice.accounts(year)
      == once.accounts(year).map(account => Account { ..account, id: ten_on(account.id) })
  }

  expect twice.reef.colonies.map(coral => coral.parents)
    == once.reef.colonies.map(coral => coral.parents.map(pair => colony.Parents {
      mother: ten_on(pair.mother),
      father: ten_on(pair.father),
    }))
}

// The founders keep their ids.
fn ten_on(id: Int) -> Int {
  if id < 60 { id } else { id + 10 }
}

// Where a colony stands and what it was born with.
fn likeness(coral: Colony) -> (species.Species, species.Genes, lamp.Spot, colony.Parents?) {
  (coral.species, coral.genes, coral.spot, coral.parents)
}

test "whatever is tried and undone, each number names one colony, and none is left out" {
  set_time_limit(300s)
  seed = each(1..=4)
  var world = World(seed), rng = random.new(seed), undone = Set<Int>()
  var named = world.reef.colonies.map(likeness)
  while world.date.year <= 3 {
    act(edit world, meddle(edit rng))
    for _ in 0..rng.between(1, 400) {
      world.step(long_step)
      for coral in world.reef.colonies {
        if coral.id == named.size { named.push(likeness(coral)) }
        expect named.get(coral.id) == likeness(coral) and not undone.has(coral.id)
      }
    }

    if rng.chance(0.3) {
      living = world.reef.colonies.map(coral => coral.id)
      world.go_back()
      for id in living {
        if not world.reef.colonies.any(coral => coral.id == id) { undone.add(id) }
      }
    }
  }

  expect not undone.is_empty()
}

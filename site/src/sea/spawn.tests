import ../rules/helpers { ready_reef, ripe_day }
import ./seabed

const open_water = vec2(800, 450)

// Two sea fans at opposite ends of the reef, which are about to release their eggs.
fn spawning_pair() -> Reef {
  var corals = ready_reef([(:fan, seabed.sites[28].spot), (:fan, seabed.sites[52].spot)])
  for index in 0..2 { corals.smell(index, :fan) }
  corals
}

// Eggs 0 and 1 are the first fan's, and 2 and 3 are the second's.
fn after_first_eggs() -> Reef {
  var corals = spawning_pair()
  for index in 0..2 { corals.release(index) }
  corals
}

// How often egg 0 is fertilized in 2,000 tries, at this place beside one cloud.
fn times_fertilized(cloud: Milt, offset: Vec2) -> Int {
  unfertilized = after_first_eggs()
  var rng = random.new(1), count = 0
  for _ in 0..2000 {
    var corals = copy unfertilized, egg = Drifter { egg: 0, species: :fan, at: cloud.at + offset }
    egg.mingle([cloud], edit corals, edit rng)
    if corals.brood.eggs[0].father is not none { count += 1 }
  }

  count
}

test "a cloud fertilizes eggs up to its edge, and none beyond" {
  (age, radius) = each((F32(0), F32(26)), (F32(4), F32(40)), (F32(16), F32(82)))
  (cloud, side) = (Milt { donor: 2, at: open_water, age }, direction(F32(each(0, 2, 4))))
  expect times_fertilized(cloud, side * (radius - 0.5)) > 0
  expect times_fertilized(cloud, side * (radius + 0.5)) == 0
}

// The odds are 8.5% at first, and 3.1% after nine seconds.
test "a cloud grows weaker with age, and never fertilizes its own colony's eggs" {
  expect 140 < times_fertilized(Milt { donor: 2, at: open_water }, Vec2.zero()) < 200
  expect 40 < times_fertilized(Milt { donor: 2, at: open_water, age: 9 }, Vec2.zero()) < 85
  expect times_fertilized(Milt { donor: 1, at: open_water }, Vec2.zero()) == 0
}

// How often egg 0 is fertilized in 2,000 half seconds, which begin this far from a fresh cloud.
fn times_fertilized_adrift(distance: F32) -> Int {
  unfertilized = after_first_eggs()
  var rng = random.new(1), count = 0
  for _ in 0..2000 {
    var corals = copy unfertilized
    var spawn = Spawn {
      drifters: [Drifter { egg: 0, species: :fan, at: open_water + vec2(distance, 0) }],
      clouds: [Milt { donor: 2, at: open_water }],
    }

    for _ in 0..5 { spawn.step(edit corals, Current(), 0.1, edit rng) }
    if corals.brood.eggs[0].father is not none { count += 1 }
  }

  count
}

test "a drifting egg is tried twice a second, and only in a cloud" {
  expect 125 < times_fertilized_adrift(0) < 195
  expect times_fertilized_adrift(31) == 0
}

test "a colony gives off one ring, each of its eggs once, and a cloud for every eight" {
  var corals = spawning_pair(), spawn = Spawn(), rng = random.new(1)
  for _ in 0..60 { spawn.pass_minute(edit corals, ripe_day, edit rng) }
  eggs = corals.brood.eggs
  expect spawn.drifters.map(drifter => drifter.egg) == List.filled_by(eggs.size, egg => egg)
  expect spawn.traces.size == 2
  for index, coral in corals.colonies {
    heart = life.heart(coral, ripe_day)
    own_eggs = spawn.drifters.filter(drifter => eggs[drifter.egg].mother.id == coral.id)
    own_clouds = spawn.clouds.filter(cloud => eggs[cloud.donor].mother.id == coral.id)
    expect coral.stage == :spent and own_eggs.size == coral.released
    expect own_eggs.all(egg => egg.species == :fan and (egg.at - heart).length() < 50)
    expect own_clouds.size == coral.released.ceil_div(8)
    expect own_clouds.all(cloud => cloud.at == heart)
    expect spawn.traces[index] == Trace { species: :fan, at: heart }
  }
}

// An egg, a cloud of its own colony's and a ring, after they've drifted from one place.
fn adrift_for(tenths: Int, take water: Current) -> Spawn {
  var corals = after_first_eggs(), rng = random.new(1)
  var spawn = Spawn {
    drifters: [Drifter { egg: 0, species: :fan, at: open_water }],
    traces: [Trace { species: :fan, at: open_water }],
    clouds: [Milt { donor: 0, at: open_water }],
  }

  var minutes = 0
  for step in 1..=tenths {
    spawn.step(edit corals, water, 0.1, edit rng)
    if step * 6 / 10 > minutes {
      minutes += 1
      water.keep_time(calendar.noon + minutes)
      spawn.spread_scent(water)
    }
  }

  spawn
}

test "the current carries eggs, clouds and rings alike" {
  var gale = Current()
  gale.stir(vec2(800, 5000), vec2(2000, 0))
  (calm, blown) = (adrift_for(20, Current()), adrift_for(20, gale))

  // The gale moves all of the water 140 to the right in two seconds, and the swell blurs that.
  expect 110 < blown.drifters[0].at.x - calm.drifters[0].at.x < 170
  expect 110 < blown.clouds[0].at.x - calm.clouds[0].at.x < 170
  expect 110 < blown.traces[0].at.x - calm.traces[0].at.x < 170
}

test "eggs and clouds rise to the surface, where a cloud lasts 18 seconds and an egg 21" {
  risen = adrift_for(179, Current())
  expect waterline < risen.drifters[0].at.y < waterline + 70
  expect waterline < risen.clouds[0].at.y < waterline + 70
  expect adrift_for(181, Current()).clouds.is_empty()
  expect [209, 211].map(tenths => adrift_for(tenths, Current()).drifters.size) == [1, 0]
}

test "a larva only settles where it has swum to, on a site near where it hatched" {
  var fertilized = after_first_eggs(), rng = random.new(1), settled = 0
  expect fertilized.fertilize(0, 2)
  for _ in 0..200 {
    var corals = copy fertilized, last_seen = open_water
    larva = Drifter { egg: 0, species: :fan, at: open_water, age: egg_seconds, fertilized_at: 1 }
    var spawn = Spawn { drifters: [larva] }
    while spawn.drifters.first() is some(swimmer) {
      last_seen = swimmer.at
      spawn.step(edit corals, Current(), 0.1, edit rng)
    }

    if corals.colonies.get(2) is some(recruit) {
      settled += 1
      expect (stage.place_of(recruit.spot) - last_seen).length() < 25
      expect (recruit.spot.x - 800).abs() < 265
    }
  }

  // About one in fourteen lives.
  expect 5 < settled < 25
}

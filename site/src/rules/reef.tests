import ./calendar { dusk, minutes_per_day, watch_minutes }
import ./helpers { quick_genes }

const full_moon = Moon { age: 15 * minutes_per_day }
const new_moon = Moon { age: 0 }
const lit = Lamp { is_lit: true, aim: 1300 }
const bare_rock = Spot { x: 900, y: 750 }

// Two brain corals out of the lamp's reach, and one under it.
fn ripe_reef() -> Reef {
  var reef = Reef([200, 300, 1300].map(x => Founder {
    species: :brain,
    genes: quick_genes,
    spot: Spot { x, y: 750 },
    age: 4,
  }))

  for day in 0..225 { reef.pass_day(day) }
  reef
}

fn pass_evening(edit reef: Reef, moon: Moon, lamp: Lamp) {
  for minute in dusk..dusk + watch_minutes { reef.pass_minute(minute, moon, lamp) }
}

fn stages(reef: Reef) -> List<colony.Stage> { reef.colonies.map(coral => coral.stage) }

test "the water is a hundredth of a degree cooler for each 16 of depth" {
  expect [0, 160, 800].map(y => temperature_at(Spot { x: 800, y }, 240)) == [2950, 2940, 2900]
}

test "of two colonies with the same genes, the deeper one ripens days later" {
  var reef = Reef([560, 860].map(y => Founder {
    species: :brain,
    genes: quick_genes,
    spot: Spot { x: 800, y },
    age: 4,
  }))

  var days_growing = [0, 0]
  for day in 0..240 {
    reef.pass_day(day)
    for i, stage in stages(reef) {
      if stage == :growing { days_growing[i] += 1 }
    }
  }

  expect days_growing == [201, 206]
}

test "the lamp hides the dark night from the colony under it" {
  var reef = ripe_reef()
  pass_evening(edit reef, full_moon, lit)
  pass_evening(edit reef, new_moon, lit)
  expect stages(reef) == [:spawning, :spawning, :primed]
}

test "the colony under the lamp mistakes it for a full moon, and spawns alone" {
  var reef = ripe_reef()
  pass_evening(edit reef, new_moon, lit)
  pass_evening(edit reef, new_moon, Lamp {})
  expect stages(reef) == [:ripe, :ripe, :spawning]
}

test "a larva settles on bare rock, and is on next year's reef" {
  var reef = ripe_reef(), rng = random.new(1)
  pass_evening(edit reef, full_moon, Lamp {})
  pass_evening(edit reef, new_moon, Lamp {})
  reef.release(0)
  reef.release(1)
  expect reef.fertilize(0, 2)
  expect not reef.settle(1, bare_rock, edit rng)
  expect not reef.settle(0, reef.colonies[2].spot, edit rng)
  expect reef.settle(0, bare_rock, edit rng) and reef.colonies[3].spot == bare_rock
  expect reef.fertilize(1, 2) and not reef.settle(1, bare_rock, edit rng)

  reef.begin_year([1])
  expect reef.colonies.map(coral => (coral.id, coral.age)) == [(0, 5), (2, 5), (3, 1)]
  expect reef.brood.eggs.is_empty() and not reef.is_vacant(bare_rock)
}

test "a new colony names its parents for life, and never takes a dead colony's id" {
  var reef = ripe_reef(), rng = random.new(1)
  pass_evening(edit reef, full_moon, Lamp {})
  pass_evening(edit reef, new_moon, Lamp {})
  reef.release(0)
  reef.release(1)
  expect reef.fertilize(2, 0) and reef.settle(2, bare_rock, edit rng)
  reef.begin_year([1])
  expect reef.colonies.map(coral => coral.parents) == [none, none, Parents { mother: 1, father: 0 }]

  // The newest colony dies, and the next takes its place.
  reef.begin_year([3])
  for day in 0..225 { reef.pass_day(day) }
  pass_evening(edit reef, full_moon, Lamp {})
  pass_evening(edit reef, new_moon, Lamp {})
  reef.release(0)
  reef.release(1)
  expect reef.fertilize(0, 2) and reef.settle(0, bare_rock, edit rng)
  expect (reef.colonies[2].id, reef.colonies[2].parents) == (4, Parents { mother: 0, father: 2 })
}

test "a new colony gets each threshold from either parent, with even odds and a small change" {
  slow_genes = Genes { warmth: 4000, darkness: 120, patience: 100 }
  var reef = Reef([
    Founder { species: :brain, genes: quick_genes, spot: Spot { x: 200, y: 750 }, age: 4 },
    Founder { species: :brain, genes: slow_genes, spot: Spot { x: 300, y: 750 }, age: 4 },
  ])

  for day in 0..225 { reef.pass_day(day) }
  pass_evening(edit reef, full_moon, Lamp {})
  pass_evening(edit reef, new_moon, Lamp {})
  reef.smell(1, :brain)
  reef.release(0)
  reef.release(1)
  expect reef.fertilize(0, 2)

  // The same larva settles 800 times, and there are eight ways to mix its parents.
  var rng = random.new(1), mixes = Map<(Bool, Bool, Bool), Int>(), darknesses = Set<Int>()
  for _ in 0..800 {
    var trial = copy reef
    expect trial.settle(0, bare_rock, edit rng)
    child = trial.colonies[2].genes
    mixes.get_or_insert((child.warmth > 3500, child.darkness > 90, child.patience > 60), 0) += 1
    darknesses.add(child.darkness)
  }

  expect mixes.size == 8 and mixes.all((_, count) => 70 < count < 130)
  expect darknesses.size == 2 * 9
}

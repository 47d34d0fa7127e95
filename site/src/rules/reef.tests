import ./helpers {
  founder, full_moon, new_moon, pass_watch, primed_reef, quick_genes, ripe_reef, ripen,
}

const lit = Lamp { is_lit: true, aim: 1300 }
const bare_rock = Spot { x: 900, y: 750 }

// Two brain corals out of the lamp's reach, and one under it.
const trio: List<Founder> = [200, 300, 1300].map(x => founder(Spot { x, y: 750 }))

fn stages(reef: Reef) -> List<colony.Stage> { reef.colonies.map(coral => coral.stage) }

test "the water is a hundredth of a degree cooler for each 16 of depth" {
  expect [0, 160, 800].map(y => temperature_at(Spot { x: 800, y }, 240)) == [2950, 2940, 2900]
}

test "of two colonies with the same genes, the deeper one ripens days later" {
  var reef = Reef([560, 860].map(y => founder(Spot { x: 800, y })))
  var days_growing = [0, 0]
  for day in 0..240 {
    reef.pass_day(day)
    for i, stage in stages(reef) {
      if stage == :growing { days_growing[i] += 1 }
    }
  }

  expect days_growing == [201, 206]
}

test "the lamp hides the dark night from the colony under it" {
  var reef = ripe_reef(trio)
  pass_watch(edit reef, full_moon, light: lit)
  pass_watch(edit reef, new_moon, light: lit)
  expect stages(reef) == [:spawning, :spawning, :primed]
}

test "the colony under the lamp mistakes it for a full moon, and spawns alone" {
  var reef = ripe_reef(trio)
  pass_watch(edit reef, new_moon, light: lit)
  pass_watch(edit reef, new_moon)
  expect stages(reef) == [:ripe, :ripe, :spawning]
}

test "a larva settles on bare rock, and is on next year's reef" {
  var reef = primed_reef(trio), rng = random.new(1)
  pass_watch(edit reef, new_moon)
  reef.release(0)
  reef.release(1)
  expect reef.fertilize(0, 2)
  expect not reef.settle(1, bare_rock, edit rng)
  expect not reef.settle(0, reef.colonies[2].spot, edit rng)
  expect reef.settle(0, bare_rock, edit rng) and reef.colonies[3].spot == bare_rock
  expect reef.fertilize(1, 2) and not reef.settle(1, bare_rock, edit rng)

  reef.begin_year([1])
  expect reef.colonies.map(coral => (coral.id, coral.age)) == [(0, 5), (2, 5), (3, 1)]
  expect reef.brood.eggs.is_empty() and not reef.is_vacant(bare_rock)
}

test "a new colony names its parents for life, and never takes a dead colony's id" {
  var reef = primed_reef(trio), rng = random.new(1)
  pass_watch(edit reef, new_moon)
  reef.release(0)
  reef.release(1)
  expect reef.fertilize(2, 0) and reef.settle(2, bare_rock, edit rng)
  reef.begin_year([1])
  expect reef.colonies.map(coral => coral.parents) == [none, none, Parents { mother: 1, father: 0 }]

  // The newest colony dies, and the next takes its place.
  reef.begin_year([3])
  ripen(edit reef)
  pass_watch(edit reef, full_moon)
  pass_watch(edit reef, new_moon)
  reef.release(0)
  reef.release(1)
  expect reef.fertilize(0, 2) and reef.settle(0, bare_rock, edit rng)
  expect (reef.colonies[2].id, reef.colonies[2].parents) == (4, Parents { mother: 0, father: 2 })
}

test "a new colony gets each threshold from either parent, with even odds and a small change" {
  slow_genes = Genes { warmth: 4000, darkness: 120, patience: 100 }
  var reef = primed_reef([
    founder(Spot { x: 200, y: 750 }),
    founder(Spot { x: 300, y: 750 }, genes: slow_genes),
  ])
  pass_watch(edit reef, new_moon)
  reef.smell(1, :brain)
  reef.release(0)
  reef.release(1)
  expect reef.fertilize(0, 2)

  // The same larva settles 800 times, and there are eight ways to mix its parents.
  var rng = random.new(1), mixes = Map<(Bool, Bool, Bool), Int>(), darknesses = Set<Int>()
  for _ in 0..800 {
    var trial = copy reef
    expect trial.settle(0, bare_rock, edit rng)
    child = trial.colonies[2].genes
    mixes.get_or_insert((child.warmth > 3500, child.darkness > 90, child.patience > 60), 0) += 1
    darknesses.add(child.darkness)
  }

  expect mixes.size == 8 and mixes.all((_, count) => 70 < count < 130)
  expect darknesses.size == 2 * 9
}

fn run_for(edit world: World, seconds: Int) {
  for _ in 0..seconds * 10 { world.step(0.1) }
}

fn fertilized(world: World) -> Int { world.reef.brood.eggs.count(egg => egg.father is not none) }
fn recruits(world: World) -> Int { world.reef.colonies.count(coral => coral.age == 0) }

test "left alone, the reef spawns together and leaves new colonies" {
  var world = World(1)
  run_for(edit world, 100)
  eggs = world.reef.brood.eggs
  expect world.reef.colonies.count(coral => coral.stage == :spent) == 60
  expect fertilized(world) > eggs.size / 3
  expect recruits(world) >= 8
  expect world.spawn.drifters.is_empty() and eggs.all(egg => egg.fate != :adrift)
}

test "scent brings most colonies to spawn before their patience runs out" {
  var world = World(1)
  run_for(edit world, 50)
  hurried =
    world.reef.colonies.count(coral => coral.released > 0 and coral.waited < coral.genes.patience)

  // Each of the four species needs one colony to go first.
  expect 30 < hurried <= 56
}

test "a gale sweeps the spawn off the reef" {
  var world = World(1)
  for _ in 0..100 {
    world.stir(shading.vec2(-900, 300), shading.vec2(-2000, 0))
    run_for(edit world, 1)
  }

  expect world.reef.brood.eggs.size > 3000 and recruits(world) <= 2
}

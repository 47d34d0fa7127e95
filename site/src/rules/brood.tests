import ./helpers { quick_genes, spawning_colony }
import ./lamp { Spot }

// Eggs 0 and 1 are from one brain coral, 2 and 3 from a second, 4 and 5 from a third, and 6 and 7
// from a sea fan.
fn mixed_brood() -> Brood {
  var brood = Brood()
  for id, species in [Species.brain, :brain, :brain, :fan] {
    var coral = spawning_colony(id, species)
    brood.collect(edit coral)
  }

  brood
}

test "a colony that isn't spawning adds no eggs" {
  var brood = Brood(), coral = Colony(1, 1, :fan, quick_genes, Spot { x: 0, y: 0 }, 5)
  brood.collect(edit coral)
  expect brood.eggs.is_empty()
}

test "an egg refuses its own colony, another species and a second father" {
  var brood = mixed_brood()
  expect [1, 6, 2, 4].map(donor => brood.fertilize(0, donor)) == [false, false, true, false]
  expect brood.eggs[0].father?.id == 1
}

test "only a fertilized egg settles, and only once" {
  var brood = mixed_brood()
  expect not brood.end(0, :settled)
  expect brood.fertilize(0, 2) and brood.end(0, :settled)
  expect not brood.end(0, :settled)
}

test "an egg that was eaten can't be fertilized" {
  var brood = mixed_brood()
  expect brood.end(0, :eaten) and not brood.fertilize(0, 2)
}

import ./helpers { quick_genes }

fn adult(age: Int = 4) -> Colony {
  Colony(1, 1, :brain, quick_genes, Spot { x: 800, y: 700 }, age)
}

// Thirty days at a degree above the threshold, in which it earns 28 a day.
fn ripened() -> Colony {
  var colony = adult()
  for _ in 0..30 { colony.pass_day(warm_water + 100) }
  colony
}

// The watch, of which the first `dark` minutes are dark.
fn pass_evening(edit colony: Colony, dark: Int, minutes: Int = watch_minutes) {
  for minute in dusk..dusk + minutes { colony.pass_minute(minute, minute < dusk + dark) }
}

fn readied() -> Colony {
  var colony = ripened()
  pass_evening(edit colony, 0)
  pass_evening(edit colony, 60, minutes: 60)
  colony
}

test "a colony buys eggs with what it earns, until warmth has ripened them" {
  var colony = adult()
  for _ in 0..29 { colony.pass_day(warm_water + 100) }
  expect colony.stage == :growing
  for _ in 0..5 { colony.pass_day(warm_water + 100) }
  expect (colony.stage, colony.earned, colony.eggs, colony.savings) == (:ripe, 840, 8, 40)
}

test "cool water ripens nothing, and a young colony has nothing to ripen" {
  var cold = adult(), young = adult(age: 1)
  for _ in 0..300 {
    cold.pass_day(warm_water)
    young.pass_day(warm_water + 200)
  }

  expect cold.stage == :growing and young.stage == :growing and young.eggs == 0
}

test "darkness only counts after a bright evening" {
  var colony = ripened()
  pass_evening(edit colony, watch_minutes)
  expect colony.stage == :ripe
  pass_evening(edit colony, 0)
  expect colony.stage == :primed
  expect readied().stage == :ready
}

test "two short darknesses don't add up to a long one" {
  var colony = ripened()
  for dark in [0, 59, 59] { pass_evening(edit colony, dark) }
  expect colony.stage == :primed and colony.release() == 0
}

test "with no scent, a ready colony spawns when its patience runs out" {
  var colony = readied()
  for _ in 0..19 { colony.pass_minute(0, true) }
  expect colony.release() == 0
  colony.pass_minute(0, true)
  expect List.filled_by(5, _ => colony.release()) == [2, 2, 2, 2, 0]
  expect colony.stage == :spent
}

test "a colony that never has its night absorbs its eggs in the autumn" {
  var colony = ripened()
  colony.pass_day(warm_water - 1)
  expect (colony.stage, colony.eggs, colony.savings) == (:missed, 0, 840)
}

test "a colony earns more each year, from the age of two until it's six" {
  expect [0, 1, 2, 3, 5, 6, 13].map(age => adult(age).daily_income()) == [0, 0, 20, 24, 32, 36, 36]
}

test "a colony that has spawned has to earn its eggs and have its cues all over again" {
  var colony = readied()
  colony.smell(:brain)
  while colony.release() > 0 {}
  expect colony.released == 8

  // It's now five, and earns 32 a day.
  colony = colony.next_year()
  for _ in 0..29 { colony.pass_day(warm_water + 100) }
  expect colony.stage == :growing
  colony.pass_day(warm_water + 100)
  pass_evening(edit colony, watch_minutes)
  expect (colony.stage, colony.earned, colony.eggs, colony.savings) == (:ripe, 960, 9, 60)
}

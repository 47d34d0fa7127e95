const middle = vec2(800, 500)

test "a stroke pushes the water along it, and back on either side" {
  var current = Current()
  current.stir(middle, vec2(50, 0))
  expect stirring(middle, current.swirls).x > 100
  expect stirring(middle + vec2(0, 80), current.swirls).x < -20
  expect stirring(middle + vec2(400, 0), current.swirls) == Vec2.zero()
}

test "however hard it's stirred, the water is calm again in a minute" {
  var current = Current()
  for k in 0..500 { current.stir(vec2(F32(k % 16) * 100, 500), vec2(900, 0)) }
  expect current.swirls.size == most_swirls and current.drift == strongest_drift
  for _ in 0..600 { current.step(0.1) }
  expect current.swirls.is_empty() and current.drift < 0.1
}

test "no water crosses the surface" {
  var current = Current()
  current.stir(vec2(800, waterline + 20), vec2(0, -100))
  expect current.at(vec2(800, waterline)).y == 0
}

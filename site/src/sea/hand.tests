import shading { vec2 }

const bulb = stage.place_of(lamp.bulb)

test "a tap switches the lamp, and a drag lights it and aims it" {
  var sea = World(1)
  Grip(bulb, 1).let_go(edit sea)
  expect sea.lamp.is_lit
  Grip(bulb, 1).let_go(edit sea)
  expect not sea.lamp.is_lit

  var grip = Grip(bulb, 1)
  grip.drag(bulb + vec2(-150, 300), edit sea)
  grip.let_go(edit sea)
  expect sea.lamp == lamp.Lamp { is_lit: true, aim: 1030 } and sea.current.swirls.is_empty()
}

test "the moon stays where it's held" {
  var sea = World(1)
  grip = Grip(vec2(700, 40), 1)
  for _ in 0..30 {
    sea.step(0.1)
    grip.hold(edit sea)
  }

  expect sea.moon.hour_angle(sea.date.minute) == 0 and not sea.lamp.is_lit
}

test "a drag that starts in the water stirs it, and leaves the moon alone" {
  var sea = World(1), grip = Grip(vec2(700, 400), 1)
  before = sea.moon
  grip.drag(vec2(700, 100), edit sea)
  expect sea.moon == before and sea.current.swirls.size == 1
}

import shading { vec2 }
import ../page/moon_display { MoonDisplay }
import ./world_helpers { page_step }

const bulb = stage.place_of(lamp.bulb)

test "a tap switches the lamp, and a drag lights it and aims it" {
  var sea = World(1)
  Grip(bulb, 1).let_go(edit sea)
  expect sea.lamp.is_lit
  Grip(bulb, 1).let_go(edit sea)
  expect not sea.lamp.is_lit

  var grip = Grip(bulb, 1)
  grip.drag(bulb + vec2(-150, 300), edit sea)
  grip.let_go(edit sea)
  expect sea.lamp == lamp.Lamp { is_lit: true, aim: 1030 } and sea.current.swirls.is_empty()
}

fn hold_for(edit sea: World, grip: Grip, seconds: Int) {
  for _ in 0..seconds * 60 {
    sea.step(page_step)
    grip.hold(edit sea)
  }
}

test "the moon stays where it's held" {
  var sea = World(1), grip = Grip(vec2(700, 70), 1)
  grip.drag(vec2(700, 40), edit sea)
  hold_for(edit sea, grip, 3)
  expect sea.moon.hour_angle(sea.date.minute) == 0 and not sea.lamp.is_lit
}

test "a drag that starts in the water stirs it, and leaves the moon alone" {
  var sea = World(1), grip = Grip(vec2(700, 400), 1)
  before = sea.moon
  grip.drag(vec2(700, 100), edit sea)
  expect sea.moon == before and sea.current.swirls.size == 1
}

test "a drag that starts slowly stirs the water with each of its moves" {
  var sea = World(1), stirred = World(1), grip = Grip(vec2(700, 400), 4)
  for k in 1..=20 {
    grip.drag(vec2(700 + F32(k) * 8, 400), edit sea)
    stirred.stir(vec2(700 + F32(k) * 8, 400), vec2(8, 0))
    expect sea.current == (if k <= 7 { World(1).current } else { stirred.current })
  }
}

test "a press holds the moon or its ring, and one just beside them doesn't" {
  (angle, beside) = (each(-600, -200, 0, 500), each(0, 25, 30))
  var sea = World(1)
  sea.move_moon(angle)
  at = stage.place_in_sky(F32(angle)) + vec2(F32(beside), 0)
  grip = Grip(at, 1, moon: MoonDisplay.of(sea, false).place)
  hold_for(edit sea, grip, 3)
  expect (sea.moon.hour_angle(sea.date.minute) == stage.hour_angle_toward(at)) == (beside < 30)
}

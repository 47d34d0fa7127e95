// The light that's drawn is worked out apart from the light that the corals feel. These tests hold
// the two together.
import ../rules/lamp { Lamp, Spot }
import ../sea/world_helpers { august, run_to, run_until }
import ../sea/seabed
import ./corals { Look }

fn light_of(world: World) -> Light { Light.of(world, 1600, 900, true) }

// Every site, and a grid over the whole stage.
fn places() -> List<Spot> {
  var spots = seabed.sites.map(site => site.spot)
  for y in 0..=900 by 20 {
    for x in 0..=1600 by 5 { spots.push(Spot { x, y }) }
  }

  spots
}

// The beam's soft edge is at a fifth of its strength where the rules' cone ends.
test "the beam is drawn where the lamp reaches, however it's aimed" {
  var world = World(1)
  run_to(edit world, august(19, 20, 0))
  spots = places()
  for aim in lamp.least_aim..=lamp.most_aim by 50 {
    world.set_lamp(Lamp { is_lit: true, aim })
    light = light_of(world)
    for spot in spots {
      // The cone has no width at the bulb.
      if spot == lamp.bulb { continue }
      strength = light.beam(stage.place_of(spot))
      if world.lamp.reaches(spot) { expect strength > 0.19 } else { expect strength < 0.2 }
    }
  }
}

test "the beam's soft edge is narrow" {
  var world = World(1)
  run_to(edit world, august(19, 20, 0))
  world.set_lamp(Lamp { is_lit: true, aim: 1000 })
  light = light_of(world)

  // At this depth, the lamp reaches from 790 to 1210.
  expect [780, 815, 1185, 1220].map(x => light.beam(vec2(F32(x), 750))) == [0, 1, 1, 0]
}

test "no ray goes straight up from the bulb" {
  var world = World(1)
  world.switch_lamp()
  expect Light.of(world, 1200, 700, true).beam(stage.place_of(lamp.bulb) - vec2(0, 60)) == 0
}

test "a lamp that's out casts no light" {
  var world = World(1)
  run_to(edit world, august(19, 20, 0))
  light = light_of(world)
  expect light.lamp == 0 and places().all(spot => light.beam(stage.place_of(spot)) == 0)
}

test "a colony is drawn lit just if the lamp is hiding the dark from it" {
  var world = World(1)
  world.set_lamp(Lamp { is_lit: true, aim: each(700, 1100, 1500) })
  run_until(edit world, now => now.date.minute >= calendar.dusk + 10)
  expect world.reef.colonies.any(coral => coral.darkness == 0)
  for coral in world.reef.colonies { expect Look.of(coral, world).is_lit == (coral.darkness == 0) }
}

test "moonlight is drawn when the corals feel it, and is faint at most when they don't" {
  var world = World(1)
  run_to(edit world, august(19, each(19, 20, 21), 0))
  for angle in -noon..noon {
    world.move_moon(angle)
    light = light_of(world)
    if not world.moon.shines(world.date.minute) {
      expect light.moonlight < 0.2
    } else if angle.abs() < 330 {
      expect light.moonlight > 0.1
    }

    // The picture runs up to a minute ahead of the rules.
    if (angle.abs() - 360).abs() > 1 {
      expect (light.moon_at.y < stage.horizon) == world.moon.is_up(world.date.minute)
    }
  }
}

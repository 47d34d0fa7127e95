// What's drawn, as read back from the picture's pixels.
import shading { Vec2, vec2 }
import test_tabs { BrowserTab, TestColor, wait }
import ../rules/species { Species }
import ../sea/life
import ../sea/pace
import ../sea/stage
import ../sea/world { World }
import ./page_helpers {
  brightness, bulb, color, count_along, drag, is_pink, look_after, open_reef, twin_after,
}

with test_tabs

// Whether any pixel near a place passes a test, since corals and eggs don't fill the space they
// take.
fn is_near(tab: BrowserTab, at: Vec2, matches: fn(TestColor) -> Bool) -> Bool {
  for dx in -2..=2 {
    for dy in -2..=2 {
      if matches(color(tab, at + vec2(F32(dx), F32(dy)) * 4)) { return true }
    }
  }

  false
}

fn is_gold(seen: TestColor) -> Bool { seen.r > 150 and seen.g > 120 and seen.r > seen.b + 50 }

// ## The sky and the reef

test "the sun sets over blue water, and night falls" {
  set_time_limit(400s)
  tab = open_reef()
  look_after(tab, 300ms)
  (west, blue) = (color(tab, vec2(1100, 200)), color(tab, vec2(600, 400)))
  expect west.r > west.b + 30 and blue.b > blue.r + 30
  expect brightness(color(tab, vec2(1192, 187))) > 700

  // The pier stands out against the sea, and so does the ring that marks the hidden moon.
  expect brightness(color(tab, vec2(1440, 226))) < brightness(color(tab, vec2(1440, 245))) - 100
  marker = stage.place_in_sky(F32(World(1).moon.hour_angle(pace.evening)))
  expect is_near(tab, marker + vec2(0, 15), seen => brightness(seen) > 560)
  expect not is_near(tab, marker + vec2(60, 15), seen => brightness(seen) > 560)

  look_after(tab, 9s)
  expect brightness(color(tab, vec2(1100, 200))) < brightness(west) / 2
  expect brightness(color(tab, vec2(600, 400))) < brightness(blue) * 2 / 3
}

fn has_color_of(kind: Species, seen: TestColor) -> Bool {
  match kind {
    :staghorn => seen.r > seen.g + 15 and seen.g > seen.b + 25
    :plate => min(seen.g, seen.b) > max(seen.r + 25, 160)
    :brain => seen.g > seen.r + 10 and seen.g > seen.b + 30
    :fan => seen.b > seen.r + 15 and seen.r > seen.g + 20
  }
}

test "each kind of coral stands in its place, in its own color" {
  set_time_limit(400s)
  (tab, twin) = (open_reef(), World(1))
  look_after(tab, 300ms)
  for kind in Species.all {
    kin = twin.reef.colonies.filter(coral => coral.species == kind)
    nearest = kin.max_by(coral => coral.spot.y) else panic("every kind is there")
    heart = life.heart(nearest, twin.date.day)
    expect is_near(tab, heart, seen => has_color_of(kind, seen))
    expect not is_near(tab, heart + vec2(0, 110), seen => has_color_of(kind, seen))
  }
}

test "the yellow fish swim where the simulation has them" {
  set_time_limit(400s)
  tab = open_reef()
  look_after(tab, 1s)
  yellow = twin_after(1).fish.filter(swimmer => swimmer.school() == 0)
  expect yellow[..4].all(swimmer => is_near(tab, swimmer.at, is_gold))
  expect not is_near(tab, yellow[0].at + vec2(0, -150), is_gold)
}

fn is_spark(seen: TestColor) -> Bool { seen.g > 140 and seen.g > seen.r + 40 }

test "plankton light up where the water is stirred at night" {
  set_time_limit(400s)
  tab = open_reef()
  wait(7s)
  drag(tab, [vec2(300, 400), vec2(400, 400), vec2(500, 400), vec2(600, 400)])
  look_after(tab, 300ms)
  expect count_along(tab, 400, 350, 650, is_spark) >= 2
  expect count_along(tab, 400, 950, 1250, is_spark) == 0
}

// ## The spawning

test "ready colonies blush, and the first to spawn sends out a ring of scent" {
  set_time_limit(400s)
  (tab, twin) = (open_reef(), twin_after(14))
  look_after(tab, 14s)
  ready = twin.reef.colonies.filter(coral => coral.species == :brain and coral.stage == :ready)
  nearest = ready.max_by(coral => coral.spot.y) else panic("the brain corals are ready by now")
  expect is_near(tab, life.heart(nearest, twin.date.day), seen => seen.r > seen.g + 15)

  // The top of the ring is in open water, which has almost no red in it.
  first = twin.rings()[0]
  top = first.at - vec2(0, first.radius() - 20)
  expect is_near(tab, top, seen => seen.r > 25)
  expect not is_near(tab, top - vec2(0, 50), seen => seen.r > 25)
}

// On how many of its four sides a halo around this place is gold.
fn gold_sides(tab: BrowserTab, heart: Vec2) -> Int {
  [vec2(0, 19), vec2(0, -19), vec2(19, 0), vec2(-19, 0)].count(
    side => is_near(tab, heart + side, is_gold)
  )
}

test "pink clouds rise from the reef, and golden embryos gather under the surface" {
  set_time_limit(900s)
  tab = open_reef()
  look_after(tab, 8s)
  expect count_along(tab, 420, 400, 1200, is_pink) == 0

  look_after(tab, 18s)
  expect count_along(tab, 420, 400, 1200, is_pink) > 40

  // Each of these embryos is drawn where the simulation has it.
  look_after(tab, 10s)
  embryos = twin_after(36).spawn.drifters
    .filter(drifter => drifter.fertilized_at is not none and 50 < drifter.at.x < 1550)
  expect embryos[..20].count(embryo => is_near(tab, embryo.at, is_gold)) >= 12
  expect count_along(tab, 240, 400, 1200, is_gold) == 0

  // A new colony has a golden halo, where there was bare rock. Over a blue neighbor, it's white.
  twin = twin_after(56)
  hearts = twin.reef.colonies
    .filter(coral => coral.age == 0)
    .map(coral => life.heart(coral, twin.date.day))
  bare = hearts.filter(heart => gold_sides(tab, heart) == 0)
  look_after(tab, 20s)
  expect bare.any(heart => gold_sides(tab, heart) == 4)
}

// ## The lamp

fn is_lamplit(seen: TestColor) -> Bool { seen.r > 80 and seen.r > seen.b }

test "the lamp lights the water along its beam, wherever it's aimed" {
  set_time_limit(900s)
  tab = open_reef()
  wait(7s)
  drag(tab, [bulb])
  look_after(tab, 300ms)
  expect is_lamplit(color(tab, vec2(1255, 400))) and not is_lamplit(color(tab, vec2(1080, 400)))
  expect brightness(color(tab, vec2(1330, 151))) > 700

  // At this depth, the rules' cone runs from 1168 to 1342.
  expect [1156, 1180, 1330, 1354].map(x => is_lamplit(color(tab, vec2(F32(x), 400))))
    == [false, true, true, false]

  drag(tab, [bulb, vec2(1080, 400)])
  look_after(tab, 300ms)
  expect is_lamplit(color(tab, vec2(1080, 400))) and not is_lamplit(color(tab, vec2(1255, 400)))
}

test "at night, a lamp that's out is dark glass, which can still be found" {
  set_time_limit(400s)
  tab = open_reef()
  look_after(tab, 8s)
  (glass, sky) = (color(tab, vec2(1330, 152)), color(tab, vec2(1300, 152)))
  expect glass.b > glass.r and brightness(sky) + 20 < brightness(glass) < 250
}

// The brightness of the middle of each colony.
fn coral_brightness(tab: BrowserTab, twin: World) -> List<Int> {
  twin.reef.colonies.map(coral => brightness(color(tab, life.heart(coral, twin.date.day))))
}

test "the lamp brightens the colonies in its beam, and no others" {
  set_time_limit(900s)
  (tab, twin) = (open_reef(), World(1))
  wait(7s)
  tab.click("Pause")
  look_after(tab, 300ms)
  unlit = coral_brightness(tab, twin)
  tab.click("Lamp")
  look_after(tab, 300ms)
  lit = coral_brightness(tab, twin)

  // The beam is from 940 to 1360 on the reef. Colonies near its edges overlap those across them.
  for index, coral in twin.reef.colonies {
    if 1080 < coral.spot.x < 1290 { expect lit[index] > unlit[index] + 60 }
    if coral.spot.x < 850 or coral.spot.x > 1430 { expect lit[index] == unlit[index] }
  }
}

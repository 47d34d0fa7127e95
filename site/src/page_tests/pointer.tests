// Telling a tap from a drag, and that a viewer who only looks changes nothing.
import random { Rng }
import shading { Vec2, direction, vec2 }
import test_tabs { BrowserTab, css, wait }
import ../sea/life
import ../sea/world { World }
import ../sea/world_helpers { first_year, second_year }
import ./page_helpers {
  bulb, canvas, card_title, date_shown, drag, draw_empty_place, finger_down, heart_of, in_window,
  open_reef, open_water, pause_at, phase_shown, point_at, row_of, rows_shown, tally_of, tally_shown,
  touch, wait_for_minute,
}

with test_tabs

// ## Taps and drags

// The middle of a colony that's well clear of the buttons and of the window's edges.
fn central_heart() -> Vec2 {
  twin = World(1)
  coral = twin.reef.colonies.min_by(coral => (coral.spot.x - 800).abs() + coral.spot.y)
    else panic("the reef isn't empty")
  life.heart(coral, twin.date.day)
}

test "on a phone, a finger that slips a little still puts the lamp out" {
  set_time_limit(400s)
  tab = open_reef()
  tab.resize(390, 800)
  tab.click("Lamp")
  touch(tab, bulb, slide: vec2(4, 0))
  expect tab.attribute("Lamp", "aria-pressed") == "false"
}

test "a finger that slips a little still shows a colony's card" {
  set_time_limit(400s)
  tab = open_reef()
  touch(tab, central_heart(), slide: vec2(2, 0))
  expect tab.count(css(".colony")) == 1
}

test "in a window of any size, a short slide is a tap and a long one is a drag" {
  set_time_limit(400s)
  (tab, heart) = (open_reef(), central_heart())
  tab.click("Pause")
  for (width, height) in [(320, 640), (800, 450), (2000, 1100)] {
    tab.resize(width, height)
    for (pixels, is_tap) in [(9, true), (16, false)] {
      for angle in 0..3 {
        slide = direction(F32(angle) * 2.1) * F32(pixels)

        // The key lights the lamp, and only a tap puts it out.
        tab.press("d")
        touch(tab, bulb, slide: slide)
        expect tab.attribute("Lamp", "aria-pressed") == "{not is_tap}"
        tab.press("escape")
        touch(tab, heart, slide: slide)
        expect tab.count(css(".colony")) == (if is_tap { 1 } else { 0 })
      }
    }
  }
}

test "neither a second finger nor a touch that's canceled lights the lamp" {
  set_time_limit(400s)
  tab = open_reef()
  finger_down(tab, open_water)
  finger_down(tab, bulb, finger: 2)
  tab.finger_up(finger: 2)
  expect tab.attribute("Lamp", "aria-pressed") == "false"
  tab.finger_up()

  finger_down(tab, bulb)
  tab.cancel_touch()
  expect tab.attribute("Lamp", "aria-pressed") == "false"
  touch(tab, bulb)
  expect tab.attribute("Lamp", "aria-pressed") == "true"
}

// ## Only looking

fn tally_in_october(tab: BrowserTab, year: Int) -> List<Text> {
  pause_at(tab, "Year {year}, October")
  tally_shown(tab)
}

test "tapping a colony to read its card, or tapping the water, doesn't change the night" {
  set_time_limit(900s)
  (tab, twin) = (open_reef(), World(1))
  tab.resize(390, 800)
  wait_for_minute(tab, "Year 1, August 19, 20:05")
  tab.click("Pause")
  for slip in [Vec2.zero(), vec2(5, 0)] {
    touch(tab, heart_of(12, twin), slide: slip)
    expect card_title(tab) == "Staghorn coral 13"
  }

  touch(tab, open_water)
  drag(tab, [heart_of(56, twin)])
  expect card_title(tab) == "Staghorn coral 57"

  expect tally_in_october(tab, 1) == tally_of(first_year)
  expect tab.texts(css(".cues small"))[2] == "60 spawned"
  tab.click("Logbook")
  expect tab.count(css(".mark [aria-label='Staghorn coral 57, 20:15']")) == 1
}

test "a tap that just misses the lamp leaves the moon where it is" {
  set_time_limit(900s)
  tab = open_reef()
  tab.resize(390, 800)
  tab.click("Pause")

  // At this width, that's 20 pixels below it.
  touch(tab, bulb + vec2(0, 82))
  expect tab.attribute("Lamp", "aria-pressed") == "false"
  expect phase_shown(tab) == "3 nights past full"

  // Nor does a pause between seasons change anything.
  _ = tally_in_october(tab, 1)
  wait(1s)
  expect tally_in_october(tab, 2) == tally_of(second_year)
  tab.click("Logbook")
  expect tab.texts(css(".night h3")) == ["August 19"]
}

fn look_around(tab: BrowserTab, edit rng: Rng) {
  (at, slip) = (draw_empty_place(edit rng), direction(F32(rng.float() * 7.0)) * 12)
  match rng.below(8) {
    0 => touch(tab, at)
    1 => touch(tab, at, slide: slip)
    2 => {
      point_at(tab, at)
      tab.pointer_down()
      wait(200ms)
      point_at(tab, at, slide: slip)
      tab.pointer_up()
    }
    3 => tab.press(["c", "shift+c", "escape"][rng.below(3)])
    4 => for key in ["b", "escape"] { tab.press(key) }
    5 => {
      tab.press("p")
      wait(200ms)
      tab.press("f")
    }
    6 => if rng.chance(0.5) { tab.resize(390, 800) } else { tab.resize(800, 360) }
    else => {
      // The phone is turned with a finger still on it.
      tab.resize(390, 800)
      (x, _) = in_window(tab, at)
      finger_down(tab, at)
      tab.resize(800, 450)
      tab.finger_move(css(canvas), x, 200.0)
      tab.finger_up()
    }
  }
}

test "a viewer who only looks, in any way and at any time, gets the same reef as one who doesn't" {
  set_time_limit(900s)
  tab = open_reef()
  var rng = random.new(1)
  tab.press("f")
  while not date_shown(tab).starts_with("Year 3") {
    look_around(tab, edit rng)
    wait(500ms)
  }

  tab.click("Logbook")
  expect rows_shown(tab)[1..] == [row_of(second_year), row_of(first_year)]
}

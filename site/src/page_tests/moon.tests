// Moving the moon, and what the page then shows and says.
import shading { vec2 }
import test_tabs { BrowserTab, css }
import ../sea/pace
import ../sea/stage
import ../sea/world { World }
import ./page_helpers {
  brightness, color, date_shown, drag, look_after, open_reef, pause_at, phase_shown, point_at,
  story_shown, tally_shown, wait_for_date, wait_for_minute,
}

with test_tabs

// ## On a spawning night

test "the moon goes where it's dragged, and lights the water" {
  set_time_limit(900s)
  tab = open_reef()
  look_after(tab, 8s)
  (empty_sky, dark_water) = (color(tab, vec2(354, 124)), color(tab, vec2(400, 330)))
  drag(tab, [vec2(220, 220), vec2(346, 117)])
  look_after(tab, 300ms)
  expect brightness(color(tab, vec2(354, 124))) > 550 and brightness(empty_sky) < 250
  expect brightness(color(tab, vec2(400, 330))) > brightness(dark_water) + 40
}

test "a press on the moon's ring holds it while the evening goes on" {
  set_time_limit(400s)
  tab = open_reef()
  point_at(tab, stage.place_in_sky(F32(World(1).moon.hour_angle(pace.evening))))
  tab.pointer_down()
  wait_for_date(tab, "Year 1, August 19, 19:0")

  // It has fallen 105 minutes further behind the sun, which takes it two nights when left alone.
  expect phase_shown(tab) == "5 nights past full"
}

test "a moon that the keys move five hours on puts the spawning off until August 25" {
  set_time_limit(900s)
  tab = open_reef()
  tab.click("Pause")
  for _ in 0..5 { tab.press("right") }
  tab.click("Pause")
  wait_for_minute(tab, "Year 1, August 19, 19:00")
  expect story_shown(tab) == "The moon is up, and the corals hold on to their eggs."
  pause_at(tab, "Year 1, November")
  expect tally_shown(tab) == ["3,929", "2,716", "13"]
  tab.click("Logbook")
  expect tab.texts(css(".night h3")) == ["August 25"]
}

test "the story calls a moon in the middle of the evening sky too thin, and the corals spawn" {
  set_time_limit(900s)
  (tab, is_moved) = (open_reef(), each(true, false))
  tab.resize(1280, 720)
  tab.click("Pause")
  if is_moved { drag(tab, [vec2(625, 125), vec2(800, 77.5)]) }
  tab.click("Pause")
  wait_for_minute(tab, "Year 1, August 19, 19:30")
  expect story_shown(tab)
    == if is_moved {
      "The moon is too thin for the corals to notice."
    } else {
      "No moon shines. The corals are counting the minutes of darkness."
    }

  wait_for_date(tab, "Year 1, August 19, 22:")
  expect tab.texts(css(".cues small"))[2] == "60 spawned"
}

// ## Between seasons

// The sun lights this side of a moon that's held at (300, 130) in the afternoon.
fn is_moon_in_the_east(tab: BrowserTab) -> Bool { color(tab, vec2(318, 130)).r > 175 }

test "paused in October, the page shows the moon's phase, and the moon where it's dragged" {
  set_time_limit(900s)
  tab = open_reef()
  pause_at(tab, "Year 1, October")
  look_after(tab, 300ms)
  expect phase_shown(tab) != "" and not is_moon_in_the_east(tab)
  drag(tab, [vec2(700, 80), vec2(300, 130)])
  look_after(tab, 300ms)
  expect is_moon_in_the_east(tab) and phase_shown(tab) == "Waxing moon"
  expect date_shown(tab) == "Year 1, October"
}

// The colors at the dots of the moon's track.
fn sample_track(tab: BrowserTab) -> List<(Int, Int, Int)> {
  look_after(tab, 300ms)
  List.filled_by(120, k => {
    seen = color(tab, stage.place_in_sky(F32(k * 12)))
    (seen.r, seen.g, seen.b)
  })
}

test "in any season, a paused page shows the moon as it does to a viewer who moves it" {
  set_time_limit(900s)
  tab = open_reef()
  for month in ["Year 1, November", "Year 2, March", "Year 2, August"] {
    pause_at(tab, month)
    (track, phase) = (sample_track(tab), phase_shown(tab))
    tab.press("right")
    expect phase != "" and sample_track(tab) != track
    tab.press("left")
    expect phase_shown(tab) == phase and sample_track(tab) == track
  }
}

test "while the months race by, the moon's phase is hidden until the viewer moves it" {
  set_time_limit(900s)
  tab = open_reef()
  pause_at(tab, "Year 1, October")
  tab.click("Pause")
  expect phase_shown(tab) == ""
  tab.press("left")
  expect phase_shown(tab) != ""
}

// Trying a night again.
import shading { vec2 }
import test_tabs { BrowserTab, css, wait }
import ../sea/world_helpers { first_year }
import ./page_helpers {
  color, count_along, date_shown, hurry_to, is_pink, look_after, open_reef, opening, phase_shown,
  point_at, tally_of, tally_shown, wait_for_date, wait_for_minute,
}

with test_tabs

test "Again is disabled, and its key does nothing, until a colony of this reef has spawned" {
  set_time_limit(400s)
  tab = open_reef()
  wait_for_minute(tab, "Year 1, August 19, 20:04")
  tab.press("r")
  expect tab.is_disabled("Again") and date_shown(tab) == "Year 1, August 19, 20:04"
  wait_for_minute(tab, "Year 1, August 19, 20:05")
  expect not tab.is_disabled("Again")

  wait_for_date(tab, "Year 1, August 19, 21:0")
  tab.click("Logbook")
  tab.click("Found a new reef")
  expect tab.is_disabled("Again")
  tab.press("?")
  expect tab.has_text(css("dialog"), "Try the night again")
}

test "Again is disabled at new year, and the other keys still work if it had the focus" {
  set_time_limit(900s)
  tab = open_reef()
  hurry_to(tab, "Year 1, October")
  tab.focus("Again")
  wait_for_date(tab, "Year 2")
  tab.press("r")
  tab.press("p")
  expect tab.is_disabled("Again") and date_shown(tab).starts_with("Year 2")
  expect tab.attribute("Pause", "aria-pressed") == "true"
}

// The colors of 200 places, from the sky down to the corals.
fn sample_picture(tab: BrowserTab) -> List<(Int, Int, Int)> {
  look_after(tab, 500ms)
  List.filled_by(200, k => {
    seen = color(tab, vec2(F32(k % 20 * 70 + 150), F32(k / 20 * 65 + 140)))
    (seen.r, seen.g, seen.b)
  })
}

test "Again leaves the page paused at 17:15, in clear water, and the night then goes as before" {
  set_time_limit(900s)
  tab = open_reef()
  tab.click("Pause")
  at_first = sample_picture(tab)
  tab.click("Pause")
  wait_for_date(tab, "Year 1, August 19, 22:0")
  tab.click("Pause")
  look_after(tab, 300ms)
  expect tab.texts(css(".cues small"))[2] == "60 spawned"
  expect count_along(tab, 300, 400, 1200, is_pink) > 40

  tab.click("Again")
  expect sample_picture(tab) == at_first
  expect date_shown(tab) == opening and tab.attribute("Pause", "aria-pressed") == "true"
  expect tab.texts(css(".cues small")) == ["60 of 60 ripened", "0 ready", "0 spawned"]
  expect tally_shown(tab) == ["0", "0", "0"]
  tab.press("c")
  expect tab.texts(css(".colony .brief")) == ["First egg this year: none, still waiting."]
  tab.click("Logbook")
  expect tab.count(css(".mark")) == 0
  tab.press("escape")

  hurry_to(tab, "Year 1, October")
  expect tab.texts(css(".cues small"))[2] == "60 spawned"
  expect tally_shown(tab) == tally_of(first_year)
  tab.click("Logbook")
  expect tab.attribute(css(".night > div:nth-child(2) .mark:first-child input"), "aria-label")
      ?.ends_with(", 20:05")
    == true
}

test "the key undoes the lamp and the stirring, and Faster stays on" {
  set_time_limit(900s)
  tab = open_reef()
  tab.click("Lamp")
  hurry_to(tab, "Year 1, August 19, 21:0")
  tab.press("e")
  wait_for_date(tab, "Year 1, August 19, 22:0")
  tab.press("r")
  expect date_shown(tab) == opening and tab.attribute("Lamp", "aria-pressed") == "false"
  expect tab.attribute("Faster", "aria-pressed") == "true"
  wait_for_date(tab, "Year 1, October")
  expect tally_shown(tab) == tally_of(first_year)
}

test "a key that's held down goes back once" {
  set_time_limit(400s)
  tab = open_reef()
  wait_for_date(tab, "Year 1, August 19, 20:1")
  tab.key_down("r")
  expect date_shown(tab) == opening
  wait(1s)
  later = date_shown(tab)
  tab.key_repeat("r")
  expect later != opening and date_shown(tab) == later
}

test "going back ends a drag, so that the moon is as it was" {
  set_time_limit(400s)
  tab = open_reef()
  wait_for_date(tab, "Year 1, August 19, 20:1")
  point_at(tab, vec2(600, 80))
  tab.pointer_down()
  point_at(tab, vec2(700, 80))
  wait(200ms)
  expect phase_shown(tab) == "Waxing moon"
  tab.press("r")
  wait(500ms)
  tab.pointer_up()
  expect phase_shown(tab) == "3 nights past full"
}

test "a second night can be tried again, and its panel then has the same times as the first's" {
  set_time_limit(900s)
  tab = open_reef()
  tab.click("Lamp")
  hurry_to(tab, "Year 1, August 19, 23:")
  tab.click("Lamp")
  wait_for_date(tab, "Year 1, August 20, 20:")
  tab.click("Faster")
  wait_for_minute(tab, "Year 1, August 20, 21:00")
  expect tab.texts(css(".cues small"))[2] == "47 spawned"
  for _ in 0..2 { tab.click("Again") }
  expect date_shown(tab) == "Year 1, August 20, 17:15"
  expect tab.texts(css(".cues small"))[2] == "44 spawned"
  expect tally_shown(tab)[0] == "2,862"

  tab.click("Faster")
  tab.click("Logbook")
  expect tab.texts(css(".night h3")) == ["August 19"]
  wait_for_date(tab, "Year 1, October")
  expect tab.count(css(".mark")) == 60 and tally_shown(tab)[0] == first_year.eggs.with_commas()
  times: List<Text> = ["20:00", "20:30", "21:00", "21:30", "22:00", "22:30"]
  expect tab.texts(css(".axis span")) == times + times
  for (width, height) in [(390, 800), (800, 360)] {
    tab.resize(width, height)
    lefts = tab.bounding_boxes(css(".axis span")).map(box => box.x)
    expect lefts[..6] == lefts[6..]
  }
}

// The page as a whole. Its parts are tested in page_tests/, which has a file for each.
import shading { vec2 }
import test_tabs { becomes_true, css, open_tab, wait }
import ./page_tests/page_helpers {
  brightness, color, date_shown, look_after, open_reef, open_water, opening, point_at, row_of,
  rows_shown, story_shown, tally_of, tally_shown, wait_for_date,
}
import ./sea/world_helpers { first_year }

with test_tabs

test "the page tells the date, the cues and the count of eggs" {
  set_time_limit(900s)
  tab = open_reef()
  expect date_shown(tab) == opening
  expect tab.texts(css(".cues b")) == ["Warmth", "Darkness", "Scent"]
  expect tab.texts(css(".cues span"))[..2] == ["29.0 °C", "3 nights past full"]
  expect tab.texts(css(".cues small")) == ["60 of 60 ripened", "0 ready", "0 spawned"]
  expect tally_shown(tab) == ["0", "0", "0"]

  expect becomes_true(90s, () => date_shown(tab) == "Year 1, October")
  expect tab.texts(css(".cues small")) == ["60 of 60 ripened", "0 ready", "60 spawned"]
  expect tally_shown(tab) == ["3,929", "2,722", "10"]
  expect story_shown(tab) == "This year’s 3,929 eggs left 10 new colonies."

  // The logbook has the latest year first.
  expect becomes_true(10s, () => date_shown(tab) == "Year 2, January")
  tab.click("Logbook")
  rows = rows_shown(tab)
  expect rows.size == 2 and rows[0].starts_with("2 ")
  expect rows[1] == row_of(first_year)

  tab.click("Found a new reef")
  expect date_shown(tab) == opening
}

test "a first visit goes as README.md says" {
  set_time_limit(900s)
  tab = open_reef()
  wait(50s)
  expect becomes_true(15s, () => tally_shown(tab)[2] == "10")

  // A reader takes a moment to find the key.
  wait(5s)
  tab.press("p")
  expect tally_shown(tab) == tally_of(first_year)
  tab.press("r")
  expect date_shown(tab) == opening and tally_shown(tab) == ["0", "0", "0"]

  tab.press("l")
  tab.press("p")
  wait_for_date(tab, "Year 2")
  tab.press("b")
  expect rows_shown(tab)[1] == "1 60 44 2862 1766 7"
}

const hint = "Drag the moon · Tap the lamp · Stir the water"

test "the hint goes at a press on the picture, but not at a key" {
  set_time_limit(400s)
  tab = open_reef()
  expect tab.is_visible(hint)
  tab.press("l")
  expect tab.is_visible(hint)
  point_at(tab, open_water)
  tab.pointer_down()
  expect not tab.is_visible(hint)
}

test "left alone, the hint goes after some forty seconds" {
  set_time_limit(400s)
  tab = open_reef()
  wait(38s)
  expect tab.is_visible(hint)
  wait(4s)
  expect not tab.is_visible(hint)
}

test "the reef is still there after the browser takes the GPU away" {
  set_time_limit(400s)
  tab = open_reef()
  tab.click("Lamp")
  tab.lose_gpu(missing_for: 1s)
  look_after(tab, 4s)
  expect tab.attribute("Lamp", "aria-pressed") == "true"
  expect brightness(color(tab, vec2(1330, 151))) > 650
}

test "a browser without WebGPU is told so" {
  expect open_tab("/").is_visible("This page needs a browser that has WebGPU.")
}

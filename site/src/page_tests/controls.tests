// The buttons and the keys. Again and the cards have files of their own.
import test_tabs { css, wait }
import ../sea/world_helpers { first_year }
import ./page_helpers { date_shown, open_reef, opening, phase_shown, tally_shown }

with test_tabs

test "the buttons pause the world, hurry it and light the lamp" {
  set_time_limit(400s)
  tab = open_reef()
  tab.click("Pause")
  wait(2s)
  expect date_shown(tab) == opening

  // At its usual speed, the clock would only have reached six.
  tab.click("Faster")
  wait(3s)
  expect date_shown(tab).starts_with("Year 1, August 19, 19:")

  expect tab.attribute("Lamp", "aria-pressed") == "false"
  tab.click("Lamp")
  expect tab.attribute("Lamp", "aria-pressed") == "true"
}

test "the keys move the moon and light the lamp, and the help lists them" {
  set_time_limit(400s)
  tab = open_reef()
  tab.press("right")
  tab.press("right")
  expect phase_shown(tab) == "Full moon"
  tab.press("a")
  expect tab.attribute("Lamp", "aria-pressed") == "true"
  tab.press("?")
  expect tab.has_text(css("dialog"), "Swing the lamp left")
  tab.click("Back to the reef")
  expect tab.count(css("dialog")) == 0
}

test "a switch's key that's held down only switches it once" {
  set_time_limit(400s)
  tab = open_reef()
  for (key, button) in [("l", "Lamp"), ("p", "Pause"), ("f", "Faster")] {
    tab.key_down(key)
    tab.key_repeat(key)
    tab.key_up(key)
    expect tab.attribute(button, "aria-pressed") == "true"
  }

  // Other keys do repeat.
  tab.key_down("right")
  tab.key_repeat("right")
  expect phase_shown(tab) == "Full moon"
}

test "the keys can sweep the spawn off the reef" {
  set_time_limit(900s)
  (tab, key) = (open_reef(), each("q", "e"))
  tab.click("Faster")
  while date_shown(tab).contains(":") {
    for _ in 0..3 { tab.press(key) }
    wait(1s)
  }

  // Left alone, it has at least eight new colonies.
  counts = tally_shown(tab)
  expect counts[0] == first_year.eggs.with_commas() and (counts[2].to_int() else 99) < 5
}

// How the page fits phones and short windows. The chart's marks are measured in logbook.tests.
import shading { Vec2 }
import test_tabs { BoundingBox, BrowserTab, css, wait }
import ../sea/seabed
import ../sea/stage
import ./page_helpers {
  choose, hurry_to, in_window, is_in_window, open_chart_of_two_nights, open_reef, pause_at,
  phase_shown, small_windows, windows,
}

with test_tabs

// ## The heading, the gauges and the buttons

// The part of the window that shows a square of the stage.
fn box_around(tab: BrowserTab, at: Vec2, radius: F32) -> BoundingBox {
  ((x, y), (right, bottom)) = (in_window(tab, at - radius), in_window(tab, at + radius))
  BoundingBox { x, y, width: right - x, height: bottom - y }
}

test "in a short window, the heading keeps clear of the moon, and the gauges of the corals" {
  set_time_limit(400s)
  tab = open_reef()

  // The story is a long one while the corals count the dark.
  wait(7s)
  for (width, height) in [(800, 360), (667, 375), (844, 390), (800, 450)] {
    tab.resize(width, height)
    moons = List.filled_by(144, k => box_around(tab, stage.place_in_sky(F32(k * 10)), 27))
    feet = seabed.sites.map(site => box_around(tab, stage.place_of(site.spot), 4))
    for box in tab.bounding_boxes(css("main > header > *, main > footer")) {
      expect not (moons + feet).any(thing => thing.overlaps(box))
    }

    expect not tab.overflows_horizontally(css("main > header, main > footer, .cues, .cues li"))
  }
}

// Where the six buttons are in each of the windows. They have to be in view, large enough for a
// finger, and clear of each other and of the gauges.
fn button_places(tab: BrowserTab) -> List<BoundingBox> {
  windows.flat_map(((width, height)) => {
    tab.resize(width, height)
    buttons = tab.bounding_boxes(css(".buttons > button"))
    gauges = tab.bounding_boxes(css(".cues li > *, .tally > div"))
    expect buttons.size == 6
    expect not tab.overflows_horizontally(css("main > footer, .cues, .cues li, .tally"))
    for i, box in buttons {
      expect is_in_window(box, width, height) and min(box.width, box.height) >= 28.0
      expect not (buttons[..i] + gauges).any(other => other.overlaps(box))
    }

    expect phase_shown(tab) != ""
    buttons
  })
}

test "in windows of every shape, the buttons keep their places all year, and the moon's phase shows" {
  set_time_limit(900s)
  tab = open_reef()
  at_first = button_places(tab)
  pause_at(tab, "Year 1, August 19, 20:1")
  expect button_places(tab) == at_first
  hurry_to(tab, "Year 1, August 19, 21:3")
  expect button_places(tab) == at_first
  tab.click("Pause")
  expect button_places(tab) == at_first
  for date in ["Year 1, August 19, 22:", "Year 1, October", "Year 2, January", "Year 2, July"] {
    pause_at(tab, date)
    expect button_places(tab) == at_first
  }
}

// ## Cards

test "on a phone, and in a short window, the longest cards still fit above the reef" {
  set_time_limit(900s)
  tab = open_chart_of_two_nights()
  tab.press("escape")
  tab.click("Lamp")
  for (width, height) in [(390, 800), (800, 360)] + small_windows {
    tab.resize(width, height)
    for _ in 0..70 {
      tab.press("c")
      card = tab.bounding_box(css(".colony"))
      expect is_in_window(card, width, height)
      expect card.y + card.height < tab.bounding_box(css(".chosen")).y
    }

    tab.press("escape")
  }
}

test "however the phone is turned, a chosen colony's card stays above it, and off the buttons" {
  set_time_limit(400s)
  tab = open_reef()
  choose(tab, true)
  for (width, height) in windows + [(568, 320), (320, 568), (568, 320), (390, 800)] {
    tab.resize(width, height)
    wait(200ms)
    card = tab.bounding_box(css(".colony"))
    expect is_in_window(card, width, height)
    expect card.y + card.height < tab.bounding_box(css(".chosen")).y
  }
}

// ## Dialogs

test "in a short window, each dialog opens at its heading" {
  set_time_limit(400s)
  tab = open_reef()
  for button in ["Logbook", "About"] {
    tab.click(button)
    expect tab.bounding_box(css("dialog h2")).y > tab.bounding_box(css("dialog")).y
    tab.press("escape")
  }
}

test "on a phone, and in a short window, the logbook shows all of its columns" {
  set_time_limit(400s)
  tab = open_reef()
  tab.click("Logbook")
  for (width, height) in [(390, 800), (800, 360)] + small_windows {
    tab.resize(width, height)
    expect tab.texts(css(".years th"))
      == ["Year", "Colonies", "Spawned", "Eggs", "Fertilized", "Settled"]
    expect not tab.overflows_horizontally(css(".years, .years th span, .years td"))
    expect tab.bounding_boxes(css(".years th")).all(box => box.x + box.width < F64(width))
  }
}

test "on a phone, and in a short window, the logbook can be closed without scrolling" {
  set_time_limit(900s)
  tab = open_chart_of_two_nights()
  for (width, height) in [(390, 800), (800, 360)] {
    tab.resize(width, height)
    wait(200ms)
    (button, heading) = (tab.bounding_box("Close"), tab.bounding_box(css("dialog h2")))
    expect tab.bounding_box("Back to the reef").y > F64(height)
    expect 0.0 < button.y < heading.y + heading.height < 100.0
    expect button.x + button.width < F64(width) and min(button.width, button.height) >= 28.0
    tab.tap("Close")
    expect tab.count(css("dialog")) == 0
    tab.click("Logbook")
  }
}

import shading { Vec2, vec2 }
import test_tabs { BoundingBox, BrowserTab, becomes_true, css, open_tab, wait }
import ./page_tests/page_helpers {
  brightness, choose, color, date_shown, hurry_to, in_window, is_in_window, look_after,
  open_chart_of_two_nights, open_reef, opening, pause_at, phase_shown, row_of, rows_shown,
  shown_account, small_windows, tally_shown, wait_for_date, windows,
}
import ./rules/species { Species }
import ./sea/seabed
import ./sea/stage
import ./sea/world_helpers { first_year }

with test_tabs

test "the page tells the date, the cues and the count of eggs" {
  set_time_limit(900s)
  tab = open_reef()
  expect date_shown(tab) == opening
  expect tab.texts(css(".cues b")) == ["Warmth", "Darkness", "Scent"]
  expect tab.texts(css(".cues span"))[..2] == ["29.0 °C", "3 nights past full"]
  expect tab.texts(css(".cues small")) == ["60 of 60 ripened", "0 ready", "0 spawned"]
  expect tally_shown(tab) == ["0", "0", "0"]

  expect becomes_true(90s, () => tab.texts(css(".date")) == ["Year 1, October"])
  expect tab.texts(css(".cues small")) == ["60 of 60 ripened", "0 ready", "60 spawned"]
  expect tally_shown(tab) == ["3,929", "2,722", "10"]
  expect tab.texts(css(".story")) == ["This year’s 3,929 eggs left 10 new colonies."]

  // The logbook has the latest year first.
  expect becomes_true(10s, () => tab.texts(css(".date")) == ["Year 2, January"])
  tab.click("Logbook")
  rows = rows_shown(tab)
  expect rows.size == 2 and rows[0].starts_with("2 ")
  expect rows[1] == row_of(first_year)

  tab.click("Found a new reef")
  expect date_shown(tab) == opening
}

test "in a short window, each dialog opens at its heading" {
  set_time_limit(400s)
  tab = open_reef()
  for button in ["Logbook", "About"] {
    tab.click(button)
    expect tab.bounding_box(css("dialog h2")).y > tab.bounding_box(css("dialog")).y
    tab.press("escape")
  }
}

// The part of the window that shows a square of the stage.
fn box_around(tab: BrowserTab, at: Vec2, radius: F32) -> BoundingBox {
  ((x, y), (right, bottom)) = (in_window(tab, at - radius), in_window(tab, at + radius))
  BoundingBox { x, y, width: right - x, height: bottom - y }
}

test "in a short window, the heading keeps clear of the moon, and the gauges of the corals" {
  set_time_limit(400s)
  tab = open_reef()

  // The story is a long one while the corals count the dark.
  wait(7s)
  for (width, height) in [(800, 360), (667, 375), (844, 390), (800, 450)] {
    tab.resize(width, height)
    moons = List.filled_by(144, k => box_around(tab, stage.place_in_sky(F32(k * 10)), 27))
    feet = seabed.sites.map(site => box_around(tab, stage.place_of(site.spot), 4))
    for box in tab.bounding_boxes(css("main > header > *, main > footer")) {
      expect not (moons + feet).any(thing => thing.overlaps(box))
    }

    expect not tab.overflows_horizontally(css("main > header, main > footer, .cues, .cues li"))
  }
}

test "on a phone, and in a short window, the logbook shows all of its columns" {
  set_time_limit(400s)
  tab = open_reef()
  tab.click("Logbook")
  for (width, height) in [(390, 800), (800, 360)] + small_windows {
    tab.resize(width, height)
    expect tab.texts(css(".years th"))
      == ["Year", "Colonies", "Spawned", "Eggs", "Fertilized", "Settled"]
    expect not tab.overflows_horizontally(css(".years, .years th span, .years td"))
    expect tab.bounding_boxes(css(".years th")).all(box => box.x + box.width < F64(width))
  }
}

test "the reef is still there after the browser takes the GPU away" {
  set_time_limit(400s)
  tab = open_reef()
  tab.click("Lamp")
  tab.lose_gpu(missing_for: 1s)
  look_after(tab, 4s)
  expect tab.attribute("Lamp", "aria-pressed") == "true"
  expect brightness(color(tab, vec2(1330, 151))) > 650
}

test "a browser without WebGPU is told so" {
  expect open_tab("/").is_visible("This page needs a browser that has WebGPU.")
}

// ## The chart

fn check_marks_fit(tab: BrowserTab) {
  (marks, frame) = (tab.bounding_boxes(css(".mark")), tab.bounding_box(css("dialog")))
  for i, mark in marks {
    expect mark.width == 20.0 and frame.x < mark.x < frame.x + frame.width - mark.width
    inside = BoundingBox { x: mark.x + 0.1, y: mark.y + 0.1, width: 19.8, height: 19.8 }
    expect not marks[..i].any(other => other.overlaps(inside))
  }

  labels = tab.bounding_boxes(css(".axis span, .night h3"))
  for i, label in labels { expect not labels[..i].any(other => other.overlaps(label)) }
  expect not tab.overflows_horizontally(css("dialog, .years, .years th span, .years td"))
}

test "the chart has a panel for each night, and marks that tell how each colony did" {
  set_time_limit(900s)
  tab = open_chart_of_two_nights()
  expect tab.texts(css(".night h3")) == ["August 19", "August 20"]
  expect tab.texts(css(".night:first-of-type h4")) == Species.all.map(kind => Text(kind.title))
  expect [tab.count(css(".night:first-of-type .mark")), tab.count(css(".mark"))] == [44, 60]
  expect tab.count(css(".night:first-of-type .alone")) == 2 == tab.count(css(".mark .alone"))
  expect tab.count(css(".night:last-of-type .lost-dark"))
    == 16
    == tab.count(css(".mark .lost-dark"))
  expect tab.attribute(css(".mark:has(.alone):has([aria-label$='21:04'])"), "style")
      ?.contains("--share: 0%")
    == true
  expect tab.texts(css(".legend li"))[1..]
    == ["In step", "Alone", "Lost dark to the lamp", "Left a new colony"]

  (lines, settled) = (tab.texts(css(".summary div")), tally_shown(tab)[2])
  expect lines[0].starts_with("In step: 58 colonies, 3,798 eggs, ")
  expect lines[0].ends_with("% fertilized, {settled} new colonies")
  expect lines[1..] == [
    "Alone: 2 colonies, 131 eggs, 0% fertilized, 0 new colonies",
    "Missed their night: 0 colonies, of which 0 lost dark to the lamp",
  ]

  for (width, height) in [(1280, 800), (390, 800), (800, 360)] {
    tab.resize(width, height)
    wait(200ms)
    check_marks_fit(tab)

    // The lone brain coral's mark is four thirtieths of the way from 21:00 to 21:30.
    [mark, left, right] = [
      css(".mark:has(.alone):has([aria-label$='21:04'])"),
      css(".night:first-of-type .axis span", text: "21:00"),
      css(".night:first-of-type .axis span", text: "21:30"),
    ]
        .map(target => tab.bounding_box(target))
        .map(box => box.x + box.width / 2.0)
      else panic("there are three")
    expect (mark - left - (right - left) * 4.0 / 30.0).abs() < 0.5
  }
}

test "the pointer, a finger and the keys can each choose any mark, whose account and time stay in view" {
  set_time_limit(900s)
  tab = open_chart_of_two_nights()
  expect shown_account(tab).is_empty()
  tab.click(css(".mark:has(.alone) [aria-label^='Brain coral']"))
  expect shown_account(tab)[..2] == ["August 19, 21:04, alone", "78 released, 0 fertilized (0%)"]
  expect shown_account(tab)[4] == "0 minutes"

  tab.resize(390, 800)
  wait(200ms)
  tab.tap(css(".mark:has(.alone) [aria-label^='Sea fan']"))
  expect shown_account(tab)[..2] == ["August 19, 21:27, alone", "53 released, 0 fertilized (0%)"]

  for (width, height) in [(390, 800), (800, 360)] {
    tab.resize(width, height)
    wait(200ms)
    var seen = Set<Text>()
    for _ in 0..60 {
      tab.press("right")
      account = shown_account(tab)
      seen.add(tab.value("Colony"))
      expect (account[4] == "118 minutes") == account[0].starts_with("August 20")
      expect tab.count(css(".mark:has(:checked) .has-child"))
        == (if account[3] == "0 as mother, 0 as father" { 0 } else { 1 })

      (mark, box) =
        (tab.bounding_box(css(".mark:has(:checked)")), tab.bounding_box(css(".statement")))
      axis = tab.bounding_box(css(".night:has(:checked) .heading"))
      expect not mark.overlaps(box) and not mark.overlaps(axis)
      for part in [mark, box, axis] { expect is_in_window(part, width, height) }
    }

    expect seen.size == 60
  }

  // A colony that has no mark can be chosen by its name.
  tab.press_in("Colony", "end")
  expect shown_account(tab)[0] == "none, too young" and tab.count(css(".mark :checked")) == 0
  tab.press("home")
  expect shown_account(tab).is_empty()
}

test "on a phone, and in a short window, the logbook can be closed without scrolling" {
  set_time_limit(900s)
  tab = open_chart_of_two_nights()
  for (width, height) in [(390, 800), (800, 360)] {
    tab.resize(width, height)
    wait(200ms)
    (button, heading) = (tab.bounding_box("Close"), tab.bounding_box(css("dialog h2")))
    expect tab.bounding_box("Back to the reef").y > F64(height)
    expect 0.0 < button.y < heading.y + heading.height < 100.0
    expect button.x + button.width < F64(width) and min(button.width, button.height) >= 28.0
    tab.tap("Close")
    expect tab.count(css("dialog")) == 0
    tab.click("Logbook")
  }
}

test "the chart fills in while it's open" {
  set_time_limit(400s)
  tab = open_reef()
  tab.click("Logbook")
  expect tab.texts(css(".no-eggs")) == ["No eggs have been released yet."]
  expect tab.texts(css(".summary dd"))[1] == "0 colonies, 0 eggs, – fertilized, 0 new colonies"
  wait_for_date(tab, "Year 1, August 19, 20:3")
  expect 0 < tab.count(css(".mark")) < 30 and tab.count(css(".no-eggs")) == 0
  wait_for_date(tab, "Year 1, August 19, 22:")
  expect tab.count(css(".mark")) == 60
}

test "the chosen year stays chosen at new year, and a new reef clears the chart" {
  set_time_limit(900s)
  tab = open_reef()
  hurry_to(tab, "Year 3")
  tab.click("Logbook")
  expect tab.value("Year to chart") == "3" and tab.count(css(".mark")) == 0
  tab.type("Year to chart", "Year 1")
  at_first = tab.texts(css(".chart"))
  expect tab.texts(css(".summary dd"))[0].starts_with("60 colonies, 3,929 eggs")
  wait_for_date(tab, "Year 4")
  expect tab.value("Year to chart") == "1" and tab.texts(css(".chart")) == at_first

  // The keys choose a year too.
  tab.press_in("Year to chart", "up")
  expect tab.texts(css(".summary dd"))[0].starts_with("58 colonies, 4,056 eggs")

  tab.click("Found a new reef")
  tab.click("Logbook")
  expect tab.count(css("[aria-label='Year to chart'] option")) == 1
  expect tab.value("Year to chart") == "1" and tab.count(css(".mark")) == 0
}

// ## Families

test "on a phone, and in a short window, the longest cards still fit above the reef" {
  set_time_limit(900s)
  tab = open_chart_of_two_nights()
  tab.press("escape")
  tab.click("Lamp")
  for (width, height) in [(390, 800), (800, 360)] + small_windows {
    tab.resize(width, height)
    for _ in 0..70 {
      tab.press("c")
      card = tab.bounding_box(css(".colony"))
      expect is_in_window(card, width, height)
      expect card.y + card.height < tab.bounding_box(css(".chosen")).y
    }

    tab.press("escape")
  }
}

// ## Small windows

// Where the six buttons are in each of the windows. They have to be in view, large enough for a
// finger, and clear of each other and of the gauges.
fn button_places(tab: BrowserTab) -> List<BoundingBox> {
  windows.flat_map(((width, height)) => {
    tab.resize(width, height)
    buttons = tab.bounding_boxes(css(".buttons > button"))
    gauges = tab.bounding_boxes(css(".cues li > *, .tally > div"))
    expect buttons.size == 6
    expect not tab.overflows_horizontally(css("main > footer, .cues, .cues li, .tally"))
    for i, box in buttons {
      expect is_in_window(box, width, height) and min(box.width, box.height) >= 28.0
      expect not (buttons[..i] + gauges).any(other => other.overlaps(box))
    }

    expect phase_shown(tab) != ""
    buttons
  })
}

test "in windows of every shape, the buttons keep their places all year, and the moon's phase shows" {
  set_time_limit(900s)
  tab = open_reef()
  at_first = button_places(tab)
  pause_at(tab, "Year 1, August 19, 20:1")
  expect button_places(tab) == at_first
  hurry_to(tab, "Year 1, August 19, 21:3")
  expect button_places(tab) == at_first
  tab.click("Pause")
  expect button_places(tab) == at_first
  for date in ["Year 1, August 19, 22:", "Year 1, October", "Year 2, January", "Year 2, July"] {
    pause_at(tab, date)
    expect button_places(tab) == at_first
  }
}

// ## A chosen colony

test "however the phone is turned, a chosen colony's card stays above it, and off the buttons" {
  set_time_limit(400s)
  tab = open_reef()
  choose(tab, true)
  for (width, height) in windows + [(568, 320), (320, 568), (568, 320), (390, 800)] {
    tab.resize(width, height)
    wait(200ms)
    card = tab.bounding_box(css(".colony"))
    expect is_in_window(card, width, height)
    expect card.y + card.height < tab.bounding_box(css(".chosen")).y
  }
}

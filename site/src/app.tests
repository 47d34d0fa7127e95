import random { Rng }
import shading { Vec2, vec2 }
import test_tabs { BoundingBox, BrowserTab, TestColor, becomes_true, css, open_tab, wait }
import ./page_tests/page_helpers {
  brightness, bulb, canvas, card_title, color, date_shown, drag, draw_empty_place, heart_of,
  hurry_to, in_window, is_in_window, look_after, open_chart_of_two_nights, open_reef, open_water,
  opening, pause_at, phase_shown, point_at, row_of, rows_shown, shown_account, small_windows,
  tally_shown, touch, twin_after, wait_for_date, windows,
}
import ./rules/species { Species }
import ./sea/life
import ./sea/seabed
import ./sea/stage
import ./sea/world { World }
import ./sea/world_helpers { first_year }

with test_tabs

test "the page tells the date, the cues and the count of eggs" {
  set_time_limit(900s)
  tab = open_reef()
  expect date_shown(tab) == opening
  expect tab.texts(css(".cues b")) == ["Warmth", "Darkness", "Scent"]
  expect tab.texts(css(".cues span"))[..2] == ["29.0 °C", "3 nights past full"]
  expect tab.texts(css(".cues small")) == ["60 of 60 ripened", "0 ready", "0 spawned"]
  expect tally_shown(tab) == ["0", "0", "0"]

  expect becomes_true(90s, () => tab.texts(css(".date")) == ["Year 1, October"])
  expect tab.texts(css(".cues small")) == ["60 of 60 ripened", "0 ready", "60 spawned"]
  expect tally_shown(tab) == ["3,929", "2,722", "10"]
  expect tab.texts(css(".story")) == ["This year’s 3,929 eggs left 10 new colonies."]

  // The logbook has the latest year first.
  expect becomes_true(10s, () => tab.texts(css(".date")) == ["Year 2, January"])
  tab.click("Logbook")
  rows = rows_shown(tab)
  expect rows.size == 2 and rows[0].starts_with("2 ")
  expect rows[1] == row_of(first_year)

  tab.click("Found a new reef")
  expect date_shown(tab) == opening
}

test "in a short window, each dialog opens at its heading" {
  set_time_limit(400s)
  tab = open_reef()
  for button in ["Logbook", "About"] {
    tab.click(button)
    expect tab.bounding_box(css("dialog h2")).y > tab.bounding_box(css("dialog")).y
    tab.press("escape")
  }
}

// The part of the window that shows a square of the stage.
fn box_around(tab: BrowserTab, at: Vec2, radius: F32) -> BoundingBox {
  ((x, y), (right, bottom)) = (in_window(tab, at - radius), in_window(tab, at + radius))
  BoundingBox { x, y, width: right - x, height: bottom - y }
}

test "in a short window, the heading keeps clear of the moon, and the gauges of the corals" {
  set_time_limit(400s)
  tab = open_reef()

  // The story is a long one while the corals count the dark.
  wait(7s)
  for (width, height) in [(800, 360), (667, 375), (844, 390), (800, 450)] {
    tab.resize(width, height)
    moons = List.filled_by(144, k => box_around(tab, stage.place_in_sky(F32(k * 10)), 27))
    feet = seabed.sites.map(site => box_around(tab, stage.place_of(site.spot), 4))
    for box in tab.bounding_boxes(css("main > header > *, main > footer")) {
      expect not (moons + feet).any(thing => thing.overlaps(box))
    }

    expect not tab.overflows_horizontally(css("main > header, main > footer, .cues, .cues li"))
  }
}

test "on a phone, and in a short window, the logbook shows all of its columns" {
  set_time_limit(400s)
  tab = open_reef()
  tab.click("Logbook")
  for (width, height) in [(390, 800), (800, 360)] + small_windows {
    tab.resize(width, height)
    expect tab.texts(css(".years th"))
      == ["Year", "Colonies", "Spawned", "Eggs", "Fertilized", "Settled"]
    expect not tab.overflows_horizontally(css(".years, .years th span, .years td"))
    expect tab.bounding_boxes(css(".years th")).all(box => box.x + box.width < F64(width))
  }
}

test "a key shows a colony's card, and Escape puts it away" {
  set_time_limit(400s)
  tab = open_reef()
  tab.press("c")
  expect tab.texts(css(".colony p")) == ["Waiting for a dark evening."]
  tab.press("escape")
  expect tab.count(css(".colony")) == 0
}

test "the keys reach every colony's card in turn, in either direction" {
  set_time_limit(400s)
  (tab, key) = (open_reef(), each("c", "shift+c"))
  tab.click("Pause")
  var corals = World(1).reef.colonies.sorted_by(coral => (coral.spot.x, coral.spot.y))
  if key == "shift+c" { corals.reverse() }
  for coral in corals + [corals[0]] {
    tab.press(key)
    expect tab.texts(css(".colony b"))
      == ["{coral.species.title} {coral.id + 1}, {coral.age} years old"]
    expect tab.has_text(css(".colony"), "will then wait {coral.genes.patience} minutes for")
    expect ring_is_on(tab, life.heart(coral, 228))
  }
}

test "pointing at a colony shows its card" {
  set_time_limit(400s)
  (tab, twin) = (open_reef(), World(1))
  coral = twin.reef.colonies.min_by(coral => coral.spot.y) else panic("the reef isn't empty")
  point_at(tab, life.heart(coral, twin.date.day))
  expect tab.texts(css(".colony b"))
    == ["{coral.species.title} {coral.id + 1}, {coral.age} years old"]
  expect tab.texts(css(".colony p")) == ["Waiting for a dark evening."]
  expect tab.has_text(
    css(".colony"),
    "{coral.eggs} eggs held, 0 released. It needs {coral.genes.darkness} minutes",
  )

  expect tab.texts(css(".colony .brief")) == ["First egg this year: none, still waiting."]
  expect tab.texts(css(".family li")) == ["Founder", "0 children in its life"]

  point_at(tab, open_water)
  expect tab.count(css(".colony")) == 0
}

test "the reef is still there after the browser takes the GPU away" {
  set_time_limit(400s)
  tab = open_reef()
  tab.click("Lamp")
  tab.lose_gpu(missing_for: 1s)
  look_after(tab, 4s)
  expect tab.attribute("Lamp", "aria-pressed") == "true"
  expect brightness(color(tab, vec2(1330, 151))) > 650
}

test "a browser without WebGPU is told so" {
  expect open_tab("/").is_visible("This page needs a browser that has WebGPU.")
}

// ## The chart

fn check_marks_fit(tab: BrowserTab) {
  (marks, frame) = (tab.bounding_boxes(css(".mark")), tab.bounding_box(css("dialog")))
  for i, mark in marks {
    expect mark.width == 20.0 and frame.x < mark.x < frame.x + frame.width - mark.width
    inside = BoundingBox { x: mark.x + 0.1, y: mark.y + 0.1, width: 19.8, height: 19.8 }
    expect not marks[..i].any(other => other.overlaps(inside))
  }

  labels = tab.bounding_boxes(css(".axis span, .night h3"))
  for i, label in labels { expect not labels[..i].any(other => other.overlaps(label)) }
  expect not tab.overflows_horizontally(css("dialog, .years, .years th span, .years td"))
}

test "the chart has a panel for each night, and marks that tell how each colony did" {
  set_time_limit(900s)
  tab = open_chart_of_two_nights()
  expect tab.texts(css(".night h3")) == ["August 19", "August 20"]
  expect tab.texts(css(".night:first-of-type h4")) == Species.all.map(kind => Text(kind.title))
  expect [tab.count(css(".night:first-of-type .mark")), tab.count(css(".mark"))] == [44, 60]
  expect tab.count(css(".night:first-of-type .alone")) == 2 == tab.count(css(".mark .alone"))
  expect tab.count(css(".night:last-of-type .lost-dark"))
    == 16
    == tab.count(css(".mark .lost-dark"))
  expect tab.attribute(css(".mark:has(.alone):has([aria-label$='21:04'])"), "style")
      ?.contains("--share: 0%")
    == true
  expect tab.texts(css(".legend li"))[1..]
    == ["In step", "Alone", "Lost dark to the lamp", "Left a new colony"]

  (lines, settled) = (tab.texts(css(".summary div")), tally_shown(tab)[2])
  expect lines[0].starts_with("In step: 58 colonies, 3,798 eggs, ")
  expect lines[0].ends_with("% fertilized, {settled} new colonies")
  expect lines[1..] == [
    "Alone: 2 colonies, 131 eggs, 0% fertilized, 0 new colonies",
    "Missed their night: 0 colonies, of which 0 lost dark to the lamp",
  ]

  for (width, height) in [(1280, 800), (390, 800), (800, 360)] {
    tab.resize(width, height)
    wait(200ms)
    check_marks_fit(tab)

    // The lone brain coral's mark is four thirtieths of the way from 21:00 to 21:30.
    [mark, left, right] = [
      css(".mark:has(.alone):has([aria-label$='21:04'])"),
      css(".night:first-of-type .axis span", text: "21:00"),
      css(".night:first-of-type .axis span", text: "21:30"),
    ]
        .map(target => tab.bounding_box(target))
        .map(box => box.x + box.width / 2.0)
      else panic("there are three")
    expect (mark - left - (right - left) * 4.0 / 30.0).abs() < 0.5
  }
}

test "the pointer, a finger and the keys can each choose any mark, whose account and time stay in view" {
  set_time_limit(900s)
  tab = open_chart_of_two_nights()
  expect shown_account(tab).is_empty()
  tab.click(css(".mark:has(.alone) [aria-label^='Brain coral']"))
  expect shown_account(tab)[..2] == ["August 19, 21:04, alone", "78 released, 0 fertilized (0%)"]
  expect shown_account(tab)[4] == "0 minutes"

  tab.resize(390, 800)
  wait(200ms)
  tab.tap(css(".mark:has(.alone) [aria-label^='Sea fan']"))
  expect shown_account(tab)[..2] == ["August 19, 21:27, alone", "53 released, 0 fertilized (0%)"]

  for (width, height) in [(390, 800), (800, 360)] {
    tab.resize(width, height)
    wait(200ms)
    var seen = Set<Text>()
    for _ in 0..60 {
      tab.press("right")
      account = shown_account(tab)
      seen.add(tab.value("Colony"))
      expect (account[4] == "118 minutes") == account[0].starts_with("August 20")
      expect tab.count(css(".mark:has(:checked) .has-child"))
        == (if account[3] == "0 as mother, 0 as father" { 0 } else { 1 })

      (mark, box) =
        (tab.bounding_box(css(".mark:has(:checked)")), tab.bounding_box(css(".statement")))
      axis = tab.bounding_box(css(".night:has(:checked) .heading"))
      expect not mark.overlaps(box) and not mark.overlaps(axis)
      for part in [mark, box, axis] { expect is_in_window(part, width, height) }
    }

    expect seen.size == 60
  }

  // A colony that has no mark can be chosen by its name.
  tab.press_in("Colony", "end")
  expect shown_account(tab)[0] == "none, too young" and tab.count(css(".mark :checked")) == 0
  tab.press("home")
  expect shown_account(tab).is_empty()
}

test "on a phone, and in a short window, the logbook can be closed without scrolling" {
  set_time_limit(900s)
  tab = open_chart_of_two_nights()
  for (width, height) in [(390, 800), (800, 360)] {
    tab.resize(width, height)
    wait(200ms)
    (button, heading) = (tab.bounding_box("Close"), tab.bounding_box(css("dialog h2")))
    expect tab.bounding_box("Back to the reef").y > F64(height)
    expect 0.0 < button.y < heading.y + heading.height < 100.0
    expect button.x + button.width < F64(width) and min(button.width, button.height) >= 28.0
    tab.tap("Close")
    expect tab.count(css("dialog")) == 0
    tab.click("Logbook")
  }
}

test "the chart fills in while it's open" {
  set_time_limit(400s)
  tab = open_reef()
  tab.click("Logbook")
  expect tab.texts(css(".no-eggs")) == ["No eggs have been released yet."]
  expect tab.texts(css(".summary dd"))[1] == "0 colonies, 0 eggs, – fertilized, 0 new colonies"
  wait_for_date(tab, "Year 1, August 19, 20:3")
  expect 0 < tab.count(css(".mark")) < 30 and tab.count(css(".no-eggs")) == 0
  wait_for_date(tab, "Year 1, August 19, 22:")
  expect tab.count(css(".mark")) == 60
}

test "the chosen year stays chosen at new year, and a new reef clears the chart" {
  set_time_limit(900s)
  tab = open_reef()
  hurry_to(tab, "Year 3")
  tab.click("Logbook")
  expect tab.value("Year to chart") == "3" and tab.count(css(".mark")) == 0
  tab.type("Year to chart", "Year 1")
  at_first = tab.texts(css(".chart"))
  expect tab.texts(css(".summary dd"))[0].starts_with("60 colonies, 3,929 eggs")
  wait_for_date(tab, "Year 4")
  expect tab.value("Year to chart") == "1" and tab.texts(css(".chart")) == at_first

  // The keys choose a year too.
  tab.press_in("Year to chart", "up")
  expect tab.texts(css(".summary dd"))[0].starts_with("58 colonies, 4,056 eggs")

  tab.click("Found a new reef")
  tab.click("Logbook")
  expect tab.count(css("[aria-label='Year to chart'] option")) == 1
  expect tab.value("Year to chart") == "1" and tab.count(css(".mark")) == 0
}

// ## Families

// Points at a place on the stage, and returns what the card there says of the family.
fn family_at(tab: BrowserTab, at: Vec2) -> List<Text> {
  point_at(tab, at)
  look_after(tab, 300ms)
  tab.texts(css(".family li"))
}

// How many of 40 places along the middle of a line pass a test.
fn count_between(tab: BrowserTab, from: Vec2, to: Vec2, matches: fn(TestColor) -> Bool) -> Int {
  List.filled_by(40, k => from.mix(to, F32(k + 5) / 50)).count(at => matches(color(tab, at)))
}

fn is_parent_line(seen: TestColor) -> Bool { seen.b > 225 and seen.b > seen.r + 80 }

fn is_child_line(seen: TestColor) -> Bool { min(seen.r, min(seen.g, seen.b)) > 215 }

test "a recruit's card names its parents, and a line runs to each that's alive" {
  set_time_limit(900s)
  (tab, twin) = (open_reef(), twin_after(75))
  tab.click("Faster")
  wait(25s)
  tab.click("Pause")
  expect date_shown(tab).starts_with("Year 2")

  // The lines to its parents are dashed, and the card keeps off them.
  (child, mother, father) = (heart_of(60, twin), heart_of(12, twin), heart_of(56, twin))
  expect family_at(tab, child)
    == ["Mother: Staghorn coral 13", "Father: Staghorn coral 57", "0 children in its life"]
  card = tab.bounding_box(css(".colony"))
  for parent in [mother, father] {
    expect 14 < count_between(tab, child, parent, is_parent_line) < 30
    expect card.y + card.height < in_window(tab, parent).1
  }

  // Its mother's line to it is solid, and there's none to its father.
  expect family_at(tab, mother) == ["Founder", "1 child in its life"]
  expect count_between(tab, mother, child, is_child_line) == 40
  expect count_between(tab, child, father, is_parent_line) == 0
  expect family_at(tab, open_water).is_empty()
  expect count_between(tab, mother, child, is_child_line) < 4

  // This one's mother died at new year.
  (orphan, grave) = (heart_of(61, twin), heart_of(0, World(1)))
  expect family_at(tab, orphan)[..2]
    == ["Mother: Staghorn coral 1 (dead)", "Father: Staghorn coral 45"]
  expect count_between(tab, orphan, heart_of(44, twin), is_parent_line) > 14
  expect count_between(tab, orphan.mix(grave, 0.6), grave, is_parent_line) == 0

  tab.click("Logbook")
  tab.type("Year to chart", "Year 1")
  for (name, credit) in [
    ("Staghorn coral 13", "1 as mother, 0 as father"),
    ("Staghorn coral 57", "0 as mother, 1 as father"),
    ("Staghorn coral 1", "1 as mother, 0 as father"),
  ] {
    tab.click(css(".mark [aria-label^='{name},']"))
    expect shown_account(tab)[3] == credit
  }
}

test "on a phone, and in a short window, the longest cards still fit above the reef" {
  set_time_limit(900s)
  tab = open_chart_of_two_nights()
  tab.press("escape")
  tab.click("Lamp")
  for (width, height) in [(390, 800), (800, 360)] + small_windows {
    tab.resize(width, height)
    for _ in 0..70 {
      tab.press("c")
      card = tab.bounding_box(css(".colony"))
      expect is_in_window(card, width, height)
      expect card.y + card.height < tab.bounding_box(css(".chosen")).y
    }

    tab.press("escape")
  }
}

// ## Small windows

// Where the six buttons are in each of the windows. They have to be in view, large enough for a
// finger, and clear of each other and of the gauges.
fn button_places(tab: BrowserTab) -> List<BoundingBox> {
  windows.flat_map(((width, height)) => {
    tab.resize(width, height)
    buttons = tab.bounding_boxes(css(".buttons > button"))
    gauges = tab.bounding_boxes(css(".cues li > *, .tally > div"))
    expect buttons.size == 6
    expect not tab.overflows_horizontally(css("main > footer, .cues, .cues li, .tally"))
    for i, box in buttons {
      expect is_in_window(box, width, height) and min(box.width, box.height) >= 28.0
      expect not (buttons[..i] + gauges).any(other => other.overlaps(box))
    }

    expect phase_shown(tab) != ""
    buttons
  })
}

test "in windows of every shape, the buttons keep their places all year, and the moon's phase shows" {
  set_time_limit(900s)
  tab = open_reef()
  at_first = button_places(tab)
  pause_at(tab, "Year 1, August 19, 20:1")
  expect button_places(tab) == at_first
  hurry_to(tab, "Year 1, August 19, 21:3")
  expect button_places(tab) == at_first
  tab.click("Pause")
  expect button_places(tab) == at_first
  for date in ["Year 1, August 19, 22:", "Year 1, October", "Year 2, January", "Year 2, July"] {
    pause_at(tab, date)
    expect button_places(tab) == at_first
  }
}

// ## A chosen colony

fn ring_is_on(tab: BrowserTab, at: Vec2) -> Bool {
  ring = tab.bounding_box(css(".chosen"))
  (x, y) = in_window(tab, at)
  vec2(F32(ring.x + ring.width / 2.0 - x), F32(ring.y + ring.height / 2.0 - y)).length() < 1
}

test "a colony that a key has chosen keeps its card until it dies" {
  set_time_limit(1800s)
  tab = open_reef()
  pause_at(tab, "Year 1, October")
  for _ in 0..9 { tab.press("c") }
  tab.click("Faster")
  for date in ["Year 1, October", "Year 2, November", "Year 9, January", "Year 9, December"] {
    wait_for_date(tab, date)
    expect card_title(tab) == "Brain coral 59"
  }

  wait_for_date(tab, "Year 10")
  expect tab.count(css(".colony, .chosen")) == 0
}

test "a tapped colony's ring and card follow it when the phone is turned" {
  set_time_limit(400s)
  (tab, heart) = (open_reef(), heart_of(12, World(1)))
  tab.resize(390, 800)
  touch(tab, heart)
  tab.resize(800, 360)
  wait(200ms)
  expect card_title(tab) == "Staghorn coral 13" and ring_is_on(tab, heart)
  expect is_in_window(tab.bounding_box(css(".colony")), 800, 360)
}

// Staghorn coral 13 lives for another year.
fn choose(tab: BrowserTab, by_finger: Bool) {
  if by_finger { touch(tab, heart_of(12, World(1))) }
  for _ in 0..70 {
    if not by_finger and card_title(tab) != "Staghorn coral 13" { tab.press("c") }
  }

  expect card_title(tab) == "Staghorn coral 13"
}

fn do_something_else(tab: BrowserTab, kind: Int, edit rng: Rng) {
  match kind {
    0 => {
      (width, height) = windows[rng.below(windows.size)]
      tab.resize(width, height)
    }
    1 => touch(tab, bulb)
    2 => touch(tab, draw_empty_place(edit rng), slide: vec2(-15, 10))
    3 => point_at(tab, open_water)
    4 => tab.click("Faster")
    5 => for key in ["b", "escape"] { tab.press(key) }
    else => tab.press(["r", "left", "s", "a"][rng.below(4)])
  }
}

test "a chosen colony keeps its ring and its card, whatever else the viewer does" {
  set_time_limit(900s)
  (tab, by_finger) = (open_reef(), each(false, true))
  var rng = random.new(if by_finger { 1 } else { 2 })
  choose(tab, by_finger)
  heart = heart_of(12, World(1))
  for turn in 0..56 {
    do_something_else(tab, turn % 7, edit rng)
    wait(200ms)
    window = tab.bounding_box(css(canvas))
    expect card_title(tab) == "Staghorn coral 13" and ring_is_on(tab, heart)
    expect is_in_window(
      tab.bounding_box(css(".colony")),
      window.width.to_int_clamped(0, 2000),
      window.height.to_int_clamped(0, 2000),
    )
  }
}

test "a chosen colony's card goes when it's put away, another is pointed at, or a reef is founded" {
  set_time_limit(900s)
  tab = open_reef()
  tab.click("Pause")
  choose(tab, true)
  touch(tab, open_water)
  expect card_title(tab) is none

  choose(tab, true)
  drag(tab, [open_water])
  expect card_title(tab) is none

  choose(tab, false)
  point_at(tab, heart_of(56, World(1)))
  expect card_title(tab) == "Staghorn coral 57"
  point_at(tab, open_water)
  expect card_title(tab) is none

  choose(tab, true)
  tab.click("Logbook")
  tab.click("Found a new reef")
  expect card_title(tab) is none
  tab.click("Logbook")
  names = tab.texts(css(".statement option"))
  expect names[1] == "Staghorn coral 1" and names.last() == "Sea fan 60"
}

test "a new colony's card and lines go when Again undoes it, and the next try's has a new number" {
  set_time_limit(900s)
  (tab, twin) = (open_reef(), twin_after(70))
  pause_at(tab, "Year 1, November")
  (child, mother) = (heart_of(60, twin), heart_of(12, twin))
  touch(tab, child)
  look_after(tab, 300ms)
  expect card_title(tab) == "Staghorn coral 61"
  expect count_between(tab, child, mother, is_parent_line) > 14

  tab.click("Again")
  look_after(tab, 300ms)
  expect card_title(tab) is none and count_between(tab, child, mother, is_parent_line) == 0
  pause_at(tab, "Year 1, November")
  expect card_title(tab) is none
  touch(tab, child)
  expect card_title(tab) == "Staghorn coral 71"
}

test "however the phone is turned, a chosen colony's card stays above it, and off the buttons" {
  set_time_limit(400s)
  tab = open_reef()
  choose(tab, true)
  for (width, height) in windows + [(568, 320), (320, 568), (568, 320), (390, 800)] {
    tab.resize(width, height)
    wait(200ms)
    card = tab.bounding_box(css(".colony"))
    expect is_in_window(card, width, height)
    expect card.y + card.height < tab.bounding_box(css(".chosen")).y
  }
}

test "a chosen colony's card is faint just while a drag lasts" {
  set_time_limit(400s)
  tab = open_reef()
  choose(tab, true)
  point_at(tab, vec2(700, 80))
  tab.pointer_down()
  point_at(tab, stage.place_in_sky(-300))
  expect tab.count(css(".dragging .colony")) == 1
  tab.pointer_up()
  expect tab.count(css(".dragging")) == 0 and card_title(tab) == "Staghorn coral 13"
}

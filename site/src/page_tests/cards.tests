// A colony's card, its ring and its family's lines. How a card fits a window is in windows.tests.
import random { Rng }
import shading { Vec2, vec2 }
import test_tabs { BrowserTab, TestColor, css, wait }
import ../sea/life
import ../sea/stage
import ../sea/world { World }
import ../sea/world_helpers { run_until }
import ./page_helpers {
  bulb, canvas, card_title, choose, color, date_shown, drag, draw_empty_place, heart_of, hurry_to,
  in_window, is_in_window, look_after, open_reef, open_water, pause_at, point_at, shown_account,
  story_shown, touch, twin_after, wait_for_date, windows,
}

with test_tabs

fn ring_is_on(tab: BrowserTab, at: Vec2) -> Bool {
  ring = tab.bounding_box(css(".chosen"))
  (x, y) = in_window(tab, at)
  vec2(F32(ring.x + ring.width / 2.0 - x), F32(ring.y + ring.height / 2.0 - y)).length() < 1
}

// ## What a card says

test "pointing at a colony shows its card" {
  set_time_limit(400s)
  (tab, twin) = (open_reef(), World(1))
  coral = twin.reef.colonies.min_by(coral => coral.spot.y) else panic("the reef isn't empty")
  point_at(tab, life.heart(coral, twin.date.day))
  expect tab.texts(css(".colony b"))
    == ["{coral.species.title} {coral.id + 1}, {coral.age} years old"]
  expect tab.texts(css(".colony p")) == ["Waiting for a dark evening."]
  expect tab.has_text(
    css(".colony"),
    "{coral.eggs} eggs held, 0 released. It needs {coral.genes.darkness} minutes",
  )

  expect tab.texts(css(".colony .brief")) == ["First egg this year: none, still waiting."]
  expect tab.texts(css(".family li")) == ["Founder", "0 children in its life"]

  point_at(tab, open_water)
  expect tab.count(css(".colony")) == 0
}

test "a key shows a colony's card, and Escape puts it away" {
  set_time_limit(400s)
  tab = open_reef()
  tab.press("c")
  expect tab.texts(css(".colony p")) == ["Waiting for a dark evening."]
  tab.press("escape")
  expect tab.count(css(".colony")) == 0
}

test "the keys reach every colony's card in turn, in either direction" {
  set_time_limit(400s)
  (tab, key) = (open_reef(), each("c", "shift+c"))
  tab.click("Pause")
  var corals = World(1).reef.colonies.sorted_by(coral => (coral.spot.x, coral.spot.y))
  if key == "shift+c" { corals.reverse() }
  for coral in corals + [corals[0]] {
    tab.press(key)
    expect tab.texts(css(".colony b"))
      == ["{coral.species.title} {coral.id + 1}, {coral.age} years old"]
    expect tab.has_text(css(".colony"), "will then wait {coral.genes.patience} minutes for")
    expect ring_is_on(tab, life.heart(coral, 228))
  }
}

test "the cards tell what a lamp that's lit all year does to a sea fan, and of that year's first child" {
  set_time_limit(900s)
  tab = open_reef()
  tab.click("Pause")
  tab.click("Lamp")
  touch(tab, heart_of(51, World(1)))
  expect card_title(tab) == "Sea fan 52"
  expect tab.texts(css(".colony p")) == ["Waiting for a dark evening.", "The lamp reaches it."]
  tab.click("Lamp")
  expect tab.texts(css(".colony p")) == ["Waiting for a dark evening."]

  tab.click("Lamp")
  hurry_to(tab, "Year 1, October")
  expect story_shown(tab) == "The lamp hides the night from 16 colonies."
  wait_for_date(tab, "Year 1, December")
  tab.click("Pause")
  expect tab.texts(css(".colony p"))[0] == "It missed its night, and absorbed its eggs."
  expect tab.texts(css(".colony .brief"))
    == ["First egg this year: none, missed its night. Lost 10,214 minutes of dark to the lamp."]

  var twin = World(1)
  twin.switch_lamp()
  run_until(edit twin, now => now.date.day >= 330)
  touch(tab, heart_of(60, twin))
  expect tab.texts(css(".colony b")) == ["Plate coral 61, new this year"]
  expect tab.texts(css(".colony p"))[0] == "Too young to spawn."
  expect tab.texts(css(".family .parent")) == ["Mother: Plate coral 2", "Father: Plate coral 6"]
}

// ## Families

// Points at a place on the stage, and returns what the card there says of the family.
fn family_at(tab: BrowserTab, at: Vec2) -> List<Text> {
  point_at(tab, at)
  look_after(tab, 300ms)
  tab.texts(css(".family li"))
}

// How many of 40 places along the middle of a line pass a test.
fn count_between(tab: BrowserTab, from: Vec2, to: Vec2, matches: fn(TestColor) -> Bool) -> Int {
  List.filled_by(40, k => from.mix(to, F32(k + 5) / 50)).count(at => matches(color(tab, at)))
}

fn is_parent_line(seen: TestColor) -> Bool { seen.b > 225 and seen.b > seen.r + 80 }

fn is_child_line(seen: TestColor) -> Bool { min(seen.r, min(seen.g, seen.b)) > 215 }

test "a recruit's card names its parents, and a line runs to each that's alive" {
  set_time_limit(900s)
  (tab, twin) = (open_reef(), twin_after(75))
  tab.click("Faster")
  wait(25s)
  tab.click("Pause")
  expect date_shown(tab).starts_with("Year 2")

  // The lines to its parents are dashed, and the card keeps off them.
  (child, mother, father) = (heart_of(60, twin), heart_of(12, twin), heart_of(56, twin))
  expect family_at(tab, child)
    == ["Mother: Staghorn coral 13", "Father: Staghorn coral 57", "0 children in its life"]
  card = tab.bounding_box(css(".colony"))
  for parent in [mother, father] {
    expect 14 < count_between(tab, child, parent, is_parent_line) < 30
    expect card.y + card.height < in_window(tab, parent).1
  }

  // Its mother's line to it is solid, and there's none to its father.
  expect family_at(tab, mother) == ["Founder", "1 child in its life"]
  expect count_between(tab, mother, child, is_child_line) == 40
  expect count_between(tab, child, father, is_parent_line) == 0
  expect family_at(tab, open_water).is_empty()
  expect count_between(tab, mother, child, is_child_line) < 4

  // This one's mother died at new year.
  (orphan, grave) = (heart_of(61, twin), heart_of(0, World(1)))
  expect family_at(tab, orphan)[..2]
    == ["Mother: Staghorn coral 1 (dead)", "Father: Staghorn coral 45"]
  expect count_between(tab, orphan, heart_of(44, twin), is_parent_line) > 14
  expect count_between(tab, orphan.mix(grave, 0.6), grave, is_parent_line) == 0

  tab.click("Logbook")
  tab.type("Year to chart", "Year 1")
  for (name, credit) in [
    ("Staghorn coral 13", "1 as mother, 0 as father"),
    ("Staghorn coral 57", "0 as mother, 1 as father"),
    ("Staghorn coral 1", "1 as mother, 0 as father"),
  ] {
    tab.click(css(".mark [aria-label^='{name},']"))
    expect shown_account(tab)[3] == credit
  }
}

// ## A chosen colony

test "a colony that a key has chosen keeps its card until it dies" {
  set_time_limit(1800s)
  tab = open_reef()
  pause_at(tab, "Year 1, October")
  for _ in 0..9 { tab.press("c") }
  tab.click("Faster")
  for date in ["Year 1, October", "Year 2, November", "Year 9, January", "Year 9, December"] {
    wait_for_date(tab, date)
    expect card_title(tab) == "Brain coral 59"
  }

  wait_for_date(tab, "Year 10")
  expect tab.count(css(".colony, .chosen")) == 0
}

test "a tapped colony's ring and card follow it when the phone is turned" {
  set_time_limit(400s)
  (tab, heart) = (open_reef(), heart_of(12, World(1)))
  tab.resize(390, 800)
  touch(tab, heart)
  tab.resize(800, 360)
  wait(200ms)
  expect card_title(tab) == "Staghorn coral 13" and ring_is_on(tab, heart)
  expect is_in_window(tab.bounding_box(css(".colony")), 800, 360)
}

fn do_something_else(tab: BrowserTab, kind: Int, edit rng: Rng) {
  match kind {
    0 => {
      (width, height) = windows[rng.below(windows.size)]
      tab.resize(width, height)
    }
    1 => touch(tab, bulb)
    2 => touch(tab, draw_empty_place(edit rng), slide: vec2(-15, 10))
    3 => point_at(tab, open_water)
    4 => tab.click("Faster")
    5 => for key in ["b", "escape"] { tab.press(key) }
    else => tab.press(["r", "left", "s", "a"][rng.below(4)])
  }
}

test "a chosen colony keeps its ring and its card, whatever else the viewer does" {
  set_time_limit(900s)
  (tab, by_finger) = (open_reef(), each(false, true))
  var rng = random.new(if by_finger { 1 } else { 2 })
  choose(tab, by_finger)
  heart = heart_of(12, World(1))
  for turn in 0..56 {
    do_something_else(tab, turn % 7, edit rng)
    wait(200ms)
    window = tab.bounding_box(css(canvas))
    expect card_title(tab) == "Staghorn coral 13" and ring_is_on(tab, heart)
    expect is_in_window(
      tab.bounding_box(css(".colony")),
      window.width.to_int_clamped(0, 2000),
      window.height.to_int_clamped(0, 2000),
    )
  }
}

test "a chosen colony's card goes when it's put away, another is pointed at, or a reef is founded" {
  set_time_limit(900s)
  tab = open_reef()
  tab.click("Pause")
  choose(tab, true)
  touch(tab, open_water)
  expect card_title(tab) is none

  choose(tab, true)
  drag(tab, [open_water])
  expect card_title(tab) is none

  choose(tab, false)
  point_at(tab, heart_of(56, World(1)))
  expect card_title(tab) == "Staghorn coral 57"
  point_at(tab, open_water)
  expect card_title(tab) is none

  choose(tab, true)
  tab.click("Logbook")
  tab.click("Found a new reef")
  expect card_title(tab) is none
  tab.click("Logbook")
  names = tab.texts(css(".statement option"))
  expect names[1] == "Staghorn coral 1" and names.last() == "Sea fan 60"
}

test "a new colony's card and lines go when Again undoes it, and the next try's has a new number" {
  set_time_limit(900s)
  (tab, twin) = (open_reef(), twin_after(70))
  pause_at(tab, "Year 1, November")
  (child, mother) = (heart_of(60, twin), heart_of(12, twin))
  touch(tab, child)
  look_after(tab, 300ms)
  expect card_title(tab) == "Staghorn coral 61"
  expect count_between(tab, child, mother, is_parent_line) > 14

  tab.click("Again")
  look_after(tab, 300ms)
  expect card_title(tab) is none and count_between(tab, child, mother, is_parent_line) == 0
  pause_at(tab, "Year 1, November")
  expect card_title(tab) is none
  touch(tab, child)
  expect card_title(tab) == "Staghorn coral 71"
}

test "a chosen colony's card is faint just while a drag lasts" {
  set_time_limit(400s)
  tab = open_reef()
  choose(tab, true)
  point_at(tab, vec2(700, 80))
  tab.pointer_down()
  point_at(tab, stage.place_in_sky(-300))
  expect tab.count(css(".dragging .colony")) == 1
  tab.pointer_up()
  expect tab.count(css(".dragging")) == 0 and card_title(tab) == "Staghorn coral 13"
}

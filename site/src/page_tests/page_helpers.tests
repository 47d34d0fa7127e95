// How a test opens the page, works it and reads it. A place is always one on the stage, and only
// `in_window` turns that into pixels.
import random { Rng }
import shading { Vec2, vec2 }
import test_tabs { BoundingBox, BrowserTab, TestColor, becomes_true, css, open_blank_tab, wait }
import ../rules/lamp
import ../sea/life
import ../sea/record { Record }
import ../sea/stage
import ../sea/world { World }
import ../sea/world_helpers { colony_with, run_for }

pub const canvas = "canvas"

pub fn open_reef() -> BrowserTab {
  tab = open_blank_tab()
  tab.add_gpu()
  tab.resize(800, 450)
  tab.set_frame_rate(10)
  tab.visit("/")
  tab.set_gpu_drawing(false)
  tab
}

// ## Windows

pub const small_windows: List<(Int, Int)> = [(568, 320), (640, 360), (320, 568)]

// These are on both sides of each width and height at which style.css changes the footer.
pub const windows: List<(Int, Int)> = [
  (320, 568), (390, 800), (480, 600), (560, 600), (561, 600), (568, 320), (640, 360), (660, 360),
  (661, 360), (667, 375), (740, 360), (741, 360), (800, 360), (800, 450), (800, 500), (800, 501),
  (844, 390), (1024, 540), (1280, 720),
]

// Where a place on the stage is in the window. It's worked out apart from stage.Viewport, so that
// the tests check that too. The stage is as large as will fit, with 62% of any spare height above.
pub fn in_window(tab: BrowserTab, at: Vec2) -> (F64, F64) {
  window = tab.bounding_box(css(canvas))
  scale = min(window.width / 1600.0, window.height / 900.0)
  (left, top) = ((window.width - 1600.0 * scale) / 2.0, (window.height - 900.0 * scale) * 0.62)
  (left + F64(at.x) * scale, top + F64(at.y) * scale)
}

pub fn is_in_window(box: BoundingBox, width: Int, height: Int) -> Bool {
  0.0 <= box.x <= F64(width) - box.width and 0.0 <= box.y <= F64(height) - box.height
}

// ## Places

pub const bulb = stage.place_of(lamp.bulb)
pub const open_water = vec2(800, 340)

// The same world as the page's, at the same time.
pub fn twin_after(seconds: Int) -> World {
  var twin = World(1)
  run_for(edit twin, seconds)
  twin
}

pub fn heart_of(id: Int, twin: World) -> Vec2 { life.heart(colony_with(id, twin), twin.date.day) }

// Any place that's well clear of the lamp, and of the track that the moon is somewhere on.
pub fn draw_empty_place(edit rng: Rng) -> Vec2 {
  loop {
    at = vec2(F32(rng.between(60, 1540)), F32(rng.between(60, 780)))
    track = List.filled_by(144, k => stage.place_in_sky(F32(k * 10)))
    if (at - bulb).length() > 80 and track.all(dot => (at - dot).length() > 40) { return at }
  }
}

// ## The mouse and the finger

// `slide` is in the window's pixels, here and below, since that's how a tap is told from a drag.
pub fn point_at(tab: BrowserTab, at: Vec2, slide: Vec2 = Vec2.zero()) {
  (x, y) = in_window(tab, at)
  tab.point_at(css(canvas), x + F64(slide.x), y + F64(slide.y))
}

// A path of one place is a click.
pub fn drag(tab: BrowserTab, path: [Vec2]) {
  for k, at in path {
    point_at(tab, at)
    if k == 0 { tab.pointer_down() }
  }

  tab.pointer_up()
}

pub fn finger_down(tab: BrowserTab, at: Vec2, finger: Int = 1) {
  (x, y) = in_window(tab, at)
  tab.finger_down(css(canvas), x, y, finger: finger)
}

// Puts a finger down, slides it, and lifts it.
pub fn touch(tab: BrowserTab, at: Vec2, slide: Vec2 = Vec2.zero()) {
  (x, y) = in_window(tab, at)
  tab.finger_down(css(canvas), x, y)
  tab.finger_move(css(canvas), x + F64(slide.x), y + F64(slide.y))
  tab.finger_up()
}

// ## The picture

// A GPU in software is slow, so only the last two frames are drawn.
pub fn look_after(tab: BrowserTab, time: Duration) {
  wait(time - 200ms)
  tab.set_gpu_drawing(true)
  wait(200ms)
  tab.set_gpu_drawing(false)
}

pub fn color(tab: BrowserTab, at: Vec2) -> TestColor {
  (x, y) = in_window(tab, at)
  tab.color_at(css(canvas), x, y)
}

pub fn brightness(seen: TestColor) -> Int { seen.r + seen.g + seen.b }

pub fn is_pink(seen: TestColor) -> Bool {
  seen.r > 120 and seen.r > seen.g + 40 and seen.b > seen.g - 20
}

// How many of the pixels along a level line pass a test.
pub fn count_along(
  tab: BrowserTab,
  y: F32,
  from: Int,
  to: Int,
  matches: fn(TestColor) -> Bool,
) -> Int {
  var count = 0
  for x in from..to by 4 {
    if matches(color(tab, vec2(F32(x), y))) { count += 1 }
  }

  count
}

// ## The words

pub fn date_shown(tab: BrowserTab) -> Text { tab.texts(css(".date"))[0] }
pub fn story_shown(tab: BrowserTab) -> Text { tab.texts(css(".story"))[0] }
pub fn phase_shown(tab: BrowserTab) -> Text { tab.texts(css(".cues span"))[1] }
pub fn card_title(tab: BrowserTab) -> Text? { tab.texts(css(".colony b")).first()?.cut(',').0 }
pub fn shown_account(tab: BrowserTab) -> List<Text> { tab.texts(css(".statement dd")) }
pub fn tally_shown(tab: BrowserTab) -> List<Text> { tab.texts(css(".tally dd")) }

pub fn tally_of(row: Record) -> List<Text> {
  [row.eggs.with_commas(), row.fertilized.with_commas(), "{row.settled}"]
}

// The rows of the logbook's table, without the commas in their numbers.
pub fn rows_shown(tab: BrowserTab) -> List<Text> {
  tab.texts(css("tbody tr")).map(row => row.replace(",", ""))
}

pub fn row_of(row: Record) -> Text {
  "{row.year} {row.colonies} {row.spawned} {row.eggs} {row.fertilized} {row.settled}"
}

// ## Cards

// Chooses Staghorn coral 13, which lives for another year, by a tap or else by the keys.
pub fn choose(tab: BrowserTab, by_finger: Bool) {
  if by_finger { touch(tab, heart_of(12, World(1))) }
  for _ in 0..70 {
    if not by_finger and card_title(tab) != "Staghorn coral 13" { tab.press("c") }
  }

  expect card_title(tab) == "Staghorn coral 13"
}

// ## Time

pub const opening = "Year 1, August 19, 17:15"

pub fn wait_for_date(tab: BrowserTab, start: Str) {
  expect becomes_true(400s, () => date_shown(tab).starts_with(start))
}

// At this rate, no frame passes more than one minute of an evening.
pub fn wait_for_minute(tab: BrowserTab, date: Str) {
  tab.set_frame_rate(60)
  expect becomes_true(30s, () => date_shown(tab) == date)
  tab.set_frame_rate(10)
}

pub fn hurry_to(tab: BrowserTab, start: Str) {
  tab.click("Faster")
  wait_for_date(tab, start)
}

pub fn pause_at(tab: BrowserTab, start: Str) {
  hurry_to(tab, start)
  tab.click("Pause")
}

// The lamp is lit at the opening, and put out at 23:00. Two nights' spawning is then over.
pub fn open_chart_of_two_nights() -> BrowserTab {
  tab = open_reef()
  tab.click("Lamp")
  hurry_to(tab, "Year 1, August 19, 23:")
  tab.click("Lamp")
  wait_for_date(tab, "Year 1, October")
  tab.click("Pause")
  tab.click("Logbook")
  tab
}

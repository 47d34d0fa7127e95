import test_tabs { BrowserTab, TestColor, css, open_blank_tab, open_tab, wait }

with test_tabs

const canvas = "canvas"

// The window is half the size of the stage.
fn open_reef() -> BrowserTab {
  tab = open_blank_tab()
  tab.add_gpu()
  tab.resize(800, 450)
  tab.set_frame_rate(10)
  tab.visit("/")
  wait(200ms)
  tab
}

// A GPU in software is slow, so only the last two frames are drawn.
fn watch(tab: BrowserTab, time: Duration) {
  tab.set_gpu_drawing(false)
  wait(time - 200ms)
  tab.set_gpu_drawing(true)
  wait(200ms)
}

// The color of a place on the stage.
fn color(tab: BrowserTab, x: F64, y: F64) -> TestColor {
  tab.color_at(css(canvas), x / 2.0, y / 2.0)
}

fn brightness(seen: TestColor) -> Int { seen.r + seen.g + seen.b }

test "the sun sets over blue water, and night falls" {
  set_time_limit(120s)
  tab = open_reef()
  (west, blue) = (color(tab, 1100.0, 200.0), color(tab, 600.0, 400.0))
  expect west.r > west.b + 30 and blue.b > blue.r + 30
  expect brightness(color(tab, 1192.0, 184.0)) > 700

  watch(tab, 10s)
  expect brightness(color(tab, 1100.0, 200.0)) < brightness(west) / 2
  expect brightness(color(tab, 600.0, 400.0)) < brightness(blue) * 2 / 3
}

test "a browser without WebGPU is told so" {
  expect open_tab("/").is_visible("This page needs a browser that has WebGPU.")
}

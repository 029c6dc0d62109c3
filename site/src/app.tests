import test_tabs { BrowserTab, TestColor, css, open_blank_tab, open_tab, wait }

with test_tabs

// In this window a span is five pixels, and the frame's corner is at (30, 70).
fn open() -> BrowserTab {
  tab = open_blank_tab()
  tab.add_gpu()
  tab.resize(660, 580)
  tab.set_frame_rate(10)
  tab.set_gpu_drawing(false)
  tab.visit("/")
  watch(tab, 100ms)
  tab
}

// Lets time pass, and then draws a frame to look at.
fn watch(tab: BrowserTab, time: Duration) {
  wait(time)
  tab.set_gpu_drawing(true)
  wait(200ms)
  tab.set_gpu_drawing(false)
}

fn color(tab: BrowserTab, x: F64, y: F64) -> TestColor {
  tab.color_at(css("canvas"), 30 + x * 5, 70 + y * 5)
}

fn brightness(tab: BrowserTab, x: F64, y: F64) -> Int {
  seen = color(tab, x, y)
  (seen.r + seen.g + seen.b) / 3
}

test "a browser with no GPU is told so" {
  expect open_tab("/").is_visible("This page needs WebGPU.")
}

test "the sun rises over dark mountains" {
  set_time_limit(3m)
  tab = open()
  expect brightness(tab, 25.5, 11.5) > 240
  expect color(tab, 60, 20).r > color(tab, 60, 20).b + 30
  expect 20 < brightness(tab, 80, 60) < 90
}

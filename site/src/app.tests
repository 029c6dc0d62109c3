import test_tabs { BrowserTab, TestColor, css, open_blank_tab, open_tab, wait }
import ./patterns { Pattern }
import ./world { World }

with test_tabs

// In this window a span is five pixels, and the frame's corner is at (30, 70).
fn open() -> BrowserTab {
  tab = open_blank_tab()
  tab.add_gpu()
  tab.resize(660, 580)
  tab.set_frame_rate(10)
  tab.set_gpu_drawing(false)
  tab.visit("/")
  watch(tab, 100ms)
  tab
}

// Lets time pass, and then draws a frame to look at.
fn watch(tab: BrowserTab, time: Duration) {
  wait(time)
  tab.set_gpu_drawing(true)
  wait(200ms)
  tab.set_gpu_drawing(false)
}

fn color(tab: BrowserTab, x: F64, y: F64) -> TestColor {
  tab.color_at(css("canvas"), 30 + x * 5, 70 + y * 5)
}

fn brightness(tab: BrowserTab, x: F64, y: F64) -> Int {
  seen = color(tab, x, y)
  (seen.r + seen.g + seen.b) / 3
}

test "a browser with no GPU is told so" {
  expect open_tab("/").is_visible("This page needs WebGPU.")
}

test "the sun rises over dark mountains" {
  set_time_limit(3m)
  tab = open()
  expect brightness(tab, 25.5, 11.5) > 240
  expect color(tab, 113, 19).r > color(tab, 113, 19).b + 30
  expect 20 < brightness(tab, 80, 60) < 90
}

// The world always begins in the same way, so a test can find out where things ought to be.
fn opening_world() -> World {
  var world = World(Pattern.web.weave())
  world.run_for(head_start)
  for _ in 0..15 { world.step() }
  world
}

test "drops are drawn where the rules have them" {
  set_time_limit(3m)
  (tab, world) = (open(), opening_world())
  drops = world.collector.beads.drops.filter(
    drop => drop.speed == 0 and drop.size > 25 and drop.center.y > 42_000
  )
  expect drops.size >= 3
  for drop in drops {
    // This is off the thread, in the lower half of the drop, where it gathers the light.
    at = world.breeze().sway(drop.center).to_f64()
    expect brightness(tab, at.x, at.y + 0.45) > 130
  }
}

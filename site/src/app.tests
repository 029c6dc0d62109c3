import test_tabs { BrowserTab, TestColor, css, open_blank_tab, open_tab, wait }
import ./patterns { Pattern }
import ./world { World }

with test_tabs

// In this window a span is five pixels, and the frame's corner is at (30, 70).
fn open() -> BrowserTab {
  tab = open_blank_tab()
  tab.add_gpu()
  tab.resize(660, 580)
  tab.set_frame_rate(10)
  tab.set_gpu_drawing(false)
  tab.visit("/")
  watch(tab, 100ms)
  tab
}

// Lets time pass, and then draws a frame to look at.
fn watch(tab: BrowserTab, time: Duration) {
  wait(time)
  tab.set_gpu_drawing(true)
  wait(200ms)
  tab.set_gpu_drawing(false)
}

fn color(tab: BrowserTab, x: F64, y: F64) -> TestColor {
  tab.color_at(css("canvas"), 30 + x * 5, 70 + y * 5)
}

fn brightness(tab: BrowserTab, x: F64, y: F64) -> Int {
  seen = color(tab, x, y)
  (seen.r + seen.g + seen.b) / 3
}

test "a browser with no GPU is told so" {
  expect open_tab("/").is_visible("This page needs WebGPU.")
}

test "the sun rises over dark mountains, behind a frame on a grassy ridge" {
  set_time_limit(3m)
  tab = open()
  expect brightness(tab, 25.5, 11.5) > 240
  expect color(tab, 113, 19).r > color(tab, 113, 19).b + 30
  expect 20 < brightness(tab, 80, 60) < 90
  expect color(tab, -0.8, 70).r > color(tab, -0.8, 70).b + 20
  expect color(tab, -3, 70).r < color(tab, -3, 70).b
  expect brightness(tab, 48, 95) < 55 and color(tab, 48, 95).g >= color(tab, 48, 95).b
}

// The world always begins in the same way, so a test can find out where things ought to be.
fn opening_world() -> World {
  var world = World(Pattern.web.weave())
  world.run_for(head_start)
  for _ in 0..15 { world.step() }
  world
}

test "drops are drawn where the rules have them" {
  set_time_limit(3m)
  (tab, world) = (open(), opening_world())
  drops = world.collector.beads.drops.filter(
    drop => drop.speed == 0 and drop.size > 25 and drop.center.y > 42_000
  )
  expect drops.size >= 3
  for drop in drops {
    // This is off the thread, in the lower half of the drop, where it gathers the light.
    at = world.breeze().sway(drop.center).to_f64()
    expect brightness(tab, at.x, at.y + 0.45) > 130
  }
}

// How many spans of water a jar shows, going by the bright line of its surface.
fn depth_seen(tab: BrowserTab, jar: Int) -> F64 {
  depths = List.filled_by(46, k => F64(k) * 0.2 + 0.4)
  depths.max_by(depth => brightness(tab, F64(jar * 24 + 11), 82.3 - depth)) else panic("no depths")
}

test "each jar's water stands as high as its count says" {
  set_time_limit(3m)
  tab = open()
  for index, jar in opening_world().collector.jars {
    expect (depth_seen(tab, index) - F64(jar.water) / 6000 * 13.1).abs() < 0.5
  }
}

test "a busy spoke shines in the color of its jar" {
  set_time_limit(3m)
  tab = open()

  // These are in the glow just under each spoke, since white beads cover the thread itself.
  to_green = List.filled_by(10, k => color(tab, 14.3 + F64(k) * 0.46, 60.7 - F64(k) * 0.36))
  to_amber = List.filled_by(10, k => color(tab, 105.5 - F64(k) * 0.5, 60.7 - F64(k) * 0.36))
  expect to_green.count(seen => seen.g > seen.r + 40) >= 5
  expect to_amber.count(seen => seen.r > seen.b + 40) >= 5
}

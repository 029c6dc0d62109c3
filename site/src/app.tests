import test_tabs { BrowserTab, TestColor, becomes_true, css, open_blank_tab, open_tab, wait }
import ./helpers { caught, choose_net, counts, drag, pixel_x, pixel_y, point_at }
import ./patterns { Pattern }
import ./rules/jars { Falling }
import ./rules/thread { Point }
import ./scene/spray
import ./world { World }

with test_tabs

fn open() -> BrowserTab {
  tab = open_blank_tab()
  tab.add_gpu()
  tab.resize(660, 580)
  tab.set_frame_rate(10)
  tab.set_gpu_drawing(false)
  tab.visit("/")
  watch(tab, 100ms)
  tab
}

// Lets time pass, and then draws a frame to look at.
fn watch(tab: BrowserTab, time: Duration) {
  wait(time)
  tab.set_gpu_drawing(true)
  wait(200ms)
  tab.set_gpu_drawing(false)
}

fn color(tab: BrowserTab, x: F64, y: F64) -> TestColor {
  tab.color_at(css("canvas"), pixel_x(x), pixel_y(y))
}

fn brightness(tab: BrowserTab, x: F64, y: F64) -> Int {
  seen = color(tab, x, y)
  (seen.r + seen.g + seen.b) / 3
}

test "a browser with no GPU is told so" {
  expect open_tab("/").is_visible("This page needs WebGPU.")
}

test "the figures on the page add up, while the fog blows and after the net is taken down" {
  set_time_limit(5m)
  tab = open_tab("/")
  for round in 0..8 {
    if round == 3 { choose_net(tab, "Bare frame") }
    wait(500ms)
    [total, on_threads, falling, in_jars, spilled] =
      counts(tab, ".account dd") else panic("a figure is missing")
    expect total == on_threads + falling + in_jars + spilled
    expect in_jars == counts(tab, ".jars b").sum() and in_jars > 0 and spilled > 0
    expect (on_threads > 0) == (round < 3)
    if round == 3 { expect falling > 1000 }
    if round == 7 { expect falling == 0 }
  }

  expect tab.texts(css(".account dt")) == ["caught", "on threads", "falling", "in jars", "spilled"]
}

test "the page shows each jar's count and rate, the share on target and the thread that's used" {
  set_time_limit(5m)
  var world = World(Pattern.web.weave())
  world.run_for(head_start)

  // The first reading is taken before the world has moved on, and stays for a fifth of a second.
  tab = open_tab("/")
  wait(100ms)
  expect counts(tab, ".jars b") == world.collector.jars.map(jar => jar.water)
  expect tab.texts(css(".jars small"))
    == world.gauge.rates.map(rate => "+{rate.to_fixed(0)} a second")
  expect tab.texts(css(".score dd")) == ["{world.gauge.percent_on_target() else 0}%", "35.9 m"]
  expect tab.texts(css(".score dt")) == ["on target", "of 80 m of thread"]
}

fn expect_sunrise_over_the_ridge(tab: BrowserTab) {
  expect brightness(tab, 25.5, 17.5) > 240
  expect color(tab, 113, 19).r > color(tab, 113, 19).b + 30
  expect 20 < brightness(tab, 80, 60) < 90
  expect color(tab, -0.8, 70).r > color(tab, -0.8, 70).b + 20
  expect color(tab, -3, 70).r < color(tab, -3, 70).b
  expect brightness(tab, 48, 95) < 55 and color(tab, 48, 95).g >= color(tab, 48, 95).b
}

// The world always begins in the same way, so a test can find out where things ought to be.
fn opening_world() -> World {
  var world = World(Pattern.web.weave())
  world.run_for(head_start)

  keep_up(edit world)
  world
}

// Opening the tab takes three frames, of six steps each, and so does watching it for 100 ms.
fn keep_up(edit world: World) {
  for _ in 0..18 { world.step() }
}

// This looks off any thread, in the lower half of the drop, where it gathers the light.
fn shows_drop(tab: BrowserTab, world: World, center: Point) -> Bool {
  at = world.breeze().sway(center).to_f64()
  brightness(tab, at.x, at.y + 0.45) > 130
}

fn expect_drops_in_their_places(tab: BrowserTab, world: World) {
  drops = world.collector.beads.drops.filter(
    drop => drop.speed == 0 and drop.size > 25 and drop.center.y > 42_000
  )
  expect drops.size >= 3
  for drop in drops { expect shows_drop(tab, world, drop.center) }
}

fn large_specks(world: World) -> List<spray.Speck> {
  spray.specks(world).filter(speck => speck.radius > 0.3)
}

fn low_falling_drops(world: World) -> List<Falling> {
  world.collector.falling.filter(drop => drop.at.y > 35_000)
}

fn expect_water_in_the_air(tab: BrowserTab, edit world: World) {
  // Spray and falls last only a moment, so there may be none in the first frames.
  while (large_specks(world).is_empty() or low_falling_drops(world).is_empty())
      and world.age() < head_start + 3 {
    watch(tab, 100ms)
    keep_up(edit world)
  }

  falling = low_falling_drops(world)
  specks = large_specks(world)
  expect not falling.is_empty() and not specks.is_empty()
  for drop in falling { expect shows_drop(tab, world, drop.at) }
  for speck in specks {
    expect brightness(tab, F64(speck.at.x), F64(speck.at.y)) > 130
  }
}

// How many spans of water a jar shows, going by the bright line of its surface.
fn depth_seen(tab: BrowserTab, jar: Int) -> F64 {
  depths = List.filled_by(46, k => F64(k) * 0.2 + 0.4)
  depths.max_by(depth => brightness(tab, F64(jar * 24 + 11), 82.3 - depth)) else panic("no depths")
}

fn expect_water_levels(tab: BrowserTab, world: World) {
  for index, jar in world.collector.jars {
    expect (depth_seen(tab, index) - F64(jar.water) / 6000 * 13.1).abs() < 0.5
  }
}

fn clear_the_frame(tab: BrowserTab) {
  choose_net(tab, "Bare frame")
  watch(tab, 2s)
}

// The mountains behind the bottom of the frame are blue, and a rope across them wouldn't be.
fn expect_no_cord(tab: BrowserTab) {
  for x in 5..120 by 10 {
    expect color(tab, F64(x), 62).r < color(tab, F64(x), 62).b - 10
  }
}

// Whether something bright runs down the dark mountains at this x.
fn shows_upright(tab: BrowserTab, x: F64) -> Bool {
  [51.0, 54, 57, 59].all(
    y => [-0.2, 0, 0.2].any(dx => brightness(tab, x + dx, y) > brightness(tab, x + 3, y) + 25)
  )
}

fn string_cut_and_undo(tab: BrowserTab) {
  expect not shows_upright(tab, 108)

  point_at(tab, 108, 30)
  tab.pointer_down()
  point_at(tab, 108, 60)
  watch(tab, 0s)
  expect color(tab, 108, 50).r > 200

  tab.pointer_up()
  point_at(tab, 108, 40)
  watch(tab, 0s)
  expect [64.0, 64.5, 65, 65.5].any(y => color(tab, 108, y).r > 200)

  point_at(tab, 70, 50)
  watch(tab, 0s)
  expect shows_upright(tab, 108)
  expect [64.0, 64.5, 65, 65.5].all(y => color(tab, 108, y).r < 150)

  tab.press("2")
  expect tab.is_visible("Slash across threads to cut them.")
  drag(tab, 100, 40, 115, 40)
  watch(tab, 2s)
  expect not shows_upright(tab, 108)

  tab.click("Undo")
  watch(tab, 0s)
  expect shows_upright(tab, 108)
}

// This adds up a row of the dark mountains, which fog makes paler.
fn paleness(tab: BrowserTab) -> Int {
  List.filled_by(20, k => brightness(tab, F64(k) * 5 + 5, 52)).sum()
}

fn clear_the_fog(tab: BrowserTab) {
  tab.type("Fog", "250")
  watch(tab, 0s)
  in_fog = paleness(tab)
  tab.type("Fog", "0")
  watch(tab, 0s)
  expect paleness(tab) < in_fog - 200
}

// How many of 21 places in a row, just under a level thread at y = 55, are covered by a drop. How
// far down a drop is bright depends on its size.
fn beads_seen(tab: BrowserTab, x: F64) -> Int {
  places = List.filled_by(21, k => x - 5 + F64(k) / 2)
  places.count(place => [55.3, 55.5, 55.7].any(y => brightness(tab, place, y) > 130))
}

fn mist_and_shake(tab: BrowserTab) {
  tab.click("String")
  drag(tab, 10, 55, 110, 55)
  watch(tab, 0s)
  clear = brightness(tab, 80, 50)

  tab.click("Mist")
  point_at(tab, 80, 53)
  tab.pointer_down()
  watch(tab, 2s)
  expect brightness(tab, 80, 50) > clear + 20
  tab.pointer_up()
  watch(tab, 1s)
  expect beads_seen(tab, 80) >= 5 and beads_seen(tab, 30) == 0

  tab.click("Shake")
  drag(tab, 80, 53, 80, 53)
  watch(tab, 2s)
  expect beads_seen(tab, 80) == 0
}

// In clear air, only the feathers that are misted have any traffic.
fn wet_two_feathers(tab: BrowserTab) {
  choose_net(tab, "Feathers")
  tab.click("Mist")
  for x in [12.0, 108] {
    point_at(tab, x, 35)
    tab.pointer_down()
    wait(12s)
    tab.pointer_up()
  }

  // This is long after the last drop has gone by.
  watch(tab, 15s)
  expect along_stem(tab, 12).count(seen => seen.g > 170 and seen.g > seen.r + 40) >= 5
  expect along_stem(tab, 108).count(seen => seen.r > 170 and seen.r > seen.b + 40) >= 5
  expect along_stem(tab, 84).count(seen => seen.r > seen.g + 40) == 0
}

// It takes several places to judge a trace's color, since its beads and sparkles are white.
fn along_stem(tab: BrowserTab, x: F64) -> List<TestColor> {
  List.filled_by(10, k => color(tab, x + 0.1, 56 + F64(k) / 2))
}

// A full jar pours a stream down its right side. This looks for it above the tallest flowers.
fn fill_the_amber_jar(tab: BrowserTab) {
  expect color(tab, 118.3, 75.3).r < 90
  tab.pointer_down()
  expect becomes_true(2m, () => counts(tab, ".jars b")[4] > 5000)
  expect becomes_true(1m, () => counts(tab, ".jars b")[4] < 4500)
  tab.pointer_up()
  watch(tab, 0s)
  expect color(tab, 118.3, 75.3).r > 140
}

fn petals_seen(tab: BrowserTab, x: F64) -> Int {
  List
    .filled_by(24, k => brightness(tab, x + F64(k % 6) * 0.8, 82.5 + F64(k / 6)))
    .count(seen => seen > 125)
}

fn lose_the_gpu(tab: BrowserTab) {
  before = caught(tab)
  tab.lose_gpu(missing_for: 1s)
  watch(tab, 5s)
  expect shows_upright(tab, 108) and caught(tab) == before
}

// This needs clear air, since a bank of fog can be as pale as a thread.
fn move_and_undo(tab: BrowserTab) {
  clear_the_frame(tab)
  tab.press("1")
  drag(tab, 108, 30, 108, 62)
  tab.press("5")
  point_at(tab, 108, 30)
  tab.pointer_down()
  point_at(tab, 84, 38)
  watch(tab, 0s)
  expect color(tab, 102, 56).r > 200 and shows_upright(tab, 108)

  tab.pointer_up()
  drag(tab, 108, 62, 84, 62)
  watch(tab, 0s)
  expect color(tab, 102, 56).r < 150 and shows_upright(tab, 84) and not shows_upright(tab, 108)

  for _ in 0..2 { tab.press("ctrl+z") }
  watch(tab, 2s)
  expect shows_upright(tab, 108) and not shows_upright(tab, 84)
}

// The toolbar takes so much of this window that the picture shrinks. The page's marks go with it.
fn expect_a_small_picture(tab: BrowserTab) {
  tab.resize(320, 320)
  watch(tab, 0s)
  frame = tab.bounding_box(css(".leaks"))
  span = frame.width / 120
  expect span < 2.2
  for x in [-0.8, 120.8] {
    post = tab.color_at(css("canvas"), frame.x + x * span, frame.y + 70 * span)
    aside = tab.color_at(css("canvas"), frame.x + (x - 3) * span, frame.y + 65 * span)
    expect post.r > post.b and aside.r < aside.b
  }
}

// A GPU that's run in software keeps every core busy compiling shaders, so that other tabs can
// time out as they load. So all that needs the picture is done in this one visit.
test "a visitor looks over the first screen, and then tries each tool" {
  set_time_limit(60m)
  tab = open()
  var world = opening_world()
  expect_sunrise_over_the_ridge(tab)
  expect_drops_in_their_places(tab, world)
  expect_water_in_the_air(tab, edit world)
  expect_water_levels(tab, world)
  expect petals_seen(tab, 121) <= 1
  clear_the_frame(tab)
  expect_no_cord(tab)
  string_cut_and_undo(tab)
  clear_the_fog(tab)
  mist_and_shake(tab)
  wet_two_feathers(tab)
  fill_the_amber_jar(tab)
  watch(tab, 8s)
  expect petals_seen(tab, 121) >= 5
  lose_the_gpu(tab)
  move_and_undo(tab)
  expect_a_small_picture(tab)
}

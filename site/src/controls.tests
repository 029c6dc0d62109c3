import test_tabs { BrowserTab, css, wait }
import ./helpers {
  begin_drag, caught, drag, drag_pixels, open_bare_frame, pieces_on_board, pixel_x, pixel_y,
  point_at, thread_used,
}

with test_tabs

const full_message = "The net is full. Cut some threads to make room."

fn touch(tab: BrowserTab, x: F64, y: F64, finger: Int = 1) {
  tab.finger_down(css("canvas"), pixel_x(x), pixel_y(y), finger: finger)
}

fn slide_to(tab: BrowserTab, x: F64, y: F64, finger: Int = 1) {
  tab.finger_move(css("canvas"), pixel_x(x), pixel_y(y), finger: finger)
}

fn swipe(tab: BrowserTab, x1: F64, y1: F64, x2: F64, y2: F64, finger: Int = 1) {
  touch(tab, x1, y1, finger: finger)
  slide_to(tab, x2, y2, finger: finger)
  tab.finger_up(finger: finger)
}

test "a finger strings and cuts, and snaps from farther away than a mouse" {
  set_time_limit(5m)
  tab = open_bare_frame()

  // Both of these end 12 pixels above the bottom of the frame.
  drag(tab, 20, 22, 20, 59.6)
  swipe(tab, 40, 22, 40, 59.6)
  expect thread_used(tab) == "1.6 m"
  drag(tab, 60, 22, 60, 59.6)
  expect thread_used(tab) == "2.3 m"

  tab.tap("Cut")
  swipe(tab, 30, 50, 50, 50)
  expect thread_used(tab) == "1.5 m"

  // The blade doesn't sweep from where one finger lifted to where the next comes down.
  swipe(tab, 80, 50, 90, 50)
  expect thread_used(tab) == "1.5 m"
}

test "a thread that's drawn from the caption under the frame, or past it, stops at the dashes" {
  set_time_limit(5m)
  tab = open_bare_frame()
  drag(tab, 60, 64, 60, 12)
  expect thread_used(tab) == "1.0 m"
  drag(tab, 30, 12, 30, 80)
  expect thread_used(tab) == "2.0 m"
}

test "a second finger is ignored, whether it lifts before the first or after it" {
  set_time_limit(5m)
  tab = open_bare_frame()
  touch(tab, 10, 30)
  slide_to(tab, 20, 30)
  swipe(tab, 100, 20, 100, 55, finger: 2)
  expect thread_used(tab) == "0.0 m"

  slide_to(tab, 60, 30)
  touch(tab, 100, 20, finger: 2)
  slide_to(tab, 100, 55, finger: 2)
  tab.finger_up()
  expect thread_used(tab) == "1.0 m"

  slide_to(tab, 70, 55, finger: 2)
  tab.finger_up(finger: 2)
  expect thread_used(tab) == "1.0 m"
  swipe(tab, 100, 20, 100, 55, finger: 2)
  expect thread_used(tab) == "1.7 m"
}

test "a canceled touch strings nothing, stops the mist, and leaves the next touch working" {
  set_time_limit(5m)
  tab = open_bare_frame()
  touch(tab, 10, 30)
  slide_to(tab, 110, 30)
  tab.cancel_touch()
  expect thread_used(tab) == "0.0 m"
  swipe(tab, 10, 50, 60, 50)
  expect thread_used(tab) == "1.0 m"

  tab.type("Fog", "0")
  tab.tap("Mist")
  wait(1s)
  in_clear_air = caught(tab)
  touch(tab, 30, 50)
  wait(1s)
  tab.cancel_touch()
  wait(2s)
  after_mist = caught(tab)
  wait(2s)
  expect after_mist != in_clear_air and caught(tab) == after_mist
}

test "Undo and Redo go a step at a time, by their keys or their buttons" {
  set_time_limit(5m)
  tab = open_bare_frame()
  drag(tab, 10, 30, 60, 30)
  drag(tab, 10, 35, 35, 35)
  expect thread_used(tab) == "1.5 m" and tab.is_disabled("Redo")
  for expected in ["1.0 m", "0.0 m", "35.9 m", "35.9 m"] {
    tab.press("ctrl+z")
    expect thread_used(tab) == expected
  }

  expect tab.is_disabled("Undo")
  tab.press("ctrl+shift+z")
  expect thread_used(tab) == "0.0 m"
  for expected in ["1.0 m", "1.5 m"] {
    tab.click("Redo")
    expect thread_used(tab) == expected
  }

  // The keys still work when the focus is on a button that's now disabled, or on the slider.
  tab.press("ctrl+z")
  expect thread_used(tab) == "1.0 m"
  tab.press_in("Fog", "ctrl+shift+z")
  expect thread_used(tab) == "1.5 m"

  tab.click("Undo")
  drag(tab, 10, 50, 20, 50)
  expect thread_used(tab) == "1.2 m" and tab.is_disabled("Redo")
}

test "Escape, another tool or Undo drops the thread that's being drawn" {
  set_time_limit(5m)
  tab = open_bare_frame()
  drag(tab, 10, 30, 60, 30)
  for (key, expected) in [("escape", "1.0 m"), ("2", "1.0 m"), ("ctrl+z", "0.0 m")] {
    tab.press("1")
    begin_drag(tab, 30, 55, 30, 40)
    tab.press(key)
    point_at(tab, 30, 20)
    tab.pointer_up()
    expect thread_used(tab) == expected
  }

  drag(tab, 30, 55, 30, 20)
  expect thread_used(tab) == "0.7 m"
}

test "Escape ends a slash, which keeps what it has cut as one step to undo" {
  set_time_limit(5m)
  tab = open_bare_frame()
  for x in [34.0, 54] { drag(tab, x, 6, x, 26) }
  tab.click("Cut")
  begin_drag(tab, 24, 16, 44, 16)
  tab.press("escape")
  point_at(tab, 64, 16)
  tab.pointer_up()
  expect thread_used(tab) == "0.4 m"
  tab.click("Undo")
  expect thread_used(tab) == "0.8 m"
}

// The pixel (200, 220) is midway between their lower ends.
fn open_two_uprights(first_x: F64, second_x: F64) -> BrowserTab {
  tab = open_bare_frame()
  for x in [first_x, second_x] { drag_pixels(tab, x, 120, x, 220) }
  tab
}

test "a stroke that ends midway between two loose ends joins the one that was strung first" {
  set_time_limit(5m)
  (first_x, second_x, joined_x) = each((208.0, 192.0, 35_600), (192.0, 208.0, 32_400))
  tab = open_two_uprights(first_x, second_x)
  drag_pixels(tab, 200, 350, 200, 220)
  expect pieces_on_board(tab).has([joined_x, 30_000, 34_000, 56_000])
}

test "the page says when the net is full, and a cut makes room" {
  set_time_limit(5m)
  tab = open_bare_frame()
  for y in 3..=36 by 3 { drag(tab, 0, F64(y), 120, F64(y)) }
  for y in 44..=59 by 3 { drag(tab, 0, F64(y), 120, F64(y)) }
  for x in 4..=88 by 3 { drag(tab, F64(x), 0, F64(x), 62) }
  expect thread_used(tab) == "79.2 m" and not tab.is_visible(full_message)

  drag(tab, 110, 0, 110, 62)
  expect thread_used(tab) == "79.2 m" and tab.is_visible(full_message)

  tab.click("Cut")
  drag(tab, 100, 2, 100, 4)
  tab.click("String")
  drag(tab, 110, 0, 110, 62)
  expect thread_used(tab) == "79.8 m"
}

// ## Moving a knot

test "key 5 moves an end, unless the drag begins elsewhere or is canceled" {
  set_time_limit(5m)
  tab = open_bare_frame()
  drag(tab, 100, 10, 100, 50)
  tab.press("5")
  expect tab.is_visible("Drag a knot, a bend or a loose end to move it.")
  drag(tab, 100, 30, 20, 30)
  begin_drag(tab, 100, 50, 90, 50)
  tab.press("escape")
  tab.pointer_up()
  touch(tab, 100, 50)
  slide_to(tab, 20, 50)
  tab.cancel_touch()
  expect thread_used(tab) == "0.8 m"

  // The last step is still the stringing.
  tab.press("ctrl+z")
  expect thread_used(tab) == "0.0 m"
  tab.press("ctrl+shift+z")
  drag(tab, 100, 50, 122, 65)
  expect thread_used(tab) == "1.1 m"
  swipe(tab, 120, 62, 10, 10)
  expect thread_used(tab) == "1.8 m"
  tab.press("ctrl+z")
  expect thread_used(tab) == "1.1 m"
}

test "a press of Move midway between two loose ends takes the left one, though it's the later" {
  set_time_limit(5m)
  tab = open_two_uprights(208, 192)
  tab.click("Move")
  drag_pixels(tab, 200, 220, 200, 350)
  expect pieces_on_board(tab)
    == [[32_400, 10_000, 34_000, 56_000], [35_600, 10_000, 35_600, 30_000]]
}

fn account(tab: BrowserTab) -> List<Text> {
  wait(3s)
  tab.texts(css(".account dd"))
}

// Nothing waits between these drags and keys, so no frame comes between them.
test "the water rides out several changes in one frame, and falls when a move is undone" {
  set_time_limit(5m)
  tab = open_bare_frame()
  drag(tab, 20, 20, 40, 20)
  wait(5s)
  tab.type("Fog", "0")
  before = account(tab)
  expect before[1] != "0"

  drag(tab, 100, 10, 100, 30)
  tab.press("5")
  begin_drag(tab, 40, 20, 20, 50)
  expect account(tab) == before
  tab.pointer_up()
  drag(tab, 20, 20, 60, 50)
  tab.press("1")
  drag(tab, 110, 10, 110, 30)
  tab.press("5")
  drag(tab, 20, 50, 10, 50)
  drag(tab, 60, 50, 80, 55)
  expect account(tab) == before and thread_used(tab) == "2.2 m"

  for _ in 0..5 { tab.press("ctrl+z") }
  expect account(tab)[1] == "0" and thread_used(tab) == "0.8 m"
}

test "the page says when the net has no room for a move" {
  set_time_limit(5m)
  tab = open_bare_frame()
  for x in 1..=96 by 3 { drag(tab, F64(x) + 2, 0, F64(x) + 2, 62) }
  for y in 3..=36 by 3 { drag(tab, 0, F64(y), 120, F64(y)) }
  for y in 44..=53 by 3 { drag(tab, 0, F64(y), 120, F64(y)) }
  tab.press("5")
  expect thread_used(tab) == "78.1 m" and not tab.is_visible(full_message)
  drag(tab, 6, 6, 110, 58)
  expect thread_used(tab) == "78.1 m" and tab.is_visible(full_message)
}

test "Escape cancels a move even if the Move button's tooltip was showing" {
  set_time_limit(5m)
  tab = open_bare_frame()
  drag(tab, 100, 10, 100, 50)
  if each(true, false) {
    tab.click("Move")
  } else {
    tab.press_in("Shake", "tab")
    tab.press("enter")
  }

  wait(1s)
  expect tab.attribute("Move", "aria-pressed") == "true"
  begin_drag(tab, 100, 50, 20, 50)
  tab.press("escape")
  tab.pointer_up()
  expect thread_used(tab) == "0.8 m"
  drag(tab, 100, 50, 20, 50)
  expect thread_used(tab) == "1.8 m"
}

test "a stroke that adds nothing is no step to undo, and leaves Redo as it was" {
  set_time_limit(5m)
  tab = open_bare_frame()
  tab.resize(1920, 1080)
  drag_pixels(tab, 700, 200, 1100, 600)
  drag_pixels(tab, 1100, 200, 700, 600)
  drag_pixels(tab, 600, 200, 600, 600)
  tab.click("Undo")
  expect thread_used(tab) == "2.4 m"
  drag_pixels(tab, 700, 200, 1100, 600)
  (key, expected) = each(("ctrl+shift+z", "3.3 m"), ("ctrl+z", "1.2 m"))
  tab.press(key)
  expect thread_used(tab) == expected
}

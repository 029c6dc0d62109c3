import test_tabs { BrowserTab, becomes_true, css, wait }
import ./helpers {
  close_panels, drag, open_bare_frame, parts, pixel_x, pixel_y, run_trial, span_pixels, standing,
  thread_used,
}

with test_tabs

const key = "Missed drops let go here. Bolder marks lost more."
const marks = ".leaks circle"

// The center and the radius of each mark, in spans, as they lie in the window.
fn marks_seen(tab: BrowserTab) -> List<(F64, F64, F64)> {
  tab.bounding_boxes(css(marks)).map(box => {
    (x, y) = (box.x + box.width / 2 - pixel_x(0), box.y + box.height / 2 - pixel_y(0))
    (x / span_pixels, y / span_pixels, box.width / 2 / span_pixels)
  })
}

fn try_a_leaky_thread() -> BrowserTab {
  tab = open_bare_frame()
  drag(tab, 48, 0, 48, 62)
  tab.set_frame_rate(10)
  tab.click("Trial")
  expect becomes_true(16s, () => tab.count(css(marks)) > 0)
  tab
}

test "a thread between two jars has all of its marks on it, and the page says what they mean" {
  set_time_limit(5m)
  tab = try_a_leaky_thread()
  expect parts(tab)[0] == "0" and standing(tab)[1] == "0"
  expect parts(tab)[2] == tab.texts(css(".account dd"))[4]
  expect marks_seen(tab).all(((x, y, _)) => (x - 48).abs() < 0.2 and -0.2 < y < 62.2)
  expect tab.texts(css(".leak-key")) == [key]
  tab.click("Close the result")
  expect tab.count(css(marks)) > 0 and tab.texts(css(".leak-key")) == [key]
}

test "a long thread's leak is bolder than a short one's, and a thread over a jar has none" {
  set_time_limit(5m)
  tab = open_bare_frame()
  for (x, bottom) in [(24.0, 15.0), (60, 62), (72, 55)] { drag(tab, x, 0, x, bottom) }
  run_trial(tab)
  seen = marks_seen(tab)
  [short, long] = [(24.0, 15.0), (72, 55)].filter_map(
    ((x, y)) => seen.first_where(mark => (mark.0 - x).hypot(mark.1 - y) < 0.2)
  ) else panic("each loose end is marked")
  expect long.2 > short.2 * 1.2 and seen.all(mark => (mark.0 - 60).abs() > 10)
}

test "the marks stay until the net changes, and an undo doesn't bring them back" {
  set_time_limit(5m)
  tab = try_a_leaky_thread()
  tab.click("Close the result")
  tab.click("Shake")
  drag(tab, 48, 20, 48, 30)
  wait(1s)
  expect tab.count(css(marks)) > 0

  // There's no frame between these two.
  tab.press("ctrl+z")
  tab.press("ctrl+shift+z")
  expect tab.count(css(marks)) == 0 and not tab.is_visible(key)
}

test "the marks and the result go when another trial starts, even one that's stopped" {
  set_time_limit(5m)
  tab = try_a_leaky_thread()
  wait(1s)
  tab.click("Trial")
  expect tab.count(css(marks)) == 0
  wait(1s)
  tab.click("Stop")
  wait(20s)
  expect tab.count(css(marks)) == 0 and parts(tab).is_empty()
}

test "a row of the board takes the marks away, unless its net is the one that's up" {
  set_time_limit(5m)
  tab = try_a_leaky_thread()
  close_panels(tab)
  drag(tab, 24, 0, 24, 62)
  run_trial(tab)
  tab.click("Put back Design 2")
  expect tab.count(css(marks)) > 0
  tab.click("Put back Design 1")
  expect tab.count(css(marks)) == 0
}

test "a move does nothing in a trial, but afterward it clears the marks and makes a new design" {
  set_time_limit(5m)
  tab = open_bare_frame()
  drag(tab, 48, 0, 48, 62)
  if each(true, false) { tab.press("5") }
  tab.set_frame_rate(10)
  tab.click("Trial")
  tab.press("5")
  drag(tab, 48, 62, 60, 62)
  wait(15.3s)
  expect parts(tab)[0] == "0" and tab.count(css(marks)) > 0 and thread_used(tab) == "1.2 m"

  close_panels(tab)
  tab.press("5")
  drag(tab, 48, 62, 60, 62)
  expect tab.count(css(marks)) == 0 and thread_used(tab) == "1.3 m"
  run_trial(tab)
  expect tab.texts(css(".board .row-link")) == ["1 Design 2", "2 Design 1"]

  tab.click("Undo")
  run_trial(tab)
  expect tab.texts(css(".board .row-link")) == ["1 Design 2", "2 Design 1"] and parts(tab)[0] == "0"
}

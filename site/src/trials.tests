import test_tabs { BrowserTab, css, wait }
import ./helpers { begin_drag, caught, drag, open_bare_frame, point_at, thread_used }

with test_tabs

fn open_one_upright() -> BrowserTab {
  tab = open_bare_frame()
  drag(tab, 60, 0, 60, 62)
  tab.set_frame_rate(10)
  tab
}

fn countdown(tab: BrowserTab) -> List<Text> { tab.texts(css("[role=timer] b")) }

test "a bare frame can't be tried" {
  set_time_limit(5m)
  tab = open_bare_frame()
  expect tab.is_disabled("Trial")
  drag(tab, 60, 0, 60, 62)
  expect tab.is_enabled("Trial")
}

test "a trial starts the account at zero, and counts down 15 seconds" {
  set_time_limit(5m)
  tab = open_one_upright()
  tab.click("Trial")
  expect countdown(tab) == ["15 seconds left"]
  wait(400ms)
  expect tab.texts(css(".jars b")) == ["0", "0", "0", "0", "0"]
  expect tab.texts(css(".jars small")).all(rate => rate == "+0 a second")
  expect tab.texts(css(".account dd"))[2..] == ["0", "0", "0"]
  wait(5s)
  expect countdown(tab) == ["10 seconds left"]
  wait(9.3s)
  expect countdown(tab) == ["1 second left"]
  wait(600ms)
  expect countdown(tab).is_empty() and tab.is_enabled("Trial")
}

test "a hidden tab or a slow one takes longer" {
  set_time_limit(5m)
  tab = open_one_upright()
  tab.click("Trial")
  wait(2.4s)
  tab.hide()
  wait(1m)
  tab.show()
  wait(200ms)
  expect countdown(tab) == ["13 seconds left"]
  tab.set_frame_rate(2)
  wait(15s)
  expect countdown(tab) == ["10 seconds left"]
}

const locked = ["String", "Cut", "Mist", "Shake", "Move", "Fog", "Nets", "Undo", "Redo"]

test "no tool, key or button changes anything until the trial is stopped" {
  set_time_limit(5m)
  tab = open_one_upright()
  drag(tab, 10, 10, 35, 10)
  tab.click("Undo")
  tool = each("String", "Cut")
  tab.click(tool)
  tab.click("Trial")
  expect locked.all(control => tab.is_disabled(control))
  drag(tab, 35, 30, 85, 30)
  for key in ["3", "ctrl+shift+z", "ctrl+z", "ctrl+z"] { tab.press(key) }
  expect tab.attribute(tool, "aria-pressed") == "true"

  // Nor does a drag that outlasts the trial.
  begin_drag(tab, 35, 20, 40, 20)
  tab.press("escape")
  point_at(tab, 85, 20)
  tab.pointer_up()
  expect countdown(tab).is_empty() and locked.all(control => tab.is_enabled(control))
  expect thread_used(tab) == "1.2 m"
  drag(tab, 35, 30, 85, 30)
  expect thread_used(tab) == if tool == "Cut" { "0.0 m" } else { "2.2 m" }
}

test "a double click on Trial doesn't go on to press Stop" {
  set_time_limit(5m)
  tab = open_one_upright()
  tab.double_click("Trial")
  wait(1.4s)
  expect countdown(tab) == ["14 seconds left"]
}

test "a trial drops the thread that's being drawn" {
  set_time_limit(5m)
  tab = open_one_upright()
  begin_drag(tab, 10, 20, 40, 20)
  tab.press_in("Trial", "enter")
  tab.pointer_up()
  tab.click("Stop")
  expect thread_used(tab) == "1.2 m"
}

test "a trial has its own fog, and Stop leaves its water and brings back the slider's" {
  set_time_limit(5m)
  tab = open_one_upright()
  tab.type("Fog", "0")
  tab.click("Trial")
  wait(5s)
  tab.click("Stop")
  wait(400ms)
  at_stop = caught(tab)
  wait(20s)
  expect 200 < at_stop < 500 and caught(tab) == at_stop
}

test "Escape stops a trial even while a tooltip shows" {
  set_time_limit(5m)
  tab = open_one_upright()
  tab.click("Trial")
  tab.hover("Cut")
  wait(1s)
  tab.press("escape")
  expect countdown(tab).is_empty()
}

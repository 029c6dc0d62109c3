import test_tabs { BrowserTab, becomes_true, css, open_tab, wait }
import ./helpers {
  caught, choose_net, close_panels, counts, drag, drag_pixels, open_bare_frame, parts, point_at,
  run_trial, standing, thread_used,
}
import ./patterns { Pattern }
import ./world { tried }

with test_tabs

test "the result of an upright thread over a jar is the same at any frame rate" {
  set_time_limit(5m)
  tab = open_bare_frame()
  drag(tab, 60, 0, 60, 62)
  tab.set_frame_rate(each(3, 17, 60))
  tab.click("Trial")
  expect becomes_true(1m, () => tab.is_visible("Result: Design 1"))
  expect tab.texts(css(".parts dt"))
    == ["harvest", "turned away", "missed", "on threads", "falling", "caught"]
  expect parts(tab) == ["942", "0", "0", "91", "0", "1,033"]
  expect tab.texts(css(".standing dt")) == ["of thread", "harvest per meter", "by harvest"]
  expect standing(tab) == ["1.24 m", "760", "No. 1 of 1"]

  tab.click("Close the result")
  expect parts(tab).is_empty()
}

test "a ready-made net's result has its name, and each part in its place" {
  set_time_limit(5m)
  outcome = tried(Pattern.harp.weave()).1
  expected = [
    outcome.harvest,
    outcome.turned_away,
    outcome.missed,
    outcome.on_threads,
    outcome.falling,
    outcome.caught,
  ]
  expect Set.of(expected).size == 6

  tab = open_tab("/")
  choose_net(tab, "Harp")
  run_trial(tab)
  expect tab.is_visible("Result: Harp") and parts(tab) == expected.map(n => n.with_commas())
}

test "after a trial, play goes on from its water at the usual speed" {
  set_time_limit(5m)
  tab = open_bare_frame()
  drag(tab, 60, 0, 60, 62)
  run_trial(tab)
  wait(15s)

  // A minute of ordinary fog brought 1,033, so a quarter of one brings about 260 more.
  expect 1150 < caught(tab) < 1500
}

// ## The board

fn names(tab: BrowserTab) -> List<Text> { tab.texts(css(".board .row-link span")) }

test "the board starts empty, and a row has its net's picture, name, length and figures" {
  set_time_limit(5m)
  tab = open_bare_frame()
  tab.click("Board")
  expect tab.is_visible("No net has finished a trial yet.")
  tab.click("Close the board")
  drag(tab, 60, 0, 60, 62)
  run_trial(tab)
  close_panels(tab)
  tab.click("Board")
  expect tab.texts(css(".board th")) == ["Net", "Length", "Harvest", "Per meter"]
  expect names(tab) == ["Design 1"] and tab.texts(css(".board td"))[1..] == ["1.24 m", "942", "760"]
  expect tab.attribute(css(".row-link path"), "d") == "M60000 0L60000 62000"

  tab.reload()
  tab.click("Board")
  expect names(tab).is_empty()
}

// This is the example in README.md.
test "Feathers and then Harp are tried, and the board compares them" {
  set_time_limit(5m)
  tab = open_tab("/")
  for name in ["Feathers", "Harp"] {
    choose_net(tab, name)
    run_trial(tab)
  }

  expect names(tab) == ["Feathers", "Harp"]
  expect tab.texts(css(".board td:not(:first-child)"))
    == ["27.03 m", "17,423", "645", "31.17 m", "15,039", "482"]
  expect tab.is_visible("Result: Harp") and standing(tab)[2] == "No. 2 of 2"
}

test "five threads get the same result and one row, however they're strung and meddled with" {
  set_time_limit(5m)
  tab = open_bare_frame()
  for x in 12..=108 by 24 { drag(tab, F64(x), 0, F64(x), 62) }
  run_trial(tab)
  first = parts(tab) + standing(tab)
  expect first.size == 9
  close_panels(tab)

  choose_net(tab, "Bare frame")
  for x in [108.0, 84, 60, 36, 12] { drag(tab, x, 62, x, 0) }
  tab.type("Fog", "250")
  tab.click("Mist")
  point_at(tab, 60, 30)
  tab.pointer_down()
  wait(2s)
  tab.pointer_up()
  wait(3s)

  tab.click("Trial")
  for key in ["2", "4", "ctrl+z"] {
    drag(tab, 5, 30, 115, 30)
    tab.press(key)
    wait(1s)
  }

  wait(13s)
  expect parts(tab) + standing(tab) == first and names(tab) == ["Design 1"]
  expect thread_used(tab) == "6.2 m"
}

test "an X gets the same result and one row, whichever of its strokes is first" {
  set_time_limit(5m)
  tab = open_bare_frame()
  tab.resize(1920, 1080)
  drag_pixels(tab, 737, 400, 850, 708)
  drag_pixels(tab, 850, 400, 737, 708)
  run_trial(tab)
  first = parts(tab)
  close_panels(tab)

  choose_net(tab, "Bare frame")
  drag_pixels(tab, 850, 400, 737, 708)
  drag_pixels(tab, 737, 400, 850, 708)
  run_trial(tab)
  expect parts(tab) == first and first.size == 6
  expect names(tab) == ["Design 1"] and standing(tab)[0] == "1.41 m"
}

test "a row brings its net back, one undo takes that back, and a stopped trial adds no row" {
  set_time_limit(10m)
  tab = open_bare_frame()
  choose_net(tab, "Feathers")
  run_trial(tab)
  close_panels(tab)
  expect thread_used(tab) == "27.0 m"

  // This cuts off the top barb of the last feather.
  tab.click("Cut")
  drag(tab, 108.2, 7, 112, 9)
  cut_once = thread_used(tab)
  expect cut_once != "27.0 m"
  run_trial(tab)
  expect names(tab).sorted() == ["Design 1", "Feathers"]

  tab.click("Put back Feathers")
  expect thread_used(tab) == "27.0 m" and tab.count(css(".leaks circle")) == 0
  tab.press("ctrl+z")
  expect thread_used(tab) == cut_once
  close_panels(tab)

  drag(tab, 38, 20, 38, 30)
  cut_twice = thread_used(tab)
  expect cut_twice != cut_once
  tab.click("Trial")
  tab.click("Board")
  expect tab.is_disabled("Put back Feathers")
  click_last_figure(tab)
  tab.press("escape")
  wait(16s)
  expect names(tab).size == 2 and parts(tab).is_empty() and tab.count(css(".leaks circle")) == 0
  expect thread_used(tab) == cut_twice

  // The tools work again, and so does any part of a row.
  drag(tab, 14, 20, 14, 30)
  expect thread_used(tab) != cut_twice
  click_last_figure(tab)
  expect thread_used(tab) == if names(tab)[1] == "Feathers" { "27.0 m" } else { cut_once }
}

fn click_last_figure(tab: BrowserTab) {
  cell = tab.bounding_box(css(".board tbody tr:last-child td:last-child"))
  board = tab.bounding_box(css(".board"))
  tab.point_at(css(".board"), cell.x - board.x + 20, cell.y - board.y + 10)
  tab.pointer_down()
  tab.pointer_up()
}

// That's one more than the board shows. layout.tests uses this too.
pub fn try_nine_designs() -> BrowserTab {
  tab = open_bare_frame()

  // The first is short, and has the least harvest but the most for its length.
  drag(tab, 60, 0, 60, 62)
  run_trial(tab)
  for k in 1..=8 {
    close_panels(tab)
    drag(tab, 24, F64(k * 3), 24, F64(k * 3 + 3))
    if k <= 4 {
      drag(tab, [12.0, 36, 84, 108][k - 1], 0, [12.0, 36, 84, 108][k - 1], 62)
    }

    run_trial(tab)
  }

  tab
}

test "the board shows the best eight by either figure" {
  set_time_limit(20m)
  tab = try_nine_designs()
  harvests = counts(tab, ".board td:nth-child(3)")
  expect names(tab).size == 8 and not names(tab).has("Design 1")
  expect harvests == harvests.sorted().reversed()
  expect standing(tab)[2] == "No. {1 + (names(tab).find("Design 9") else 8)} of 9"

  tab.click("By harvest per meter")
  rates = counts(tab, ".board td:nth-child(4)")
  expect names(tab).size == 8 and names(tab).has("Design 1") and rates == rates.sorted().reversed()
  expect standing(tab)[2] == "No. {1 + (names(tab).find("Design 9") else 8)} of 9"
  expect tab.texts(css(".standing dt"))[2] == "by harvest per meter"
}

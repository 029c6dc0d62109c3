import test_tabs { BrowserTab, becomes_true, css, open_tab, wait }
import ./helpers { drag, open_bare_frame, parts, run_trial, standing }
import ./patterns { Pattern }
import ./rules/trial { Outcome }
import ./world { World }

with test_tabs

test "the result of an upright thread over a jar is the same at any frame rate" {
  set_time_limit(5m)
  tab = open_bare_frame()
  drag(tab, 60, 0, 60, 62)
  tab.set_frame_rate(each(3, 17, 60))
  tab.click("Trial")
  expect becomes_true(1m, () => tab.is_visible("Result: Design 1"))
  expect tab.texts(css(".parts dt"))
    == ["harvest", "turned away", "missed", "on threads", "falling", "caught"]
  expect parts(tab) == ["942", "0", "0", "91", "0", "1,033"]
  expect tab.texts(css(".standing dt")) == ["of thread", "harvest per meter", "by harvest"]
  expect standing(tab) == ["1.24 m", "760", "No. 1 of 1"]

  tab.click("Close the result")
  expect parts(tab).is_empty()
}

fn outcome_of(pattern: Pattern) -> Outcome {
  var world = World(pattern.weave())
  world.begin_trial(pattern.weave())
  loop {
    if world.step() is some(outcome) { return outcome }
  }
}

test "a ready-made net's result has its name, and each part in its place" {
  set_time_limit(5m)
  outcome = outcome_of(:harp)
  expected = [
    outcome.harvest,
    outcome.turned_away,
    outcome.missed,
    outcome.on_threads,
    outcome.falling,
    outcome.caught,
  ]
  expect Set.of(expected).size == 6

  tab = open_tab("/")
  tab.click("Nets")
  tab.click("Harp")
  run_trial(tab)
  expect tab.is_visible("Result: Harp") and parts(tab) == expected.map(n => n.with_commas())
}

test "after a trial, play goes on from its water at the usual speed" {
  set_time_limit(5m)
  tab = open_bare_frame()
  drag(tab, 60, 0, 60, 62)
  run_trial(tab)
  wait(15s)

  // A minute of ordinary fog brought 1,033, so a quarter of one brings about 260 more.
  caught = tab.texts(css(".account dd"))[0].replace(",", "").to_int() else 0
  expect 1150 < caught < 1500
}

import ./rules/drop { Drop, Slide }
import ./rules/helpers { line, net_of, point }

const upright = line(10, 0, 10, 60)

// Runs a drop of 100 droplets from this height to the bottom.
fn Traces.run_from(edit self, y: Int) {
  for from in y * 1000..60_000 by 100 {
    slide = Slide { thread: upright, from, to: from + 100, speed: 100 }
    @record(Run { drop: Drop(upright, slide.to, 100), slide }, 0)
  }
}

fn Traces.wetness(self, y: Int, time: F32) -> F32 {
  patch_at(@by_thread, point(10, y)).wetness(time)
}

test "a busier path is wetter, and stays wet for minutes" {
  var traces = Traces(net_of([upright]))
  for y in [20, 40, 40, 40, 40] { traces.run_from(y) }
  expect 0 == traces.wetness(10, 0) and 0.05 < traces.wetness(30, 0) < traces.wetness(50, 0) / 2
  expect traces.wetness(50, 120) > traces.wetness(50, 0) / 2
  expect traces.wetness(50, 900) < 0.01
}

test "a trace outlasts a new knot, but not a cut" {
  var traces = Traces(net_of([upright]))
  traces.run_from(20)
  before = traces.wetness(50, 0)
  traces.restring(net_of([upright, line(0, 30, 40, 30)]))
  expect traces.wetness(50, 0) == before and traces.wetness(10, 0) == 0
  traces.restring(Net())
  traces.restring(net_of([upright]))
  expect traces.wetness(50, 0) == 0
}

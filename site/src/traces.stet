// The wet traces that running drops leave. They're a record of traffic, and hold no droplets.
import shading { Rgb, exp }
import ./routes
import ./rules/beads { Run, slack }
import ./rules/net { Net }
import ./rules/thread { Point, Thread }

// A thread is divided evenly into patches of at most this length.
const patch_length = 1500
const drying_seconds: F32 = 150
const half_soaked: F32 = 1050

// `traffic` is about how many droplets had come by, as of the time when the last ones did.
pub type Patch { traffic: F32 = 0, wetted_at: F32 = -100 }

fn Patch.traffic_at(self, time: F32) -> F32 { @traffic * exp((@wetted_at - time) / drying_seconds) }

// Both of these run from 0 to 1. Wetness lasts for minutes, and freshness for a second or two.
pub fn Patch.wetness(self, time: F32) -> F32 {
  @traffic_at(time) / (@traffic_at(time) + half_soaked)
}

pub fn Patch.freshness(self, time: F32) -> F32 { exp((@wetted_at - time) * 1.1) }

pub data Trace { tint: Rgb, patches: List<Patch> }

// There's a trace for each thread of the net, even if it's dry.
pub type Traces { pub readonly by_thread: Map<Thread, Trace> }

pub fn Traces.new(net: Net) -> Traces {
  var traces = Traces { by_thread: Map() }
  traces.restring(net)
  traces
}

pub fn Traces.record(edit self, run: Run, time: F32) {
  thread = run.slide.thread
  edit trace = @by_thread.get(thread) else panic("each thread of the net has a trace")
  count = trace.patches.size
  share = F32((run.slide.to - run.slide.from) * count) / F32(thread.length)
  edit patch = trace.patches[run.slide.from * count / thread.length]
  patch = Patch { traffic: patch.traffic_at(time) + F32(run.drop.size) * share, wetted_at: time }
}

// When a thread is knotted, its pieces keep their parts of its trace.
pub fn Traces.restring(edit self, net: Net) {
  before = replace(edit @by_thread, Map())
  for thread, tint in routes.tints(net) {
    count = thread.length.ceil_div(patch_length)
    patches = before.get(thread)?.patches else List.filled_by(
      count,
      k => patch_at(before, thread.point_at(thread.length * (2 * k + 1) / (2 * count))),
    )
    @by_thread[thread] = Trace { tint, patches }
  }
}

fn patch_at(traces: Map<Thread, Trace>, point: Point) -> Patch {
  for thread, trace in traces {
    along = min(thread.nearest_along(point), thread.length - 1)
    if thread.point_at(along).is_within(slack, point) {
      return trace.patches[along * trace.patches.size / thread.length]
    }
  }

  Patch {}
}

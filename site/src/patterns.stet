// Nets to start from. They're strung a thread at a time, as a visitor's are.
import math { tau }
import shading { Vec2, direction, vec2 }
import ./rules/jars
import ./rules/net { Net }
import ./stage { frame_size, jar_x, to_point }

pub table Pattern | label: Str {
  web             | "Spider's web"
  feathers        | "Feathers"
  harp            | "Harp"
  mesh            | "Diamond mesh"
  river           | "River"
  bare            | "Bare frame"
}

pub fn Pattern.weave(self) -> Net {
  var woven = Net()
  match self {
    :web => weave_web(edit woven)
    :feathers => for jar in 0..jars.count { weave_feather(edit woven, jar) }
    :harp => weave_harp(edit woven)
    :mesh => weave_mesh(edit woven)
    :river => weave_river(edit woven, vec2(60, 62), 0, frame_size.x, 6)
    :bare => {}
  }

  woven
}

// The ready-made net that this is, if it's one of them and unchanged.
pub fn Pattern.matching(woven: Net) -> Pattern? {
  Pattern.all.first_where(pattern => pattern.weave().is_same_as(woven))
}

fn string(edit woven: Net, path: [Vec2]) {
  for k in 1..path.size {
    if not woven.string(to_point(path[k - 1]), to_point(path[k])) {
      panic("a pattern is too large")
    }
  }
}

// The spokes go clockwise around the frame, and five of them end over jars.
const spoke_ends = [
  vec2(0, 3), vec2(24, 0), vec2(44, 0), vec2(61, 0), vec2(79, 0), vec2(103, 0), vec2(120, 13),
  vec2(120, 36), vec2(108, 62), vec2(84, 62), vec2(60, 62), vec2(36, 62), vec2(12, 62), vec2(0, 45),
  vec2(0, 22),
]

fn weave_web(edit woven: Net) {
  hub = vec2(58, 26)
  for end in spoke_ends { string(edit woven, [hub, end]) }

  // One long spiral winds outward, and sags between each spoke and the next.
  crossings = List.filled_by(spoke_ends.size * 7 + 3, k => {
    spoke = spoke_ends[k % spoke_ends.size] - hub
    hub
      + spoke / (spoke / vec2(55, if spoke.y < 0 { 26 } else { 34 })).length()
        * (0.14 + F32(k) * 0.0076)
  })

  for k in 1..crossings.size {
    (from, to) = (crossings[k - 1], crossings[k])
    sag = ((hub - from.mix(to, 0.5)).normalize_or_zero() * 0.06 + vec2(0, 0.03))
      * (to - from).length()
    string(edit woven, [from, from.mix(to, 0.33) + sag, from.mix(to, 0.67) + sag, to])
  }
}

// Each feather's barbs are steeper than the last one's, which makes an experiment of them.
fn weave_feather(edit woven: Net, jar: Int) {
  (x, rise) = (jar_x(jar), 2.5 + F32(jar) * 2.5)
  string(edit woven, [vec2(x, 0), vec2(x, frame_size.y)])
  for k in 0..20 {
    root = vec2(x, 11 + F32(k) * 2.3)
    fullness = direction((F32(k) + 3) / 25 * tau / 2).y
    barb = vec2(if k % 2 == 0 { 11 } else { -11 }, -rise) * fullness
    string(edit woven, [root, root + barb * vec2(0.6, 0.45), root + barb])
  }
}

// Upright strings stand on two gutters, and each gutter leads to a jar.
fn weave_harp(edit woven: Net) {
  gutter = [vec2(0, 40), vec2(36, 58), vec2(68, 42), vec2(84, 58), vec2(120, 22)]
  string(edit woven, gutter)
  for jar in [1, 3] {
    string(edit woven, [vec2(jar_x(jar), 58), vec2(jar_x(jar), frame_size.y)])
  }

  for k in 1..gutter.size {
    (from, to) = (gutter[k - 1], gutter[k])
    var x = from.x + 2
    while x < to.x {
      string(edit woven, [vec2(x, 0), from.mix(to, (x - from.x) / (to.x - from.x))])
      x += 4
    }
  }
}

// Both ways down from each knot are equally steep, so drops wander as they do on a Galton board.
fn weave_mesh(edit woven: Net) {
  for row in 0..8 {
    for column in 0..20 {
      (left, right) = (F32(column) * 6, F32(column + 1) * 6)
      (top, bottom) = if (row + column) % 2 == 0 { (left, right) } else { (right, left) }
      string(edit woven, [vec2(top, F32(row) * 7.75), vec2(bottom, F32(row + 1) * 7.75)])
    }
  }
}

// A stream drains the top of the frame from `left` to `right`, by forking `forks` more times.
fn weave_river(edit woven: Net, mouth: Vec2, left: F32, right: F32, forks: Int) {
  luck = shading.random((left * 7 + right * 13).to_int_clamped())
  source = vec2((left + right) / 2, mouth.y * F32(forks) / (F32(forks) + 0.7 + luck * 0.8))
  string(edit woven, [mouth, mouth + (source - mouth) * vec2(0.62, 0.45), source])
  if forks == 0 { return }
  divide = shading.mix(left, right, 0.4 + luck * 0.2)
  weave_river(edit woven, source, left, divide, if divide - left < 4.5 { 0 } else { forks - 1 })
  weave_river(edit woven, source, divide, right, if right - divide < 4.5 { 0 } else { forks - 1 })
}

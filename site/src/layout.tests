import test_tabs { BoundingBox, BrowserTab, becomes_true, css, open_blank_tab, open_tab, wait }
import ./helpers { choose_net, pieces_on_board, thread_used }

with test_tabs

// The opening web, once some jar's rate has three digits.
fn open_in_thick_fog(is_touch: Bool) -> BrowserTab {
  tab = open_blank_tab()
  if is_touch { tab.add_touch_screen() }
  tab.set_frame_rate(10)
  tab.visit("/")
  tab.type("Fog", "250")
  expect becomes_true(1m, () => tab.texts(css(".jars small")).any(rate => digits_in(rate) >= 3))
  tab
}

fn digits_in(text: Str) -> Int { text.bytes.count(byte => byte.is_digit()) }

// Where this part of the picture is in the window. The marks for leaks lie exactly over the frame.
fn box_of(tab: BrowserTab, left: F64, top: F64, right: F64, bottom: F64) -> BoundingBox {
  frame = tab.bounding_box(css(".leaks"))
  span = frame.width / 120
  BoundingBox {
    x: frame.x + left * span,
    y: frame.y + top * span,
    width: (right - left) * span,
    height: (bottom - top) * span,
  }
}

fn expect_all_in_view(tab: BrowserTab, width: Int, height: Int) {
  (toolbar, caption) = (tab.bounding_box(css(".toolbar")), tab.bounding_box(css(".boundary")))
  frame_and_jars = box_of(tab, -1.7, -1.3, 121.7, 83)
  figures = tab.bounding_boxes(css(".jars :is(b, small)"))
  for box in figures + [frame_and_jars, caption] { expect not box.overlaps(toolbar) }
  for box in figures + [frame_and_jars] + tab.bounding_boxes(css(".toolbar > *")) {
    expect box.x >= 0 and box.x + box.width <= F64(width)
    expect box.y >= 0 and box.y + box.height <= F64(height)
  }

  // Each figure is under its own jar, with a gap to either side. The caption's box has the dashes.
  expect figures.size == 10
  for index, box in figures {
    jar = box_of(tab, F64(index / 2) * 24 + 11, 0, F64(index / 2) * 24 + 13, 0)
    expect jar.x < box.x + box.width / 2 < jar.x + jar.width and not box.overlaps(caption)
    for other in figures[(index / 2 + 1) * 2..] { expect box.x + box.width + 4 <= other.x }
  }
}

test "on a small touch screen, the jars and their figures are in view, and a finger strings true" {
  set_time_limit(10m)
  tab = open_in_thick_fog(true)
  sizes = [(480, 320), (360, 360), (540, 400), (320, 320), (320, 568)]
  for (width, height) in sizes {
    tab.resize(width, height)
    expect_all_in_view(tab, width, height)
  }

  choose_net(tab, "Bare frame")
  for index, (width, height) in sizes {
    tab.resize(width, height)
    stroke = box_of(tab, F64(index) * 24 + 12, 12, 0, 50)
    tab.finger_down(css("canvas"), stroke.x, stroke.y)
    tab.finger_move(css("canvas"), stroke.x, stroke.y + stroke.height)
    tab.finger_up()
  }

  expect thread_used(tab) == "3.8 m"
  expect pieces_on_board(tab).map(ends => ends.map(units => (units + 500) / 1000)).sorted()
    == List.filled_by(5, jar => [jar * 24 + 12, 12, jar * 24 + 12, 50].list())
}

test "so they are in a window of any size, where the picture moves only if it has to" {
  set_time_limit(20m)
  tab = open_in_thick_fog(each(true, false))
  for width in [320, 360, 400, 480, 540, 560, 568, 600, 640, 700, 844, 921, 1366, 1920] {
    for height in [320, 340, 360, 400, 450, 500, 560, 561, 650, 800, 1080] {
      tab.resize(width, height)
      expect_all_in_view(tab, width, height)

      span = min(F64(width) / 132, F64(height) / 116)
      (x, y) = (F64(width) / 2 - 60 * span, F64(height) / 2 - 44 * span)
      usual = BoundingBox { x: x - 1.7 * span, y, width: 123.4 * span, height: 83 * span }
      if usual.overlaps(tab.bounding_box(css(".toolbar"))) { continue }
      frame = tab.bounding_box(css(".leaks"))
      expect (frame.x - x).abs() + (frame.y - y).abs() + (frame.width - 120 * span).abs() < 0.1
    }
  }
}

test "the jars' rates are worded briefly in a window that's under 429 pixels wide" {
  set_time_limit(5m)
  tab = open_tab("/")
  wait(100ms)
  for (width, unit) in [(420, "/s"), (428, "/s"), (429, " a second"), (440, " a second")] {
    tab.resize(width, 800)
    rates = tab.texts(css(".jars small"))
    expect rates.size == 5
    for rate in rates {
      expect rate.strip_prefix("+")?.strip_suffix(unit)?.to_int() is not none
    }
  }
}

// Where things are in windows of every size, for a mouse and for a finger.
import test_tabs { BoundingBox, BrowserTab, becomes_true, css, open_blank_tab, open_tab, wait }
import ./helpers { choose_net, pieces_on_board, run_trial, thread_used }
import ./panels { try_nine_designs }

with test_tabs

// Returns the box of the whole window.
fn resize(tab: BrowserTab, width: Int, height: Int) -> BoundingBox {
  tab.resize(width, height)
  BoundingBox { x: 0, y: 0, width: F64(width), height: F64(height) }
}

fn fits_across(box: BoundingBox, outer: BoundingBox) -> Bool {
  box.x >= outer.x and box.x + box.width <= outer.x + outer.width
}

fn is_inside(box: BoundingBox, outer: BoundingBox) -> Bool {
  fits_across(box, outer) and box.y >= outer.y and box.y + box.height <= outer.y + outer.height
}

// Each box is wholly on the screen, and clear of the toolbar.
fn expect_in_view(tab: BrowserTab, boxes: [BoundingBox], window: BoundingBox) {
  toolbar = tab.bounding_box(css(".toolbar"))
  for box in boxes { expect is_inside(box, window) and not box.overlaps(toolbar) }
}

// The opening web, once some jar's rate has three digits.
fn open_in_thick_fog(is_touch: Bool) -> BrowserTab {
  tab = open_blank_tab()
  if is_touch { tab.add_touch_screen() }
  tab.set_frame_rate(10)
  tab.visit("/")
  tab.type("Fog", "250")
  expect becomes_true(1m, () => tab.texts(css(".jars small")).any(rate => digits_in(rate) >= 3))
  tab
}

fn digits_in(text: Str) -> Int { text.bytes.count(byte => byte.is_digit()) }

// The marks for leaks lie exactly over the frame.
fn frame_box(tab: BrowserTab) -> BoundingBox { tab.bounding_box(css(".leaks")) }

// Where a part of the picture is in the window. Its edges are given in spans.
fn part_of(frame: BoundingBox, left: F64, top: F64, right: F64, bottom: F64) -> BoundingBox {
  span = frame.width / 120
  BoundingBox {
    x: frame.x + left * span,
    y: frame.y + top * span,
    width: (right - left) * span,
    height: (bottom - top) * span,
  }
}

// Where the frame is in a window that has room for the toolbar.
fn usual_frame(window: BoundingBox) -> BoundingBox {
  span = min(window.width / 132, window.height / 116)
  (x, y) = (window.width / 2 - 60 * span, window.height / 2 - 44 * span)
  BoundingBox { x, y, width: 120 * span, height: 62 * span }
}

fn expect_controls_in_reach(tab: BrowserTab, window: BoundingBox) {
  for box in tab.bounding_boxes(css(".toolbar, .toolbar > *")) { expect is_inside(box, window) }
  tools = tab.bounding_boxes(css(".segmented button"))
  for box in tools {
    expect is_inside(box, window) and box.width >= 36 and box.height >= 24
    expect tools.count(other => other.overlaps(box)) == 1
  }

  expect not tab.overflows_horizontally(css(".segmented"))
}

fn expect_picture_and_figures_in_view(tab: BrowserTab, window: BoundingBox) {
  (frame, caption) = (frame_box(tab), tab.bounding_box(css(".boundary")))
  figures = tab.bounding_boxes(css(".jars :is(b, small)"))
  labels = tab.bounding_boxes(css(".jars li, .masthead dl > div"))
  expect_in_view(tab, figures + labels + [part_of(frame, -1.7, -1.3, 121.7, 83), caption], window)

  // Each figure is under its own jar, with a gap to either side. The caption's box has the dashes.
  expect figures.size == 10
  for index, box in figures {
    jar = part_of(frame, F64(index / 2) * 24 + 11, 0, F64(index / 2) * 24 + 13, 0)
    expect jar.x < box.x + box.width / 2 < jar.x + jar.width and not box.overlaps(caption)
    for other in figures[(index / 2 + 1) * 2..] { expect box.x + box.width + 4 <= other.x }
  }
}

fn expect_picture_to_move_only_for_the_toolbar(tab: BrowserTab, window: BoundingBox) {
  usual = usual_frame(window)
  if part_of(usual, -1.7, 0, 121.7, 83).overlaps(tab.bounding_box(css(".toolbar"))) { return }
  frame = frame_box(tab)
  expect (frame.x - usual.x).abs() + (frame.y - usual.y).abs() + (frame.width - usual.width).abs()
    < 0.1
}

test "the controls, the picture and the figures are in view in a window of any size" {
  set_time_limit(30m)
  is_touch = each(true, false)
  tab = open_in_thick_fog(is_touch)
  expect tab.texts(css(".segmented button")) == ["String", "Cut", "Mist", "Shake", "Move"]
  for width in [
    320, 360, 390, 400, 480, 540, 560, 568, 600, 640, 700, 800, 844, 921, 1000, 1024, 1366, 1920,
  ] {
    for height in [320, 340, 360, 390, 400, 450, 480, 500, 560, 561, 600, 650, 800, 1080] {
      window = resize(tab, width, height)
      expect_controls_in_reach(tab, window)
      expect_picture_and_figures_in_view(tab, window)
      expect_picture_to_move_only_for_the_toolbar(tab, window)

      // A finger's toolbar is taller, and may reach over the empty end of the score's row.
      if not is_touch {
        expect_in_view(tab, tab.bounding_boxes(css(".masthead dl")), window)
      }
    }
  }
}

test "on a small touch screen, the jars and their figures are in view, and a finger strings true" {
  set_time_limit(10m)
  tab = open_in_thick_fog(true)
  sizes = [(480, 320), (360, 360), (540, 400), (320, 320), (320, 568)]
  for (width, height) in sizes {
    window = resize(tab, width, height)
    expect_controls_in_reach(tab, window)
    expect_picture_and_figures_in_view(tab, window)
  }

  choose_net(tab, "Bare frame")
  for index, (width, height) in sizes {
    tab.resize(width, height)
    stroke = part_of(frame_box(tab), F64(index) * 24 + 12, 12, 0, 50)
    tab.finger_down(css("canvas"), stroke.x, stroke.y)
    tab.finger_move(css("canvas"), stroke.x, stroke.y + stroke.height)
    tab.finger_up()
  }

  expect thread_used(tab) == "3.8 m"
  expect pieces_on_board(tab).map(ends => ends.map(units => (units + 500) / 1000)).sorted()
    == List.filled_by(5, jar => [jar * 24 + 12, 12, jar * 24 + 12, 50].list())
}

// A finger gets larger buttons than a mouse does.
test "on a touch screen, the toolbar takes two rows at most, or else fits beside the net" {
  set_time_limit(5m)
  tab = open_blank_tab()
  tab.add_touch_screen()
  tab.visit("/")
  for (width, height, most) in [
    (320, 560, 104.0), (410, 800, 104), (768, 1024, 56), (861, 1024, 56), (921, 1024, 56),
    (568, 320, 300),
  ] {
    tab.resize(width, height)
    expect tab.bounding_box(css(".toolbar")).height <= most
  }
}

test "a caption and its dashes mark the bottom of the frame, in a window of any shape" {
  set_time_limit(5m)
  tab = open_tab("/")
  wait(100ms)
  expect tab.texts(css(".boundary")) == ["Weaving ends here"]
  for (width, height) in [(660, 580), (320, 560), (568, 320), (1920, 1080)] {
    // This reaches from the bottom of the frame to the jars' mouths.
    gap = part_of(usual_frame(resize(tab, width, height)), 0, 62, 120, 68)
    mark = tab.bounding_box(css(".boundary"))
    expect (mark.x - gap.x).abs() < 1 and (mark.y - gap.y).abs() < 1
    expect (mark.width - gap.width).abs() < 1 and mark.height < gap.height + 1
  }
}

test "the jars' rates are worded briefly in a window that's under 429 pixels wide" {
  set_time_limit(5m)
  tab = open_tab("/")
  wait(100ms)
  for (width, unit) in [(420, "/s"), (428, "/s"), (429, " a second"), (440, " a second")] {
    tab.resize(width, 800)
    rates = tab.texts(css(".jars small"))
    expect rates.size == 5
    for rate in rates {
      expect rate.strip_prefix("+")?.strip_suffix(unit)?.to_int() is not none
    }
  }
}

// The panels may have to be scrolled, but only up and down, and they never cover the toolbar.
fn expect_panels_to_fit(tab: BrowserTab, window: BoundingBox) {
  expect not tab.overflows_horizontally(css(".panels"))
  for panel in [".result", ".board"] {
    outer = tab.bounding_box(css(panel))
    expect fits_across(outer, window)
    for box in tab.bounding_boxes(css("{panel} :is(h2, dt, dd, p, th, td, button)")) {
      expect fits_across(box, outer)
    }
  }

  expect not tab.bounding_box(css(".result")).overlaps(tab.bounding_box(css(".board")))
  for control in ["Close the result", "Close the board", css("tr:last-child .row-link")] {
    tab.focus(control)
    expect_in_view(tab, [tab.bounding_box(control)], window)
  }
}

test "the result and a full board can be read in a window of any size" {
  set_time_limit(20m)
  tab = try_nine_designs()
  for name in ["Feathers", "Diamond mesh", "Spider's web"] {
    choose_net(tab, name)
    run_trial(tab)
  }

  for width in [320, 390, 480, 568, 640, 800, 1024, 1920] {
    for height in [320, 400, 560, 600, 1080] {
      expect_panels_to_fit(tab, resize(tab, width, height))
    }
  }
}

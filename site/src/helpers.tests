// These tabs have no GPU, so they judge the net by how much thread the page says that it has. The
// notice about that covers the net from about y = 38 to 43, so no stroke starts there.
import test_tabs { BrowserTab, css, open_blank_tab, wait }

// In this window a span is five pixels, and the frame's corner is at (30, 70). A meter is 50 spans.
pub fn open_bare_frame() -> BrowserTab {
  tab = open_blank_tab()
  tab.resize(660, 580)
  tab.set_frame_rate(5)
  tab.visit("/")
  tab.click("Nets")
  tab.click("Bare frame")
  tab
}

pub fn thread_used(tab: BrowserTab) -> Text {
  wait(400ms)
  tab.texts(css(".score dd"))[1]
}

pub fn point_at(tab: BrowserTab, x: F64, y: F64) {
  tab.point_at(css("canvas"), 30 + x * 5, 70 + y * 5)
}

pub fn begin_drag(tab: BrowserTab, x1: F64, y1: F64, x2: F64, y2: F64) {
  point_at(tab, x1, y1)
  tab.pointer_down()
  point_at(tab, x2, y2)
}

pub fn drag(tab: BrowserTab, x1: F64, y1: F64, x2: F64, y2: F64) {
  begin_drag(tab, x1, y1, x2, y2)
  tab.pointer_up()
}

// These are in pixels from the window's top left corner.
pub fn drag_pixels(tab: BrowserTab, x1: F64, y1: F64, x2: F64, y2: F64) {
  tab.point_at(css("canvas"), x1, y1)
  tab.pointer_down()
  tab.point_at(css("canvas"), x2, y2)
  tab.pointer_up()
}

pub fn run_trial(tab: BrowserTab) {
  tab.set_frame_rate(10)
  tab.click("Trial")
  wait(15.3s)
}

// The harvest, what was turned away, missed, on threads and falling, and then their sum.
pub fn parts(tab: BrowserTab) -> List<Text> { tab.texts(css(".parts dd")) }

// The length, the harvest per meter and the place.
pub fn standing(tab: BrowserTab) -> List<Text> { tab.texts(css(".standing dd")) }

pub fn caught(tab: BrowserTab) -> Text { tab.texts(css(".account dd"))[0] }

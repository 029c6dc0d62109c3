// What the page's tests share. Most of their tabs have no GPU, so they judge the net by how much
// thread the page says that it has. The notice about that covers the net from about y = 38 to 43,
// so no stroke starts there.
import test_tabs { BrowserTab, css, open_blank_tab, wait }

// Places are given in spans, for a window of 660 by 580. There a span is five pixels, and the
// frame's corner is at (30, 70). A meter is 50 spans.
pub const span_pixels = 5.0

pub fn pixel_x(x: F64) -> F64 { 30 + x * span_pixels }
pub fn pixel_y(y: F64) -> F64 { 70 + y * span_pixels }

pub fn open_bare_frame() -> BrowserTab {
  tab = open_blank_tab()
  tab.resize(660, 580)
  tab.set_frame_rate(5)
  tab.visit("/")
  choose_net(tab, "Bare frame")
  tab
}

pub fn choose_net(tab: BrowserTab, name: Str) {
  tab.click("Nets")
  tab.click(css("[role=menuitem]", text: name))
}

pub fn point_at(tab: BrowserTab, x: F64, y: F64) {
  tab.point_at(css("canvas"), pixel_x(x), pixel_y(y))
}

pub fn begin_drag(tab: BrowserTab, x1: F64, y1: F64, x2: F64, y2: F64) {
  point_at(tab, x1, y1)
  tab.pointer_down()
  point_at(tab, x2, y2)
}

pub fn drag(tab: BrowserTab, x1: F64, y1: F64, x2: F64, y2: F64) {
  begin_drag(tab, x1, y1, x2, y2)
  tab.pointer_up()
}

// These are in pixels from the window's top left corner.
pub fn drag_pixels(tab: BrowserTab, x1: F64, y1: F64, x2: F64, y2: F64) {
  tab.point_at(css("canvas"), x1, y1)
  tab.pointer_down()
  tab.point_at(css("canvas"), x2, y2)
  tab.pointer_up()
}

pub fn run_trial(tab: BrowserTab) {
  tab.set_frame_rate(10)
  tab.click("Trial")
  wait(15.3s)
}

pub fn close_panels(tab: BrowserTab) {
  for label in ["Close the result", "Close the board"] { tab.click(label) }
  expect tab.count(css(".panels section")) == 0
}

// ## Reading the page

pub fn counts(tab: BrowserTab, selector: Str) -> List<Int> {
  tab.texts(css(selector))
    .map(text => text.replace(",", "").to_int() else panic("that isn't a count"))
}

pub fn caught(tab: BrowserTab) -> Int { counts(tab, ".account dd")[0] }

pub fn thread_used(tab: BrowserTab) -> Text {
  wait(400ms)
  tab.texts(css(".score dd"))[1]
}

// Runs a first trial, and reads the net's pieces from its picture on the board. Each is its top's x
// and y and then its bottom's, in the rules' units, of which a span has 1,000.
pub fn pieces_on_board(tab: BrowserTab) -> List<List<Int>> {
  run_trial(tab)
  path = tab.attribute(css(".row-link path"), "d") else panic("the net is on the board")
  numbers = path.replace("M", " ").replace("L", " ").words().list()
  numbers.chunks(4).map(ends => ends.map(word => word.to_int() else panic("that isn't a number")))
}

// The harvest, what was turned away, missed, on threads and falling, and then their sum.
pub fn parts(tab: BrowserTab) -> List<Text> { tab.texts(css(".parts dd")) }

// The length, the harvest per meter and the place.
pub fn standing(tab: BrowserTab) -> List<Text> { tab.texts(css(".standing dd")) }

// Where the picture is in the window. The toolbar's size depends on the pointer, the font and how
// its rows wrap, so it's measured.
import browser
import ./stage { Viewport }

// The window is measured before anything is painted, so any size will do until then.
pub var viewport = Viewport(660, 580)

pub fn follow(canvas: Element) {
  toolbar = document.query_selector(".toolbar") else panic("the toolbar is always there")
  observer = ResizeObserver(_ => measure(canvas, toolbar))
  observer.observe(canvas)
  observer.observe(toolbar)
}

fn measure(canvas: Element, toolbar: Element) {
  (whole, bar) = (canvas.get_bounding_client_rect(), toolbar.get_bounding_client_rect())
  fit = stage.fit_for(Viewport(whole.width, whole.height), bar.right, bar.top)
  @viewport = Viewport(whole.width, whole.height, fit: fit)
}

// Where the picture is in the window. The toolbar's size depends on the pointer, the font and how
// its rows wrap, so it's measured.
import browser
import shading { vec2 }
import ./stage { Fit }

pub var fit = Fit {}

// How many pixels there are from one jar to the next.
pub var jar_spacing: F32 = 120

pub fn follow(canvas: Element) {
  toolbar = document.query_selector(".toolbar") else panic("the toolbar is always there")
  observer = ResizeObserver(_ => measure(canvas, toolbar))
  observer.observe(canvas)
  observer.observe(toolbar)
}

fn measure(canvas: Element, toolbar: Element) {
  (whole, bar) = (canvas.get_bounding_client_rect(), toolbar.get_bounding_client_rect())
  window = vec2(F32(max(whole.width, 1)), F32(max(whole.height, 1)))
  @fit = stage.fit_for(window, vec2(F32(bar.right), F32(bar.top)))
  @jar_spacing =
    (stage.jar_x(1) - stage.jar_x(0)) * window.x / stage.camera_for(window, fit: @fit).size.x
}

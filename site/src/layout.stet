// Where the picture is in the window. The toolbar's size depends on the pointer, the font and how
// its rows wrap, so it's measured.
import browser
import ./stage { Viewport }

// The window is measured before anything is painted, so any size will do until then.
pub var viewport = Viewport(660, 580)

// All that the page draws is in this, which tells style.css where the picture is, in pixels.
pub view Main(children: view(), ...main) {
  <main
    ...
    class.shrunk={@viewport.fit.scale < 1}
    style.--span="{@viewport.in_pixels(1)}px"
    style.--frame-left="{@viewport.frame_corner().x}px"
    style.--frame-top="{@viewport.frame_corner().y}px"
    style.--frame-width="{@viewport.in_pixels(stage.frame_size.x)}px"
    style.--frame-height="{@viewport.in_pixels(stage.frame_size.y)}px"
    style.--jar-spacing="{@viewport.in_pixels(stage.jar_spacing)}px"
    style.--frame-to-ground="{@viewport.in_pixels(stage.ground_y)}px"
  >
    children()
  </main>
}

pub fn follow(canvas: Element) {
  toolbar = document.query_selector(".toolbar") else panic("the toolbar is always there")
  observer = ResizeObserver(_ => measure(canvas, toolbar))
  observer.observe(canvas)
  observer.observe(toolbar)
}

fn measure(canvas: Element, toolbar: Element) {
  (whole, bar) = (canvas.get_bounding_client_rect(), toolbar.get_bounding_client_rect())
  fit = stage.fit_for(Viewport(whole.width, whole.height), bar.right, bar.top)
  @viewport = Viewport(whole.width, whole.height, fit: fit)
}

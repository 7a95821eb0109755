import browser
import ../paint/brush { Canvas }
import ../rules/point { Point }

// A canvas and its size on the page. Call `attach` from the canvas's `on.mount`.
pub helper surface() {
  pub var canvas: Canvas? = none
  pub var size = Point { x: 800.0, y: 600.0 }

  pub fn attach(element: HTMLCanvasElement) {
    measure(element)
    ResizeObserver(_ => measure(element)).observe(element)
    element.on_contextrestored(_ => if edit @canvas is some(it) { it.restorations += 1 })
    @canvas = Canvas { element }
  }

  fn measure(element: HTMLCanvasElement) {
    box = element.get_bounding_client_rect()
    if box.width > 0.0 and box.height > 0.0 { @size = Point { x: box.width, y: box.height } }
  }
}

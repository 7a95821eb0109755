import browser
import ../rules/point { Point }

// A canvas and its size on the page. Call `attach` from the canvas's `on.mount`.
pub helper surface() {
  pub var canvas: HTMLCanvasElement? = none
  pub var size = Point { x: 800.0, y: 600.0 }

  pub fn attach(element: HTMLCanvasElement) {
    measure(element)
    ResizeObserver(_ => measure(element)).observe(element)
    @canvas = element
  }

  fn measure(element: HTMLCanvasElement) {
    box = element.get_bounding_client_rect()
    if box.width > 0.0 and box.height > 0.0 { @size = Point { x: box.width, y: box.height } }
  }
}

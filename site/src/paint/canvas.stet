// Gets a canvas ready to be painted from scratch.
import browser
import vectors { Vec2, vec2 }

pub type Pen = CanvasRenderingContext2D

// The pen works in the units of `size`, and the canvas has `density` pixels to each of those.
pub fn cleared(canvas: HTMLCanvasElement, size: Vec2<F64>, density: F64) -> Pen? {
  width = (size.x * density).round().to_int_clamped(1, 8192)
  height = (size.y * density).round().to_int_clamped(1, 8192)
  if canvas.width != width or canvas.height != height {
    canvas.width = width
    canvas.height = height
  }

  pen = try canvas.get_context("2d")
  pen.set_transform(F64(width) / size.x, 0, 0, F64(height) / size.y, 0, 0)
  pen.clear_rect(0, 0, size.x, size.y)
  pen
}

// A phone's third pixel would more than double the work, and hardly shows.
pub fn screen_density() -> F64 { min(window.device_pixel_ratio, 2.0) }

pub fn size_of(element: HTMLElement) -> Vec2<F64> {
  vec2(F64(max(element.client_width, 1)), F64(max(element.client_height, 1)))
}

// The plain shapes that the drawings are made of.
import browser
import math { tau }
import ./camera { Spot }

pub type Pen = CanvasRenderingContext2D

pub const ink = "#14232a"

// Wipes a canvas, gives it a pixel for each of the screen's, and makes it `units` wide to the pen.
pub fn begin_picture(pen: Pen, units: F64) {
  canvas = pen.canvas
  density = min(window.device_pixel_ratio, 2.0)
  width = (F64(canvas.client_width) * density).to_int_clamped(1, 4096)
  height = (F64(canvas.client_height) * density).to_int_clamped(1, 4096)
  if canvas.width != width { canvas.width = width }
  if canvas.height != height { canvas.height = height }
  pen.reset_transform()
  pen.clear_rect(0, 0, width, height)
  pen.scale(F64(width) / units, F64(width) / units)
}

pub fn fill_oval(pen: Pen, middle: Spot, wide: F64, high: F64, color: Str) {
  pen.fill_style = color
  pen.begin_path()
  pen.ellipse(middle.x, middle.y, wide, high, 0, 0, tau)
  pen.fill()
}

// Begins a path that goes through these spots.
pub fn outline(pen: Pen, spots: [Spot]) {
  pen.begin_path()
  for spot in spots { pen.line_to(spot.x, spot.y) }
}

pub fn stroke(pen: Pen, color: Str, thickness: F64) {
  pen.stroke_style = color
  pen.line_width = thickness
  pen.line_cap = :round
  pen.line_join = :round
  pen.stroke()
}

// A letter or a number in a disc.
pub fn draw_badge(pen: Pen, middle: Spot, text: Str, color: Str, radius: F64) {
  fill_oval(pen, middle, radius, radius, color)
  stroke(pen, ink, 1.5)
  pen.fill_style = ink
  pen.font = "700 {radius * 1.25}px system-ui, sans-serif"
  pen.text_align = :center
  pen.text_baseline = :middle
  pen.fill_text(text, middle.x, middle.y + radius * 0.08)
}

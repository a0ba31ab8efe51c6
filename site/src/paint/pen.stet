// Plain shapes, on a square canvas that runs from -1 to 1 each way.
import browser
import math { tau }
import ../shape/space { Spot }

pub type Pen { context: CanvasRenderingContext2D, half_size: F64 }

// Wipes the canvas, and gives a pen for it.
pub fn start(canvas: HTMLCanvasElement) -> Pen? {
  context = try canvas.get_context("2d")
  half_size = F64(canvas.width) / 2.0
  context.set_transform(half_size, 0, 0, half_size, half_size, half_size)
  context.clear_rect(-1, -1, 2, 2)
  context.line_join = :round
  context.line_cap = :round
  context.text_align = :center
  Pen { context, half_size }
}

// `path`, `polygon` and `circle` each begin a shape, for `fill` and `stroke` to paint.
pub fn Pen.path(self, spots: [Spot]) {
  @context.begin_path()
  for spot in spots { @context.line_to(spot.x, spot.y) }
}

pub fn Pen.polygon(self, corners: [Spot]) {
  @path(corners)
  @context.close_path()
}

pub fn Pen.circle(self, center: Spot, radius: F64) {
  @context.begin_path()
  @context.arc(center.x, center.y, radius, 0, tau)
}

pub fn Pen.fill(self, color: Str) {
  @context.fill_style = color
  @context.fill()
}

pub fn Pen.fill_between(self, from: Spot, from_color: Str, to: Spot, to_color: Str) {
  blend = @context.create_linear_gradient(from.x, from.y, to.x, to.y)
  blend.add_color_stop(0, from_color)
  blend.add_color_stop(1, to_color)
  @context.fill_style = blend
  @context.fill()
}

pub fn Pen.stroke(self, color: Str, width: F64) {
  @context.stroke_style = color
  @context.line_width = width
  @context.stroke()
}

pub fn Pen.faded(self, opacity: F64, draw: fn()) {
  @context.global_alpha = opacity.clamp(0.0, 1.0)
  draw()
  @context.global_alpha = 1
}

// Browsers won't set type that's under a pixel high, so this goes back to the canvas's own pixels.
pub fn Pen.write(self, text: Str, center: Spot, size: F64, color: Str) {
  @context.save()
  @context.scale(1.0 / @half_size, 1.0 / @half_size)
  @context.font = "700 {size * @half_size}px system-ui, sans-serif"
  @context.fill_style = color
  @context.fill_text(text, center.x * @half_size, (center.y + size * 0.36) * @half_size)
  @context.restore()
}

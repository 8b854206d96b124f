// Simple solid shapes, given in meters and painted as a camera sees them.
import browser
import math { pi, tau }
import ../rules/space { Point, Spot, above, toward }
import ./camera { Camera }

pub type Pen = CanvasRenderingContext2D

pub data Brush { pen: Pen, camera: Camera }

// Starts a path through these points, for the caller to fill or stroke.
pub fn Brush.trace(self, points: [Point]) {
  @pen.begin_path()
  for each in points {
    pixel = @camera.project(each)
    @pen.line_to(pixel.x, pixel.y)
  }
}

pub fn Brush.polygon(self, corners: [Point], color: Str) {
  @trace(corners)
  @pen.close_path()
  fill(@pen, color)
}

// A rod with round ends, which bends at each point.
pub fn Brush.rod(self, points: [Point], width: F64, color: Str) {
  @trace(points)
  stroke(@pen, width * @camera.scale_at(points[0]), color)
}

pub fn Brush.ball(self, at: Point, radius: F64, color: Str) {
  trace_circle(@pen, @camera.project(at), radius * @camera.scale_at(at))
  fill(@pen, color)
}

// The radii that a level circle is drawn with.
fn Brush.radii(self, at: Point, radius: F64) -> (F64, F64) {
  across = radius * @camera.scale_at(at)
  (across, across * toward(at, @camera.eye).z.abs())
}

// Starts a path round a level circle.
pub fn Brush.trace_ring(self, at: Point, radius: F64) {
  pixel = @camera.project(at)
  (across, deep) = @radii(at, radius)
  @pen.begin_path()
  @pen.ellipse(pixel.x, pixel.y, across, deep, 0, 0, tau)
}

pub fn Brush.disc(self, at: Point, radius: F64, color: Str) {
  @trace_ring(at, radius)
  fill(@pen, color)
}

// An upright cylinder, which is shaded toward its edges.
pub fn Brush.drum(self, at: Spot, radius: F64, heights: (F64, F64), color: Str) {
  (foot, head) = (above(at, heights.0), above(at, heights.1))
  (low, high) = (@camera.project(foot), @camera.project(head))
  (low_across, low_deep) = @radii(foot, radius)
  (high_across, high_deep) = @radii(head, radius)
  @pen.begin_path()
  @pen.ellipse(low.x, low.y, low_across, low_deep, 0, 0, pi)
  @pen.ellipse(high.x, high.y, high_across, high_deep, 0, pi, tau)
  fill(@pen, color)

  middle = low.mix(high, 0.5)
  shadow = @pen.create_linear_gradient(middle.x - high_across, 0, middle.x + high_across, 0)
  shadow.add_color_stop(0, "#0007")
  shadow.add_color_stop(0.4, "#0001")
  shadow.add_color_stop(1, "#0009")
  @pen.fill_style = shadow
  @pen.fill()
  @disc(head, radius, color)
}

// A soft patch of light or shadow. The color is six hex digits, and `strength` is two more.
pub fn glow(pen: Pen, at: Spot, radii: Spot, color: Str, strength: Str) {
  pen.save()
  pen.translate(at.x, at.y)
  pen.scale(radii.x, radii.y)
  fade = pen.create_radial_gradient(0, 0, 0, 0, 0, 1)
  fade.add_color_stop(0, "{color}{strength}")
  fade.add_color_stop(1, "{color}00")
  pen.fill_style = fade
  pen.fill_rect(-1, -1, 2, 2)
  pen.restore()
}

pub fn Brush.pool(self, at: Spot, radius: F64, color: Str, strength: Str) {
  (across, deep) = @radii(above(at, 0.0), radius)
  glow(@pen, @camera.project(above(at, 0.0)), Spot { x: across, y: deep }, color, strength)
}

pub fn trace_circle(pen: Pen, at: Spot, radius: F64) {
  pen.begin_path()
  pen.arc(at.x, at.y, radius, 0, tau)
}

pub fn fill(pen: Pen, color: Str) {
  pen.fill_style = color
  pen.fill()
}

pub fn stroke(pen: Pen, width: F64, color: Str) {
  pen.line_cap = :round
  pen.line_join = :round
  pen.line_width = width
  pen.stroke_style = color
  pen.stroke()
}

// Text that's centered on a place.
pub fn letter(pen: Pen, text: Str, at: Spot, font: Str, color: Str) {
  pen.font = font
  pen.text_align = :center
  pen.text_baseline = :middle
  pen.fill_style = color
  pen.fill_text(text, at.x, at.y + 1.0)
}

// Clears the canvas, and returns a pen for which it measures `size`, whatever the screen's density.
pub fn fresh_pen(canvas: HTMLCanvasElement, size: Spot, density: F64) -> Pen? {
  width = (size.x * density).round().to_int_clamped(1, 4096)
  if canvas.width != width {
    canvas.width = width
    canvas.height = (size.y * density).round()
  }

  pen = try canvas.get_context("2d")
  pen.set_transform(density, 0, 0, density, 0, 0)
  pen.clear_rect(0, 0, size.x, size.y)
  pen
}

// A canvas's 2D context, with one call for each thing that the pictures need.
import browser
import math { tau }
import ../geometry/polygon { Polygon }
import ../geometry/vector { Vector }

pub data Pen { context: CanvasRenderingContext2D }

// Gives a canvas this many pixels for each unit of a picture's size, and wipes it.
pub fn Pen.fresh(canvas: HTMLCanvasElement, size: Vector, sharpness: F64) -> Pen {
  canvas.width = (size.x * sharpness).round()
  canvas.height = (size.y * sharpness).round()
  context = canvas.get_context("2d") else panic("every canvas has a 2D context")
  context.line_cap = :round
  context.line_join = :round
  context.scale(sharpness, sharpness)
  Pen { context }
}

// This asks for a canvas that isn't on the GPU, since one that is may be lost a moment before the
// page can tell.
pub fn Pen.out_of_sight(size: Vector, sharpness: F64) -> Pen {
  canvas = document.create_element("canvas")
  _ = canvas.get_context("2d", will_read_frequently: true)
  Pen.fresh(canvas, size, sharpness)
}

// Whether the canvas still has all that this pen has drawn. When a browser wipes one, it also puts
// back the usual flat ends of lines.
pub fn Pen.is_intact(self) -> Bool {
  is_lost = @context.supports("isContextLost") and @context.is_context_lost()
  not is_lost and @context.line_cap is :round
}

// Draws with the origin at `place`.
pub fn Pen.at(self, place: Vector, draw: fn(), angle: F64 = 0.0, scale: F64 = 1.0) {
  @context.save()
  @context.translate(place.x, place.y)
  @context.rotate(angle)
  @context.scale(scale, scale)
  draw()
  @context.restore()
}

// Draws the same thing this many times, turning evenly about the origin.
pub fn Pen.around(self, times: Int, draw: fn()) {
  for turn in 0..times { @at(Vector {}, draw, angle: tau * F64(turn) / F64(times)) }
}

pub fn Pen.inside(self, outline: [Vector], draw: fn()) {
  @context.save()
  @trace(outline)
  @context.clip()
  draw()
  @context.restore()
}

pub fn Pen.faded(self, opacity: F64, draw: fn()) {
  before = @context.global_alpha
  @context.global_alpha = before * opacity.clamp(0.0, 1.0)
  draw()
  @context.global_alpha = before
}

pub fn Pen.trace(self, points: [Vector]) {
  @context.begin_path()
  for point in points { @context.line_to(point.x, point.y) }
}

pub fn Pen.fill(self, outline: [Vector], color: Str) {
  @trace(outline)
  @fill_traced(color)
}

// They're filled as one, so that no seam shows where two of them meet.
pub fn Pen.fill_all(self, parts: [Polygon], color: Str) {
  @context.begin_path()
  for part in parts {
    for i, point in part.corners {
      if i == 0 { @context.move_to(point.x, point.y) } else { @context.line_to(point.x, point.y) }
    }
  }

  @fill_traced(color)
}

pub fn Pen.line(self, points: [Vector], color: Str, width: F64) {
  @trace(points)
  @stroke_traced(color, width)
}

pub fn Pen.outline(self, points: [Vector], color: Str, width: F64) {
  @trace(points)
  @context.close_path()
  @stroke_traced(color, width)
}

pub fn Pen.dashed(self, draw: fn()) {
  @context.set_line_dash([5.0, 6.0])
  draw()
  @context.set_line_dash(List<F64>())
}

pub fn Pen.box(self, x: F64, y: F64, width: F64, height: F64, color: Str, radius: F64 = 0.0) {
  @context.begin_path()
  @context.round_rect(x, y, width, height, radius)
  @fill_traced(color)
}

pub fn Pen.oval(self, x: F64, y: F64, across: F64, down: F64, color: Str, angle: F64 = 0.0) {
  @context.begin_path()
  @context.ellipse(x, y, across, down, angle, 0, tau)
  @fill_traced(color)
}

pub fn Pen.disc(self, x: F64, y: F64, radius: F64, color: Str) {
  @oval(x, y, radius, radius, color)
}

pub fn Pen.ring(self, x: F64, y: F64, radius: F64, color: Str, width: F64) {
  @context.begin_path()
  @context.arc(x, y, radius, 0, tau)
  @stroke_traced(color, width)
}

// These two take a path in SVG's notation.
pub fn Pen.shape(self, path: Str, color: Str) {
  @context.fill_style = color
  @context.fill(Path2D(path), :nonzero)
}

pub fn Pen.curve(self, path: Str, color: Str, width: F64) {
  @context.stroke_style = color
  @context.line_width = width
  @context.stroke(Path2D(path))
}

fn Pen.fill_traced(self, color: Str) {
  @context.fill_style = color
  @context.fill()
}

fn Pen.stroke_traced(self, color: Str, width: F64) {
  @context.stroke_style = color
  @context.line_width = width
  @context.stroke()
}

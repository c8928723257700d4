// A canvas that covers the frame, and whose pen measures in cells whatever its resolution.
import browser
import math { tau }

import ../frame { Frame, glass_side }
import ../point { Point }

pub type Pen = CanvasRenderingContext2D

pub data Layer { pen: Pen, frame: Frame }

// When the browser resets its graphics, it wipes a canvas and its pen forgets how it measures. Each
// canvas is given back in its own time, and adds one to this.
pub var wiped_canvases = 0

pub fn Layer.new(frame: Frame, pixels_per_cell: F64) -> Layer {
  Layer.on(document.create_element("canvas"), frame, pixels_per_cell)
}

pub fn Layer.on(canvas: HTMLCanvasElement, frame: Frame, pixels_per_cell: F64) -> Layer {
  width = max((frame.width * pixels_per_cell).round(), 1.0)
  height = max((frame.height * pixels_per_cell).round(), 1.0)
  pen = sized_pen(canvas, width, height)
  corner = frame.area().top_left()
  pen.scale(width / frame.width, height / frame.height)
  pen.translate(-corner.x, -corner.y)
  Layer { pen, frame }
}

// Returns the pen of a new, square canvas, which measures in pixels.
pub fn square_pen(side: F64) -> Pen { sized_pen(document.create_element("canvas"), side, side) }

fn sized_pen(canvas: HTMLCanvasElement, width: F64, height: F64) -> Pen {
  canvas.width = width
  canvas.height = height
  canvas.on_contextrestored(_ => @wiped_canvases += 1)
  canvas.get_context("2d") else panic("a canvas has a 2D context")
}

// Draws the whole of another layer over the whole of this one.
pub fn Layer.cover_with(self, other: Layer, mode: GlobalCompositeOperation = :source_over) {
  corner = @frame.area().top_left()
  @pen.global_composite_operation = mode
  @pen.draw_image(other.pen.canvas, corner.x, corner.y, @frame.width, @frame.height)
  @pen.global_composite_operation = :source_over
}

// Draws another canvas, stretched to reach `radii` across and down from `center`.
pub fn stamp(pen: Pen, picture: Pen, center: Point, radii: Point) {
  pen.draw_image(
    picture.canvas,
    center.x - radii.x,
    center.y - radii.y,
    2.0 * radii.x,
    2.0 * radii.y,
  )
}

// Fills the whole layer with colors that change from top to bottom. Each comes with its y.
pub fn Layer.wash(self, colors: [(F64, Str)]) {
  gradient = @pen.create_linear_gradient(0, 0, 0, glass_side)
  for (y, color) in colors { gradient.add_color_stop(y / F64(glass_side), color) }
  @pen.fill_style = gradient
  @pen.fill_rect(0, 0, glass_side, glass_side)
}

// Fills a circle with colors that change from its center, at 0, to its edge, at 1.
pub fn shade_circle(pen: Pen, center: Point, radius: F64, colors: [(F64, Text)]) {
  gradient = pen.create_radial_gradient(center.x, center.y, 0, center.x, center.y, radius)
  for (share, color) in colors { gradient.add_color_stop(share, color) }
  pen.fill_style = gradient
  pen.begin_path()
  pen.arc(center.x, center.y, radius, 0, tau)
  pen.fill()
}

// Begins a path of straight lines through the points.
pub fn trace_lines(pen: Pen, points: [Point]) {
  pen.begin_path()
  for point in points { pen.line_to(point.x, point.y) }
}

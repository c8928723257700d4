// Paints the parts of the car: the wipers beyond the glass, and the cabin around it.
import browser

import ../frame { Frame, middle }
import ../point { Point }
import ../wipers { Blade, rubber_start }
import ./layer { Layer, Pen, shade_circle, trace_lines }

pub fn paint_wiper(pen: Pen, blade: Blade) {
  elbow = blade.along(0.36) + Point(-blade.direction.y, blade.direction.x) * 9.0
  rubber = [blade.along(rubber_start), blade.along(1.0)]
  stroke_lines(pen, rubber, 6.0, "#9db4dd30")
  stroke_lines(pen, rubber, 3.5, "#020204")
  stroke_lines(pen, [blade.along(0.45), blade.along(0.85)], 6.5, "#020204")
  stroke_lines(pen, [blade.pivot, elbow, blade.along(0.65)], 5.0, "#020204")
}

// Through fog, a wiper is only a soft shadow.
pub fn paint_wiper_shadow(pen: Pen, blade: Blade) {
  for width in [12.0, 22.0, 34.0] {
    stroke_lines(pen, [blade.pivot, blade.along(0.98)], width, "#0a10241c")
  }
}

// This never changes, so it's painted once, on a layer of its own.
pub fn paint_cabin(layer: Layer) {
  (pen, frame) = (layer.pen, layer.frame)
  layer.wash([
    (frame.at(0.0, 0.9).y, "#07080d"),
    (frame.at(0.0, 0.96).y, "#1a1c28"),
    (frame.at(0.0, 1.0).y, "#101119"),
  ])
  trace_opening(pen, frame)
  pen.global_composite_operation = :destination_out
  pen.fill()
  pen.global_composite_operation = :source_over
  pen.stroke_style = "#8fa6d640"
  pen.line_width = 0.6
  pen.stroke()
  paint_mirror(pen, frame)
  paint_vignette(pen, frame)
}

fn paint_vignette(pen: Pen, frame: Frame) {
  pen.save()
  pen.global_composite_operation = :destination_over
  pen.translate(middle.x, middle.y)
  pen.scale(frame.width, frame.height)
  shade_circle(pen, Point(0.0, 0.0), 0.72, [
    (0.4, "#05081800"), (0.65, "#05081820"), (1.0, "#05081890"),
  ])
  pen.restore()
}

fn trace_opening(pen: Pen, frame: Frame) {
  area = frame.area()
  (left, right) = (area.left - 3.0, area.right + 3.0)
  (top, bottom) = (area.top + 9.0, area.bottom - 1.0)
  (lean, center) = (0.05 * frame.width, (left + right) / 2.0)
  pen.begin_path()
  pen.move_to(left + lean + 24.0, top)
  pen.quadratic_curve_to(center, top - 12.0, right - lean - 24.0, top)
  pen.arc_to(right - lean, top + 1.0, right, bottom, 22.0)
  pen.arc_to(right, bottom, center, bottom - 26.0, 18.0)
  pen.quadratic_curve_to(center, bottom - 26.0, left + 24.0, bottom - 2.0)
  pen.arc_to(left, bottom, left + lean, top, 18.0)
  pen.arc_to(left + lean, top + 1.0, left + lean + 24.0, top, 22.0)
  pen.close_path()
}

// It's smaller in a shallow window, where it would hide too much.
fn paint_mirror(pen: Pen, frame: Frame) {
  (mount, scale) = (frame.at(0.5, 0.0), min(frame.height / 360.0, 1.0))
  pen.save()
  pen.translate(mount.x, mount.y)
  pen.scale(scale, scale)
  center = Point(0.0, 23.0)
  stroke_lines(pen, [Point(0.0, 0.0), center], 13.0, "#07080d")
  pen.begin_path()
  pen.round_rect(center.x - 54.0, center.y - 13.0, 108.0, 27.0, [8.0, 8.0, 15.0, 15.0])
  pen.line_width = 6.0
  pen.stroke()
  pen.clip()

  // It shows the back window, which is fogged too, and the headlights beyond that.
  shade_circle(pen, center, 60.0, [(0.0, "#414f73"), (1.0, "#131a30")])
  for x in [-24.0, -8.0] {
    shade_circle(pen, center + Point(x, 3.0), 15.0, [(0.0, "#ffe9c480"), (1.0, "#ffe9c400")])
  }

  for x in [-36.0, 24.0] {
    stroke_lines(pen, [center + Point(x, 13.0), center + Point(x + 12.0, 13.0)], 17.0, "#0b0e19")
  }

  pen.restore()
}

fn stroke_lines(pen: Pen, points: [Point], width: F64, color: Str) {
  pen.line_cap = :round
  pen.line_width = width
  pen.stroke_style = color
  trace_lines(pen, points)
  pen.stroke()
}

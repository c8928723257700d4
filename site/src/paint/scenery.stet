// Paints the street twice: as it looks through clear glass, and as the fog is lit by it.
import browser

import ../frame { Frame }
import ../noise { scatter }
import ../street { Place, steady_lights, vanishing_point }
import ../traffic
import ./layer { Layer, Pen, trace_lines }
import ./lights { Lights }

// Whatever never changes is painted once, on the two backdrops.
pub type Scenery {
  pub readonly clear: Layer,
  pub readonly fogged: Layer,
  clear_backdrop: Layer,
  fogged_backdrop: Layer,
  lights: Lights,
}

const clear_pixels_per_cell = 0.75
const fogged_pixels_per_cell = 0.25

pub fn Scenery.new(frame: Frame) -> Scenery {
  lights = Lights()
  steady = steady_lights().filter(light => not traffic.hides(light))
  clear_backdrop = blurred(unlit_street(frame))
  lights.paint_clear(clear_backdrop.pen, steady)
  fogged_backdrop = Layer(frame, fogged_pixels_per_cell)
  fogged_backdrop.wash([(0.0, "#27406e"), (340.0, "#6580ad"), (640.0, "#2f456e")])
  lights.paint_fogged(fogged_backdrop.pen, steady)
  Scenery {
    clear: Layer(frame, clear_pixels_per_cell),
    fogged: Layer(frame, fogged_pixels_per_cell),
    clear_backdrop,
    fogged_backdrop,
    lights,
  }
}

pub fn Scenery.refresh(self, seconds: F64) {
  moving = traffic.lights(seconds)
  @clear.cover_with(@clear_backdrop)
  @lights.paint_clear(@clear.pen, moving)
  @fogged.cover_with(@fogged_backdrop)
  @lights.paint_fogged(@fogged.pen, moving)
}

fn unlit_street(frame: Frame) -> Layer {
  layer = Layer(frame, 0.5)
  horizon = vanishing_point.y
  layer.wash([
    (0.0, "#060a1c"),
    (170.0, "#101a44"),
    (horizon - 10.0, "#4a2a52"),
    (horizon + 14.0, "#1b1a2e"),
    (640.0, "#0a0c18"),
  ])
  paint_buildings(layer.pen)
  paint_crosswalk(layer.pen)
  for signal in traffic.signals { paint_signal_post(layer.pen, signal) }
  layer
}

fn paint_buildings(pen: Pen) {
  for block in reverse 0..9 {
    ahead = 14.0 + 1.8 * F64(block * block)
    pen.fill_style = "rgb({11 + 3 * block} {14 + block} {30 + 3 * block})"
    for side in [-1, 1] {
      height = 12.0 + 9.0 * scatter(block, side)
      fill_shape(pen, upright(Place(25.0 * F64(side), height / 2.0, ahead), 31.0, height))
    }
  }
}

fn paint_crosswalk(pen: Pen) {
  pen.fill_style = "#32364e"
  for stripe in -6..6 {
    (left, right) = (F64(stripe), F64(stripe) + 0.5)
    fill_shape(pen, [
      Place(left, 0.0, 6.0),
      Place(left, 0.0, 8.5),
      Place(right, 0.0, 8.5),
      Place(right, 0.0, 6.0),
    ])
  }
}

fn paint_signal_post(pen: Pen, signal: Place) {
  pen.fill_style = "#020204"
  fill_shape(pen, upright(Place { ..signal, up: signal.up / 2.0 }, 0.18, signal.up))
  fill_shape(pen, upright(signal, 0.95, 3.3 * traffic.lamp_spacing))
}

// Returns the corners of a rectangle that faces the viewer.
fn upright(center: Place, width: F64, height: F64) -> List<Place> {
  [(-0.5, -0.5), (-0.5, 0.5), (0.5, 0.5), (0.5, -0.5)].map(
    ((x, y)) => Place(center.right + x * width, center.up + y * height, center.ahead)
  )
}

fn fill_shape(pen: Pen, corners: [Place]) {
  trace_lines(pen, corners.map(corner => corner.seen_at()))
  pen.fill()
}

// Safari's canvas has no blur filter, so this averages copies that are shifted along a spiral.
fn blurred(sharp: Layer) -> Layer {
  layer = Layer(sharp.frame, clear_pixels_per_cell)
  for copies in 0..20 {
    (angle, distance) = (2.4 * F64(copies), 1.5 * F64(copies).sqrt())
    layer.pen.save()
    layer.pen.global_alpha = 1.0 / F64(copies + 1)
    layer.pen.translate(distance * angle.cos(), distance * angle.sin())
    layer.cover_with(sharp)
    layer.pen.restore()
  }

  layer
}

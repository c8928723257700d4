// Paints lights, both as they look through clear glass and as they look through fog.
import browser

import ../point { Point }
import ../street { Hue, Light }
import ./layer { Pen, shade_circle, square_pen, stamp }

// Each list has a picture for each hue, since stamping one is far quicker than shading it afresh.
pub type Lights { discs: List<Pen>, halos: List<Pen> }

pub fn Lights.new() -> Lights {
  disc = [(0.0, 0.8), (0.6, 0.85), (0.78, 0.95), (1.0, 0.0)]
  halo = [(0.0, 1.0), (0.12, 0.86), (0.3, 0.46), (0.5, 0.19), (0.75, 0.045), (1.0, 0.0)]
  Lights {
    discs: Hue.all.map(hue => sprite(hue, disc)),
    halos: Hue.all.map(hue => sprite(hue, halo)),
  }
}

fn sprite(hue: Hue, opacities: [(F64, F64)]) -> Pen {
  pen = square_pen(128.0)
  shade_circle(
    pen,
    Point(64.0, 64.0),
    63.0,
    opacities.map(((share, opacity)) => (share, "rgb({hue.rgb} / {opacity})")),
  )
  pen
}

// Through clear glass, a light is a disc with a streak below it on the wet road.
pub fn Lights.paint_clear(self, pen: Pen, lights: [Light]) {
  pen.save()
  pen.global_composite_operation = :lighter
  for light in lights {
    radii = Point(light.radius, light.radius)
    halo = @halos[Int(light.hue)]
    depth = 14.0 + 0.55 * (light.ground - light.at.y)
    pen.global_alpha = 0.42 * light.strength * light.glow
    stamp(
      pen,
      halo,
      Point(light.at.x, light.ground + depth),
      Point(1.5 * light.radius, 26.0 + 1.5 * depth),
    )
    pen.global_alpha = 0.3 * light.strength * light.glow
    stamp(pen, halo, light.at, radii * 3.6)
    pen.global_alpha = light.strength
    stamp(pen, @discs[Int(light.hue)], light.at, radii)
  }

  pen.restore()
}

// Fog scatters a light into a wide glow, with a soft core.
pub fn Lights.paint_fogged(self, pen: Pen, lights: [Light]) {
  pen.save()
  for light in lights {
    radii = Point(light.radius, light.radius)
    halo = @halos[Int(light.hue)]
    pen.global_composite_operation = :source_over
    pen.global_alpha = 0.44 * light.strength * light.glow
    stamp(pen, halo, light.at, radii * 10.0)
    pen.global_composite_operation = :screen
    pen.global_alpha = light.strength * (0.3 + 0.4 * light.glow)
    stamp(pen, halo, light.at, radii * 3.8)
  }

  pen.restore()
}

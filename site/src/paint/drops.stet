// Paints water: the beads on the inside of the glass, and the rain on the outside.
import browser

import ../glass { Glass }
import ../outside { Raindrop }
import ../point { Point }
import ../running { excess_weight }
import ./layer { Layer, Pen, shade_circle, square_pen, stamp }

const sprite_side = 32.0
const sprite_center = Point(16.0, 16.0)

// A drop is a lens that shows the whole street, upside down. So every drop looks much the same, and
// one picture of a lens does for all of them.
pub type Drops { lens: Pen, gloss: Pen }

pub fn Drops.new() -> Drops {
  Drops { lens: square_pen(sprite_side), gloss: glossy_shading() }
}

// A drop is dark at the top and the rim, gathers light at the bottom, and has one glint.
fn glossy_shading() -> Pen {
  pen = square_pen(sprite_side)
  shade_circle(pen, Point(16.0, 24.0), 26.0, [(0.35, "#0a102400"), (0.9, "#0a1024c0")])
  shade_circle(pen, Point(15.0, 10.0), 24.0, [(0.5, "#e8f1ff00"), (0.8, "#e8f1ffe0")])
  shade_circle(pen, sprite_center, 16.0, [(0.78, "#0a102400"), (0.96, "#0a102490")])
  shade_circle(pen, Point(11.0, 9.0), 4.0, [(0.25, "#ffffffe8"), (1.0, "#ffffff00")])
  trim_to_circle(pen, "#000")
  pen
}

pub fn Drops.refresh(self, glow: Layer) {
  @lens.set_transform(-1, 0, 0, -1, sprite_side, sprite_side)
  stamp(@lens, glow.pen, sprite_center, sprite_center)
  @lens.reset_transform()
  trim_to_circle(@lens, "#0007")
  stamp(@lens, @gloss, sprite_center, sprite_center)
}

// What's left of the sprite is only as opaque as `color` is.
fn trim_to_circle(pen: Pen, color: Str) {
  pen.global_composite_operation = :destination_in
  shade_circle(pen, sprite_center, 15.5, [(0.88, color), (1.0, "#0000")])
  pen.global_composite_operation = :source_over
}

// A bead sags as its weight nears the grip of the glass, and stretches as it runs.
pub fn Drops.paint_beads(self, pen: Pen, glass: Glass) {
  for bead in glass.beads.all {
    sag = (0.12 + F64(excess_weight(bead, glass.pane)) / 250_000.0).clamp(0.0, 0.3)
    stamp(pen, @lens, bead.at, Point(1.0 - 0.6 * sag, 1.0 + sag) * bead.radius())
  }
}

pub fn Drops.paint_rain(self, pen: Pen, rain: [Raindrop]) {
  pen.global_alpha = 0.75
  for drop in rain { stamp(pen, @lens, drop.at, Point(drop.radius, drop.radius)) }
  pen.global_alpha = 1
}

// Turns the pane's mist into a picture, with a pixel for each cell.
import browser

import ../frame { Frame, glass_side, middle }
import ../point { Point }
import ../noise { ease, scatter, smooth }
import ../pane { Pane, resting_mist }
import ./layer { Layer, Pen, square_pen, stamp }

pub type Fog { pub readonly pen: Pen, pixels: ImageData, grain: List<u8> }

pub fn Fog.new() -> Fog {
  grain =
    List.filled_by(glass_side * glass_side, cell => grain_at(cell % glass_side, cell / glass_side))
  Fog { pen: square_pen(F64(glass_side)), pixels: ImageData(glass_side, glass_side), grain }
}

// Real fog is speckled when seen up close, and cloudy from further off.
fn grain_at(column: Int, row: Int) -> u8 {
  byte(26.0 * scatter(column, row) + 22.0 * smooth(F64(column) / 55.0, F64(row) / 80.0))
}

// The mist gives the fog its shape, and `glow` gives it its color.
pub fn Fog.refresh(self, pane: Pane, glow: Layer) {
  @pixels.data.update((edit bytes) => shade(edit bytes, pane.mist, @grain, glow.frame))
  @pen.put_image_data(@pixels, 0, 0)
  @pen.global_composite_operation = :source_atop
  @pen.global_alpha = 0.66
  stamp(@pen, glow.pen, middle, Point(glow.frame.width, glow.frame.height) / 2.0)
}

// Mist hides more of the street until it reaches its resting level, and past that it gets whiter.
const opacities: List<u8> = List.filled_by(
  256,
  mist => byte(232.0 * min(F64(mist) / F64(resting_mist), 1.0) + F64(mist) / 11.0),
)

const whiteness: List<u8> =
  List.filled_by(256, mist => byte(92.0 + 125.0 * ease((F64(mist) - 130.0) / 125.0)))

fn shade(edit bytes: [u8], mist: [u8], grain: [u8], frame: Frame) {
  // With this, the loop needs no checks on its indexes, which makes it several times faster.
  require mist.size == grain.size == glass_side * glass_side and bytes.size == 4 * mist.size

  area = frame.area()
  for row in nearest_cell(area.top - 1.0)..=nearest_cell(area.bottom + 1.0) {
    row_above = max(row - 1, 0)
    for column in nearest_cell(area.left - 1.0)..=nearest_cell(area.right + 1.0) {
      cell = row * glass_side + column
      here = mist[cell]

      // The lower edge of a stroke faces up to the street lamps, and catches their light.
      slope = Int(here) - Int(mist[row_above * glass_side + column])
      gray = u8((Int(whiteness[here]) + grain[cell] + 2 * slope).clamp(0, 255))
      bytes[4 * cell] = gray
      bytes[4 * cell + 1] = gray
      bytes[4 * cell + 2] = gray
      bytes[4 * cell + 3] = opacities[here]
    }
  }
}

type Line = Int where 0 <= it < glass_side

fn nearest_cell(place: F64) -> Line { place.to_int_clamped(0, glass_side - 1) }

fn byte(value: F64) -> u8 { u8(value.to_int_clamped(0, 255)) }

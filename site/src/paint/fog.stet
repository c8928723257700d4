// Turns the pane's mist into a picture, with a pixel for each cell.
import browser

import ../frame { Frame, glass_side }
import ../noise { ease }
import ../pane { Pane, resting_mist }
import ./layer { Pen, square_pen }

pub type Fog { pub readonly pen: Pen, pixels: ImageData }

pub fn Fog.new() -> Fog {
  Fog { pen: square_pen(F64(glass_side)), pixels: ImageData(glass_side, glass_side) }
}

pub fn Fog.refresh(self, pane: Pane, frame: Frame) {
  @pixels.data.update((edit bytes) => shade(edit bytes, pane.mist, frame))
  @pen.put_image_data(@pixels, 0, 0)
}

// Mist hides more of the street until it reaches its resting level, and past that it gets whiter.
const opacities: List<u8> =
  List.filled_by(256, mist => byte(236.0 * ease(F64(mist) / F64(resting_mist)) + F64(mist) / 15.0))

const whiteness: List<u8> =
  List.filled_by(256, mist => byte(105.0 + 135.0 * ease((F64(mist) - 130.0) / 125.0)))

fn shade(edit bytes: [u8], mist: [u8], frame: Frame) {
  // With this, the loop needs no checks on its indexes, which makes it several times faster.
  require mist.size == glass_side * glass_side and bytes.size == 4 * mist.size

  (first, last) = (frame.at(0.0, 0.0), frame.at(1.0, 1.0))
  for row in nearest_cell(first.y - 1.0)..=nearest_cell(last.y + 1.0) {
    row_above = max(row - 1, 0)
    for column in nearest_cell(first.x - 1.0)..=nearest_cell(last.x + 1.0) {
      cell = row * glass_side + column
      here = mist[cell]

      // The lower edge of a stroke faces up to the street lamps, and catches their light.
      slope = Int(here) - Int(mist[row_above * glass_side + column])
      gray = u8((Int(whiteness[here]) + 3 * slope).clamp(0, 255))
      bytes[4 * cell] = gray
      bytes[4 * cell + 1] = gray
      bytes[4 * cell + 2] = gray
      bytes[4 * cell + 3] = opacities[here]
    }
  }
}

type Line = Int where 0 <= it < glass_side

fn nearest_cell(place: F64) -> Line { place.to_int_clamped(0, glass_side - 1) }

fn byte(value: F64) -> u8 { u8(value.to_int_clamped(0, 255)) }

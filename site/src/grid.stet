// The pane's square grid of cells, and which of them a disc covers.
import ./point { Point }

pub type Side = Int where 1 <= it <= 4096

// A rectangle of cells, which stops short of `right` and `bottom`.
pub data Patch { left: u16, top: u16, right: u16, bottom: u16 }

pub spec fn Patch.has(self, column: Int, row: Int) -> Bool {
  @left <= column < @right and @top <= row < @bottom
}

pub fn Patch.overlaps(self, other: Patch) -> Bool {
  @top < other.bottom and other.top < @bottom and @left < other.right and other.left < @right
}

pub fn patch_around(center: Point, radius: F64, side: Side) -> Patch {
  Patch {
    left: u16((center.x - radius - 1.0).to_int_clamped(0, side)),
    top: u16((center.y - radius - 1.0).to_int_clamped(0, side)),
    right: u16((center.x + radius + 2.0).to_int_clamped(0, side)),
    bottom: u16((center.y + radius + 2.0).to_int_clamped(0, side)),
  }
}

// Returns how fully a disc covers a cell. Its edge is soft, so that strokes aren't jagged.
pub fn coverage(center: Point, radius: F64, column: u16, row: u16) -> u8 {
  // Making a Point here would take most of the time.
  (across, down) = (center.x - (F64(column) + 0.5), center.y - (F64(row) + 0.5))
  level(0.5 + (radius - (across * across + down * down).sqrt()) / 2.4)
}

// Turns a share from 0 to 1 into the nearest byte.
pub fn level(share: F64) -> u8 { u8((share * 255.0 + 0.5).to_int_clamped(0, 255)) }

// A set of the pane's cells, which is made of discs.
import ./pane { Patch, Side, coverage, patch_around }
import ./point { Point }

const tile_side = 32

pub type Stencil { side: Side, cells: List<Bool> }

pub fn Stencil.new(side: Side) -> Stencil {
  Stencil { side, cells: List.filled(side * side, false) }
}

// Adds every cell that a disc covers at all.
pub fn Stencil.add(edit self, center: Point, radius: F64) {
  patch = patch_around(center, radius, @side)
  for row in patch.top..patch.bottom {
    for column in patch.left..patch.right {
      cell = row * @side + column
      if not @cells[cell] and coverage(center, radius, column, row) > 0 { @cells[cell] = true }
    }
  }
}

// Whether it has a cell that a disc covers at all.
pub fn Stencil.touches(self, center: Point, radius: F64) -> Bool {
  patch = patch_around(center, radius, @side)
  for row in patch.top..patch.bottom {
    for column in patch.left..patch.right {
      if @cells[row * @side + column] and coverage(center, radius, column, row) > 0 { return true }
    }
  }

  false
}

// Returns small squares that cover the pane.
pub fn Stencil.tiles(self) -> List<Patch> {
  var tiles = List<Patch>()
  for top in 0..@side by tile_side {
    for left in 0..@side by tile_side {
      (right, bottom) = (min(left + tile_side, @side), min(top + tile_side, @side))
      tiles.push(Patch { left: u16(left), top: u16(top), right: u16(right), bottom: u16(bottom) })
    }
  }

  tiles
}

// Returns the cells that it has in a tile, as patches that are each one row tall.
pub fn Stencil.runs_in(self, tile: Patch) -> List<Patch> {
  var runs = List<Patch>()
  for row in tile.top..tile.bottom {
    var left = tile.left
    for right in tile.left..=tile.right {
      if right < tile.right and @cells[row * @side + right] { continue }
      if left < right { runs.push(Patch { left, top: row, right, bottom: row + 1 }) }
      left = right + 1
    }
  }

  runs
}

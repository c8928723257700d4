// A set of the pane's cells, which is made of discs.
import ./pane { Patch, Side, coverage, patch_around }
import ./point { Point }

pub type Stencil { side: Side, cells: List<Bool> }

pub fn Stencil.new(side: Side) -> Stencil {
  Stencil { side, cells: List.filled(side * side, false) }
}

// Adds every cell that a disc covers at all.
pub fn Stencil.add(edit self, center: Point, radius: F64) {
  patch = patch_around(center, radius, @side)
  for row in patch.top..patch.bottom {
    for column in patch.left..patch.right {
      cell = row * @side + column
      if not @cells[cell] and coverage(center, radius, column, row) > 0 { @cells[cell] = true }
    }
  }
}

// Whether it has a cell that a disc covers at all.
pub fn Stencil.touches(self, center: Point, radius: F64) -> Bool {
  patch = patch_around(center, radius, @side)
  for row in patch.top..patch.bottom {
    for column in patch.left..patch.right {
      if @cells[row * @side + column] and coverage(center, radius, column, row) > 0 { return true }
    }
  }

  false
}

pub fn Stencil.has_any_in(self, patch: Patch) -> Bool {
  for row in patch.top..patch.bottom {
    if @cells[row * @side + patch.left..row * @side + patch.right].has(true) { return true }
  }

  false
}

// Returns the cells that it has in a patch of one row, as runs with no gaps.
pub fn Stencil.runs_in(self, patch: Patch) -> List<Patch> {
  var runs = List<Patch>(), left = patch.left
  for right in patch.left..=patch.right {
    if right < patch.right and @cells[patch.top * @side + right] { continue }
    if left < right { runs.push(Patch { ..patch, left, right }) }
    left = right + 1
  }

  runs
}

// A set of the pane's cells, which is made of discs.
import ./grid { Patch, Side, coverage, patch_around }
import ./history { Mark }
import ./point { Point }

pub type Stencil { pub readonly side: Side, cells: List<Bool> }
  claim @cells.size == @side * @side
  claim every method {
    @side == old @side and every cell, was in old @cells { @cells[cell] or not was }
  }

pub fn Stencil.new(side: Side) -> Stencil {
  Stencil { side, cells: List.filled(side * side, false) }
}

pub spec fn Stencil.has(self, column: Int, row: Int) -> Bool {
  0 <= column < @side and 0 <= row < @side and @cells[row * @side + column]
}

// It has every cell that a mark left oil on.
pub spec fn Stencil.covers(self, mark: Mark) -> Bool {
  every row in 0..@side {
    every column in 0..@side { mark.oil_at(column, row) == 0 or @has(column, row) }
  }
}

pub fn Stencil.add_disc(edit self, center: Point, radius: F64) {
  @add(center, radius, patch_around(center, radius, @side))
}

// Adds every cell of a patch that a disc covers at all.
pub fn Stencil.add(edit self, center: Point, radius: F64, patch: Patch) {
  require patch.right <= @side, patch.bottom <= @side
  claim every row in patch.top..patch.bottom {
    every column in patch.left..patch.right {
      coverage(center, radius, column, row) == 0 or @has(column, row)
    }
  }

  for row in patch.top..patch.bottom {
    for column in patch.left..patch.right {
      cell = row * @side + column
      if not @cells[cell] and coverage(center, radius, column, row) > 0 { @cells[cell] = true }
    }
  }
}

// Whether it has a cell that a disc covers at all.
pub fn Stencil.touches(self, center: Point, radius: F64) -> Bool {
  patch = patch_around(center, radius, @side)
  for row in patch.top..patch.bottom {
    for column in patch.left..patch.right {
      if @cells[row * @side + column] and coverage(center, radius, column, row) > 0 { return true }
    }
  }

  false
}

pub fn Stencil.has_any_in(self, patch: Patch) -> Bool {
  require patch.right <= @side
  claim result or every row in patch.top..patch.bottom {
    every column in patch.left..patch.right { not @has(column, row) }
  }

  for row in patch.top..patch.bottom {
    if @cells[row * @side + patch.left..row * @side + patch.right].has(true) { return true }
  }

  false
}

// Returns the cells that it has in a patch of one row, as runs with no gaps.
pub fn Stencil.runs_in(self, patch: Patch) -> List<Patch> {
  claim every run in result {
    run.top == patch.top
      and run.bottom == patch.bottom
      and patch.left <= run.left < run.right <= patch.right
  }

  claim every column in patch.left..patch.right {
    not @has(column, patch.top) or any run in result { run.left <= column < run.right }
  }

  var runs = List<Patch>(), left = patch.left
  for right in patch.left..=patch.right {
    if right < patch.right and @cells[patch.top * @side + right] { continue }
    if left < right { runs.push(Patch { ..patch, left, right }) }
    left = right + 1
  }

  runs
}

// Takes one of the visitor's strokes off the glass, with its ghost and its beads.
import ./beads { lies_along }
import ./glass { Glass }
import ./grid { Patch, Side }
import ./history { Mark, is_ghost_of }
import ./pane { Pane }
import ./stencil { Stencil }
import ./strip { Strip }
import ./tracks

// A drip also clears the mist on its way between two marks, up to this far from them.
const drip_stride = 1.5

// No bead or drip that touches a stroke reaches this far from it.
const margin: Int = 24

// Cells are worked out in strips of up to this many, for speed. A wider strip has more marks to
// try, and narrower ones take more halving.
const widest_strip = 40

// Leaves the glass under a stroke as it would be if that had never been drawn.
pub fn erase(edit glass: Glass, stroke: Int) {
  spec earlier = (old glass.history).marks()

  // The history loses that stroke, and no other's mark.
  claim every mark in glass.history.marks() {
    not mark.is_of(stroke) and (old glass.history).has(mark)
  }

  claim every mark in earlier {
    mark.is_of(stroke) or not mark.is_oily() or glass.history.has(mark)
  }

  // Wherever it left oil, there are now the ghosts of all the other marks, and no more. Every other
  // cell is either like that too, or keeps the oil that it had.
  claim every row in 0..glass.pane.side {
    every column in 0..glass.pane.side {
      is_ghost_of(glass.pane.oil_at(column, row), glass.history.marks(), column, row)
        or (glass.pane.oil_at(column, row) == (old glass.pane).oil_at(column, row)
          and every mark in earlier { not mark.is_of(stroke) or mark.oil_at(column, row) == 0 })
    }
  }

  // Just the beads that lie along it go. Every other keeps its place and its water.
  claim identical(
    glass.beads.all,
    (old glass.beads.all).filter(
      bead => not lies_along(bead, earlier.filter(mark => mark.is_of(stroke)))
    ),
  )

  (marks, side) = (glass.history.marks(), glass.pane.side)
  own = marks.filter(mark => mark.is_of(stroke))
  var stencil = Stencil(side)
  for done, mark in own {
    invariant every other in own[..done] { stencil.covers(other) }

    stencil.add(mark.center, mark.radius, mark.patch)
  }

  // A track that ran along the stroke goes too, or it would show where that was.
  area = surroundings(own, side)
  is_along = tracks.along(marks, stroke, area, side)
  var kept = List<Mark>()
  for i, mark in marks {
    invariant every other in own { stencil.covers(other) }

    if is_along[i] {
      stencil.add_disc(mark.center, mark.radius + drip_stride)
    } else if not mark.is_of(stroke) {
      kept.push(mark)
    }
  }

  // A bead that has only begun to creep has cleared a spot, but made no mark.
  for bead in glass.beads.take_along(own) {
    invariant every other in own { stencil.covers(other) }

    stencil.add_disc(bead.at, bead.radius())
  }

  work_out_again(edit glass.pane, stencil, area, kept, glass.history.now)
  glass.history.rewrite(kept)
}

// Works out the stencil's cells in an area from the marks alone. It halves the area until that's
// one short row, which saves trying every mark on every row.
fn work_out_again(edit pane: Pane, stencil: Stencil, area: Patch, marks: [Mark], now: Int) {
  require stencil.side == pane.side, area.right <= pane.side, area.bottom <= pane.side
  claim pane.side == old pane.side and every row in 0..pane.side {
    every column in 0..pane.side {
      (area.has(column, row) and is_ghost_of(pane.oil_at(column, row), marks, column, row))
        or (pane.oil_at(column, row) == (old pane).oil_at(column, row)
          and not (area.has(column, row) and stencil.has(column, row)))
    }
  }

  if not stencil.has_any_in(area) { return }
  near = marks.filter(mark => mark.patch.overlaps(area))
  (width, height) = (area.right - area.left, area.bottom - area.top)
  if width > max(height, widest_strip) {
    middle = area.left + width / 2
    work_out_again(edit pane, stencil, Patch { ..area, right: middle }, near, now)
    work_out_again(edit pane, stencil, Patch { ..area, left: middle }, near, now)
  } else if height > 1 {
    middle = area.top + height / 2
    work_out_again(edit pane, stencil, Patch { ..area, bottom: middle }, near, now)
    work_out_again(edit pane, stencil, Patch { ..area, top: middle }, near, now)
  } else {
    runs = stencil.runs_in(area)
    for done, run in runs {
      invariant pane.side == old pane.side and every row in 0..pane.side {
        every column in 0..pane.side {
          if any earlier in runs[..done] { earlier.has(column, row) } {
            is_ghost_of(pane.oil_at(column, row), near, column, row)
          } else {
            pane.oil_at(column, row) == (old pane).oil_at(column, row)
          }
        }
      }

      pane.restore(Strip.after(near, run, now))
    }
  }
}

// Returns a patch that holds these marks, with a margin.
fn surroundings(marks: [Mark], side: Side) -> Patch {
  claim result.right <= side and result.bottom <= side and every mark in marks {
    result.left <= mark.patch.left
      and result.top <= mark.patch.top
      and result.right >= min(mark.patch.right, side)
      and result.bottom >= min(mark.patch.bottom, side)
  }

  var left: Int = side, top: Int = side, right = 0, bottom = 0
  for mark in marks {
    (left, top) = (min(left, mark.patch.left - margin), min(top, mark.patch.top - margin))
    (right, bottom) =
      (max(right, mark.patch.right + margin), max(bottom, mark.patch.bottom + margin))
  }

  Patch {
    left: u16(max(left, 0)),
    top: u16(max(top, 0)),
    right: u16(min(right, side)),
    bottom: u16(min(bottom, side)),
  }
}

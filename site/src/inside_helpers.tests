// Steps and questions for tests of the inside of the glass, which need no page.
import ./bead { Bead }
import ./finger { Tip }
import ./glass { Glass }
import ./inside { Inside }
import ./pane { Pane }
import ./point { Point }

// With no stroke's number, it's the page that draws, and not the visitor.
pub fn draw(edit inside: Inside, stroke: Int?, from: Point, to: Point, tip: Tip = :finger) {
  inside.press(1, tip, from, stroke: stroke)
  inside.drag(1, to)
  inside.lift(1)
}

pub fn run_for(edit inside: Inside, ticks: Int) {
  for _ in 0..ticks { inside.tick() }
}

pub fn mist_at(pane: Pane, point: Point) -> u8 { pane.mist[pane.cell_at(point)] }

pub fn heaviest(glass: Glass) -> Bead {
  glass.beads.all.max_by(bead => bead.water) else panic("there are no beads")
}

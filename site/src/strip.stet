// Part of one row of the pane, worked out afresh from the marks that have been made on it.
import ./grid { Patch, coverage }
import ./history { Mark, is_ghost_of }
import ./pane { faded, fog_row, resting_mist, shed_row }
import ./point { Point }
import ./turns { fading_before, turns_before, turns_to_fade, turns_to_mist }

pub type Strip {
  pub readonly row: u16,
  pub readonly left: u16,
  pub readonly mist: List<u8>,
  pub readonly wetness: List<u8>,
  pub readonly oil: List<u8>,
  // How often it has been aired.
  turns: Int = 0,
}

// Returns the top row of `run` as it is now, if nothing but these marks has ever touched it.
pub fn Strip.after(marks: [Mark], run: Patch, now: Int) -> Strip {
  require run.bottom == run.top + 1
  claim result.row == run.top
    and result.left == run.left
    and result.oil.size == run.right - run.left
  claim every i, oil in result.oil { is_ghost_of(oil, marks, run.left + i, run.top) }

  width = run.right - run.left
  var strip = Strip {
    row: run.top,
    left: run.left,
    mist: List.filled(width, resting_mist),
    wetness: List.filled(width, u8(0)),
    oil: List.filled(width, u8(0)),
  }

  for done, mark in marks {
    invariant every i, oil in strip.oil { is_ghost_of(oil, marks[..done], run.left + i, run.top) }

    if not mark.patch.overlaps(run) { continue }
    strip.air_until(mark.tick)
    strip.apply(mark, max(mark.patch.left, run.left), min(mark.patch.right, run.right))
  }

  strip.air_until(now)
  strip
}

// Does to the columns from `left` up to `right` what the mark did to the pane.
fn Strip.apply(edit self, mark: Mark, left: u16, right: u16) {
  (start, end) = (left - @left, right - @left)
  if mark.cause is :breath {
    first = Point(F64(left), F64(@row)) - mark.center
    return fog_row(edit @mist[start..end], @oil[start..end], first, mark.radius)
  }

  if mark.is_oily() { smear(edit @oil[start..end], mark, left, @row) }
  if mark.cause is :doodle {
    shed_row(edit @mist[start..end], @oil[start..end])
  } else if mark.cause is not :ghost {
    wipe(edit @mist[start..end], edit @wetness[start..end], mark, left, @row)
  }
}

// These two are the twins of `Pane.smear` and `Pane.wipe`, and must give the very same cells. A
// finger's marks overlap, so they save most of their time by skipping what can't change.
fn smear(edit oil: [u8], mark: Mark, left: u16, row: u16) {
  fading = if mark.cause is :doodle { fading_before(mark.tick, row) } else { 0 }
  for i in 0..oil.size {
    if oil[i] == 255 { continue }
    cover = coverage(mark.center, mark.radius, u16(left + i), row)
    oil[i] = max(oil[i], faded(cover, fading))
  }
}

fn wipe(edit mist: [u8], edit wetness: [u8], mark: Mark, left: u16, row: u16) {
  require mist.size == wetness.size

  for i in 0..mist.size {
    if mist[i] == 0 and wetness[i] == 255 { continue }
    cover = coverage(mark.center, mark.radius, u16(left + i), row)
    mist[i] = min(mist[i], 255 - cover)
    wetness[i] = max(wetness[i], cover)
  }
}

// Does all at once what its twin, `Pane.air_row`, did in each of this row's turns before `tick`.
fn Strip.air_until(edit self, tick: Int) {
  turns = turns_before(tick, @row)
  if turns <= @turns { return }
  dried = turns - @turns
  misted = turns.ceil_div(turns_to_mist) - @turns.ceil_div(turns_to_mist)
  fading = turns.ceil_div(turns_to_fade) - @turns.ceil_div(turns_to_fade)
  for edit wetness in @wetness { wetness = u8(max(wetness - dried, 0)) }
  for edit mist in @mist {
    mist = u8(Int(resting_mist).clamp(mist - dried, mist + misted))
  }

  for edit oil in @oil { oil = faded(oil, fading) }
  @turns = turns
}

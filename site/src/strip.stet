// Part of one row of the pane, worked out afresh from the marks that have been made on it.
import ./history { Mark }
import ./pane {
  Patch, coverage, faintest_smudge, fog_row, resting_mist, ticks_per_turn, turns_to_fade,
  turns_to_mist,
}
import ./point { Point }

pub type Strip {
  pub readonly row: u16,
  pub readonly left: u16,
  pub readonly mist: List<u8>,
  pub readonly wetness: List<u8>,
  pub readonly smudge: List<u8>,
  // How often it has been aired.
  turns: Int = 0,
}

// Returns the top row of `run` as it is now, if nothing but these marks has ever touched it.
pub fn Strip.after(marks: [Mark], run: Patch, now: Int) -> Strip {
  width = run.right - run.left
  var strip = Strip {
    row: run.top,
    left: run.left,
    mist: List.filled(width, resting_mist),
    wetness: List.filled(width, u8(0)),
    smudge: List.filled(width, u8(0)),
  }

  for mark in marks {
    if not mark.patch.overlaps(run) { continue }
    strip.air_until(mark.tick)
    strip.apply(mark, max(mark.patch.left, run.left), min(mark.patch.right, run.right))
  }

  strip.air_until(now)
  strip
}

// Does to the columns from `left` up to `right` what the mark did to the pane.
fn Strip.apply(edit self, mark: Mark, left: u16, right: u16) {
  if mark.cause is :breath {
    (start, end) = (left - @left, right - @left)
    first = Point(F64(left), F64(@row)) - mark.center
    return fog_row(edit @mist[start..end], @smudge[start..end], first, mark.radius)
  }

  (is_oily, is_wet) = (mark.is_oily(), mark.cause is not :ghost)
  for column in left..right {
    (i, cover) = (column - @left, coverage(mark.center, mark.radius, column, @row))
    if is_oily { @smudge[i] = max(@smudge[i], cover) }
    if is_wet {
      @mist[i] = min(@mist[i], 255 - cover)
      @wetness[i] = max(@wetness[i], cover)
    }
  }
}

// Does all at once what `Pane.air_row` did in each of this row's turns before `tick`.
fn Strip.air_until(edit self, tick: Int) {
  turns = (tick - @row % ticks_per_turn).ceil_div(ticks_per_turn)
  if turns <= @turns { return }
  dried = turns - @turns
  misted = turns.ceil_div(turns_to_mist) - @turns.ceil_div(turns_to_mist)
  faded = turns.ceil_div(turns_to_fade) - @turns.ceil_div(turns_to_fade)
  for edit wetness in @wetness { wetness = u8(max(wetness - dried, 0)) }
  for edit mist in @mist {
    mist = u8(Int(resting_mist).clamp(mist - dried, mist + misted))
  }

  for edit smudge in @smudge {
    smudge = u8(max(smudge - faded, min(smudge, faintest_smudge)))
  }

  @turns = turns
}

// The inner face of the glass: a square grid of cells, and the mist that lies on them.
//
// Take back works cells out again by other code, in strip.stet. So `wipe`, `smear` and `air_row`
// each have a twin there that must give the very same cells, and has to change when they do. The
// twins are kept apart so that erasing.tests can compare them.
import ./bead { Water }
import ./grid { Side, coverage, level, patch_around }
import ./noise
import ./point { Point }
import ./strip { Strip }
import ./turns { fading_before, turns_to_fade, turns_to_mist }

// Left alone, every cell comes back to this much mist. Only breath makes it thicker.
pub const resting_mist: u8 = 160

// Oil fades to this level as it ages, and then stays.
pub const faintest_oil: u8 = 130

pub type Pane {
  pub readonly side: Side,
  // The water that has condensed on each cell, row by row.
  pub readonly mist: List<u8>,
  // How lately a finger or a drip has passed. Wet glass has less grip.
  pub readonly wetness: List<u8>,
  // The oil that fingers leave. It can't be seen, but it holds less breath than clean glass does.
  pub readonly oil: List<u8>,
  // The specks and scratches that beads catch on.
  roughness: List<u8>,
}
  claim @oil.size == @side * @side

  // Only taking back a stroke can remove a ghost.
  claim every method except [restore] { @has_the_ghosts_of(old self) }

  // Only a finger adds oil, and only time fades it. Drips and breath leave it just as it was.
  claim every method except [smear, air_row, restore] { @oil == old @oil }

pub fn Pane.new(side: Side) -> Pane {
  cells = side * side
  Pane {
    side,
    mist: List.filled(cells, resting_mist),
    wetness: List.filled(cells, u8(0)),
    oil: List.filled(cells, u8(0)),
    roughness: List.filled_by(
      cells,
      cell => level(noise.smooth(F64(cell % side) / 7.0, F64(cell / side) / 9.0)),
    ),
  }
}

pub spec fn Pane.water(self) -> Int { @mist.sum(mist => Int(mist)) }

// All the oil is still there, though fresh oil may have faded.
pub spec fn Pane.has_the_ghosts_of(self, earlier: Pane) -> Bool {
  @side == earlier.side
    and @oil.size == earlier.oil.size
    and every cell, oil in earlier.oil { @oil[cell] >= min(oil, faintest_oil) }
}

pub spec fn Pane.is_as_clear_as(self, earlier: Pane) -> Bool {
  @mist.size == earlier.mist.size and every cell, mist in earlier.mist { @mist[cell] <= mist }
}

pub spec fn Pane.oil_at(self, column: Int, row: Int) -> u8 { @oil[row * @side + column] }

// Returns the index of the cell that's nearest to a point.
pub fn Pane.cell_at(self, point: Point) -> Int {
  claim 0 <= result < @side * @side
  claim if 0.0 <= point.x < F64(@side) { F64(result % @side) <= point.x < F64(result % @side + 1) }
  claim if 0.0 <= point.y < F64(@side) { F64(result / @side) <= point.y < F64(result / @side + 1) }

  point.y.to_int_clamped(0, @side - 1) * @side + point.x.to_int_clamped(0, @side - 1)
}

// Returns how wet the glass is at a point, from 0 to 1.
pub fn Pane.wetness_at(self, point: Point) -> F64 { F64(@wetness[@cell_at(point)]) / 255.0 }

// Returns the most water that the glass can hold still at a point.
pub fn Pane.grip_at(self, point: Point) -> Int {
  claim @roughness.get(@cell_at(point)) is some(roughness)
    and @wetness.get(@cell_at(point)) is some(wetness)
    and result == grip(roughness, wetness)

  // All glass holds a small bead, and none holds a large one.
  claim 15_000 < result < 80_000

  cell = @cell_at(point)
  grip(@roughness[cell], @wetness[cell])
}

fn grip(roughness: u8, wetness: u8) -> Int { 44_000 + 130 * Int(roughness) - 110 * Int(wetness) }

pub proof fn wet_glass_grips_less(roughness: u8, drier: u8, wetter: u8) {
  claim if drier < wetter { 0 < grip(roughness, wetter) < grip(roughness, drier) }
}

// Clears the mist from a disc, leaves it wet, and returns the water that came off.
// Its twin is `wipe` in strip.stet.
pub fn Pane.wipe(edit self, center: Point, radius: F64) -> Water {
  claim @water() + result == old @water()
  claim @is_as_clear_as(old self)

  var water: Water = 0
  patch = patch_around(center, radius, @side)
  for row in patch.top..patch.bottom {
    invariant @water() + water == old @water()

    for column in patch.left..patch.right {
      invariant @water() + water == old @water()

      cover = coverage(center, radius, column, row)
      cell = row * @side + column
      remaining = min(@mist[cell], 255 - cover)
      water += @mist[cell] - remaining
      @mist[cell] = remaining
      @wetness[cell] = max(@wetness[cell], cover)
    }
  }

  water
}

// Leaves a finger's oil on a disc, as faded as the glass's first `age` ticks would have made it.
// Its twin is `smear` in strip.stet.
pub fn Pane.smear(edit self, center: Point, radius: F64, age: Int = 0) {
  claim @mist == old @mist and @wetness == old @wetness

  patch = patch_around(center, radius, @side)
  for row in patch.top..patch.bottom {
    fading = fading_before(age, row)
    for column in patch.left..patch.right {
      cell = row * @side + column
      @oil[cell] = max(@oil[cell], faded(coverage(center, radius, column, row), fading))
    }
  }
}

// Returns the oil that's left after this many turns of fading.
pub fn faded(oil: u8, fading: Size) -> u8 { u8(max(oil - fading, min(oil, faintest_oil))) }

// Breath never thins the mist, so oil that's left under an earlier one needs this to show at all.
pub fn Pane.shed_breath(edit self, center: Point, radius: F64) {
  claim @is_as_clear_as(old self)

  patch = patch_around(center, radius, @side)
  for row in patch.top..patch.bottom {
    (start, end) = (row * @side + patch.left, row * @side + patch.right)
    shed_row(edit @mist[start..end], @oil[start..end])
  }
}

// Takes off the breath that the glass wouldn't have held, if it had been as oily as it is now.
pub fn shed_row(edit mist: [u8], oil: [u8]) {
  require mist.size == oil.size
  claim every i, before in old mist { min(before, resting_mist) <= mist[i] <= before }

  for i in 0..mist.size {
    mist[i] = min(mist[i], max(breath_held(oil[i]), resting_mist))
  }
}

// Thickens the mist on a disc by a moment's worth of breath, which is weaker toward its edge.
pub fn Pane.fog(edit self, center: Point, radius: F64) {
  // No amount of breath whites out a ghost.
  claim every cell, before in old @mist {
    if @oil.get(cell) is some(oil) and oil >= faintest_oil { @mist[cell] <= max(before, 190) }
  }

  patch = patch_around(center, radius, @side)
  for row in patch.top..patch.bottom {
    (start, end) = (row * @side + patch.left, row * @side + patch.right)
    fog_row(
      edit @mist[start..end],
      @oil[start..end],
      Point(F64(patch.left), F64(row)) - center,
      radius,
    )
  }
}

// `first` is where the row's first cell is, measured from the center of the breath.
pub fn fog_row(edit mist: [u8], oil: [u8], first: Point, radius: F64) {
  require mist.size == oil.size

  // Breath never thins the mist, or thickens it past what the glass there can hold.
  claim every i, before in old mist { before <= mist[i] <= max(before, breath_held(oil[i])) }

  falloff = 1.0 / (radius * radius)
  for i in 0..mist.size {
    room = Int(breath_held(oil[i])) - Int(mist[i])
    across = first.x + F64(i)
    strength = 0.3 - 0.3 * (across * across + first.y * first.y) * falloff
    gain = F64(room) * (if strength < 0.11 { strength } else { 0.11 }) + 0.5
    if room > 0 and gain >= 1.0 { mist[i] += u8(gain.to_int_clamped(0, room)) }
  }
}

// Returns the thickest mist that breath can leave on a cell. This is what makes ghosts.
fn breath_held(oil: u8) -> u8 {
  claim if oil >= faintest_oil { result <= 190 } else if oil == 0 { result == 255 }

  255 - oil / 2
}

// Lets a row dry a little, and moves its mist toward the resting level. `turn` counts the row's
// earlier turns, since the slower changes skip most of them.
// Its twin is `Strip.air_until`.
pub fn Pane.air_row(edit self, row: Int, turn: Int) {
  // No ghost is ever lost to time.
  claim every cell, oil in old @oil { @oil[cell] >= min(oil, faintest_oil) }

  (mist_returns, oil_fades) = (turn % turns_to_mist == 0, turn % turns_to_fade == 0)
  for cell in row * @side..(row + 1) * @side {
    if @wetness[cell] > 0 { @wetness[cell] -= 1 }
    if @mist[cell] > resting_mist { @mist[cell] -= 1 }
    if mist_returns and @mist[cell] < resting_mist { @mist[cell] += 1 }
    if oil_fades and @oil[cell] > faintest_oil { @oil[cell] -= 1 }
  }
}

pub fn Pane.restore(edit self, strip: Strip) {
  require strip.row < @side and strip.left + strip.oil.size <= @side
  claim @side == old @side and every row in 0..@side {
    every column in 0..@side {
      @oil[row * @side + column]
        == if row == strip.row and 0 <= column - strip.left < strip.oil.size {
          strip.oil[column - strip.left]
        } else {
          (old @oil)[row * @side + column]
        }
    }
  }

  start = strip.row * @side + strip.left
  for i in 0..strip.oil.size {
    @mist[start + i] = strip.mist[i]
    @wetness[start + i] = strip.wetness[i]
    @oil[start + i] = strip.oil[i]
  }
}

// The lights of the street outside. The car is parked just short of a junction, at night.
import ./noise { blend, scatter }
import ./point { Point }

pub table Hue | rgb: Str {
  red         | "255 40 32"
  amber       | "255 160 30"
  green       | "20 255 160"
  sodium      | "255 150 62"
  warm        | "255 208 138"
  white       | "214 230 255"
  pink        | "255 64 170"
  cyan        | "40 200 255"
  violet      | "140 100 255"
}

// A light as it's seen from the car, where being out of focus spreads it into a disc. `ground` is
// the y of the road beneath it, and `glow` is how much of the fog and the wet road it lights up.
pub data Light { at: Point, ground: F64, radius: F64, hue: Hue, strength: F64, glow: F64 }

// A place in the street, in meters from the road under the viewer's seat.
pub data Place { right: F64, up: F64, ahead: F64 }

pub const vanishing_point = Point(312.0, 378.0)

const eye_height = 1.25

pub fn Place.new(right: F64, up: F64, ahead: F64) -> Place { Place { right, up, ahead } }

pub fn Place.cells_per_meter(self) -> F64 { 420.0 / @ahead }

pub fn Place.seen_at(self) -> Point {
  vanishing_point + Point(@right, eye_height - @up) * @cells_per_meter()
}

pub fn Place.light(self, hue: Hue, strength: F64, width: F64 = 0.2, glow: F64 = 0.0) -> Light {
  radius = 8.0 + width / 2.0 * @cells_per_meter()
  Light {
    at: @seen_at(),
    ground: Place { ..self, up: 0.0 }.seen_at().y,
    radius,
    hue,
    strength,
    glow,
  }
}

// Returns the lights that never move or change.
pub fn steady_lights() -> List<Light> {
  towers() + puddles() + windows() + shop_signs() + street_lamps() + festoons()
}

// These two fill the top and the bottom of a tall window.
fn towers() -> List<Light> {
  List.filled_by(46, i => {
    place = Place(blend(-40.0, 40.0, scatter(i, 41)), blend(51.0, 72.0, scatter(i, 42)), 80.0)
    place.light(
      [Hue.warm, Hue.cyan, Hue.sodium][i % 3],
      blend(0.08, 0.35, scatter(i, 43)),
      width: 2.0 * scatter(i, 44),
    )
  })
}

fn puddles() -> List<Light> {
  List.filled_by(44, i => {
    place = Place(blend(-1.7, 1.7, scatter(i, 51)), 0.0, blend(2.1, 4.4, scatter(i, 52)))
    place.light(
      [Hue.sodium, Hue.pink, Hue.warm, Hue.cyan][i % 4],
      blend(0.06, 0.26, scatter(i, 53)),
      width: 0.1 * scatter(i, 54),
      glow: 0.5,
    )
  })
}

fn windows() -> List<Light> {
  List.filled_by(190, i => {
    ahead = 12.0 + 60.0 * scatter(i, 11) * scatter(i, 12)
    place = Place(
      side_of_street(i) * blend(9.5, 13.0, scatter(i, 13)),
      blend(1.5, 11.0, scatter(i, 14)),
      ahead,
    )
    hue = [Hue.warm, Hue.sodium, Hue.sodium, Hue.cyan, Hue.warm][i % 5]
    place.light(hue, blend(0.05, 0.3, scatter(i, 15)), width: blend(0.1, 0.6, scatter(i, 16)))
  })
}

fn shop_signs() -> List<Light> {
  List.filled_by(44, i => {
    ahead = 11.0 + 0.03 * F64(i * i) + 3.0 * scatter(i, 21)
    place = Place(side_of_street(i) * 8.8, blend(0.9, 3.8, scatter(i, 22)), ahead)
    hues = if i % 2 == 0 {
      [Hue.cyan, Hue.violet, Hue.cyan, Hue.warm]
    } else {
      [Hue.pink, Hue.pink, Hue.amber, Hue.violet]
    }

    place.light(
      hues[i / 2 % 4],
      blend(0.25, 0.6, scatter(i, 23)),
      width: blend(0.2, 0.7, scatter(i, 24)),
      glow: 0.4,
    )
  })
}

fn street_lamps() -> List<Light> {
  List.filled_by(
    14,
    i => Place(side_of_street(i) * 7.6, 7.0, 15.0 + 3.0 * F64(i) + 0.4 * F64(i * i))
      .light(:sodium, 0.8, width: 0.8, glow: 0.6),
  )
}

// A string of bulbs zigzags away down the street, and sags at each of its three crossings.
fn festoons() -> List<Light> {
  hooks = [11.0, 26.0, 30.0, 60.0]
  List.filled_by(45, i => {
    (crossing, share) = (i / 15, F64(i % 15) / 15.0)
    across = side_of_street(crossing) * (1.0 - 2.0 * share)
    place = Place(
      8.0 * across,
      6.2 + 1.8 * across * across,
      blend(hooks[crossing], hooks[crossing + 1], share),
    )
    place.light(:warm, blend(0.3, 0.55, scatter(i, 31)), width: 0.1, glow: 0.2)
  })
}

fn side_of_street(index: Int) -> F64 {
  if index % 2 == 0 { -1.0 } else { 1.0 }
}

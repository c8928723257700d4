// What happens on the outer face of the glass: rain lands, and the wipers clear it.
import ./frame { Frame }
import ./noise { scatter }
import ./point { Point }
import ./wipers { Wipers }

// When there are more drops than this, the oldest has dried or blown away.
const most_drops = 1100

pub data Raindrop { at: Point, radius: F64 }

pub type Outside {
  pub wipers: Wipers = Wipers(),
  pub readonly rain: List<Raindrop> = [],
  fallen: Int = 0,
}

// It has been raining for a while already.
pub fn Outside.new(frame: Frame) -> Outside {
  var outside = Outside {}
  for _ in 0..most_drops / 2 { outside.catch_drop(frame) }
  outside
}

pub fn Outside.tick(edit self, frame: Frame) {
  before = @wipers.blades(frame)
  @wipers.tick()
  for i, blade in @wipers.blades(frame) {
    @rain.retain(drop => not before[i].sweeps(blade, drop.at))
  }

  @catch_drop(frame)
}

fn Outside.catch_drop(edit self, frame: Frame) {
  @fallen += 1
  size = scatter(@fallen, 3)
  @rain.push(Raindrop {
    at: frame.at(scatter(@fallen, 1), scatter(@fallen, 2)),
    radius: 1.8 + 3.2 * size * size,
  })

  if @rain.size > most_drops { _ = @rain.remove(0) }
}

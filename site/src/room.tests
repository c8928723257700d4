import test_tabs { wait }

import ./helpers { brightness, is_clear, open_car, resize_picture }

type Place = Int where 0 <= it <= 640
type Length = Int where 1 <= it <= 200
type Pixels = Int where 200 <= it <= 640

const picture = Frame.fitting(640.0, 440.0)

fn rect(left: F64, top: F64, right: F64, bottom: F64) -> Rect { Rect { left, top, right, bottom } }

test "an edge 10 cells away is in the way, and by a corner that's measured on the slant" {
  area = rect(100.0, 100.0, 200.0, 150.0)
  for (x, y, is_clear) in [
    (150.0, 125.0, false), (150.0, 168.0, false), (150.0, 168.1, true), (150.0, 82.0, false),
    (150.0, 81.9, true), (82.0, 125.0, false), (81.9, 125.0, true), (218.0, 125.0, false),
    (218.1, 125.0, true), (212.0, 162.0, false), (213.0, 163.0, true),
  ] {
    expect Obstacle.disc(Point(x, y), 8.0).is_clear_of(area) == is_clear
  }
}

test "the first place is at the top left, and then past each obstacle, and then lower down" {
  area = rect(0.0, 0.0, 150.0, 60.0)
  dots = [100.0, 400.0].map(x => Obstacle.disc(Point(x, 130.0), 8.0))
  expect find(area, [], picture) == Point(38.0, 118.0)
  expect find(area, dots[..1], picture) == Point(388.0, 118.0)
  expect find(area, dots, picture) == Point(419.0, 118.0)
  expect find(area, [Obstacle { core: rect(0.0, 0.0, 640.0, 300.0) }], picture)
    == Point(38.0, 314.0)
  expect find(area, [Obstacle { core: rect(0.0, 0.0, 640.0, 455.0) }], picture) is none
  expect find(area, [], Frame.fitting(each(0.0, 640.0), 50.0)) is none
}

test "a place that's found fits, and none is missed that has 4 cells to spare" (
  pixels: (Pixels, Pixels),
  size: (Length, Length),
  dots: List<(Place, Place)>,
) {
  frame = Frame.fitting(F64(pixels.0), F64(pixels.1))
  (width, height) = (F64(size.0), F64(size.1))
  area = rect(0.3, 0.6, 0.3 + width, 0.6 + height)
  (opening, mirror) = (within_car_frame(frame), around_mirror(frame))
  centers = dots.map(((x, y)) => Point(F64(x), F64(y)))
  if find(area, centers.map(center => Obstacle.disc(center, 26.0)), frame) is some(step) {
    place = area.shifted(step)
    expect opening.holds(place) and mirror.distance_to(place) > 10.0
    for dot in centers {
      nearest = Point(dot.x.clamp(place.left, place.right), dot.y.clamp(place.top, place.bottom))
      expect dot.distance_to(nearest) > 36.0
    }

    return
  }

  squares = centers.map(center => Rect.around([center], 26.0)) + [mirror]
  for left in 0..640 by 7 {
    for top in 0..640 by 7 {
      roomy = rect(F64(left), F64(top), F64(left) + width + 4.0, F64(top) + height + 4.0)
      expect not opening.holds(roomy) or squares.any(square => square.distance_to(roomy) <= 14.2)
    }
  }
}

test "the car's frame and the mirror hide none of the room, in any window" with test_tabs {
  set_time_limit(2m)
  (width, height) = each((640, 440), (440, 640), (640, 200), (320, 640))
  tab = open_car()
  resize_picture(tab, width, height)
  for key in ["c", "b"] { tab.press(key) }
  wait(2s)
  frame = Frame.fitting(F64(width), F64(height))
  (opening, mirror) = (within_car_frame(frame), around_mirror(frame))
  var border = List<Point>()
  for share in [0.0, 0.1, 0.5, 0.9, 1.0] {
    x = opening.left + share * (opening.right - opening.left)
    y = opening.top + share * (opening.bottom - opening.top)
    border.extend([Point(x, opening.bottom), Point(opening.left, y), Point(opening.right, y)])
  }

  for x in [mirror.left - 1.0, mirror.right + 1.0] { border.push(Point(x, mirror.top + 20.0)) }
  border.push(Point(320.0, mirror.bottom + 1.0))
  corner = frame.area().top_left()
  for point in border {
    expect brightness(tab, point.x - corner.x, point.y - corner.y) > 50
  }

  expect brightness(tab, 3.0, 3.0) < 30
}

test "the signal goes red, green, amber and red again, one lamp at a time" {
  (seconds, hue) = each((5.0, Hue.red), (15.0, Hue.green), (23.0, Hue.amber), (26.0, Hue.red))
  expect lights(seconds)[..3].filter(lamp => lamp.strength > 0.09).map(lamp => lamp.hue) == [hue]
}

test "cars wait at the red light, and have gone by the end of the green one" {
  rank = each(0.0, 1.0, 2.0)
  expect past_its_stop(rank, 7.0) == 0.0 and past_its_stop(rank, 11.0) == 0.0
  expect car_ahead(rank, 11.0).size == 2 and oncoming_car(rank, 11.0).size == 2
  expect car_ahead(rank, 24.9).is_empty() and oncoming_car(rank, 24.9).is_empty()
}

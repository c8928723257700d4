test "a drawing drips in just the same way with the wipers on as with them off" {
  frame = Frame.fitting(1280.0, 720.0)
  var still = Windshield(frame)
  still.inside.press(1, :finger, frame.at(0.2, 0.4))
  still.inside.drag(1, frame.at(0.8, 0.6))
  still.inside.lift(1)
  var wiped = copy still
  wiped.set_wipers(each(Speed.slow, Speed.fast))
  for _ in 0..130 {
    still.tick(frame)
    wiped.tick(frame)
  }

  expect wiped.inside == still.inside
  expect wiped.outside.rain.size < still.outside.rain.size / 2
}

import ./breath { Breath }
import ./frame { Frame, middle }

test "the wipers and a breath are heard only while they last" {
  frame = Frame.fitting(4.0, 3.0)
  voice = each(Voice.wipers, Voice.breath)
  var windshield = Windshield(frame)
  expect voice.loudness(windshield) == 0.0
  windshield.set_wipers(:slow)
  windshield.inside.breathe(Breath(middle, 20.0))
  for _ in 0..30 { windshield.tick(frame) }
  expect voice.loudness(windshield) > 0.3
  windshield.set_wipers(:off)
  for _ in 0..100 { windshield.tick(frame) }
  expect voice.loudness(windshield) == 0.0
}

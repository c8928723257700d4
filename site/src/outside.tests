import ./wipers

const wide = Frame { width: 640.0, height: 360.0 }

fn pass(edit outside: Outside, ticks: Int) {
  for _ in 0..ticks { outside.tick(wide) }
}

fn count_sweeps(edit outside: Outside, ticks: Int) -> Int {
  var sweeps = 0
  for _ in 0..ticks {
    was_parked = outside.wipers.is_parked()
    outside.tick(wide)
    if was_parked and not outside.wipers.is_parked() { sweeps += 1 }
  }

  sweeps
}

test "a sweep clears the rain that the blades reach, and leaves the corners" {
  drops = [(0.5, 0.5), (0.8, 0.7), (0.15, 0.3), (0.99, 0.02)].map(((x, y)) => Raindrop {
    at: wide.at(x, y),
    radius: 1.0,
  })

  var outside = Outside { rain: drops }
  pass(edit outside, 120)
  expect drops.all(drop => outside.rain.has(drop))
  outside.wipers.speed = each(:slow, :fast)
  pass(edit outside, 120)
  expect drops.map(drop => outside.rain.has(drop)) == [false, false, false, true]
}

test "in ten seconds, slow wipers start three sweeps and fast ones nine" {
  var outside = Outside {}
  (speed, expected) = each((wipers.Speed.off, 0), (wipers.Speed.slow, 3), (wipers.Speed.fast, 9))
  outside.wipers.speed = speed
  sweeps = count_sweeps(edit outside, 590)
  expect sweeps == expected
}

test "wipers that are switched off in mid sweep finish it, and park" {
  var outside = Outside {}
  outside.wipers.speed = :fast
  pass(edit outside, 33)
  outside.wipers.speed = :off
  pass(edit outside, 30)
  expect not outside.wipers.is_parked()
  pass(edit outside, 40)
  expect outside.wipers.is_parked()
}

test "rain doesn't build up without end" {
  var outside = Outside(wide)
  pass(edit outside, 2000)
  expect outside.rain.size == 1100
}

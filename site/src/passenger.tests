import test_tabs { BrowserTab, wait }

import ./helpers {
  breathe, breathe_on, brightness, draw, link, message_address, open_car, open_with_heart,
  resize_picture, shade_at, shows_heart,
}

with test_tabs

// A pixel on a doodle's line, measured from the corner of its rectangle.
data Probe { x: F64, y: F64, is_level: Bool = false }

// There's one on each upright of HELLO, and on the cat's ears, crown, chin and whiskers.
const on_hello: List<Probe> = [
  (4.0, 14.0), (33.0, 14.0), (54.0, 27.0), (94.0, 34.0), (125.0, 31.0), (152.0, 26.0),
  (184.0, 26.0),
].map(((x, y)) => Probe { x, y })

const on_cat: List<Probe> = [
  Probe { x: 29.0, y: 24.0 },
  Probe { x: 103.0, y: 24.0 },
  Probe { x: 66.0, y: 22.0, is_level: true },
  Probe { x: 80.0, y: 88.0, is_level: true },
  Probe { x: 8.0, y: 56.0, is_level: true },
  Probe { x: 124.0, y: 56.0, is_level: true },
]

const usual_hello = Point(49.0, 161.0)
const usual_cat = Point(465.0, 202.0)
const top_left = Point(38.0, 18.0)

fn cross_hello(tab: BrowserTab) { draw(tab, [(40.0, 200.0), (220.0, 200.0)]) }

// How much darker each probe is than the glass on both sides of its line.
fn shades(tab: BrowserTab, probes: [Probe], corner: Point) -> List<Int> {
  probes.map(probe => {
    (across, down) = if probe.is_level { (0.0, 7.0) } else { (7.0, 0.0) }
    shade_at(tab, corner.x + probe.x, corner.y + probe.y, across: across, down: down)
  })
}

fn expect_whole(tab: BrowserTab, probes: [Probe], corner: Point) {
  expect shades(tab, probes, corner).filter(shade => shade <= 18) == []
}

fn expect_only_fog(tab: BrowserTab, probes: [Probe], corner: Point) {
  expect shades(tab, probes, corner).filter(shade => shade.abs() >= 10) == []
}

fn expect_hello_has_moved(tab: BrowserTab) {
  expect_whole(tab, on_hello, top_left)
  expect_only_fog(tab, on_hello[..2], usual_hello)
  expect_whole(tab, on_cat, usual_cat)
}

test "a line 22 cells below HELLO, or one that's taken back, moves neither doodle" {
  set_time_limit(2m)
  tab = open_with_heart()
  if each(true, false) {
    draw(tab, [(60.0, 260.0), (220.0, 260.0)])
  } else {
    cross_hello(tab)
    tab.click("Take back")
  }

  breathe(tab)
  expect_whole(tab, on_hello, usual_hello)
  expect_whole(tab, on_cat, usual_cat)
}

test "a line through HELLO moves it, and neither the line nor its link changes" {
  set_time_limit(2m)
  tab = open_with_heart()
  cross_hello(tab)
  expect_only_fog(tab, on_hello[..2], usual_hello)
  expect_only_fog(tab, on_hello, top_left)
  expect_only_fog(tab, on_cat, usual_cat)
  expect link(tab) == "AAACQ6HsBnHs"
  tab.click("Dismiss")
  breathe(tab)
  expect_hello_has_moved(tab)

  // A street light shines through the line's right end, so that's less dark.
  for x in 40..=220 by 20 {
    least_shade = if x == 220 { 15 } else { 25 }
    expect brightness(tab, F64(x), 187.0) - brightness(tab, F64(x), 200.0) > least_shade
  }

  expect link(tab) == "AAACQ6HsBnHs"
}

test "a line 5 cells below HELLO moves it too" {
  set_time_limit(2m)
  tab = open_with_heart()
  draw(tab, [(60.0, 243.0), (220.0, 243.0)])
  breathe(tab)
  expect_hello_has_moved(tab)
}

test "where there's no room, no part of either doodle shows" {
  set_time_limit(3m)
  tab = open_with_heart()
  for y in 20..=420 by 50 { draw(tab, [(10.0, F64(y)), (630.0, F64(y))]) }
  breathe(tab)

  // These probes fall between the lines. Drips darken the glass beside some, so this looks only for
  // a doodle's shade, and doodle.tests looks at every cell.
  expect shades(tab, on_hello[2..], usual_hello).all(shade => shade < 10)
  expect shades(tab, on_cat[3..4], usual_cat).all(shade => shade < 10)
  expect shades(tab, on_hello, top_left).all(shade => shade < 10)
}

// The second of these spots is just where HELLO goes, and is still white when it gets there.
test "an earlier breath on a spot that showed no doodle doesn't stop HELLO from moving whole" {
  set_time_limit(2m)
  tab = open_with_heart()
  (x, y) = each((320.0, 390.0), (130.0, 50.0))
  breathe_on(tab, x, y)
  cross_hello(tab)
  breathe(tab)
  expect_hello_has_moved(tab)
}

test "a breath on one spot shows part of HELLO only once it has come out, clear of the line" {
  set_time_limit(5m)
  tab = open_with_heart()
  cross_hello(tab)
  breathe_on(tab, 70.0, 180.0)
  expect_only_fog(tab, on_hello[..2], usual_hello)
  breathe_on(tab, 70.0, 50.0)
  expect_only_fog(tab, on_hello, top_left)
  breathe(tab)

  // The mist hides it again, and the wait is quicker in a small window.
  tab.resize(240, 240)
  wait(1m)
  resize_picture(tab, 640, 440)
  breathe_on(tab, 70.0, 50.0)
  expect_whole(tab, on_hello[..2], top_left)
  expect_only_fog(tab, on_hello[5..], top_left)
}

test "a right click that grazes HELLO leaves no scrap of it, and it can still move whole" {
  set_time_limit(2m)
  tab = open_with_heart()
  breathe_on(tab, 130.0, 298.0)
  draw(tab, [(118.0, 150.0), (118.0, 218.0)])
  breathe(tab)
  expect_hello_has_moved(tab)

  // The foot of the E would be here, on both sides of the line's end.
  expect_only_fog(
    tab,
    [107.0, 129.0].map(x => Probe { x, y: 220.0, is_level: true }),
    Point(0.0, 0.0),
  )
}

test "a right click on HELLO shows no letter, and Breathe then brings out all of it" {
  set_time_limit(2m)
  tab = open_with_heart()
  breathe_on(tab, 60.0, 200.0)
  expect_only_fog(tab, on_hello[..3], usual_hello)
  is_in_the_way = each(true, false)
  if is_in_the_way { draw(tab, [(230.0, 240.0)]) }
  breathe(tab)
  expect_whole(tab, on_hello, if is_in_the_way { top_left } else { usual_hello })
  expect_only_fog(tab, on_hello, if is_in_the_way { usual_hello } else { top_left })
}

test "a right click brings out the cat only if it reaches all of it" {
  set_time_limit(2m)
  tab = open_with_heart()
  x = each(531.0, 470.0)
  breathe_on(tab, x, 250.0)
  if x == 470.0 {
    expect_only_fog(tab, on_cat, usual_cat)
    breathe(tab)
  }

  expect_whole(tab, on_cat, usual_cat)
}

test "a doodle that has come out stays, even if it's then drawn over" {
  set_time_limit(2m)
  tab = open_with_heart()
  breathe(tab)
  draw(tab, [(40.0, 222.0), (60.0, 222.0)])
  breathe(tab)
  expect_whole(tab, on_hello, usual_hello)
  expect_only_fog(tab, on_hello, top_left)
}

test "Undo returns the doodles with their glass, and cleaned glass has none" {
  set_time_limit(2m)
  tab = open_with_heart()
  cross_hello(tab)
  tab.click("Clean the glass")
  is_undone = each(true, false)
  tab.click(if is_undone { "Undo" } else { "Dismiss" })
  breathe(tab)
  if is_undone { return expect_hello_has_moved(tab) }
  for corner in [usual_hello, top_left] { expect_only_fog(tab, on_hello, corner) }
  expect_only_fog(tab, on_cat, usual_cat)
}

test "in a tall picture, a line that has misted over moves the cat" {
  set_time_limit(16m)
  tab = open_with_heart(width: 440, height: 640)
  draw(tab, [(60.0, 500.0), (220.0, 500.0)])

  // The wait is quicker in a small window.
  tab.resize(240, 240)
  wait(5m)
  resize_picture(tab, 440, 640)
  breathe(tab)
  expect_whole(tab, on_hello, Point(133.0, 107.0))
  expect_only_fog(tab, on_cat[..4], Point(66.0, 450.0))
  expect_whole(tab, on_cat, Point(238.0, 394.0))
}

test "Undo returns a heart that was cut short, which goes no further, and both doodles" {
  set_time_limit(2m)
  tab = open_car()
  tab.reload()
  wait(800ms)
  if each(true, false) { tab.press("c") } else { tab.visit(message_address) }
  wait(200ms)
  expect not shows_heart(tab)
  tab.click("Undo")
  wait(4s)
  expect shows_heart(tab) and tab.is_disabled("Take back")

  // These are low on the heart's first half, and at the top of its second.
  expect shade_at(tab, 276.0, 211.0).abs() < 10
  expect shade_at(tab, 385.0, 128.0, across: 0.0, down: 14.0).abs() < 10
  breathe(tab)
  expect_whole(tab, on_hello, usual_hello)
  expect_whole(tab, on_cat, usual_cat)
}

import test_tabs { css, role, wait }

import ./helpers { breathe, brightness, draw, draw_bar, open_car, send }

with test_tabs

test "cleaning leaves no drawing and no ghost, and stops the opening picture" {
  tab = open_car()
  draw_bar(tab)
  tab.click("Clean the glass")
  breathe(tab)
  expect (brightness(tab, 140.0, 50.0) - brightness(tab, 140.0, 37.0)).abs() < 12

  // These points are on the second half of the heart, and beside it.
  expect (brightness(tab, 385.0, 128.0) - brightness(tab, 385.0, 114.0)).abs() < 12
}

test "the photo is a PNG that's as large as the canvas" {
  tab = open_car()
  tab.click("Save a photo")
  wait(300ms)
  [photo] = tab.downloads() else panic("there should be one download")
  expect photo.name == "foggy-windshield.png" and photo.body[1..4] == "PNG".bytes
  expect photo.body.be32(16) == 640 and photo.body.be32(20) == 440
}

test "keys step through the switches, once for each press, and open the help" {
  tab = open_car()
  for speed in ["Slow", "Fast", "Off"] {
    tab.press("w")
    expect tab.attribute(speed, "aria-pressed") == "true"
  }

  tab.key_down("f")
  tab.key_repeat("f")
  tab.key_up("f")
  expect tab.attribute("Palm", "aria-pressed") == "true"
  tab.press("?")
  expect tab.is_visible(role(:dialog))
  tab.click("Back to the glass")
  expect not tab.is_visible(role(:dialog))
}

test "sound starts off, and can be switched on and off again and again" {
  tab = open_car()
  for is_on in ["false", "true", "false", "true"] {
    expect tab.attribute("Sound", "aria-pressed") == is_on
    tab.click("Sound")
    wait(100ms)
  }
}

test "Take back and Put back work by button and by each of their keys, and Help lists those" {
  tab = open_car()
  for x in [100.0, 200.0] { draw(tab, [(x, 50.0)]) }
  for (take_back, put_back) in [
    ("z", "y"), ("ctrl+z", "ctrl+shift+z"), ("meta+z", "meta+shift+z"),
  ] {
    tab.press(take_back)
    expect send(tab) == [[(100.0, 150.0)]]
    tab.press(put_back)
    expect send(tab) == [[(100.0, 150.0)], [(200.0, 150.0)]]
  }

  // The keys still work once the button that has the focus is disabled.
  for _ in 0..2 { tab.click("Take back") }
  expect tab.is_disabled("Take back")
  tab.press("y")
  tab.click("Put back")
  expect tab.is_disabled("Put back") and send(tab).size == 2
  tab.press("?")
  expect tab.texts(css("dialog dt"))[8..] == ["Take back", "Put back", "Take back", "Put back"]
  expect tab.texts(css("dialog dd"))[8..] == ["Z", "Y", "Ctrl Z", "Ctrl Shift Z"]
}

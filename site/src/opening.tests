import test_tabs { css, wait }

import ./helpers {
  bar_link, breathe, brightness, canvas, draw, draw_bar, is_clear, link, message_address, open_car,
  send, shows_heart,
}
import ./point { Point }
import ./stroke { Stroke }

with test_tabs

test "a friend who opens the link sees only fog, until they breathe" {
  sender = open_car()
  draw(sender, [(100.0, 50.0), (100.0, 350.0)])
  sent = link(sender)
  sender.close()

  // The line arrives in the middle of the glass.
  tab = open_car("/#{sent}")
  expect tab.texts(css(".hint p")) == ["Someone left you a message. Breathe on the glass."]
  expect (brightness(tab, 305.0, 80.0) - brightness(tab, 320.0, 80.0)).abs() < 10
  breathe(tab)
  expect brightness(tab, 305.0, 80.0) - brightness(tab, 320.0, 80.0) > 25

  // The page's own hidden word isn't there.
  expect (brightness(tab, 64.0, 178.0) - brightness(tab, 53.0, 178.0)).abs() < 10
}

test "the link has just what the visitor has drawn since cleaning, and Undo brings that back" {
  tab = open_car()
  tab.click("Palm")
  draw_bar(tab)
  tab.point_at(canvas(), 300.0, 300.0)
  tab.click("Clean the glass")
  tab.click("Send as a secret")
  expect tab.is_visible("Draw your secret first.") and tab.copied() is none
  tab.click("Undo")
  expect message.decode(link(tab))
    == [Stroke { radius: 26.0, points: [Point(100.0, 150.0), Point(180.0, 150.0)] }]
}

test "a link that's opened over a drawing offers Undo, and so does going forward to it again" {
  tab = open_car()
  draw_bar(tab)
  for is_first_time in [true, false] {
    if is_first_time { tab.visit("/#AAABQwDB") } else { tab.forward() }
    wait(200ms)
    expect not is_clear(tab, 140.0, 50.0)
    tab.click("Undo")
    wait(600ms)
    expect is_clear(tab, 140.0, 50.0) and tab.count(css(".hint p")) == 0
    tab.click("Dismiss")
    tab.back()
  }
}

test "a message that's cleaned away unread comes back with its hint" {
  tab = open_car("/#AAABQwDB")
  expect tab.count("Undo") == 0
  tab.press("c")
  expect tab.count(css(".hint p")) == 0
  tab.click("Undo")
  expect tab.texts(css(".hint p")) == ["Someone left you a message. Breathe on the glass."]
}

test "a link that has lost its last stroke says so, and doesn't show the rest as the message" {
  sender = open_car()
  for x in [100.0, 200.0] { draw(sender, [(x, 50.0), (x, 350.0)]) }
  sent = link(sender)
  sender.close()

  tab = open_car("/#{sent.first_bytes(sent.size - 8)}")
  expect tab.is_visible("This link's message can't be read. It may have been cut short.")
  expect tab.texts(css(".hint p")) == ["Draw in the fog with your finger."]
}

test "a damaged link says so, and the page opens as usual" {
  tab = open_car("/#QwD")
  expect tab.is_visible("This link's message can't be read. It may have been cut short.")
  expect tab.texts(css(".hint p")) == ["Draw in the fog with your finger."]
}

test "a link that has been sent still opens, and a breath shows its two bars" {
  tab = open_car(message_address)
  expect tab.texts(css(".hint p")) == ["Someone left you a message. Breathe on the glass."]
  breathe(tab)
  for x in [270.0, 370.0] {
    expect brightness(tab, x - 15.0, 310.0) - brightness(tab, x, 310.0) > 25
  }
}

test "a word, or a link with no count, gives the warning and the usual heart" {
  tab = open_car("/#{each("RzmIBzpQSMmICMpQ", "main", "help")}")
  expect tab.is_visible("This link's message can't be read. It may have been cut short.")
  expect tab.texts(css(".hint p")) == ["Draw in the fog with your finger."]
  wait(1s)
  expect shows_heart(tab)
}

test "going to an address that isn't a message leaves the drawing alone" {
  tab = open_car()
  draw_bar(tab)
  tab.visit("/#{each("main", "picture", "%", "%FF")}")
  wait(200ms)
  expect tab.is_visible("This link's message can't be read. It may have been cut short.")
  expect is_clear(tab, 140.0, 50.0) and tab.count("Undo") == 0
  expect send(tab) == [[(100.0, 150.0), (180.0, 150.0)]]
}

test "a reply that's drawn on an unread message keeps its hint, and sends none of it" {
  tab = open_car(message_address)
  tab.click("Send as a secret")
  expect tab.is_visible("Draw your secret first.") and tab.copied() is none
  tab.click("Dismiss")
  draw_bar(tab)
  expect tab.texts(css(".hint p")) == ["Someone left you a message. Breathe on the glass."]
  expect link(tab) == bar_link
}

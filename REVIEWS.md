# Reviews

## 2027-01-08, of f59eb28

I read the spec, the tickets and the code, and drove the built page in Chromium with a mouse and
keys. I tried the doodles in nine window sizes, after earlier breaths and right clicks, and with
Take back and Put back. I also tried odd addresses, a link near its limit, Clean twice, Undo among
other notices, keys with modifiers or with Help open, and large scribbles. In 280 random steps of
drawing, Take back, Put back, breath, wipers, turning, Clean and Undo, Send always gave the right
link. Nothing panicked. I didn't try touch, sound or Photo, and only read the rules on water and
grip.

Places are in pixels. Unless it says otherwise, each case begins on a newly opened picture of 640 by
440, once the heart is drawn, with the middle tip.

### Bugs

**1. A right click that only grazes a doodle leaves a stray scrap in place of it.**

- Input: right click at (130, 298), and wait two seconds. No letter shows, and the white patch's rim
  is just a little flatter at the top. Draw from (40, 200) to (220, 200), and press Breathe.
- Right answer: all of HELLO comes out somewhere else, as it does if the click is at (130, 300). The
  ticket has a doodle come out whole or be left out whole, "for a breath on one spot too". README.md
  excepts one that has already shown in part, but the visitor has seen nothing that they could
  avoid.
- What it did: HELLO is nowhere, though the top left is empty. A dash about 24 pixels long, from the
  foot of the E, comes out at (119, 219), just under the line. With a line from (118, 150) to
  (118, 218) instead, the dash comes out across the line's end, which the ticket says must never
  happen. A click at (130, 295) leaves two scraps.

**2. Opening a link again in the same tab does nothing, and says nothing.**

- Input: open `#AAAERzmIBzpQSMmICMpQ`, and Clean, as someone would to write a reply. Once Undo has
  gone, go to the same link again in that tab, and press Breathe. I navigated through Chromium's
  debugging protocol, as a typed address and as a followed link.
- Right answer: "Someone left you a message", and a breath shows its two bars. README.md says that
  opening a link in the same tab replaces the glass, and that whoever opens one sees it on
  breathing.
- What it did: there's no hint or warning, and the breath shows only fog, so the link seems to be
  empty. It's a small fault, since the link still opens in a new tab.

### For the owner to decide

README.md names each of these gaps.

1. **Should a doodle that the mist has hidden again come out across a new drawing?** Press Breathe,
   and wait 40 seconds, by when no doodle shows. Draw a house through (80, 260), (80, 180),
   (140, 130), (200, 180), (200, 260) and (80, 260), and press Breathe. HELLO is scrawled right
   through it, which is the ticket's own complaint. So its "never" holds only until the first
   Breathe. Put back does it too: draw from (40, 200) to (220, 200), take that back, breathe, wait,
   put it back and breathe. This is README.md's open question, and matters more than either bug.
2. **May half a doodle stay?** Right click at (60, 200), draw a dot at (230, 240), and press
   Breathe. The glass says "HE", though the dot touches no letter. The ticket asks for whole or not
   at all.
3. **May Take back freeze the page for seconds after many breaths?** Its ticket says "within a
   second". Press Breathe every two seconds, then draw one palm stroke that zigzags six times across
   the picture, and press Z. That took 0.2 s after no breaths, 1.7 s after 10, and 4.5 s after 30.
   After 30, one straight palm line across the picture took 1.1 s, and a short finger line 0.2 s.
   Taking back a like zigzag that had had 100 breaths over it, a second apart, took 14 s.
4. **Is it all right that a house on a laptop costs the visitor HELLO?** In a window of 1366 by 650,
   draw a house from x = 170 to 427 and y = 128 to 405, and breathe. There's no room, so HELLO is
   left out. That keeps the rule, but the ticket's cases are all in a taller picture than a
   laptop's.

# Reviews

## 2027-01-08, of f59eb28

I read the spec, the tickets and the code, and drove the built page in Chromium with a mouse and
keys. I tried the doodles in nine window sizes, after earlier breaths and right clicks, and with
Take back and Put back. I also tried odd addresses, a link near its limit, Clean twice, Undo among
other notices, keys with modifiers or with Help open, and large scribbles. In 280 random steps of
drawing, Take back, Put back, breath, wipers, turning, Clean and Undo, Send always gave the right
link. Nothing panicked. I didn't try touch, sound or Photo, and only read the rules on water and
grip.

Places are in pixels. Unless it says otherwise, each case begins on a newly opened picture of 640 by
440, once the heart is drawn, with the middle tip.

### Bugs

**1. A right click that only grazes a doodle leaves a stray scrap in place of it.**

- Input: right click at (130, 298), and wait two seconds. No letter shows, and the white patch's rim
  is just a little flatter at the top. Draw from (40, 200) to (220, 200), and press Breathe.
- Right answer: all of HELLO comes out somewhere else, as it does if the click is at (130, 300). The
  ticket has a doodle come out whole or be left out whole, "for a breath on one spot too". README.md
  excepts one that has already shown in part, but the visitor has seen nothing that they could
  avoid.
- What it did: HELLO is nowhere, though the top left is empty. A dash about 24 pixels long, from the
  foot of the E, comes out at (119, 219), just under the line. With a line from (118, 150) to
  (118, 218) instead, the dash comes out across the line's end, which the ticket says must never
  happen. A click at (130, 295) leaves two scraps.

**2. Opening a link again in the same tab does nothing, and says nothing.**

- Input: open `#AAAERzmIBzpQSMmICMpQ`, and Clean, as someone would to write a reply. Once Undo has
  gone, go to the same link again in that tab, and press Breathe. I navigated through Chromium's
  debugging protocol, as a typed address and as a followed link.
- Right answer: "Someone left you a message", and a breath shows its two bars. README.md says that
  opening a link in the same tab replaces the glass, and that whoever opens one sees it on
  breathing.
- What it did: there's no hint or warning, and the breath shows only fog, so the link seems to be
  empty. It's a small fault, since the link still opens in a new tab.

### For the owner to decide

README.md names each of these gaps.

1. **Should a doodle that the mist has hidden again come out across a new drawing?** Press Breathe,
   and wait 40 seconds, by when no doodle shows. Draw a house through (80, 260), (80, 180),
   (140, 130), (200, 180), (200, 260) and (80, 260), and press Breathe. HELLO is scrawled right
   through it, which is the ticket's own complaint. So its "never" holds only until the first
   Breathe. Put back does it too: draw from (40, 200) to (220, 200), take that back, breathe, wait,
   put it back and breathe. This is README.md's open question, and matters more than either bug.
2. **May half a doodle stay?** Right click at (60, 200), draw a dot at (230, 240), and press
   Breathe. The glass says "HE", though the dot touches no letter. The ticket asks for whole or not
   at all.
3. **May Take back freeze the page for seconds after many breaths?** Its ticket says "within a
   second". Press Breathe every two seconds, then draw one palm stroke that zigzags six times across
   the picture, and press Z. That took 0.2 s after no breaths, 1.7 s after 10, and 4.5 s after 30.
   After 30, one straight palm line across the picture took 1.1 s, and a short finger line 0.2 s.
   Taking back a like zigzag that had had 100 breaths over it, a second apart, took 14 s.
4. **Is it all right that a house on a laptop costs the visitor HELLO?** In a window of 1366 by 650,
   draw a house from x = 170 to 427 and y = 128 to 405, and breathe. There's no room, so HELLO is
   left out. That keeps the rule, but the ticket's cases are all in a taller picture than a
   laptop's.

## 2027-01-08, of 97a23e1

I looked where the review above didn't, in the built page in Chromium. I tried ten fingers at once,
a long press, a pen, nine small or odd window sizes, Photo, and Sound, whose output I measured but
didn't hear. I also tried a slow processor, a hidden tab, leaving and coming Back, a graphics reset,
and five minutes of scribbling, 268,000 cells in all, which took a frame from 23 ms to about 40.
Nothing panicked.

A test that I didn't commit ran water and grip through 8,640 ticks of random strokes and breaths.
Running neither made nor lost water, held beads stayed, and heavy ones went downhill within the top
speed. Water drained only at the bottom, and every drip had stopped two minutes later.

The code hasn't changed, so the bugs and questions above still stand. Cases begin as they do there.

### Bugs

**1. A stroke that's drawn while the page is busy loses its shape, so a circle becomes a dot.**

- Input: press Breathe five times, two seconds apart. With the palm, draw one stroke through
  (30, 60), (610, 120), (30, 180), (610, 240), (30, 300), (610, 360) and (30, 400). Choose the
  middle tip, wait a second, and press Z. After 0.3 s, draw a circle of radius 60 around (140, 100),
  from (200, 100) and back, in 0.6 s. I sent it as 72 mouse moves, without waiting for the page.
- Right answer: the circle, even if it shows late. README.md says that a link holds all that you
  drew in the picture, and follows a stroke to within 4 cells.
- What it did: the glass has one dot at (200, 100), and so has the link, with no warning. On an idle
  page the same circle has 29 points. How much is lost depends on the machine: after two breaths, a
  like circle lost over half its round to one straight line. It needs no Take back, either. With the
  processor slowed four times, as for a cheap phone, one drawn during a breath had only 8 points.

**2. After the browser's graphics are reset, the picture stays broken, and strokes show in the wrong
place.**

- Input: in a window of 1280 by 800, draw a V. Have the graphics process restart, as it does when a
  driver resets. I used the debugging protocol's `Browser.crashGpuProcess`, with an accelerated
  canvas (`--use-gl=angle --use-angle=swiftshader --ignore-gpu-blocklist --enable-gpu-rasterization
  --enable-unsafe-swiftshader`). Wait 15 seconds, and draw from (900, 500) to (1100, 600).
- Right answer: the picture as before, with the line under the pointer, since the browser has
  restored the canvas by then.
- What it did: the street, the car and the beads are gone. The fog is a gray slab of half the size,
  at the left of a black page, and the line shows from (450, 390) to (550, 440). It was still so ten
  seconds later. Resizing the window mends it, but nothing says so, and the obvious cure, a reload,
  loses the drawing.

### For the owner to decide

1. **May wiping the glass hide a ghost for good?** Open `#AAAERzmIBzpQSMmICMpQ`. With the palm, wipe
   to and fro between x = 230 and 410, at y = 140, 180, 220, 260 and 300, as anyone might on a foggy
   window. Wait four minutes, and breathe. There's one even patch, with only the bars' tips outside
   it. Take back returns them. README.md says that no finger erases a ghost, but its proof only
   keeps the oil, so it allows this.
2. **Should a double click on Undo be safe?** Draw two lines, press Z twice, and Clean. Double click
   Undo. The second click draws a dot at (545, 53), so both lines can never be put back, and the
   link is that dot. If you drew something after Clean, the second click lands on the next Undo
   instead, and undoes the first.
3. **Should Space or Enter clean the glass after you've drawn on it?** Click Clean, draw with the
   mouse, and press Enter, which Help says breathes on a spot. The button still has the focus, so
   the new drawing is cleaned away, with six seconds to undo it. Space does the same. Help does say
   to Tab to the glass first.
4. **May resizing in mid stroke draw a line?** Tab to the glass, hold Space, and press the right
   arrow briefly. Still holding Space, make the picture 440 by 640, and press it again. The stroke
   and its link gain a diagonal of about 70 cells that nobody drew.

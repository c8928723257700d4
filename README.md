# Finger on a Foggy Windshield

This is a web page for anyone who drew on car windows as a child. You're in a parked car on a rainy
night. Draw in the fog, and the street's blurred lights show through. The water that your finger
pushes aside gathers into beads, which merge, grow heavy and run down your picture. You can also
send a drawing to a friend, who sees nothing until they breathe on the glass.

## Try it

You need Stet, which is the language that it's written in, and Node 22.15 or later.

1. Run `stet run --watch` in this folder, and open <http://127.0.0.1:8080>. The page draws a heart.
2. Drag across the fog with a mouse or a finger, and watch your line drip.
3. Press **Breathe**. The glass fogs over, and the ghost of your line shows in it. So do two doodles
   that someone left before you, if there's room for them.
4. Press **Send**, which copies a link to your drawing. Paste it into a new tab, and press
   **Breathe** there to see it.
5. Open <http://127.0.0.1:8080/#AAAERzmIBzpQSMmICMpQ> in a new tab. It says "Someone left you a
   message", and **Breathe** shows two upright lines.

Those links work only on your own machine. To share the page, run `stet release`, and put the site
that it writes to site/dist on a host that has https.

## What's proved, in short

Stet proves these for every input:

- Beads that merge hold exactly the sum of their water, and a bead runs only once it outweighs the
  grip of the glass beneath it.
- The wipers change nothing on the inside, and no finger, drip, breath or wait erases a ghost.
- A doodle comes out whole or not at all, and not across what you've drawn.
- Take back removes one stroke and keeps every other, and Put back returns it to what Send reads.
- You draw only in the picture, and an address that isn't a whole message leaves the glass alone.

The rest is only tested. That includes all the painting, the controls, turning a drawing into a link
and back, and finding room for a doodle. Each rule below says just where its proof stops.

## The rules

The glass is 640 *cells* across, which span the picture's longer side, and time passes in *ticks*,
60 to a second. A finger leaves *oil* on the glass, which a breath shows as a *ghost*. The glass's
*history* lists what has touched it. The *saved lines* are the record of your strokes that Send
reads.

The proofs are about calls that return. They don't show that the code never panics. Those about the
page's state also rely on Stet's model of a page, which is experimental. No rule is left to a check
at run time, except the one that says so.

### Drawing

Draw with a mouse, a pen or several fingers at once, in three widths (F). By keyboard, Tab to the
glass, hold Space and use the arrow keys. A drawing mists over in three or four minutes.

Once you've pressed on the glass, Enter and Space press no button until you next click one or reach
one by keyboard. They draw and breathe only if you've reached the glass by Tab.

**A finger draws only while it's over the picture.** A stroke that leaves stops at the edge, and
leaves its water there. If it comes back while still held, it goes on from where it comes in. The
picture is the canvas's whole rectangle, so a line behind the mirror or the car's frame still
counts, and a friend may see it. It's the middle of a fingertip that counts, so its rim can reach
past the edge. The opening heart is drawn whole in any window.

What resizing hides stays on the glass and in the link. If resizing uncovers the place where a held
pointer was outside, its stroke starts again where the pointer is next seen.

- Proved: a visitor's finger is pressed and dragged only to places in the picture as it is at that
  moment. After each move, a held pointer is drawing if it's in the picture, and otherwise isn't.
- Checked on every call: that the point found for a line's crossing of an edge is in the picture.
- Proved: a finger that leaves the picture and comes back neither makes nor loses any water.
- Checked by the compiler: nothing else draws with a finger but the opening heart and Put back,
  which repeats a stroke that was in the picture when you drew it.
- Only tested: where the picture's edges are, where a line crosses them, and where a finger leaves
  its water.

**Your stroke follows your hand, on the glass and in the link, however busy the page is.** It may
show late, but it takes the whole path of your mouse, pen or finger.

- Only tested: the built page gives the same lines for random strokes by mouse, pen and fingers,
  whether it's idle, blocked or slowed four times. Fingers that come back into the picture within
  one frame may be listed in either order.

### Beads and drips

**When beads merge, the new bead holds exactly the sum of their water.**

- Proved: however long a chain of merges is, the new bead holds the sum of just the beads that it
  touched and swallowed, and every other bead is left as it was.
- Proved: drawing and dripping neither make nor lose water. Every unit is in the mist, in a bead, on
  a finger, or counted as drained away. Take back is outside this sum, since it brings back mist and
  removes beads.
- Proved: a breath adds a quarter to the water of the still beads that it feeds, and feeds no
  running one. So a drip can't swell without limit by keeping pace with it.
- Proved: when beads dry, each loses the same amount, and only those left empty disappear.
- Only tested: that water drains away only off the bottom, that a breath feeds a bead once if it
  neither moves nor merges, how often beads dry, and how fast the mist changes. So there's no proof
  of the total over a whole tick.

**A bead runs only once it outweighs the grip of the glass beneath it.**

- Proved: through a whole tick, even while others run, each bead stays in its place unless it
  outweighs its grip, merges with one that it's touching, or dries up. During a breath it's weighed
  with what it has just gained.
- Proved: grip is read from the cell just under a bead's lower edge, and is less for wetter glass.
  The beads chosen to run are exactly those that outweigh it.
- Proved: merging, breath and drying never put a bead in a place where there was none.
- Only tested: the formulas for a bead's radius and for distance, which the claims share with the
  code, and that a heavy bead really goes downhill, prefers a wet track and leaves droplets.

**Against the same grip, a heavier drip runs faster, up to 1.3 cells a tick and never more.**

- Proved: one slide moves a bead no more than 1.3 cells, give or take a millionth for rounding,
  however heavy it is and wherever it is on the glass.
- Only tested: that heavier is faster, the speeds themselves, and that a bead slides once a tick.

### Breath and ghosts

Breathe (B) fogs the glass, and shows the ghost of all that was drawn there. Only a finger leaves a
ghost, so a drawing comes back without its drips. A right click, a click with Control held, or Enter
on the glass breathes on one spot, but a long press just draws a dot.

**Ghosts last,** until their stroke is taken back, or Clean, Undo or a link replaces the glass. As
on a real window, one that's under a wider stroke can't be told from that stroke's own, but it's
still there, and shows again if that stroke is taken back.

- Proved: no finger, drip, breath or passing of time removes a ghost's oil, though time fades fresh
  oil to a set level. Nor does resizing the window, choosing a fingertip or Put back. Where the oil
  is at that level or above, breath never thickens the mist past 190, out of 255.
- Proved: a breath always starts, unless one of the same size is already spreading from that spot.
- Only tested: that a finger leaves oil wherever it clears the mist, and that breath whitens the
  glass around it enough for it to show.

### The wipers

**The wipers (W) clear the rain outside, and never remove anything drawn on the inside.**

- Proved: switching the wipers changes nothing inside. Each tick leaves the inside just as it would
  in a car with no wipers, and only the clock decides how many ticks there are.
- Checked by the compiler: nothing else makes time pass inside, and the wipers' buttons can't clean,
  take back, draw or breathe.
- Only tested: which key does what, and reading the clock. One test draws the same picture with and
  without the wipers, and compares its pixels.

### Links

Send (L) copies a link, and whoever opens it sees only fog until they breathe. The drawing is in the
link itself, unencrypted. The proofs stop at the saved lines, so turning those into a link, reading
one back and fitting its message to the window are only tested.

**A link holds all that you've drawn in the picture since cleaning and haven't taken back,** even
what has misted over, and nothing that you drew outside it. The heart is never in one. It follows a
stroke to within 4 cells, and keeps the very point where that leaves the picture or comes in. If
there's more than 40,000 cells of line, Send gives a warning and no link.

- Proved: only places in the picture are added to the saved lines, and no press or move takes one
  away. Drawing the heart doesn't change them.
- Checked by the compiler: nothing else adds a saved line, but Put back.
- Only tested: that every part in the picture gets into the link.

**An address that isn't a whole message never changes what's on the glass.** Anything after `#` that
isn't a whole link, with its count of points, gives a warning.

- Proved: unless the text after `#` begins with a count and has just that many points, it's refused,
  and reading it changes neither the glass nor the saved lines.
- Only tested: that the page then does nothing but warn you, that a whole link does open, and that
  nothing opens unless it's written just as Send writes a link.

### Take back and Put back

Take back (Z or Ctrl+Z, with Command for Ctrl on a Mac) removes your latest stroke, and can be
repeated until none of yours is left. The heart, the doodles and a friend's message aren't yours. A
stroke is all that one finger drew between pressing and letting go, and the latest is the one that
began last. Any that you're still drawing end first.

**A stroke that you've taken back is in no new link and no ghost, until you put it back.** The glass
there looks as if it had never been drawn, because Take back drops it from the history, and works
out the cells under it again from what's left.

- Proved: strokes have numbers, and Take back removes all of the highest-numbered one from both the
  saved lines and the history. It ends any stroke that you're still drawing. Drawing again doesn't
  bring it back into the saved lines.
- Proved: wherever the history says that the stroke left oil, there's then no more than some other
  touch left there. So where nothing else was drawn, there's none.
- Proved: each touch of a finger, each hidden ghost and each doodle's oil is noted in the history.
  The compiler checks that nothing else leaves oil.
- Only tested: that strokes are numbered in the order that they began, that a finger's touches carry
  its stroke's number, and that they're noted just where the oil went.

**Taking back a stroke never harms any other stroke or ghost.** Whatever it crossed stays whole. A
drip that has run clear stays, with its track from where it left the stroke. A track that the stroke
crossed stays whole, and so does one that later ran straight across it. Where a drip ran along the
stroke, that part of its track fogs over too, or it would show where the stroke was.

- Proved: every other stroke stays in the saved lines, and every other stroke and ghost stays in the
  history. Their oil stays on the glass, though it may have faded to the set level.
- Proved: a bead goes, whole, if any part of it is on the stroke or within one cell of its edge.
  Every other bead keeps its place and water.
- Only tested: the mist, and what happens to tracks. Apart from drips, tests find every cell to be
  exactly as it is on glass where the stroke was never drawn, whatever breaths and waits came since.

**Taking back any number of strokes, and then putting them all back, gives the very same link.** Put
back (Y or Ctrl+Shift+Z) draws the last stroke that you took back afresh, in its own place and
width, even where resizing has hidden it. Drawing a new stroke forgets all that could be put back.
Breathing, the wipers, resizing and Send forget nothing.

- Proved: the saved lines are then the same, and in the same order.
- Only tested: that a stroke is drawn on the glass again in its own place and width.

### Clean and Undo

Clean (C) starts again with no ghosts. After that, or after opening a link, there's nothing to take
back or put back.

**Undo is offered for six seconds whenever a drawing is replaced,** whether by Clean, by opening a
link in the same tab, or by Undo itself. F8 takes the keyboard to it. The glass returns with all
that could be taken back or put back on it, even if every stroke had been taken back.

A double click or double tap on Undo counts as one. Any press within half a second and 10 pixels of
a press on Undo does nothing, whether it lands on the glass or on another notice.

- Proved: replacing the glass hands back every stroke and ghost that was on it, and every stroke
  that could be put back. The compiler checks that they're passed on to Undo.
- Only tested: that the button then appears and works, and that a second press is ignored.

### The doodles

Someone has been in this car before you, and a breath brings out their two doodles, HELLO and a cat.
Cleaned glass and a friend's message have none, and Undo returns them with their glass.

**A doodle comes out whole or not at all:** only if one breath reaches all of it, and all of it is
in the picture. Otherwise none of it shows, and it stays free to move. So HELLO, which is wider than
a breath on one spot, waits for Breathe.

Once it has come out it stays, even if it mists over and you draw there, since ghosts last. Nor does
it go back if you take back the stroke that moved it. Any breath then shows the part that it covers.

- Proved: a doodle gives up either all of its dabs of oil to a breath, or none, and then it's just
  as it was. It gives them up only if the breath reaches every one, and always does then if nothing
  is in the way. Just as many dabs go on the glass as were given up.
- Checked by the compiler: only the page's opening hides doodles, and only a breath brings one out.
- Only tested: that each breath is put to each doodle, that "reaches" means within the breath and in
  the picture, out to the dab's rim, and that the breath then makes the oil show. So is Undo's
  returning the hidden doodles.

**A doodle never comes out across what you've already drawn.** You're in its way if the edge of a
stroke of yours is within 10 cells of its rectangle as the breath begins. One that has misted over
counts, but not one taken back, or any bead or drip. It then comes out somewhere else, or is left
out if there's no room. Each breath decides afresh, until the doodle has come out.

The new place is the first that fits, reading the picture like a page, in rows 4 cells apart. HELLO
chooses first. A place fits if it's more than 10 cells from your strokes, from the other doodle, and
from rectangles around the heart, the mirror and both usual places. It also keeps 18 cells from the
picture's top and bottom, and a twentieth of the width plus 6 cells from its sides, where the car's
frame is.

- Proved: a breath leaves a dab only if its middle is more than 10 cells from every touch of yours
  in the history, give or take a hundredth.
- Proved: a doodle moves only if something is in its way and it hasn't come out yet, and only to a
  place that's clear of all that it's told to avoid.
- Only tested: that the dabs' rims keep their distance too, that your touches are marked as yours,
  and that nothing else counts as in the way.
- Only tested: that room is found when there is some, that it's clear of the heart, the other
  doodle, the mirror and the car's frame, and that a doodle keeps its shape and its look.

**Making room changes none of your strokes, and no link.**

- Proved: starting a breath, which is when room is made, changes no saved line, erases no ghost, and
  thickens no mist. Bringing out the doodles changes no bead or finger.
- Only tested: that the cells along your strokes keep just the mist and oil that they had.

### Everything else

Photo (P) saves a PNG, and Sound (S) plays the rain, the wipers and your breath. If the browser
resets its graphics, the picture is painted afresh as soon as they're back, with all that was on the
glass.

These are only tested, as are the rain, the traffic, the controls and all the painting. The page
tests read pixels back from the canvas, and a script finds them the same after a graphics reset.

## Known limits

- Stet's pages are experimental, and this one has been tried only in Chromium. The sound's switch
  and its levels are tested, but nobody has listened to it.
- Nothing is stored, so a reload starts again, and gives no warning first.
- Going again to the link that's already in the address bar does nothing, but a reload opens it.
- Browsers report the moves between frames only on https or localhost. So on plain http, a stroke
  goes straight from each frame's place to the next, and can lose its shape on a busy page.
- While the page is blocked, Chromium can deliver a tap on a button after a stroke that a finger
  drew later. That stroke is whole, but Clean or Take back then acts on it. Undo or Put back returns
  it.
- While a notice shows, Tab goes round between Help and the notice's button, and Shift+Tab is the
  way back to the other controls.
- When one Undo takes another's place, Stet itself drops a tap on the new one for half a second,
  even from a little over 10 pixels away, so you have to tap again.
- Resizing in mid stroke can add a straight piece to the stroke.
- A doodle can be left out for lack of room, on a laptop too. The search can also miss a tight fit:
  a gap with under 4 cells to spare, one by the heart's point, a stroke's round end or the car's
  frame, or one that overlaps a usual place. HELLO may also take the only room that the cat had.
- Taking back a huge stroke after many breaths can take seconds. The time grows with the stroke's
  area and with what has touched it, including recent breaths.

## Timings

These are rough. Take back and Put back were timed on a machine where a frame takes 30 ms.

| What | Time |
|-|-|
| Starting the first breath | 15 ms |
| The same with 200 strokes, or with the longest drawing that a link holds | 50 ms |
| The same with four times that drawing | 180 ms |
| Take back, with 200 handwritten strokes, eight breaths and all their drips | 50 ms |
| Put back, on that glass | 5 ms |
| Taking back a scribble over that whole picture | 1 s, or 4 s by palm |
| Taking back one zigzag by palm, after 30 breaths in a minute | 4.5 s |

## The code

    stet test           # needs Chromium too
    stet test --scripts # also runs the built page from test/, which needs Python 3.11
    stet prove

It's all in site/src.

| Files | What they hold |
|-|-|
| bead, beads, running, pane, turns, glass, finger, breath, inside | The rules for the inside of the glass |
| history, erasing, tracks, stencil, strip | What has touched the glass, and taking a stroke off it |
| doodle, room | When and where a doodle comes out |
| wipers, outside, windshield | The outside, and the claims that keep the two apart |
| street, traffic, heart, passenger, voices | What there is to see and hear |
| stroke, sketch, message, drawing | Drawings as lines, as links, and kept for Put back and Undo |
| point, rect, frame, grid, noise | Geometry, and numbers that look random |
| car, commands, undo, opening, clock, audio | The page's state, and what changes it |
| pointers, keyboard, focus, double_press | Reading the visitor's hands |
| app, picture, dashboard, help | The views, and in app the claims about every handler |
| animation, paint/ | The painting of the canvas |

A file's tests are beside it, and take_back.tests tries Take back and Put back on the page. Page
tests share the steps in helpers.tests, and the others share those at the top of inside.tests. The
scripts in test/ try the built page when it's busy or loses its graphics, and with the mouse's
other buttons.

A new method of `Inside` or `Pane` has to prove that it keeps the ghosts. A new function in car.stet
could still get round the rules on wipers and ghosts, by putting back a copy of an earlier inside or
calling `first_windshield`. So give it a claim like those on its neighbors.

The page uses Stet's look, icons, dialog, toasts, tooltips and shortcuts. It leaves out
extra/gestures, which joins fingers into one pan or pinch, since here each draws its own line. It
also leaves out extra/undo, which returns to an earlier copy of a value. The glass changes at every
tick, and Take back has to keep all that has happened since the stroke.

# Finger on a Foggy Windshield

You're in a parked car on a rainy night. Draw in the fog, and the street's blurred lights show
through. The water that your finger pushes aside gathers into beads, which merge, grow heavy and
run down your picture.

    stet run --watch    # serves it at http://127.0.0.1:8080
    stet test           # needs Node 22.15 or later, and Chromium
    stet prove
    stet release        # writes the site to site/dist

It's written in Stet, whose pages are experimental. It has been tried only in Chromium.

## Using it

- **Draw** with a mouse, or with several fingers at once, in three widths (F). By keyboard, Tab to
  the glass, hold Space and use the arrow keys. A drawing mists over in three or four minutes.
- **Breathe** (B) fogs the glass, and shows the ghost of all that was drawn there. A right click
  breathes on one spot. Someone has been in this car before you.
- **The wipers** (W) clear the rain outside.
- **Clean** (C) starts again with no ghosts, and offers Undo for a few seconds.
- **Send** (L) copies a link to all that you've drawn since cleaning, even what has misted over.
  Whoever opens it sees only fog until they breathe. The drawing is in the link itself, unencrypted.
- **Photo** (P) saves a PNG, and **Sound** (S) plays the rain, the wipers and your breath.

Nothing is stored, so a reload starts afresh.

## The rules that it keeps

The proofs are about calls that return. They don't show that the code never panics.

**When beads merge, the new bead holds exactly the sum of their water.** That's proved, for a pair
and for a chain of merges. It's also proved that drawing and dripping neither make nor lose water:
every unit is in the mist, in a bead, on a finger, or has run off the bottom. Condensation and
drying do change the total, and are only tested.

**A bead runs only once it outweighs the grip of the glass beneath it.** It's proved that the beads
chosen to run at each tick are exactly those that outweigh their grip, that the step which moves a
bead leaves a held one where it is, and that merging never shifts a bead to a place where there was
none. Grip is read from the glass just under the bead's lower edge, and its formula is proved to be
less for wetter glass. The code and the claims share the lookup of that place, which is only
tested. It's also only tested that a heavy bead really goes downhill, and prefers a wet track.

**The wipers never remove anything drawn on the inside.** It's proved that switching them changes
nothing inside, and that each tick leaves the inside just as it would be in a car with no wipers.
It's only tested that the page's controls and its painting keep to that.

**Ghosts last.** It's proved that drying never fades a fingerprint below a set level, and that glass
with such a print holds less breath than clean glass does. That a breath then shows it is only
tested.

The rest is only tested too: where a finger leaves its water, the rain, the traffic, links and the
controls. The page tests read pixels back from the canvas. The sound's switch and its levels are
tested, but nobody has listened to it.

## The code

It's all in site/src.

| Files | What they hold |
|-|-|
| bead, beads, pane, running, glass, finger, breath, inside | The rules for the inside of the glass |
| wipers, outside, windshield | The outside, and the claims that keep the two apart |
| street, traffic, doodles, voices | What there is to see and hear |
| stroke, sketch, message | Drawings as lines, and as links |
| point, frame, noise | Geometry, and numbers that look random |
| car, commands, keyboard, opening, audio | The page's state, and what changes it |
| app, picture, dashboard, help | The views |
| paint/ | The painting of the canvas |

The page uses Stet's look, icons, dialog, toasts, tooltips and shortcuts. It leaves out
extra/gestures, which joins fingers into one pan or pinch, since here each draws its own line. It
also leaves out extra/undo, since the glass changes at every tick and only cleaning can be undone.

// Paints the whole picture, from the street outside to the inside of the car.
import browser

import ../frame { Frame }
import ../windshield { Windshield }
import ./bodywork
import ./drops { Drops }
import ./fog { Fog }
import ./layer { Layer }
import ./scenery { Scenery }

pub type Painter {
  screen: Layer,
  cabin: Layer,
  scenery: Scenery,
  fog: Fog,
  drops: Drops,
  wiped_before: Int,
}

// The fog is slow to set up, and doesn't depend on the size, so it's passed from painter to
// painter.
pub fn Painter.new(
  canvas: HTMLCanvasElement,
  frame: Frame,
  pixels_per_cell: F64,
  fog: Fog,
) -> Painter {
  cabin = Layer(frame, pixels_per_cell)
  bodywork.paint_cabin(cabin)
  screen = Layer.on(canvas, frame, pixels_per_cell)
  Painter {
    screen,
    cabin,
    scenery: Scenery(frame),
    fog,
    drops: Drops(),
    wiped_before: layer.wiped_canvases,
  }
}

// Whether a reset of the browser's graphics has wiped any canvas since this painter was made. Much
// is painted only once, so it then takes a new painter to mend the picture.
pub fn Painter.is_spoiled(self) -> Bool { layer.wiped_canvases != @wiped_before }

// The layers go on from back to front, so nothing outside can cover anything inside.
pub fn Painter.paint(self, windshield: Windshield, seconds: F64) {
  blades = windshield.outside.wipers.blades(@screen.frame)
  @scenery.refresh(seconds)
  @drops.refresh(@scenery.fogged)
  for blade in blades { bodywork.paint_wiper_shadow(@scenery.fogged.pen, blade) }
  @fog.refresh(windshield.inside.glass.pane, @scenery.fogged)

  // The street's layer is coarse. That blurs the rain, so it isn't mistaken for beads on the
  // inside.
  @drops.paint_rain(@scenery.clear.pen, windshield.outside.rain)
  for blade in blades { bodywork.paint_wiper(@scenery.clear.pen, blade) }

  @screen.cover_with(@scenery.clear)
  @screen.pen.draw_image(@fog.pen.canvas, 0, 0)
  @drops.paint_beads(@screen.pen, windshield.inside.glass)
  @screen.cover_with(@cabin)
}

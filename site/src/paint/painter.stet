// Paints the whole picture, from the street outside to the inside of the car.
import browser

import ../frame { Frame }
import ../windshield { Windshield }
import ./fog { Fog }
import ./layer { Layer }
import ./scenery { Scenery }

pub type Painter { screen: Layer, scenery: Scenery, fog: Fog }

pub fn Painter.new(canvas: HTMLCanvasElement, frame: Frame, pixels_per_cell: F64) -> Painter {
  Painter { screen: Layer.on(canvas, frame, pixels_per_cell), scenery: Scenery(frame), fog: Fog() }
}

pub fn Painter.paint(self, windshield: Windshield, seconds: F64) {
  @scenery.refresh(seconds)
  @fog.refresh(windshield.inside.glass.pane, @scenery.fogged)
  @screen.cover_with(@scenery.clear)
  @screen.pen.draw_image(@fog.pen.canvas, 0, 0)
}

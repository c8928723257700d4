// Paints the whole picture, from the street outside to the inside of the car.
import browser

import ../frame { Frame }
import ../windshield { Windshield }
import ./fog { Fog }
import ./layer { Layer }

pub type Painter { screen: Layer, fog: Fog }

pub fn Painter.new(canvas: HTMLCanvasElement, frame: Frame, pixels_per_cell: F64) -> Painter {
  Painter { screen: Layer.on(canvas, frame, pixels_per_cell), fog: Fog() }
}

pub fn Painter.paint(self, windshield: Windshield) {
  pen = @screen.pen
  pen.fill_style = "#0a0e1c"
  pen.fill_rect(0, 0, 640, 640)
  @fog.refresh(windshield.inside.glass.pane, @screen.frame)
  pen.draw_image(@fog.pen.canvas, 0, 0)
}

// Has each frame painted, by a new painter whenever the canvas is resized or wiped.
import browser

import ./car
import ./clock
import ./frame { Frame }
import ./paint/fog { Fog }
import ./paint/painter { Painter }

// Nearly everything is blurred, so more pixels than this would only cost time.
const most_pixels_per_cell = 3.2

pub fn play(canvas: HTMLCanvasElement) {
  fog = Fog()
  start = await Window.next_frame()
  var simulated_to = start
  loop {
    (width, height) = size_in_pixels(canvas)
    car.set_frame(Frame.fitting(width, height))
    painter = Painter(canvas, car.frame, min(width / car.frame.width, most_pixels_per_cell), fog)
    while size_in_pixels(canvas) == (width, height) and not painter.is_spoiled() {
      painter.paint(car.windshield, (simulated_to - start) / 1000.0)
      now = await Window.next_frame()
      simulated_to = clock.advance(simulated_to, now)
    }
  }
}

fn size_in_pixels(canvas: HTMLCanvasElement) -> (F64, F64) {
  ratio = window.device_pixel_ratio
  (F64(max(canvas.client_width, 1)) * ratio, F64(max(canvas.client_height, 1)) * ratio)
}

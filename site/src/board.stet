// The canvas, and the loop that paints it.
import browser
import ./picture/painter { Painter, Setup }
import ./picture/passage { Passage }
import ./picture/point { Point }
import ./rules/levels

const chart = levels.all[9].chart()

fn paint_frames(canvas: HTMLCanvasElement) {
  var painter: Painter? = none
  var last_frame = await Window.next_frame()
  loop {
    now = await Window.next_frame()
    size = Point(F64(canvas.client_width), F64(canvas.client_height))
    setup = Setup { gutter: chart.gutter, size, pixel_ratio: min(window.device_pixel_ratio, 2.0) }
    if painter?.setup != setup { painter = Painter.start(canvas, setup) }
    if edit painter is some(ready) {
      ready.paint(Passage.at_rest(chart.start), (now - last_frame) / 1000.0)
    }

    last_frame = now
  }
}

pub view Board() {
  <canvas role="img" aria-label="The gutter" on.mount={await paint_frames(element)}></canvas>
}

// The canvas: the loop that paints it, and the pointer on it.
import browser
import ./picture/camera { Camera }
import ./picture/layout
import ./picture/painter { Frame, Painter, Setup }
import ./picture/point { Point }
import ./rules/gutter { GapId }
import ./session

fn paint_frames(canvas: HTMLCanvasElement) {
  var painter: Painter? = none
  var last_frame = await Window.next_frame()
  loop {
    now = await Window.next_frame()
    size = Point(F64(canvas.client_width), F64(canvas.client_height))
    pixel_ratio = min(window.device_pixel_ratio, 2.0)
    setup = Setup { gutter: session.chart.gutter, size, pixel_ratio }
    if painter?.setup != setup { painter = Painter.start(canvas, setup) }
    frame = Frame { passage: session.passage, aim: session.aim }
    if edit painter is some(ready) { ready.paint(frame, (now - last_frame) / 1000.0) }
    last_frame = now
  }
}

fn gap_under(event: PointerEvent) -> GapId? {
  camera = Camera(session.chart.gutter, Point(event.width, event.height))
  layout.gap_near(session.chart.gutter, camera.to_street(Point(event.x, event.y)))
}

pub view Board() {
  <canvas
    role="img"
    aria-label="The gutter"
    class.aiming={session.aim is not none}
    on.mount={await paint_frames(element)}
    on.pointermove={session.aim_at(gap_under(event))}
    on.pointerleave={session.aim_at(none)}
    on.click={if gap_under(event) is some(gap) { session.play(:drop(gap)) }}
  ></canvas>
}

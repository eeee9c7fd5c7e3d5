// The canvas: the loop that keeps it painted. It hands the player's input to aiming.stet.
import browser
import ./aiming
import ./hint
import ./picture/painter { Frame, Painter, Setup }
import ./session
import ./viewport { current_camera }

// A browser that resets its graphics gives each canvas back blank, and with a new pen's settings.
var is_wiped = false

fn paint_frames(canvas: HTMLCanvasElement) {
  layer = document.create_element("canvas")
  for surface in [canvas, layer] { surface.on_contextrestored(_ => @is_wiped = true) }

  var painter: Painter? = none
  var last_frame = await Window.next_frame()
  loop {
    now = await Window.next_frame()
    pixel_ratio = min(window.device_pixel_ratio, 2.0)
    setup = Setup { gutter: session.chart.gutter, camera: current_camera(), pixel_ratio }
    if painter?.setup != setup { painter = Painter.start(canvas, layer, setup) }
    if @is_wiped and painter is some(ready) { ready.prime() }
    @is_wiped = false

    is_calm = Window.matches_media("(prefers-reduced-motion: reduce)")
    frame = Frame { passage: session.passage, aim: session.aim, hint: hint.gap, is_calm }
    if edit painter is some(ready) { ready.paint(frame, (now - last_frame) / 1000.0) }
    last_frame = now
  }
}

pub view Board() {
  <canvas
    id="board"
    tabindex="0"
    role="application"
    aria-label="The gutter. The arrow keys aim the twig, and Enter drops it."
    class.aiming={session.aim is not none}
    on.mount={await paint_frames(element)}
    on.pointerdown={aiming.press(event)}
    on.mousedown={aiming.ignore_double_click(event)}
    on.pointermove={aiming.hover(event)}
    on.pointerleave={aiming.leave(event)}
    on.pointerup={aiming.release(event)}
    on.keydown.enter={if not event.repeat { aiming.drop_twig() }}
    on.blur={aiming.lose_focus()}
  ></canvas>
}

// The canvas: the loop that paints it, and the ways to aim the twig on it.
import browser
import page
import ./flip
import ./hint
import ./picture/camera { Camera, Screen }
import ./picture/layout
import ./picture/painter { Frame, Painter, Setup }
import ./picture/point { Point }
import ./rules/gutter { GapId }
import ./session

// A mouse aims by hovering. The others don't, so they need a second step to drop the twig. A stylus
// counts as a finger, even one that can hover.
pub table Device | prompt: Str {
  mouse          | ""
  finger         | " Tap again to drop it."
  keyboard       | " Enter drops it."
}

fn device_of(event: PointerEvent) -> Device {
  if event.touch or event.pen { :finger } else { :mouse }
}

// What last aimed the twig.
pub var device = Device.mouse
var pressed: GapId? = none
var pressed_by = Device.mouse

// A browser that resets its graphics gives each canvas back blank, and with a new pen's settings.
var is_wiped = false

// The picture, the pointer and the arrows all use this. If they measured the canvas separately,
// they could disagree on where a gap is.
fn current_camera() -> Camera {
  box = page.rect("#board") else panic("the canvas is always there")

  // The water runs across a square window, which CSS calls "portrait". So this can't ask for the
  // orientation, as style.css does.
  is_tall = not Window.matches_media("(min-aspect-ratio: 1/1)")
  screen = Screen { canvas: Point(box.width, box.height), is_tall }
  Camera(session.chart.gutter, screen, is_flipped: flip.is_on)
}

fn paint_frames(canvas: HTMLCanvasElement) {
  layer = document.create_element("canvas")
  for surface in [canvas, layer] { surface.on_contextrestored(_ => @is_wiped = true) }

  var painter: Painter? = none
  var last_frame = await Window.next_frame()
  loop {
    now = await Window.next_frame()
    pixel_ratio = min(window.device_pixel_ratio, 2.0)
    setup = Setup { gutter: session.chart.gutter, camera: current_camera(), pixel_ratio }
    if painter?.setup != setup { painter = Painter.start(canvas, layer, setup) }
    if @is_wiped and painter is some(ready) { ready.prime() }
    @is_wiped = false

    is_calm = Window.matches_media("(prefers-reduced-motion: reduce)")
    frame = Frame { passage: session.passage, aim: session.aim, hint: hint.gap, is_calm }
    if edit painter is some(ready) { ready.paint(frame, (now - last_frame) / 1000.0) }
    last_frame = now
  }
}

fn gap_under(event: PointerEvent) -> GapId? {
  layout.gap_near(session.chart.gutter, current_camera().to_street(Point(event.x, event.y)))
}

fn hover(event: PointerEvent) {
  claim if event.touch or event.pen { session.aim == old session.aim and @device == old @device }

  if device_of(event) != :mouse { return }
  @device = :mouse
  session.aim_at(gap_under(event))
}

// After a stylus has gone, Chromium may say that a mouse has too. So this ends only a mouse's
// preview.
fn leave(event: PointerEvent) {
  claim if event.touch or event.pen or @device == :finger { session.aim == old session.aim }

  if device_of(event) == :mouse and @device == :mouse { session.aim_at(none) }
}

fn press(event: PointerEvent) {
  @pressed_by = device_of(event)
  @pressed = if event.button == 0 { gap_under(event) } else { none }
}

// The first click of two may have taken a turn already, or taken away a button that lay over the
// gutter. Only a mousedown counts clicks, and it comes just after the pointerdown. A stylus
// sends one too, but its second tap is meant, however quick.
fn ignore_double_click(event: PointerEvent) {
  if @pressed_by == :mouse and event.click_count > 1 { @pressed = none }
}

// Sliding off a gap before letting go calls the move off.
fn release(event: PointerEvent) {
  // A finger or a stylus takes no turn, unless the gap that it pressed is being tried by a tap.
  spec is_second_tap = old @device == :finger and old session.aim == old @pressed
  claim if (event.touch or event.pen) and not is_second_tap { session.voyage == old session.voyage }

  gap = gap_under(event)
  if @pressed.take() != gap { return }
  is_tapped = @device == :finger and gap == session.aim
  @device = device_of(event)
  session.aim_at(gap)
  if @device == :mouse or is_tapped { drop_twig() }
}

fn drop_twig() {
  if session.aim is some(gap) { session.play(:drop(gap)) }
}

// `direction` is as it looks on the screen. The first press aims just ahead of the boat.
pub fn nudge_aim(direction: Point) {
  if not session.can_play { return }
  gutter = session.chart.gutter
  @device = :keyboard
  Window.focus("board")
  session.aim_at(match session.aim {
    some(gap) => layout.next_gap(gutter, gap, current_camera().street_direction(direction))
    none => gutter.gap_ids().first_where(id => id.from == session.voyage.scene.boat)
  })
}

pub view Board() {
  <canvas
    id="board"
    tabindex="0"
    role="application"
    aria-label="The gutter. The arrow keys aim the twig, and Enter drops it."
    class.aiming={session.aim is not none}
    on.mount={await paint_frames(element)}
    on.pointerdown={press(event)}
    on.mousedown={ignore_double_click(event)}
    on.pointermove={hover(event)}
    on.pointerleave={leave(event)}
    on.pointerup={release(event)}
    on.keydown.enter={if not event.repeat { drop_twig() }}
    on.blur={if @device == :keyboard { session.aim_at(none) }}
  ></canvas>
}

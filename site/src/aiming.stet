// Aims and drops the twig, by mouse, finger, stylus or keys.
import browser
import ./picture/layout
import ./picture/point { Point }
import ./rules/gutter { GapId }
import ./session
import ./viewport { current_camera }

// A mouse aims by hovering. The others don't, so they need a second step to drop the twig. A stylus
// counts as a finger, even one that can hover.
pub table Device | prompt: Str {
  mouse          | ""
  finger         | " Tap again to drop it."
  keyboard       | " Enter drops it."
}

fn device_of(event: PointerEvent) -> Device {
  if event.touch or event.pen { :finger } else { :mouse }
}

// What is trying the gap at `session.aim`. It means nothing while no gap is being tried.
pub var aimed_by = Device.mouse

// A pointer that has gone down on a gap, and hasn't yet come up. It aims at nothing until it does.
data Press { gap: GapId, device: Device }

var held: Press? = none

fn aim(gap: GapId?, device: Device) {
  @aimed_by = device
  session.aim_at(gap)
}

fn gap_under(event: PointerEvent) -> GapId? {
  layout.gap_near(session.chart.gutter, current_camera().to_street(Point(event.x, event.y)))
}

pub fn hover(event: PointerEvent) {
  claim if event.touch or event.pen {
    session.aim == old session.aim and @aimed_by == old @aimed_by
  }

  if device_of(event) == :mouse { aim(gap_under(event), :mouse) }
}

// After a stylus has gone, Chromium may say that a mouse has too. So this ends only a mouse's
// preview.
pub fn leave(event: PointerEvent) {
  claim if event.touch or event.pen or @aimed_by == :finger { session.aim == old session.aim }

  if device_of(event) == :mouse and @aimed_by == :mouse { session.aim_at(none) }
}

pub fn press(event: PointerEvent) {
  gap = if event.button == 0 { gap_under(event) } else { none }
  @held = gap.map(id => Press { gap: id, device: device_of(event) })
}

// The first click of two may have taken a turn already, or taken away a button that lay over the
// gutter. Only a mousedown counts clicks, and it comes just after the pointerdown. A stylus
// sends one too, but its second tap is meant, however quick.
pub fn ignore_double_click(event: PointerEvent) {
  if @held?.device == :mouse and event.click_count > 1 { @held = none }
}

pub fn release(event: PointerEvent) {
  // A finger or a stylus takes no turn, unless the gap that it pressed is being tried by a tap.
  spec is_second_tap = old @aimed_by == :finger and old session.aim == (old @held)?.gap
  claim if (event.touch or event.pen) and not is_second_tap { session.voyage == old session.voyage }

  (gap, device) = (gap_under(event), device_of(event))
  is_tried_by_tap = @aimed_by == :finger and session.aim == gap

  // Sliding off a gap before letting go calls the move off.
  if @held.take()?.gap != gap { return }
  if gap is some(id) and (device == :mouse or is_tried_by_tap) {
    session.play(:drop(id))
  } else {
    aim(gap, device)
  }
}

// `direction` is as it looks on the screen. The first press aims just ahead of the boat.
pub fn nudge(direction: Point) {
  if not session.can_play { return }
  gutter = session.chart.gutter
  Window.focus("board")
  next = match session.aim {
    some(gap) => some(layout.next_gap(gutter, gap, current_camera().street_direction(direction)))
    none => gutter.gap_ids().first_where(id => id.from == session.voyage.scene.boat)
  }

  aim(next, :keyboard)
}

pub fn drop_twig() {
  if session.aim is some(gap) { session.play(:drop(gap)) }
}

// Enter would no longer reach the gutter, so the arrows' preview ends.
pub fn lose_focus() {
  if @aimed_by == :keyboard { session.aim_at(none) }
}

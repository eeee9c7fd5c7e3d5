// Measures the canvas and the window.
import browser
import page
import ./flip
import ./picture/camera { Camera, Screen }
import ./picture/point { Point }
import ./session

// The picture, the pointer and the arrows all use this. If they measured the canvas separately,
// they could disagree on where a gap is.
pub fn current_camera() -> Camera {
  box = page.rect("#board") else panic("the canvas is always there")

  // The water runs across a square window, which CSS calls "portrait". So this can't ask for the
  // orientation, as style.css does.
  is_tall = not Window.matches_media("(min-aspect-ratio: 1/1)")
  screen = Screen { canvas: Point(box.width, box.height), is_tall }
  Camera(session.chart.gutter, screen, is_flipped: flip.is_on)
}

// Finds each gauge a place on the canvas.
import ../rules/drift { Scene }
import ../rules/gutter { GapId, Gutter }
import ./camera { Camera }
import ./gauges { Gauge }
import ./point { Point }

// The shape that's within `radius` of a level line, which runs `reach` each way from `at`. These
// are in the canvas's pixels.
pub data Pill { at: Point, reach: F64 = 0.0, radius: F64 }

pub data Label { gauge: Gauge, pill: Pill }

// `_laid` is where the twig lies, which isn't the scene's twig while the player tries another gap.
pub fn place(camera: Camera, gutter: Gutter, scene: Scene, _laid: GapId?) -> List<Label> {
  gauges.read_all(gutter, scene)
    .map(gauge => Label { gauge, pill: pill_at(camera, gauge, gauge.at) })
}

fn pill_at(camera: Camera, gauge: Gauge, spot: Point) -> Pill {
  // Figures stay large enough to read when the street is drawn small.
  size = max(0.9 * camera.scale, 0.68)
  reach = 3.9 * F64(gauge.text.char_count() - 1) + 0.1
  Pill { at: camera.to_canvas(spot), reach: reach * size, radius: 11.0 * size }
}

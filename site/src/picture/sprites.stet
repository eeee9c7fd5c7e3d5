// Draws the boat, a leaf, the twig and the child.
import browser
import math { pi }
import ./brush { Brush }
import ./camera { Stance }
import ./point { Point }

pub const origin = Point(0.0, 0.0)
const leaf_colors: List<Text> = ["#f08a24", "#d9482b", "#f4bb36", "#e2682a"]

pub fn draw_boat(brush: Brush, at: Point, tilt: F64, size: F64) {
  brush.upright(at, () => {
    brush.pen.scale(size, size)
    wake = (brush.seconds * 0.6).floor_mod(1.0)
    brush.faded(
      1.0 - wake,
      () => brush.oval(Point(0.0, 10.0), 44.0 + 34.0 * wake, 12.0 + 18.0 * wake, "#d8f5ff80"),
    )
    brush.oval(Point(0.0, 11.0), 46.0, 11.0, "#06263c90")

    brush.pen.translate(0, 1.4 * (brush.seconds * 2.3).sin())
    brush.pen.rotate(tilt + 0.06 * (brush.seconds * 1.7).sin())
    (peak, fold) = (Point(0.0, -33.0), Point(0.0, -2.0))
    (stern, bow) = (Point(-33.0, -12.0), Point(33.0, -12.0))
    (aft, fore) = (Point(-18.0, 12.0), Point(18.0, 12.0))
    brush.polygon([stern, bow, fold], "#b9b4a8")
    brush.polygon([peak, Point(-18.0, -2.0), fold], "#ffffff")
    brush.polygon([peak, Point(18.0, -2.0), fold], "#e3ded2")
    brush.polygon([stern, fold, bow, fore, aft], "#fbf7ec")
    brush.polygon([fold, fore, aft], "#ebe5d6")
    brush.polygon([fold, bow, fore], "#d8d2c3")
    brush.line([Point(-21.0, 6.0), Point(21.0, 6.0)], 2.2, "#e0523f")
  })
}

// `number` picks the leaf's color.
pub fn draw_leaf(brush: Brush, at: Point, angle: F64, number: Size) {
  brush.lying(at, angle, () => {
    brush.pen.begin_path()
    brush.pen.move_to(-14, 0)
    brush.pen.bezier_curve_to(-11, -15, 7, -11, 19, 0)
    brush.pen.bezier_curve_to(7, 11, -11, 15, -14, 0)
    brush.stroke(3.0, "#3d1608b0")
    brush.pen.fill_style = leaf_colors[number % leaf_colors.size]
    brush.pen.fill()
    brush.line([Point(-20.0, 1.0), Point(14.0, 0.0)], 1.5, "#6b2a10")
    for x in [-8.0, -1.0] {
      brush.line([Point(x + 6.0, -6.0), Point(x, 0.0), Point(x + 6.0, 6.0)], 0.9, "#6b2a10a0")
    }
  })
}

pub fn draw_twig(brush: Brush, at: Point, angle: F64, size: F64 = 1.0) {
  stem = [Point(-38.0, 2.0), Point(-14.0, -2.0), Point(12.0, 2.0), Point(38.0, -3.0)]
  shoot = [Point(12.0, 2.0), Point(23.0, 11.0), Point(31.0, 13.0)]
  brush.lying(at, angle, () => {
    brush.pen.scale(size, size)
    brush.line(stem, 13.0, "#24120a")
    brush.line(shoot, 8.0, "#24120a")
    brush.line(stem, 9.0, "#a9692f")
    brush.line(shoot, 4.5, "#a9692f")
    brush.line(stem.map(point => point + Point(0.0, -2.0)), 2.5, "#dda566")
    brush.oval(Point(-14.0, -1.0), 6.0, 3.5, "#5a3216")
    brush.oval(Point(-39.0, 2.0), 5.0, 8.0, "#f3d9a8")
  })
}

// The child stands in the puddle in a raincoat, and jumps for joy when the boat is home.
pub fn draw_child(brush: Brush, stance: Stance, is_glad: Bool) {
  brush.upright(stance.at, () => {
    if stance.faces_right { brush.pen.scale(-1, 1) }
    brush.oval(Point(0.0, 33.0), 56.0, 14.0, "#06263c70")
    if is_glad {
      brush.pen.translate(0, -12.0 * (brush.seconds * 5.0).sin().abs())
    }

    brush.rotated(Point(19.0, -8.0), -0.1 + 0.04 * brush.seconds.sin(), () => draw_umbrella(brush))

    for x in [-7.0, 8.0] {
      brush.line([Point(x, 8.0), Point(x, 22.0)], 7.0, "#27364f")
      brush.line([Point(x, 22.0), Point(x, 30.0), Point(x - 4.0, 30.0)], 9.0, "#d8402f")
    }

    hand = if is_glad {
      Point(-30.0, -40.0)
    } else {
      Point(-31.0, -8.0 + 2.0 * (brush.seconds * 2.0).sin())
    }

    brush.disc(hand, 4.5, "#e9b48c")
    brush.line([Point(-8.0, -20.0), hand.toward(Point(-8.0, -20.0), 0.2)], 9.0, "#eeb01c")
    coat = [
      Point(-8.0, -25.0), Point(8.0, -25.0), Point(17.0, 10.0), Point(-17.0, 10.0),
      Point(-8.0, -25.0),
    ]
    brush.polygon(coat, "#ffcb30")
    brush.line(coat, 6.0, "#ffcb30")
    for y in [-15.0, -6.0, 3.0] { brush.disc(Point(-3.0, y), 1.6, "#9a6408") }
    brush.line([Point(9.0, -20.0), Point(16.0, -9.0)], 9.0, "#eeb01c")
    brush.disc(Point(19.0, -8.0), 4.5, "#e9b48c")
    brush.rotated(Point(-1.0, -40.0), -0.12, () => draw_head(brush, is_glad))
  })
}

fn draw_head(brush: Brush, is_glad: Bool) {
  brush.disc(origin, 18.0, "#ffd23f")
  brush.disc(Point(-2.0, 1.0), 13.5, "#4a2a1a")
  brush.oval(Point(-2.5, 4.5), 24.0, 20.0, "#e9b48c")
  for x in [-8.0, 2.0] { brush.disc(Point(x, 2.5), 1.7, "#2a1710") }
  for x in [-11.0, 5.5] { brush.disc(Point(x, 7.0), 2.5, "#e9705880") }
  brush.pen.begin_path()
  brush.pen.arc(-3, 7, 3.5, 0.3, pi - 0.3)
  brush.stroke(if is_glad { 3.0 } else { 1.2 }, "#7a2a20")
}

fn draw_umbrella(brush: Brush) {
  brush.line([Point(0.0, 6.0), Point(0.0, -93.0)], 2.5, "#30221c")
  for (reach, color) in [(44.0, "#d8402f"), (28.0, "#fbeedd"), (10.0, "#e9543f")] {
    brush.pen.begin_path()
    brush.pen.ellipse(0, -57, reach, 31, 0, pi, 2.0 * pi)
    brush.pen.fill_style = color
    brush.pen.fill()
  }
}

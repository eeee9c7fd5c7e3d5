// Draws the rain and the spray. Each drop's place follows from the clock, so none is stored.
import math { pi, tau }
import ../rules/fork { Split }
import ../rules/gutter { Gutter }
import ./brush { Brush }
import ./layout
import ./passage { Passage }
import ./point { Point, scatter }

const raindrops = 44

// A raindrop falls for this part of its life, and is a ripple for the rest.
const falling = 0.22

pub fn draw_rain(brush: Brush) {
  (least, most) = brush.camera.visible()
  sky = brush.camera.street_direction(Point(-36.0, -150.0))
  for drop in 0..raindrops {
    lives = brush.seconds * 0.8 + scatter(drop, 0)
    (life, age) = (lives.to_int_clamped(), lives.floor_mod(1.0))
    at = least + Point(
      (most.x - least.x) * scatter(drop, life + 1),
      (most.y - least.y) * scatter(life, drop + 99),
    )
    if age < falling {
      tip = at + sky * (1.0 - age / falling)
      brush.line([tip, tip + sky * 0.16], 1.2, "#dcefff55")
    } else {
      spread = (age - falling) / (1.0 - falling)
      brush.faded(0.45 * (1.0 - spread), () => brush.ring(at, 15.0 * spread.sqrt(), 1.1, "#dcefff"))
    }
  }
}

// Water that has nowhere to go wells up at its junction, and sprays over the curb.
pub fn draw_spills(brush: Brush, gutter: Gutter, water: [Split]) {
  for at, split in water {
    if split.spilled == 0 { continue }
    from = layout.junction_point(gutter, at)
    to = layout.spill_point(gutter.junctions[at].column)
    brush.glow(to, 44.0 + 3.0 * F64(split.spilled), "50 160 210", 0.8)
    brush.glow(from, 34.0, "225 248 255", 0.7)

    drops = 8 + 3 * split.spilled
    for drop in 0..drops {
      flown = (brush.seconds * 0.7 + F64(drop) / F64(drops)).floor_mod(1.0)
      height = (pi * flown).sin()
      aside = Point(22.0 * height + 44.0 * flown * (scatter(at, drop) - 0.5), 0.0)
      brush.disc(from.toward(to, flown) + aside, 1.5 + 2.0 * height, "#a5e3fac0")
    }
  }
}

// The twig splashes as it lands, and so does each dam that bursts.
pub fn draw_splashes(brush: Brush, gutter: Gutter, water: [Split], passage: Passage) {
  if passage.moves_twig() {
    draw_splash(brush, passage.twig(gutter).at, 50.0, passage.progress * 1.6)
  }

  for id in gutter.gap_ids() {
    if water[id.from].current(id.side).bursts {
      draw_splash(brush, layout.along_gap(gutter, id, 0.5), 90.0, passage.progress)
    }
  }
}

fn draw_splash(brush: Brush, at: Point, reach: F64, age: F64) {
  if not (0.0 < age < 1.0) { return }
  radius = reach * age.sqrt()
  brush.faded(1.0 - age, () => {
    brush.ring(at, 0.7 * radius, 3.0, "#eafaff")
    for drop in 0..16 {
      offset = Point.polar(tau * F64(drop) / 16.0, radius * (0.6 + 0.6 * scatter(drop, 3)))
      brush.disc(at + offset, 2.0 + 2.5 * scatter(drop, 4), "#eafaff")
    }
  })
}

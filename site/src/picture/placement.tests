import ../rules/chart { Chart }
import ../rules/deal { Weather }
import ../rules/fork { Side }
import ../rules/gutter { gap_at, junction_at }
import ../rules/levels
import ../rules/positions { every_position, twig_places }
import ./legibility { Checker, Rule, Shown, both_views, first_fault, usual_view }
import ./screens { Promised, seed_screens, tall, wide }

// slow/every_preview.sh makes this 1.
const gate_stride = 30

fn each_of_the_twelve() -> Chart { levels.all[each(0..levels.all.size)].chart() }

// The seeds were picked so that every dealt gutter keeps clear. This sample of 20 in each weather
// shows that they still do.
fn each_of_sixty_dealt() -> Chart { deal.level(each(Weather.all), 25 * each(1..=20)).chart() }

test "in the twelve, the figures keep clear wherever the twig lies or is tried" {
  set_time_limit(960s)
  chart = each_of_the_twelve()
  expect first_fault(chart, Rule.all, :previews(gate_stride), Promised.all, both_views) is none
}

test "in the twelve, they keep clear wherever things float" {
  set_time_limit(240s)
  chart = each_of_the_twelve()
  expect first_fault(chart, Rule.all, :floating(4 * gate_stride), Promised.all, both_views) is none
}

test "in a dealt gutter, they keep clear wherever the twig lies or is tried" {
  set_time_limit(960s)
  chart = each_of_sixty_dealt()
  expect first_fault(chart, Rule.all, :previews(gate_stride), seed_screens, usual_view) is none
}

test "in a dealt gutter, they keep clear wherever things float" {
  set_time_limit(240s)
  chart = each_of_sixty_dealt()
  expect first_fault(chart, Rule.all, :floating(6 * gate_stride), Promised.all, both_views) is none
}

// So the seeds, which were picked in the usual view, keep the figures clear in both.
test "in a dealt gutter, flipping leaves each figure on the same spot of the street" {
  set_time_limit(960s)
  Chart { gutter, start } = each_of_sixty_dealt()
  for shown in legibility.previews(gutter, every_position(gutter, start), gate_stride) {
    for screen in seed_screens.map(it => it.screen) {
      usual = place(Camera(gutter, screen), gutter, shown.scene, shown.laid)
      flipped = place(Camera(gutter, screen, is_flipped: true), gutter, shown.scene, shown.laid)
      expect flipped.map(it => it.figure) == usual.map(it => it.figure)
      for i, placed in flipped {
        expect (screen.canvas - placed.pill.at - usual[i].pill.at).length() < 0.001
      }
    }
  }
}

test "on any screen, every figure is in view and 15 pixels tall" {
  Chart { gutter, start } = each_of_the_twelve()
  small_screens = [tall(320.0, 284.0), wide(320.0, 284.0), tall(360.0, 410.0), wide(568.0, 192.0)]
  is_flipped = each(false, true)
  for screen in Promised.all.map(it => it.screen) + small_screens {
    (camera, size) = (Camera(gutter, screen, is_flipped: is_flipped), screen.canvas)
    for twig in twig_places(gutter) {
      for placed in place(camera, gutter, Scene { ..start, twig }, none) {
        Pill { at, reach, radius } = placed.pill
        expect radius > 7.47
        expect reach + radius <= at.x <= size.x - reach - radius
        expect radius <= at.y <= size.y - radius
      }
    }
  }
}

fn afloat_at(gutter: Gutter, scene: Scene, column: Int, lane: Int) -> Int {
  scene.leaves.count(leaf => leaf == :afloat(junction_at(gutter, column, lane)))
}

test "on a phone, Downpour 14 opens with three leaves to be seen past its dam" {
  Chart { gutter, start } = deal.level(:downpour, 14).chart()
  checker = Checker(gutter, :touch_phone, each(both_views))
  expect afloat_at(gutter, start, 3, 3) == 3
  expect place(checker.camera, gutter, start, none).any(it => it.figure.text == "3 > 2")
  expect checker.broken(Rule.all, Shown { scene: start, laid: none }) == []
}

test "on a phone, five leaves can be seen in the middle of Shower 70" {
  Chart { gutter, start } = deal.level(:shower, 70).chart()
  checker = Checker(gutter, :touch_phone, each(both_views))
  scene = Scene { ..start, twig: gap_at(gutter, 4, 1, :left) }.drifted(gutter).drifted(gutter)
  expect afloat_at(gutter, scene, 4, 1) == 3 and afloat_at(gutter, scene, 3, 2) == 2
  expect checker.broken(Rule.all, Shown { scene, laid: scene.twig }) == []
}

test "between the last dams of The Long Way Round, a figure with barely room keeps off the moss" {
  Chart { gutter, start } = levels.all[9].chart()
  checker = Checker(gutter, each(Promised.phone_long_tip, Promised.touch_phone_long_tip), false)
  var scene = Scene { boat: start.boat, twig: gap_at(gutter, 9, 4, :right) }
  for (column, lane, side, size) in [(8, 3, Side.left, 2), (9, 4, :left, 3), (9, 4, :right, 2)] {
    for _ in 0..size {
      scene.leaves.push(:lodged(gap_at(gutter, column, lane, side)))
    }
  }

  expect checker.broken(Rule.all, Shown { scene, laid: gap_at(gutter, 9, 6, :left) }) == []
}

test "in Breaking Point, a flow that the boat would cover is written upstream of its dam" {
  Chart { gutter, start } = levels.all[4].chart()
  checker = Checker(gutter, :laptop, false)
  camera = checker.camera
  var scene = start
  for twig in [gap_at(gutter, 0, 2, :right), gap_at(gutter, 3, 1, :left)] {
    scene = Scene { ..scene.drifted(gutter), twig }.drifted(gutter)
  }

  placed = place(camera, gutter, scene, scene.twig)
  expect ["3 > 2", "spills 2"].all(text => placed.any(it => it.figure.text == text))
  expect checker.broken(Rule.all, Shown { scene, laid: scene.twig }) == []

  dam = gap_at(gutter, 3, 1, :right)
  flow = placed.first_where(it => it.figure.spots[0] == layout.along_gap(gutter, dam, 0.5))
    else panic("the gap has no flow")
  expect flow.figure.text == "3"
  expect flow.pill.at.x < camera.to_canvas(layout.along_gap(gutter, dam, 0.5)).x
}

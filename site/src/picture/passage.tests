import ../rules/levels

test "a turn starts where things were, and ends where the rules put them" {
  chart = levels.all[each(0..levels.all.size)].chart()
  (gutter, before) = (chart.gutter, chart.start)
  after = Scene { ..before, twig: gutter.gap_ids()[3] }.drifted(gutter)
  (progress, scene) = each((0.0, before), (1.0, after))
  passage = Passage { before, after, progress }

  expect (passage.boat(gutter).at - layout.junction_point(gutter, scene.boat)).length() < 0.01
  expect layout.gap_near(gutter, passage.twig(gutter).at) == after.twig
  for number, leaf in scene.leaves {
    drawn = passage.leaf(gutter, number).at
    match leaf {
      :afloat(at) => expect (drawn - layout.junction_point(gutter, at)).length() < 28.0
      :lodged(id) => expect layout.gap_near(gutter, drawn) == id
    }
  }
}

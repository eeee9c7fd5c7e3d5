import ./rules/chart { Chart }
import ./rules/gutter { GapId }

fn first_cues(picture: Str, twig: GapId?) -> List<Cue> {
  Chart { gutter, start } = chart.parse(picture, [4])
  cues(gutter, start, Scene { ..start, twig }.drifted(gutter))
}

expect first_cues("B\n 2\n  H", none) == [:ripple, :burst, :chime]
expect first_cues("B\n 2\n  H", GapId { from: 0, side: :right }) == [:plop]
expect first_cues("B\n :\n  #", none) == [:ripple, :gurgle]

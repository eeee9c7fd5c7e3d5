// The dialog that lists the levels.
import widgets/dialog
import ./ending { Stars }
import ./logbook
import ./picture/layout
import ./rules/gutter { Gutter }
import ./rules/level_id { LevelId }
import ./rules/levels
import ./session

pub view Picker(on.close) {
  <dialog.Dialog class="picker" aria-label="Choose a gutter" on.close={on.close()}>
    <header>
      <h2>"Gutters"</h2>
      <p class="total">"{logbook.total_stars} of {3 * levels.all.size} stars"</p>
      <button class="ghost" on.click={on.close()}>"Close"</button>
    </header>
    <ol>
      for index, level in levels.all key index {
        id = LevelId.drawn(index)
        <li>
          <button
            class="plain"
            aria-current={if id == session.current { "true" } else { "false" }}
            autofocus={id == session.current}
            on.click={
              session.choose_level(id)
              on.close()
            }
          >
            <Thumbnail gutter={level.chart().gutter}/>
            <strong>{id.heading()}</strong>
            <small>
              <Stars count={logbook.stars(id)}/>
              if logbook.fewest_moves(id) is some(best) {
                "Par {level.par}, best {best}"
              } else {
                "Par {level.par}"
              }
            </small>
          </button>
        </li>
      }
    </ol>
  </dialog.Dialog>
}

view Thumbnail(gutter: Gutter) {
  lanes = gutter.junctions.map(junction => junction.lane).max() else 0
  top = F64(lanes) * layout.lane_width / 2.0 - 270.0
  left = layout.junction_point(gutter, layout.home(gutter)).x / 2.0 - 620.0

  <svg class="thumbnail" viewBox="{left} {top} 1240 540" aria-hidden="true">
    for i, id in gutter.gap_ids() key i {
      from = layout.along_gap(gutter, id, 0.0)
      to = layout.along_gap(gutter, id, 1.0)
      <line class="gap-{gutter.gap(id).width.name}" x1={from.x} y1={from.y} x2={to.x} y2={to.y}/>
    }
    for at, junction in gutter.junctions key at {
      if junction.kind == :open { continue }
      center = layout.junction_point(gutter, at)
      <circle class="end-{junction.kind.name}" cx={center.x} cy={center.y} r="32"/>
    }
  </svg>
}

// The dialog that lists the levels.
import widgets/dialog
import ./ending { Stars }
import ./logbook
import ./picture/layout
import ./rules/deal { Number, Weather }
import ./rules/gutter { Gutter }
import ./rules/level_id { LevelId }
import ./rules/levels
import ./session

pub view Picker(on.close) {
  fn choose(id: LevelId) {
    session.choose_level(id)
    on.close()
  }

  <dialog.Dialog class="picker" aria-label="Choose a gutter" on.close={on.close()}>
    <header>
      <h2>"Gutters"</h2>
      <p class="total">"{logbook.total_stars} of {3 * levels.all.size} stars"</p>
      <button class="ghost" on.click={on.close()}>"Close"</button>
    </header>
    <ol>
      for index, level in levels.all key index {
        id = LevelId.drawn(index)
        <li>
          <button
            class="plain"
            aria-current={if id == session.current { "true" } else { "false" }}
            autofocus={id == session.current}
            on.click={choose(id)}
          >
            <Thumbnail gutter={level.chart().gutter}/>
            <strong>{id.heading()}</strong>
            <small><Best id={id}/></small>
          </button>
        </li>
      }
    </ol>
    <h3>"Fresh gutters, numbered 1 to {deal.last_number}"</h3>
    <div class="weathers">
      for weather in Weather.all {
        <WeatherForm weather={weather} on.sail={choose(:dealt(weather, value))}/>
      }
    </div>
  </dialog.Dialog>
}

view WeatherForm(weather: Weather, on.sail: Number) {
  live playing: Number? = session.current.number_in(weather)
  var typed = "{@playing else logbook.first_not_home(weather) else 1}"
  var is_refused = false
  live number = deal.read_number(@typed)
  live tally = logbook.tally(weather)

  fn sail() {
    if @number is some(number) { return on.sail(number) }
    @is_refused = true
    Window.scroll_into_view("refusal-{weather.name}")
  }

  <form class="weather" class.current={@playing is not none} on.submit={sail()}>
    <strong>{weather.title}</strong>
    <span class="tally">"{@tally.home} home, {@tally.stars.with_noun("star", "stars")}"</span>
    <input
      inputmode="numeric"
      autocomplete="off"
      aria-label="{weather.title} number"
      aria-invalid={if @is_refused { "true" }}
      value={edit @typed}
      on.input={@is_refused = false}
    />
    <button aria-label="Sail {weather.title}" autofocus={@playing is not none}>"Sail"</button>
    if @is_refused {
      <p id="refusal-{weather.name}" class="refusal" role="alert">
        "Choose a number from 1 to {deal.last_number}."
      </p>
    } else if @number is some(number) {
      <p><Best id={:dealt(weather, number)}/></p>
    } else {
      <p>"Par {weather.par}"</p>
    }
  </form>
}

view Best(id: LevelId) {
  <Stars count={logbook.stars(id)}/>
  if logbook.fewest_moves(id) is some(best) {
    "Par {id.par()}, best {best}"
  } else {
    "Par {id.par()}"
  }
}

view Thumbnail(gutter: Gutter) {
  lanes = gutter.junctions.map(junction => junction.lane).max() else 0
  top = F64(lanes) * layout.lane_width / 2.0 - 270.0
  left = layout.junction_point(gutter, layout.home(gutter)).x / 2.0 - 620.0

  <svg class="thumbnail" viewBox="{left} {top} 1240 540" aria-hidden="true">
    for i, id in gutter.gap_ids() key i {
      from = layout.along_gap(gutter, id, 0.0)
      to = layout.along_gap(gutter, id, 1.0)
      <line class="gap-{gutter.gap(id).width.name}" x1={from.x} y1={from.y} x2={to.x} y2={to.y}/>
    }
    for at, junction in gutter.junctions key at {
      if junction.kind == :open { continue }
      center = layout.junction_point(gutter, at)
      <circle class="end-{junction.kind.name}" cx={center.x} cy={center.y} r="32"/>
    }
  </svg>
}

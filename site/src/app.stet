// A puzzle in which one twig, and the leaves that it steers, bring a paper boat home.
import icons { Icon }
import widgets/toasts
import ./aiming
import ./board { Board }
import ./ending { Ending }
import ./help { Help }
import ./hint
import ./keys
import ./link
import ./narration
import ./picker { Picker }
import ./session
import ./sound

with hint.Pace = hint.SmoothPace {}
with link.Copier = link.BrowserCopier {}

var shows_picker = false
var shows_help = false

fn status() -> Text {
  (gutter, voyage) = (session.chart.gutter, session.voyage)
  if session.aim is some(gap) {
    return narration.preview(gutter, voyage.scene, gap) + aiming.aimed_by.prompt
  }

  if hint.verdict is some(verdict) {
    return narration.advice(verdict, voyage.moves, session.level.par)
  }

  if hint.ask.running { "Watching the water…" } else { narration.outlook(gutter, voyage.scene) }
}

view Page() {
  <main class="game dark" on.keydown={keys.press(event)}>
    <Masthead/>
    <div class="stage">
      <Board/>
      if session.has_ended { <Ending on.browse={@shows_picker = true}/> }
    </div>
    <Controls/>
    if @shows_picker { <Picker on.close={@shows_picker = false}/> }
    if @shows_help { <Help on.close={@shows_help = false}/> }
    <link.CopyByHand/>
    <toasts.ToastList/>
  </main>
}

view Masthead() {
  <header>
    <hgroup>
      <h1>"Paper Boat, Leaf Dams"</h1>
      <p class="level-name">{session.current.heading()}</p>
    </hgroup>
    <p class="tip">{session.level.tip}</p>
    <div class="tools">
      <button
        class="ghost"
        aria-label={if sound.is_on { "Mute" } else { "Unmute" }}
        on.click={sound.toggle()}
      >
        <Icon name={if sound.is_on { icons.volume_2 } else { icons.volume_x }}/>
      </button>
      <link.CopyButton/>
      <button class="ghost" on.click={@shows_help = true}>
        <Icon name={icons.book_open}/><span>"Rules"</span>
      </button>
      <button on.click={@shows_picker = true}>
        <Icon name={icons.map}/><span>"Gutters"</span>
      </button>
    </div>
  </header>
}

view Controls() {
  <footer>
    <dl class="score">
      <div class.over={session.voyage.moves > session.level.par}>
        <dt>"Moves"</dt><dd>{session.voyage.moves}</dd>
      </div>
      <div><dt>"Par"</dt><dd>{session.level.par}</dd></div>
    </dl>
    <p class="outlook" role="status"><span>{status()}</span></p>
    <p class="outlook-room">"{narration.longest}{aiming.Device.finger.prompt}"</p>
    <div class="actions">
      <button disabled={not session.can_play} on.click={hint.ask()}>
        <Icon name={icons.lightbulb}/>"Hint"
      </button>
      <button disabled={not session.can_undo} on.click={session.restart()}>
        <Icon name={icons.rotate_ccw}/>"Restart"
      </button>
      <button disabled={not session.can_undo} on.click={session.take_back()}>
        <Icon name={icons.undo_2}/>"Undo"
      </button>
      <button class="primary" disabled={not session.can_play} on.click={session.play(:drift)}>
        <Icon name={icons.chevrons_right}/>"Drift"
      </button>
    </div>
  </footer>
}

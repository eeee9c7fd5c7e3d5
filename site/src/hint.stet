// Advice on the next turn, worked out from wherever the player has got to.
import ./rules/gutter { GapId }
import ./rules/search { Search, Verdict }
import ./session

// How long the search may run between two frames. A page's clock stands still in a test, so this is
// how a test plays a slow device.
pub port Pace {
  time_slice() -> Duration
}

pub data SmoothPace {}

pub SmoothPace is Pace {
  fn time_slice(self) -> Duration { 10ms }
}

pub var verdict: Verdict? = none

pub live gap: GapId? = if @verdict is some(:found(plan)) and plan.first() is some(:drop(id)) {
  id
} else {
  none
}

pub action ask() {
  skip if running

  if not session.can_play { return }
  session.aim_at(none)
  if @verdict is none { await think() }
}

fn think() {
  // However long it takes, it ends with a verdict unless the player has moved on.
  claim if succeeds and session.current == old session.current {
    @verdict is not none or session.voyage.scene != old session.voyage.scene
  }

  (gutter, scene) = (session.chart.gutter, session.voyage.scene)
  var search = Search(gutter, scene)
  var slice_start = Clock.monotonic()

  // The player may move on during a wait.
  while session.chart.gutter == gutter and session.voyage.scene == scene {
    if search.advance() is some(found) { return offer(found) }
    if Clock.monotonic() - slice_start > Pace.time_slice() {
      _ = await Window.next_frame()
      slice_start = Clock.monotonic()
    }
  }
}

fn offer(found: Verdict) {
  proved require found.is_right(session.chart.gutter, session.voyage.scene)

  @verdict = found
}

// A hint is only good for the position that it was asked in.
task forget {
  restart on session.current, session.voyage

  ask.stop()
  @verdict = none
}

// The level that's being played, and all that the player can do to it.
import extra/undo
import ./link
import ./logbook
import ./picture/passage { Passage }
import ./rules/gutter { GapId }
import ./rules/level_id { LevelId }
import ./rules/voyage { Turn, Voyage }
import ./sound
import ./tunes

pub var current: LevelId = link.named_level() else logbook.first_unfinished()
pub live level = @current.level()
pub live chart = @level.chart()

pub var voyage = Voyage { scene: @chart.start }
var history = undo.History<Voyage>.new()

// A turn takes effect at once, and this is only its animation.
pub var passage = Passage.at_rest(@chart.start)

// The gap that the player is thinking of, but hasn't yet dropped the twig in.
pub var aim: GapId? = none

// Once the way is clear the boat sails home by itself, and a stray click can't spoil it.
pub live is_won = @voyage.scene.fate(@chart.gutter) == :home
pub live can_play = not @is_won and not @voyage.scene.is_over(@chart.gutter)
pub live can_undo = @history.can_undo()
pub live has_ended = @passage.is_finished() and @voyage.scene.is_over(@chart.gutter)

pub fn open_level(id: LevelId) {
  @current = id
  @voyage = Voyage { scene: @chart.start }
  @history.clear()
  settle()
}

// Choosing the level that's being played doesn't throw away a voyage that's under way.
pub fn choose_level(id: LevelId) {
  if id != @current or @voyage.scene.is_over(@chart.gutter) { open_level(id) }
}

pub fn restart() { open_level(@current) }

pub fn take_back() {
  if @history.undo(edit @voyage) { settle() }
}

pub fn aim_at(gap: GapId?) {
  @aim = if @can_play { gap } else { none }
}

pub fn play(turn: Turn) {
  @aim = none
  if not @can_play { return }

  // If nothing can move, drifting isn't a step to undo.
  before = @voyage
  if before.after(turn, @chart.gutter) == before { return }
  take_turn(turn)
  @history.record(before)
  if @is_won { logbook.record(@current, @voyage) }
  animate()
}

fn take_turn(turn: Turn) {
  // Moving the twig now could spoil a result that has already been saved.
  proved require turn == :drift or @voyage.scene.fate(@chart.gutter) != :home

  next = @voyage.after(turn, @chart.gutter)
  @passage = Passage { before: @voyage.scene, after: next.scene }
  sound.play(tunes.cues(@chart.gutter, @voyage.scene, next.scene))
  @voyage = next
}

fn settle() {
  animate.stop()
  @passage = Passage.at_rest(@voyage.scene)
  @aim = none
}

action animate() {
  restart if running

  var last_frame = await Window.next_frame()
  while not @passage.is_finished() {
    now = await Window.next_frame()
    elapsed = (now - last_frame) / 1000.0
    last_frame = now
    @passage.progress = min(@passage.progress + elapsed / @passage.seconds(@chart.gutter), 1.0)
    if @passage.is_finished() and @is_won and not @has_ended { take_turn(:drift) }
  }
}

// Which way round the player likes to see the gutter, which the browser keeps.
import storage
import ./hint
import ./logbook
import ./session

live setting = storage.slot("flipped", false, on.outside_change: session.aim_at(none))
pub live is_on = @setting.value

pub fn toggle() {
  claim session.aim is none

  // It makes none of the calls that change a voyage, a hint or a result.
  claim session.play never called and session.take_back never called
  claim session.open_level never called and hint.ask never called and logbook.record never called

  @setting.set(not @is_on)
  session.aim_at(none)
}

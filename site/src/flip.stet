// Which way round the player likes to see the gutter, which the browser keeps.
import storage
import ./session

live setting = storage.slot("flipped", false, on.outside_change: session.aim_at(none))
pub live is_on = @setting.value

pub fn toggle() {
  session.aim_at(none)
  @setting.set(not @is_on)
}

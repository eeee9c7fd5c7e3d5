// The dialog that explains the rules.
import widgets/dialog
import widgets/shortcuts
import ./flip
import ./keys
import ./rules/gutter { Width }

pub view Help(on.close) {
  <dialog.Dialog class="help" aria-label="The rules" on.close={on.close()}>
    <header>
      <h2>"How to play"</h2>
      <button class="ghost" on.click={on.close()}>"Close"</button>
    </header>
    <label>
      <input type="checkbox" role="switch" checked={flip.is_on} on.change={flip.toggle()}/>
      "Flip the view"
    </label>
    <p>
      "Bring the boat to the child in as few twig moves as you can. Point at a gap to try the twig there, "
      "and click to drop it. On a touch screen, tap once to try and again to drop. "
      "Everything afloat then travels on by one gap. Drift does that too, and is free."
    </p>
    <dl class="legend">
      <dt><span class="figure strongest">"5"</span><span class="figure weaker">"3"</span></dt>
      <dd>
        "These are units of water. Floating things take the most, which is marked in white. "
        "On a tie they keep to their own left, toward the curb."
      </dd>
      <dt><span class="figure spilling">"spills 2"</span></dt>
      <dd>
        "Water divides evenly, and an odd unit goes left. A wide gap holds {Width.wide.room}, "
        "and a narrow, mossy one holds {Width.narrow.room}. What won't fit takes the other gap, or spills over the curb."
      </dd>
      <dt><span class="figure holding">"2 ≤ 2"</span></dt>
      <dd>
        "Leaves lodge in a narrow gap, and dam it. Here a flow of 2 presses on 2 leaves, and they hold."
      </dd>
      <dt><span class="figure bursting">"3 > 2"</span></dt>
      <dd>
        "With more flow than leaves, the dam bursts on the next turn, and its leaves float on. "
        "A dam that holds turns water onto the dam beside it, just as the twig does, "
        "and if either one's bursting would spare the other, the one with fewer leaves goes, or the left on a tie."
      </dd>
    </dl>
    <details>
      <summary>"Keys"</summary>
      <p>"Aim with the arrows, and drop the twig with Enter."</p>
      <shortcuts.Sheet commands={keys.commands}/>
    </details>
  </dialog.Dialog>
}

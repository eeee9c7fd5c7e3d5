// The address of the gutter that's being played.
import browser
import icons { Icon }
import router
import widgets/dialog
import widgets/toasts
import ./rules/level_id { LevelId }
import ./session

// The page rewrites its address as soon as it starts, so this is what it was opened with.
var requested: Text? = router.query("gutter")

pub fn named_level() -> LevelId? { level_id.from_slug(try @requested) }

task refuse_unknown {
  if @requested is not none and named_level() is none {
    toasts.show("There's no such gutter.", kind: :warning, duration: 15s)
  }
}

// The gutter is in the query, which a server of plain files ignores. Unlike a fragment, it also
// loads the page afresh when it's pasted over another.
task follow_level {
  restart on session.current, router.url

  router.replace("?gutter={session.current.slug()}")
}

// A test's browser always agrees to copy, so this is how a test plays one that refuses.
pub port Copier {
  write(text: Str) within forever -> copied | refused
}

pub data BrowserCopier {}

pub BrowserCopier is Copier {
  fn write(self, text: Str) -> Copier.write {
    if await Clipboard.write(text) { :copied } else { :refused }
  }
}

// The link that the browser wouldn't copy.
var uncopied: Text? = none

action copy_link() {
  restart if running

  link = "{window.origin}{router.url}"
  if await Copier.write(link) is :copied { toasts.show("Copied.") } else { @uncopied = link }
}

pub view CopyButton() {
  <button class="ghost copy" title="Copy link" on.click={copy_link()}>
    <Icon name={icons.link}/><span>"Copy link"</span>
  </button>
}

pub view CopyByHand() {
  link = @uncopied else return

  <dialog.Dialog class="uncopied" aria-label="Copy the link by hand" on.close={@uncopied = none}>
    <header>
      <h2>"Copy it by hand"</h2>
      <button class="ghost" on.click={@uncopied = none}>"Close"</button>
    </header>
    <label>
      "The browser wouldn't copy this link."
      <textarea readonly autofocus value={link} on.mount={element.select()}></textarea>
    </label>
  </dialog.Dialog>
}

// The address of the gutter that's being played.
import router
import widgets/toasts
import ./rules/level_id { LevelId }
import ./session

// The page rewrites its address as soon as it starts, so this is what it was opened with.
var requested: Text? = router.query("gutter")

pub fn named_level() -> LevelId? { level_id.from_slug(try @requested) }

task refuse_unknown {
  if @requested is not none and named_level() is none {
    toasts.show("There's no such gutter.", kind: :warning, duration: 15s)
  }
}

// The gutter is in the query, which a server of plain files ignores. Unlike a fragment, it also
// loads the page afresh when it's pasted over another.
task follow_level {
  restart on session.current, router.url

  router.replace("?gutter={session.current.slug()}")
}

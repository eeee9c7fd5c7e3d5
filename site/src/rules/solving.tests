// Runs a search to its end, for the tests of several files.
import ./drift { Scene }
import ./gutter { Gutter }
import ./search { Search, Verdict }

pub fn solve(gutter: Gutter, scene: Scene) -> Verdict {
  var search = Search(scene)
  loop {
    if search.advance(gutter) is some(verdict) { return verdict }
  }
}

// Says which gutter is meant, wherever one is chosen, saved or linked to.
import ./levels { Level }

type Index = Int where 0 <= it < levels.all.size

pub type LevelId = drawn(index: Index)

pub fn every_id() -> List<LevelId> {
  List.filled_by(levels.all.size, index => LevelId.drawn(index))
}

pub fn LevelId.level(self) -> Level {
  :drawn(index) = self
  levels.all[index]
}

// Results are saved under this, and links are made from it, so it can never change.
pub fn LevelId.name(self) -> Text {
  :drawn(index) = self
  levels.all[index].name
}

pub fn LevelId.heading(self) -> Text {
  :drawn(index) = self
  "{index + 1}. {@name()}"
}

// What "Next gutter" opens.
pub fn LevelId.next(self) -> LevelId? {
  :drawn(index) = self
  LevelId.drawn(try Index.of(index + 1))
}

// The name as it's written in an address.
pub fn LevelId.slug(self) -> Text { @name().lower_ascii().replace(",", "").replace(" ", "-") }

pub fn from_slug(slug: Str) -> LevelId? {
  // A link never opens a gutter other than the one that it names.
  claim if result is some(id) { id.slug() == slug }

  every_id().first_where(id => id.slug() == slug)
}

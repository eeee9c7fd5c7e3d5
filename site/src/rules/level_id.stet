// Says which gutter is meant, wherever one is chosen, saved or linked to.
import ./deal { Number, Weather }
import ./levels { Level }

type Index = Int where 0 <= it < levels.all.size

// The twelve were drawn by hand.
pub type LevelId = drawn(index: Index) | dealt(weather: Weather, number: Number)

pub fn the_twelve() -> List<LevelId> {
  List.filled_by(levels.all.size, index => LevelId.drawn(index))
}

pub fn dealt_in(weather: Weather) -> List<LevelId> {
  List.filled_by(deal.last_number, i => LevelId.dealt(weather, i + 1))
}

fn every_id() -> List<LevelId> {
  the_twelve() + Weather.all.flat_map(weather => dealt_in(weather))
}

pub fn LevelId.level(self) -> Level {
  claim result.name == @name() and result.par == @par()

  match self {
    :drawn(index) => levels.all[index]
    :dealt(weather, number) => deal.level(weather, number)
  }
}

// Results are saved under this, and links are made from it, so it can never change.
pub fn LevelId.name(self) -> Text {
  match self {
    :drawn(index) => levels.all[index].name
    :dealt(weather, number) => deal.name(weather, number)
  }
}

// So no two gutters share a result.
pub proof fn names_differ(one: LevelId, other: LevelId) {
  claim (one.name() == other.name()) == (one == other)
}

pub fn LevelId.par(self) -> Int {
  match self {
    :drawn(index) => levels.all[index].par
    :dealt(weather, _) => weather.par
  }
}

pub fn LevelId.heading(self) -> Text {
  if self is :drawn(index) { "{index + 1}. {@name()}" } else { @name() }
}

pub fn LevelId.number_in(self, weather: Weather) -> Number? {
  if self is :dealt(own, number) and own == weather { number } else { none }
}

// What "Next gutter" opens.
pub fn LevelId.next(self) -> LevelId? {
  match self {
    :drawn(index) => LevelId.drawn(try Index.of(index + 1))
    :dealt(weather, number) => LevelId.dealt(weather, try Number.of(number + 1))
  }
}

// The name as it's written in an address.
pub fn LevelId.slug(self) -> Text { @name().lower_ascii().replace(",", "").replace(" ", "-") }

pub fn from_slug(slug: Str) -> LevelId? {
  // A link never opens a gutter other than the one that it names.
  claim if result is some(id) { id.slug() == slug }

  every_id().first_where(id => id.slug() == slug)
}

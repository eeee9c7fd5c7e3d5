// The gutters that are dealt by number. Each is sketched from a seed that was picked beforehand, so
// there's nothing to search for, and nothing that depends on the device.
import ./levels { Level }
import ./seeds
import ./sketch { Extent }

pub const last_number = 500

pub type Number = Int where 1 <= it <= last_number

pub table Weather | title: Str | par: Int {
  drizzle         | "Drizzle"  | 2
  shower          | "Shower"   | 3
  downpour        | "Downpour" | 4
}

// These may never change, since a seed draws another gutter in another extent.
pub table extent(weather: Weather) -> Extent {
  :drizzle  => Extent { columns: (6, 8), lanes: (4, 5) }
  :shower   => Extent { columns: (8, 9), lanes: (4, 6) }
  :downpour => Extent { columns: (9, 10), lanes: (5, 6) }
}

table seed(weather: Weather, number: Number) -> Int {
  :drizzle  | _ => seeds.drizzle[number - 1]
  :shower   | _ => seeds.shower[number - 1]
  :downpour | _ => seeds.downpour[number - 1]
}

pub fn name(weather: Weather, number: Number) -> Text { "{weather.title} {number}" }

pub fn level(weather: Weather, number: Number) -> Level {
  drawn = sketch.draw(seed(weather, number), extent(weather))
  Level {
    name: name(weather, number),
    tip: "You'll need the drifting leaves to make par.",
    par: weather.par,
    rain: drawn.rain,
    picture: drawn.picture,
  }
}

pub fn read_number(typed: Str) -> Number? {
  claim if typed.trim().bytes.parse_digits(10) is some(n) and 1 <= n <= 500 {
    result == n
  } else {
    result is none
  }

  Number.of(try typed.trim().bytes.parse_digits(10))
}

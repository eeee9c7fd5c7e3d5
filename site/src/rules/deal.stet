// The gutters that are dealt by number.
import ./sketch { Extent }

pub table Weather | title: Str | par: Int {
  drizzle  | "Drizzle"  | 2
  shower   | "Shower"   | 3
  downpour | "Downpour" | 4
}

// These may never change, since a seed draws another gutter in another extent.
pub table extent(weather: Weather) -> Extent {
  :drizzle  => Extent { columns: (6, 8), lanes: (4, 5) }
  :shower   => Extent { columns: (8, 9), lanes: (4, 6) }
  :downpour => Extent { columns: (9, 10), lanes: (5, 6) }
}

// Picks the seeds that make good gutters. scripts/find_seeds.sh runs it, and the page never does.
import ./picture/layout { arrows_reach_every_gap }
import ./picture/legibility { Rule, first_fault, usual_view }
import ./picture/screens { seed_screens }
import ./rules/chart { Chart }
import ./rules/deal { Weather }
import ./rules/positions { every_position }
import ./rules/search { Search }
import ./rules/sketch
import ./rules/solving { promised_moves }
import ./rules/vetting

// The Long Way Round has the most of the twelve. With no more, no hint takes much longer than
// there.
const most_positions = 4159

// It gives up on a gutter that turns out to have too many positions.
fn has_par(chart: Chart, par: Int) -> Bool {
  var search = Search(chart.gutter, chart.start)
  for _ in 0..most_positions {
    if search.advance() is some(verdict) { return promised_moves(verdict) == par }
  }

  false
}

// These are the rules that the seeds were picked by. Asking for more would find other seeds.
fn always_keeps_clear(chart: Chart) -> Bool {
  rules: List<Rule> = [:off_the_twig, :off_the_dams, :off_each_other, :nearest_own_dam]
  first_fault(chart, [:moss_shows], :at_rest, seed_screens, usual_view) is none
    and first_fault(chart, rules, :previews(1), seed_screens, usual_view) is none
}

// The cheapest questions come first.
pub fn is_good(weather: Weather, seed: Int) -> Bool {
  drawn = sketch.draw(seed, deal.extent(weather))
  candidate = chart.parse(drawn.picture, drawn.rain) catch _ { panic("a sketch can be read") }
  (gutter, start) = (candidate.gutter, candidate.start)
  vetting.has_one_home_at_its_end(gutter)
    and vetting.drains(gutter) >= 2
    and vetting.looks_like_the_twelve(candidate)
    and start.fate(gutter) == :drain
    and vetting.needs_its_leaves(candidate, weather.par)
    and has_par(candidate, weather.par)
    and every_position(gutter, start).size <= most_positions
    and arrows_reach_every_gap(gutter)
    and always_keeps_clear(candidate)
}

test "of the first few hundred seeds, one makes a Drizzle" {
  set_time_limit(120s)
  for seed in 0..400 { expect is_good(:drizzle, seed) == (seed == 399) }
}

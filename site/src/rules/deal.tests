import codec
import sha256
import ./chart { Chart }
import ./levels { marks, written_marks }
import ./solving { fewest_moves, promised_moves, solve }
import ./vetting
import ./gutter { Kind }

fn all_of(weather: Weather) -> List<Level> {
  List.filled_by(last_number, i => level(weather, i + 1))
}

test "every dealt gutter can be brought home in its par and no fewer, but not without its leaves" {
  set_time_limit(240s)
  (weather, par) = each((Weather.drizzle, 2), (Weather.shower, 3), (Weather.downpour, 4))
  first = 1 + 50 * each(0..10)
  for number in first..first + 50 {
    dealt = level(weather, number)
    chart = dealt.chart()
    expect dealt.par == par and promised_moves(solve(chart.gutter, chart.start)) == par
    expect vetting.needs_its_leaves(chart, par)
  }
}

test "the plain search agrees with every dealt gutter's par" {
  set_time_limit(240s)
  weather = each(Weather.all)
  first = 1 + 25 * each(0..20)
  for number in first..first + 25 {
    Chart { gutter, start } = level(weather, number).chart()
    expect fewest_moves(gutter, start) == weather.par
    by_hand = fewest_moves(gutter, vetting.without_leaves_afloat(start))
    expect not (by_hand is some(moves) and moves <= weather.par)
  }
}

test "every dealt gutter is well made, and loses its boat if it's left alone" {
  set_time_limit(120s)
  for dealt in all_of(each(Weather.all)) {
    chart = dealt.chart()
    gutter = chart.gutter
    expect marks(chart) == written_marks(dealt.picture)
    expect chart.start.fate(gutter) == :drain
    expect vetting.has_one_home_at_its_end(gutter) and vetting.drains(gutter) >= 2
    expect vetting.is_joined_up(gutter) and vetting.looks_like_the_twelve(chart)

    // Home by Lamplight has 11 columns and 7 lanes.
    expect gutter.junctions.all(it => 0 <= it.column < 11 and 0 <= it.lane < 7)
  }
}

test "no two gutters have the same junctions and gaps, whatever their rain and leaves" {
  set_time_limit(120s)
  everything = levels.all + Weather.all.flat_map(weather => all_of(weather))
  shapes = everything.map(it => {
    it.chart().gutter.junctions.map(at => (at.column, at.lane, at.kind, at.left, at.right))
  })

  expect Set.of(shapes).size == 1512
}

test "a weather's gutters vary in outline, in rain, and in where the boat, drains and child are" {
  set_time_limit(120s)
  dealt = all_of(each(Weather.all))
  charts = dealt.map(it => it.chart())
  expect Set.of(charts.map(it => it.gutter.junctions.map(at => (at.column, at.lane)))).size >= 200
  expect Set.of(dealt.map(it => it.rain)).size >= 80
  expect Set.of(charts.map(it => it.gutter.junctions[it.start.boat].lane)).size >= 6
  expect Set.of(charts.map(it => places_of(:drain, it))).size >= 200
  expect Set.of(charts.map(it => places_of(:home, it))).size >= 10
}

fn places_of(kind: Kind, chart: Chart) -> List<(Int, Int)> {
  chart.gutter.junctions.filter(it => it.kind == kind).map(it => (it.column, it.lane))
}

fn fingerprint(weather: Weather) -> Text {
  lines = all_of(weather)
    .map(it => "{it.name}\n{it.rain.map(units => "{units}").join(" ")}\n{it.picture}")
  codec.hex(sha256.sha256(lines.join("\n")))
}

// People have sent links to these and saved results under their names. If this fails, mend the
// change that broke it, and leave the fingerprints alone.
test "every name means the gutter that it always has" {
  set_time_limit(120s)
  expect fingerprint(:drizzle) == "1cdb5f9df6d53042e0fc1d86f63701ce055ee292afab18f85405fc000daaa95a"
  expect fingerprint(:shower) == "176939fe0cec116e1205af8e6e0c57d0c7770401fd5dc16aca6ba8af45d0a7d1"
  expect fingerprint(:downpour)
    == "368f898e0495fc5fd1fa7af9daf9085a4729528fa6b85a9c09d2388f727416ef"
}

test read_number {
  "1"                    => 1
  "500"                  => 500
  " 017 "                => 17
  "0"                    => none
  "501"                  => none
  "2.5"                  => none
  "-3"                   => none
  "1e2"                  => none
  "1 7"                  => none
  ""                     => none
  "18446744073709551617" => none
}

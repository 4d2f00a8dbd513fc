import ./drawn { OrdinaryLayer }
import ./faces { Faces }
import ./layer { Drainage, Thickness }
import ./model { Ground }
import ./studies
import ./textbook

const clay = Layer.typical(:clay)
const sand = Layer.typical(:sand)

fn forecast_of(layers: [Layer], levels: [(Year, Depth?)]) -> Forecast {
  run(studies.with_levels(layers, levels), 0) else panic("there's a year")
}

// `years` has each well's level for one year after another.
fn forecast_with_wells<n>(layers: [Layer], years: [[Depth; n]]) -> Forecast {
  var study = studies.with_wells(n, layers)
  for year, depths in years {
    row = study.add_year(Year(year))
    for well, depth in depths { study.set_depth(row, 0, well, depth) }
  }

  run(study, 0) else panic("there's a year")
}

fn Forecast.changes(self, layer_index: Size) -> List<Int> {
  @account.entries.map(entry => entry.layers[layer_index].change)
}

expect run(Study.new(), 0) is none

test "clay keeps sinking for years after the water stops falling, and sand doesn't" {
  forecast = forecast_of([sand, clay], [(2000, 5), (2001, 15), (2010, 15)])
  expect forecast.changes(0)[1] == 10 and forecast.changes(0)[2..].all(change => change == 0)
  expect forecast.changes(1)[1..].all(change => change > 0)
  expect forecast.outlook.layers[0] == Remainder { millimeters: 0, years: 0 }

  // In the end that's 9.81 mm for the sand and 196.2 mm for the clay.
  expect forecast.account.latest().surface.total + forecast.outlook.surface.millimeters == 206
}

test "a thick clay takes the textbook's time to do nine tenths of its sinking" {
  forecast = forecast_of([Layer { ..clay, thickness: 100 }], [(0, 0), (1, 10)])
  textbook = 0.848 * 50 * 50 / 2
  expect (forecast.outlook.layers[0].years / textbook - 1).abs() < 0.03
}

test "\"90% in\" is what a student gets by hand" {
  cases: [(Thickness, Drainage, F64, F64, Int, Int); 2] = [
    (40, 4, 85, 90, 120, 1450),
    (100, 0.5, 4134, 4389, 42, 3882),
  ]
  (thickness, drainage, least, most, total, to_come) = cases[each(0, 1)]
  forecast = forecast_of([Layer { ..clay, thickness, drainage }], [(2000, 0), (2001, 20)])
  expect forecast.account.latest().surface.total == total
  expect forecast.outlook.surface.millimeters == to_come
  expect least <= forecast.outlook.surface.years.round() <= most
}

test "a thick clay sinks as far as the textbook says in its first years" {
  thick = Layer { ..clay, thickness: 100, stiffness: 4, drainage: 0.5 }
  sunk = forecast_of([thick], [(2000, 0), (2010, 20)]).account.latest().surface.total

  // Olson's series gives 165 mm.
  expect (sunk - 165).abs() <= 3
}

test "little rebounds when the water returns" {
  forecast = forecast_of([sand, clay], [(0, 0), (1, 10), (200, 10), (201, 0), (400, 0)])
  expect forecast.account.entries[200].surface.total == 206
  expect forecast.account.latest().surface.total == 177 and forecast.rebound() == 29
}

test "the middle of a clay goes on compacting after the water has returned" {
  entries = forecast_of([clay], [(0, 0), (1, 10), (2, 0), (3, 0)]).account.entries
  expect entries[3].surface.permanent > entries[2].surface.permanent
}

test "a load that peaks inside a year leaves its compaction" {
  thin = Layer { ..clay, thickness: 4, stiffness: 3 }
  forecast = forecast_of([thin], [(0, 0), (1, 20), (2, 0), (5, 0)])

  // The loads at the ends of the years would only give 134.
  expect forecast.account.latest().surface.permanent == 150
}

test "a scenario is judged by the years that were measured" {
  var study = studies.borehole([sand])
  study.set_depth(study.add_year(1990), 0, 0, 0)
  study.set_depth(study.add_year(2010), 0, 0, 100)
  study.set_measured(study.add_year(2000), 45)

  // By 2000 the water is down 50 m, and the sand has lost 49 mm.
  expect run(study, 0)?.fit == Fit { years: 1, misses: 4, squares: 16 }
}

test "a layer that's squeezed by over a quarter is pointed out" {
  soft = Layer { ..clay, stiffness: 0.5 }
  expect forecast_of([sand, soft], [(0, 0), (1, 12)]).overstrained_layer() is none
  expect forecast_of([sand, soft], [(0, 0), (1, 13)]).overstrained_layer() == 1
}

test "any ground settles where the last level says, apart from what's permanent" (
  layers: List<Layer>,
  depths: List<Depth>,
) {
  start = depths.first() else return
  elastic = layers.map(layer => Layer { ..layer, rebound: 100 })
  forecast = forecast_of(elastic, List.filled_by(depths.size, at => (Year(at), depths[at])))

  kilopascals = F64(depths[depths.size - 1] - start) * 9.81
  for index, layer in elastic {
    expected = kilopascals * F64(layer.thickness) / F64(layer.stiffness)
    found =
      forecast.account.latest().layers[index].total + forecast.outlook.layers[index].millimeters
    expect (F64(found) - expected).abs() < 1.001
  }
}

// How far the program's micrometers may be from the model's floats, in millimeters. Loads are
// rounded to a micrometer of water, and each squeeze is cut to a micrometer.
fn slack(layer: Layer) -> F64 {
  0.002 + 9.81e-6 * F64(layer.thickness) / F64(layer.stiffness)
}

fn expect_as_modeled<n>(layers: [Layer], depths: [[Depth; n]]) {
  if depths.is_empty() { return }

  forecast = forecast_with_wells(layers, depths)
  expect forecast.account.entries.size == depths.size

  var ground = Ground.new(studies.with_wells(n, layers).layers, n)
  for year, entry in forecast.account.entries {
    if year > 0 {
      ground.pass_year(List.filled_by(n, well => F64(depths[year][well]) - F64(depths[0][well])))
    }

    modeled = ground.squeezes()
    expect (F64(entry.surface.total) - modeled.total.sum()).abs() <= 0.5 + layers.sum(slack)
    for index, share in entry.layers {
      error = slack(layers[index])
      expect (F64(share.total) - modeled.total[index]).abs() < 1 + error
      expect -error <= modeled.permanent[index] - F64(share.permanent) < 1 + error
    }
  }

  expect_outlook_as_modeled(forecast, layers, ground)
}

fn expect_outlook_as_modeled(forecast: Forecast, layers: [Layer], take ground: Ground) {
  var times: List<F64> = [0], totals: List<List<F64>> = [ground.squeezes().total]
  steady = ground.steady_loads()
  while not ground.has_reached(steady) {
    years = 0.01 * 1.05.powi(times.size - 1)
    ground.step(years)
    times.push(times[times.size - 1] + years)
    totals.push(ground.squeezes().total)
  }

  (latest, outlook) = (forecast.account.latest(), forecast.outlook)
  expect outlook.layers.sum(remainder => remainder.millimeters) == outlook.surface.millimeters

  surface = totals.map(all => all.sum())
  settled = latest.surface.total + outlook.surface.millimeters
  expect (F64(settled) - surface[surface.size - 1]).abs() <= 0.5 + layers.sum(slack)
  expect_nine_tenths_in(outlook.surface.years, times, surface, layers.sum(slack))

  for index, remainder in outlook.layers {
    (own, error) = (totals.map(all => all[index]), slack(layers[index]))
    expect (F64(latest.layers[index].total + remainder.millimeters) - own[own.size - 1]).abs()
      < 1 + error
    expect_nine_tenths_in(remainder.years, times, own, error)
  }
}

// A tenth is left after `years`, and never more from then on. The model's steps are 2.808% late.
fn expect_nine_tenths_in(years: F64, times: [F64], totals: [F64], error: F64) {
  left = totals.map(total => totals[totals.size - 1] - total)
  tenth = left[0].abs() / 10
  stepped = years * 1.028080306012123
  next = times.count(time => time <= stepped)
  expect left[next..].all(amount => amount.abs() <= tenth + 3 * error)

  left_then = if next == times.size {
    0.0
  } else {
    part = (stepped - times[next - 1]) / (times[next] - times[next - 1])
    left[next - 1] + part * (left[next] - left[next - 1])
  }

  expect (left_then.abs() - tenth).abs() <= 3 * error
}

test "a forecast agrees with a plain model as the water falls and rises" {
  thin = Layer { ..clay, thickness: 4, stiffness: 3 }
  firm = Layer { ..clay, stiffness: 12, drainage: 9, rebound: 25, preload: 6 }
  layers: List<Layer> = each([thin], [sand, thin, firm], [firm, sand, thin])
  depths: List<Depth> = each([0, 20, 0, 0, 0, 0], [8, 30, 2, 2, 45, -5, 12.34], [40, 10, 60, 59])
  expect_as_modeled(layers, depths.map(depth => [depth]))
}

test "a forecast agrees with a plain model where a soft, fast clay is sealed in" {
  seal = Layer { ..clay, thickness: 0.01, stiffness: 26_694.28, drainage: 0.001, rebound: 0 }
  soft = Layer { ..seal, stiffness: 0.1, drainage: 175_126.286 }
  depths: List<Depth> = each([0, 0, 0, 0.01], [-1000, 1000, -1000, 1000])
  expect_as_modeled([seal, soft, Layer { ..seal, stiffness: 44_530.44 }], depths.map(depth => [
    depth,
  ]))
}

test "a forecast agrees with a plain model for unlike clays between wells that go opposite ways" {
  thin = Layer { ..clay, thickness: 4, stiffness: 3 }
  firm = Layer { ..clay, stiffness: 12, drainage: 9, rebound: 25, preload: 6 }
  (middle, deep) = (Layer { ..sand, well: 1 }, Layer { ..sand, well: 2, drainage: 20 })
  layers: List<Layer> =
    each([thin, firm, deep], [deep, firm, thin, firm, middle, thin], [middle, deep, thin, sand])
  expect_as_modeled<3>(layers, [[2, 8, 40], [5, 30, 10], [-3, 2, 60], [4, 45, 12.34]])
}

type OrdinaryLayers = List<OrdinaryLayer> where it.size <= 4
type FewLayers = List<Layer> where it.size <= 4

test "a forecast agrees with a plain model in any ordinary ground" (
  layers: OrdinaryLayers,
  depths: [[i8; 3]; 6],
) {
  set_time_limit(120s)
  expect_as_modeled(
    layers.map(ordinary => ordinary.layer()),
    depths.map(wells => [Depth(Int(wells[0])), Depth(Int(wells[1])), Depth(Int(wells[2]))]),
  )
}

test "a forecast agrees with a plain model over the whole of every range" (
  layers: FewLayers,
  depths: [[Depth; 3]; 4],
) {
  set_time_limit(120s)
  expect_as_modeled(layers, depths)
}

// The allowance is a share of how far the layer has sunk by then. A share of its final squeeze
// would let a slow layer hardly move for centuries.
fn expect_as_in_textbook(layer: Layer, drop: Depth, years: Year) {
  entries = forecast_of([layer], [(0, 0), (1, drop), (years, drop)]).account.entries
  for year in 1..entries.size {
    exact = F64(drop) * textbook.sinking_per_meter(layer, year)
    expect (F64(entries[year].surface.total) - exact).abs() <= 0.05 * exact + 0.5 + slack(layer)
  }
}

test "from the quickest layer to the slowest, each year's total is within 5% of the textbook's" {
  thickness = Thickness.units(each(1, 100, 400, 1000, 4000, 10_000, 25_000, 100_000))
  drainage = Drainage.units(each(1, 10, 100, 500, 3000, 10_000, 1_000_000, 1_000_000_000))
  expect_as_in_textbook(Layer { ..clay, thickness, drainage, stiffness: 0.1 }, 1000, 200)
}

type Drop = Depth where it >= 0

test "any layer with no preload has each year's total within 5% of the textbook's" (
  layer: Layer,
  drop: Drop,
) {
  expect_as_in_textbook(Layer { ..layer, preload: 0 }, drop, 30)
}

// The water falls in one year, and the table goes on until `years`.
fn expect_settles_as_in_textbook(layer: Layer, drop: Depth, years: Year) {
  var levels: List<(Year, Depth?)> = [(0, 0), (1, drop)]
  if years > 1 { levels.push((years, drop)) }
  outlook = forecast_of([layer], levels).outlook

  // With nothing to come, no time is shown. And loads are in whole micrometers of water, so a
  // thousand have to be left for a tenth of them to be known well.
  meters_left = F64(drop) * (1 - textbook.share_done(layer, F64(years)))
  if outlook.surface.millimeters == 0 or meters_left < 0.001 { return }

  exact = textbook.years_to_nine_tenths(layer, F64(years))
  for remainder in [outlook.surface, outlook.layers[0]] {
    expect (remainder.years.round() - exact).abs() <= max(0.03 * exact, 1)
  }
}

test "from the quickest layer to the slowest, \"90% in\" is within 3% or a year of the textbook's" {
  thickness = Thickness.units(each(1, 100, 400, 1000, 4000, 10_000, 25_000, 100_000))
  drainage = Drainage.units(each(1, 10, 100, 500, 3000, 10_000, 1_000_000, 1_000_000_000))
  layer = Layer { ..clay, thickness, drainage, stiffness: each(0.1, 5, 2000) }
  expect_settles_as_in_textbook(layer, 20, each(1, 40))
}

test "\"90% in\" is near the textbook's where whole years leave least room, or little is to come" {
  layer = Layer { ..clay, thickness: Thickness.units(1500 + 10 * each(0..50)) }
  expect_settles_as_in_textbook(layer, 20, each(1, 30, 90, 120))
}

type Span = Year where 1 <= it <= 100

test "any layer with no preload has \"90% in\" within 3% or a year of the textbook's" (
  unusual: Layer,
  ordinary: OrdinaryLayer,
  drop: Drop,
  years: Span,
) {
  for layer in [unusual, ordinary.layer()] {
    expect_settles_as_in_textbook(Layer { ..layer, preload: 0 }, drop, years)
  }
}

type Parts = Int where 2 <= it <= 5

test "a clay sinks about as far whether it's entered as one layer or as several" (
  ordinary: OrdinaryLayer,
  parts: Parts,
  depths: [i8; 6],
) {
  part = Layer { ..ordinary.layer(), soil: :clay }
  whole = Layer { ..part, thickness: Thickness(part.thickness * parts) }
  levels: List<(Year, Depth?)> =
    List.filled_by(depths.size, at => (Year(3 * at), Depth(Int(depths[at]))))
  one = forecast_of([whole], levels).account.entries.map(entry => entry.surface)
  several =
    forecast_of(List.filled(parts, part), levels).account.entries.map(entry => entry.surface)

  // That's 5% of how far the widest swing of the water would move it in all of those years.
  meters = depths.map(depth => F64(depth))
  swing = meters.flat_map(high => meters.map(low => high - low)).max() else 0
  allowed = 0.05 * swing * textbook.sinking_per_meter(whole, one.size) + F64(parts)
  for year, share in one {
    expect F64(share.total - several[year].total).abs() <= allowed
    expect F64(share.permanent - several[year].permanent).abs() <= allowed
  }
}

fn Forecast.figures_of(self, index: Size) -> List<Int> {
  settled = @account.latest().layers[index].total + @outlook.layers[index].millimeters
  @account.entries.map(entry => entry.layers[index].total) + [settled]
}

test "a well that a layer doesn't drain to has no effect on its squeeze" (
  sample: drawn.Layers,
  depths: [[Depth; 3]; 4],
  other_depths: [Depth; 4],
) {
  set_time_limit(120s)
  layers = studies.with_wells(3, sample.map(layer => layer.layer())).layers
  before = forecast_with_wells(layers, depths)
  for well in 0..3 {
    var changed = copy depths
    for year, depth in other_depths { changed[year][well] = depth }
    after = forecast_with_wells(layers, changed)
    for index, stratum in before.account.strata {
      Faces { top, bottom } = Faces.of(layers, index)
      if well == top or well == bottom { continue }

      expect after.account.strata[index] == stratum
      expect after.outlook.layers[index].years == before.outlook.layers[index].years

      // Another layer can change which way this one is rounded.
      was = before.figures_of(index)
      for at, figure in after.figures_of(index) { expect (figure - was[at]).abs() <= 1 }
    }
  }
}

type HalfDepth = Depth where -500 <= it <= 500

test "wells that all fall alike give the very figures of one well" (
  sample: drawn.Layers,
  starts: [HalfDepth; 3],
  falls: [HalfDepth?; 4],
) {
  set_time_limit(120s)
  layers = sample.map(layer => layer.layer())
  var one = studies.borehole(layers), three = studies.with_wells(3, layers)
  for row, fall in falls {
    year = Year(3 * row)
    one.set_depth(one.add_year(year), 0, 0, fall.map(depth => Depth(depth)))
    _ = three.add_year(year)
    for well, start in starts {
      three.set_depth(row, 0, well, fall.map(depth => Depth(start + depth)))
    }
  }

  (alone, alike) = (run(one, 0), run(three, 0))
  expect alike?.account.entries == alone?.account.entries and alike?.outlook == alone?.outlook
}

test "a clay between two falls sinks within 5% of the textbook's figure for their mean" (
  unusual: Layer,
  ordinary: OrdinaryLayer,
  top: Drop,
  bottom: Drop,
) {
  for any_soil in [unusual, ordinary.layer()] {
    layer = Layer { ..any_soil, soil: :clay, preload: 0 }
    depths: List<[Depth; 2]> =
      List.filled_by(20, year => if year == 0 { [0, 0] } else { [top, bottom] })
    entries = forecast_with_wells([layer, Layer { ..sand, well: 1 }], depths).account.entries
    for year in 1..entries.size {
      exact = (F64(top) + F64(bottom)) / 2 * textbook.sinking_per_meter(layer, year)
      expect (F64(entries[year].layers[0].total) - exact).abs() <= 0.05 * exact + 1 + slack(layer)
    }
  }
}

test "a clay with a fall of 40 m at one face is as slow as with 20 m at both" {
  thick = Layer { ..clay, thickness: 40, drainage: 4 }
  layers = [studies.quick_sand(0), thick, studies.quick_sand(1)]
  fallen: [Depth; 2] = each([0, 40], [20, 20])
  forecast = forecast_with_wells<2>(layers, [[0, 0], fallen])
  expect (forecast.account.latest().layers[1].total - 120).abs() <= 1
  expect (forecast.outlook.layers[1].millimeters - 1450).abs() <= 1
  expect 85 <= forecast.outlook.layers[1].years.round() <= 90
}

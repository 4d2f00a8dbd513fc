import ./layer { Layer }

const clay = Layer.typical(:clay)
const sand = Layer.typical(:sand)

fn forecast_of(layers: [Layer], levels: [(Year, Depth)]) -> Forecast {
  var study = Study.new()
  study.layers = copy layers
  for (year, depth) in levels { study.set_depth(study.add_year(year), 0, depth) }
  run(study, 0) else panic("there's a year")
}

fn Forecast.changes(self, layer_index: Size) -> List<Int> {
  @account.entries.map(entry => entry.layers[layer_index].change)
}

expect run(Study.new(), 0) is none

test "clay keeps sinking for years after the water stops falling, and sand doesn't" {
  forecast = forecast_of([sand, clay], [(2000, 5), (2001, 15), (2010, 15)])
  expect forecast.changes(0)[1] == 10 and forecast.changes(0)[2..].all(change => change == 0)
  expect forecast.changes(1)[1..].all(change => change > 0)
  expect forecast.outlook.layers[0] == Remainder { millimeters: 0, years: 0 }

  // In the end that's 9.81 mm for the sand and 196.2 mm for the clay.
  expect forecast.account.latest().surface.total + forecast.outlook.surface.millimeters == 206
}

test "a thick clay takes the textbook's time to do nine tenths of its sinking" {
  forecast = forecast_of([Layer { ..clay, thickness: 100 }], [(0, 0), (1, 10)])
  textbook = 0.848 * 50 * 50 / 2
  expect (forecast.outlook.layers[0].years / textbook - 1).abs() < 0.1
}

test "little rebounds when the water returns" {
  forecast = forecast_of([sand, clay], [(0, 0), (1, 10), (200, 10), (201, 0), (400, 0)])
  expect forecast.account.entries[200].surface.total == 206
  expect forecast.account.latest().surface.total == 177 and forecast.rebound() == 29
}

test "the middle of a clay goes on compacting after the water has returned" {
  entries = forecast_of([clay], [(0, 0), (1, 10), (2, 0), (3, 0)]).account.entries
  expect entries[3].surface.permanent > entries[2].surface.permanent
}

test "a load that peaks inside a year leaves its compaction" {
  thin = Layer { ..clay, thickness: 4, stiffness: 3 }
  forecast = forecast_of([thin], [(0, 0), (1, 20), (2, 0), (5, 0)])

  // The loads at the ends of the years would only give 134.
  expect forecast.account.latest().surface.permanent == 150
}

test "a scenario is judged by the years that were measured" {
  var study = Study.new()
  study.layers = [sand]
  study.set_depth(study.add_year(1990), 0, 0)
  study.set_depth(study.add_year(2010), 0, 100)
  study.set_measured(study.add_year(2000), 45)

  // By 2000 the water is down 50 m, and the sand has lost 49 mm.
  expect run(study, 0)?.fit == Fit { years: 1, misses: 4, squares: 16 }
}

test "a layer that's squeezed by over a quarter is pointed out" {
  soft = Layer { ..clay, stiffness: 0.5 }
  expect forecast_of([sand, soft], [(0, 0), (1, 12)]).overstrained_layer() is none
  expect forecast_of([sand, soft], [(0, 0), (1, 13)]).overstrained_layer() == 1
}

test "any ground settles where the last level says, apart from what's permanent" (
  layers: List<Layer>,
  depths: List<Depth>,
) {
  start = depths.first() else return
  elastic = layers.map(layer => Layer { ..layer, rebound: 100 })
  forecast = forecast_of(elastic, List.filled_by(depths.size, at => (Year(at), depths[at])))

  kilopascals = F64(depths[depths.size - 1] - start) * 9.81
  for index, layer in elastic {
    expected = kilopascals * F64(layer.thickness) / F64(layer.stiffness)
    found =
      forecast.account.latest().layers[index].total + forecast.outlook.layers[index].millimeters
    expect (F64(found) - expected).abs() < 1.001
  }
}

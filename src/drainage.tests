import math { pi }
import ./layer { Drainage }

const drop: Load = 10_000_000
const clay = Layer.typical(:clay)
const sand = Layer.typical(:sand)

// Returns the share of `drop` that a layer's grains carry.
fn share_carried(column: Column, layer_index: Size) -> F64 {
  var carried = 0
  for at, load in column.loading(layer_index).now { carried += load * slice_parts[at] }
  F64(carried) / F64(part_count * drop)
}

// Returns the column after the water has fallen steadily for a year, and then stayed for `years`.
fn after_drop(layers: [Layer], years: Int) -> Column {
  var column = Column.new(layers)
  for _ in 0..=years { column.advance(1, 12, [drop]) }
  column
}

// Olson's (1977) series for the degree of consolidation after a load that rose steadily until the
// time factor `ramp`, in a layer that drains both ways.
fn textbook_share(time: F64, ramp: F64) -> F64 {
  var left = 0.0
  for term in 0..2000 {
    root = (pi * F64(2 * term + 1) / 2).powi(2)
    left += 2 / root.powi(2) * ((-root * (time - ramp)).exp() - (-root * time).exp()) / ramp
  }

  1 - left
}

test "a layer drains as the textbook's series says, to within 2% of its final squeeze" {
  drainage = Drainage.units(each(10, 100, 500, 2000, 10_000, 50_000, 1_000_000))
  years = each(0, 1, 2, 5, 20, 100)
  ramp = F64(drainage) / 25  // The water's longest way out is 5 m.
  found = share_carried(after_drop([Layer { ..clay, drainage }], years), 0)
  expect (found - textbook_share(ramp * F64(years + 1), ramp)).abs() < 0.02
}

test "sand keeps up with the water, and clay doesn't" {
  column = after_drop([sand, clay], 0)
  expect share_carried(column, 0) > 0.999 and share_carried(column, 1) < 0.25
}

test "two clays that touch drain like one, and a sand between them speeds them up" {
  whole = share_carried(after_drop([Layer { ..clay, thickness: 20 }], 10), 0)
  expect (share_carried(after_drop([clay, clay], 10), 0) - whole).abs() < 0.005
  expect share_carried(after_drop([clay, sand, clay], 10), 0) > whole + 0.3
}

test "a slow clay holds back the fast clay that it encloses" {
  fast = Layer { ..clay, drainage: 1_000_000, thickness: 0.01, stiffness: 0.1 }
  slow = Layer { ..clay, drainage: 0.001, thickness: 1000, stiffness: 100_000 }
  expect share_carried(after_drop([slow, fast, slow], 100), 1) == 0
}

fn on_two_wells(layers: [Layer]) -> List<Layer> {
  layers.map(layer => Layer { ..layer, well: layer.well % 2 })
}

test "no slice carries more or less than its wells have ever put on it" (
  drawn: List<Layer>,
  history: List<[Load; 2]>,
) {
  layers = on_two_wells(drawn)
  var column = Column.new(layers), least = [0; 2], most = [0; 2]
  for loads in history {
    column.advance(1, 12, loads)
    for well, load in loads {
      (least[well], most[well]) = (min(least[well], load), max(most[well], load))
    }

    for index in 0..layers.size {
      Faces { top, bottom } = Faces.of(layers, index)
      (low, high) = (min(least[top], least[bottom]), max(most[top], most[bottom]))
      loading = column.loading(index)
      expect loading.now.all(carried => low <= carried <= high)
      expect loading.peak.all(carried => 0 <= carried <= high)
    }
  }
}

test "a slice's peak is the most that it carried after any step" (
  drawn: List<Layer>,
  history: List<[Load; 2]>,
) {
  layers = on_two_wells(drawn)
  var by_years = Column.new(layers), by_steps = Column.new(layers)
  var most = List.filled(layers.size, [0; slice_count]), from: List<Load> = [0, 0]
  for next in history {
    // Each step's load is then a whole number.
    loads = next.map(load => Load(load / 12 * 12))
    for month in 1..=12 {
      by_now = [0, 1].map(well => Load(from[well] + (loads[well] - from[well]) / 12 * month))
      by_steps.advance(1.0 / 12, 1, by_now)
      for index in 0..layers.size {
        for at, now in by_steps.loading(index).now { most[index][at] = max(most[index][at], now) }
      }
    }

    by_years.advance(1, 12, loads)
    from = loads
    for index in 0..layers.size {
      for at, peak in by_years.loading(index).peak { expect (peak - most[index][at]).abs() <= 1 }
    }
  }
}

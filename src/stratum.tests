// Returns the total and the permanent squeeze once the water has been down by each of these meters.
fn after_drops(layer: Layer, drops: [Int]) -> (Int, Int) {
  var stratum = Stratum.new(layer)
  for meters in drops { stratum.bear(Loading.even(Load(meters * 1_000_000))) }
  (stratum.total(), stratum.permanent())
}

// 10 m of water is 98.1 kPa. On 10 m of soil at 5 MPa, that's 196.2 mm.
const clay = Layer.typical(:clay)

test "clay keeps most of its squeeze when the water returns" {
  expect after_drops(clay, [10]) == (196_200, 176_580)
  expect after_drops(clay, [10, 0]) == (176_580, 176_580)
}

test "a load that clay has borne before adds nothing permanent" {
  expect after_drops(clay, [10, 0, 10]) == after_drops(clay, [10])
  expect after_drops(clay, [10, 0, 20]) == after_drops(clay, [20])
}

test "a preload counts as borne" {
  preloaded = Layer { ..clay, preload: 10 }
  expect after_drops(preloaded, [10]) == (19_620, 0)
  expect after_drops(preloaded, [20]) == (215_820, 176_580)
}

test "sand springs all the way back, and swells if the water rises further" {
  sand = Layer.typical(:sand)
  expect after_drops(sand, [10]) == (9810, 0)
  expect after_drops(sand, [10, 0]) == (0, 0)
  expect after_drops(sand, [10, -10]) == (-9810, 0)
}

test "the softest, thickest layer takes the greatest load" {
  extreme = Layer { ..clay, thickness: 1000, stiffness: 0.1, rebound: 0 }
  expect after_drops(extreme, [2000, -2000]) == (196_200_000_000, 196_200_000_000)
}

test "a peak that has passed leaves its compaction" {
  var stratum = Stratum.new(clay)
  stratum.bear(Loading { ..Loading.even(0), peak: [10_000_000; slice_count] })
  expect (stratum.total(), stratum.permanent()) == after_drops(clay, [10, 0])
}

// A slow, plain model of a forecast, written from README.md and NOTES.md for tests to compare with.
// It calls none of the program's calculations, and mustn't be merged with them.
//
// Its unknowns are the loads on the grains, in meters of water. It looks at them after every step,
// and rounds nothing.
import ./layer { Layer }

const slices = 40

// How thick the slices are beside each other, from a face to the middle.
const widths: List<F64> = [
  1, 2, 4, 8, 15, 30, 60, 110, 190, 330, 550, 900, 1400, 2100, 3100, 4200, 5500, 6500, 7300, 7700,
]

const all_widths = 2 * widths.sum()

// How far each layer is squeezed, in millimeters.
pub data Squeezes { total: List<F64>, permanent: List<F64> }

// `drops` has how far each well is below its first level, in meters.
pub type Ground { layers: List<Layer>, loads: List<F64>, greatest: List<F64>, drops: List<F64> }

pub fn Ground.new(layers: [Layer], wells: Size) -> Ground {
  Ground {
    layers,
    loads: List.filled(layers.size * slices, 0.0),
    greatest: layers.flat_map(layer => List.filled(slices, F64(layer.preload))),
    drops: List.filled(wells, 0.0),
  }
}

// Takes a year, in which the wells move steadily to these drops.
pub fn Ground.pass_year(edit self, drops: [F64]) {
  from = @drops
  for month in 1..=12 {
    for well, drop in drops {
      @drops[well] = from[well] + (drop - from[well]) * F64(month) / 12
    }

    @step(1.0 / 12)
  }
}

// Returns the first and the last layer of those that drain as one with this layer.
fn Ground.bed(self, index: Int) -> (Int, Int) {
  var first = index, last = index
  while @are_joined(first * slices, first * slices - 1) { first -= 1 }
  while @are_joined(last * slices, (last + 1) * slices) { last += 1 }
  (first, last)
}

// Returns the drop at the top of a layer's bed if `side` is -1, or at its bottom if it's 1.
fn Ground.drop_at(self, index: Int, side: Int) -> F64 {
  if @layers[index].soil is :sand { return @drops[@layers[index].well] }

  (first, last) = @bed(index)
  if side > 0 and last + 1 < @layers.size { return @drops[@layers[last + 1].well] }
  if first > 0 { @drops[@layers[first - 1].well] } else { @drops[0] }
}

// Something that draws a slice's load toward its own, through a path of this conductance.
data Pull { conductance: F64, load: F64 }

fn Pull.plus(self, other: Pull) -> Pull {
  conductance = @conductance + other.conductance
  Pull { conductance, load: (@conductance * @load + other.conductance * other.load) / conductance }
}

// Takes one implicit step, with the water outside the layers where it is now. It's solved as a
// ladder of resistors, since Gaussian elimination loses all its digits in extreme ground.
pub fn Ground.step(edit self, years: F64) {
  own = List.filled_by(@loads.size, at => {
    Pull { conductance: @millimeters_per_meter(at) / years, load: @loads[at] }
  })

  (above, below) = (@pulls_from(-1, own), @pulls_from(1, own))
  for at, pull in own {
    @loads[at] = pull.plus(above[at]).plus(below[at]).load
    @greatest[at] = max(@greatest[at], @loads[at])
  }
}

// Returns the pull on each slice of all that's above it if `side` is -1, or below it if it's 1.
fn Ground.pulls_from(self, side: Int, own: [Pull]) -> List<Pull> {
  var pulls = copy own
  for done in 0..own.size {
    at = if side < 0 { done } else { own.size - 1 - done }
    next = at + side
    pulls[at] = if @are_joined(at, next) {
      beyond = own[next].plus(pulls[next])
      resistance = @resistance_to_face(at) + @resistance_to_face(next) + 1 / beyond.conductance
      Pull { conductance: 1 / resistance, load: beyond.load }
    } else {
      Pull { conductance: 1 / @resistance_to_face(at), load: @drop_at(at / slices, side) }
    }
  }

  pulls
}

// Returns each slice's load in steady seepage. That's straight through each clay, and shared
// between clays by thickness × stiffness ÷ drainage. The steps never use it.
pub fn Ground.steady_loads(self) -> List<F64> {
  weights = @layers.map(layer => F64(layer.thickness) * F64(layer.stiffness) / F64(layer.drainage))
  var loads = List<F64>()
  for index, layer in @layers {
    (first, last) = @bed(index)
    (top, bottom) = (@drop_at(index, -1), @drop_at(index, 1))
    var depth = 0.0
    for at in index * slices..(index + 1) * slices {
      inside = (depth + @height(at) / 2) / F64(layer.thickness)
      share =
        (weights[first..index].sum() + inside * weights[index]) / weights[first..last + 1].sum()
      loads.push(top + (bottom - top) * share)
      depth += @height(at)
    }
  }

  loads
}

pub fn Ground.has_reached(self, loads: [F64]) -> Bool {
  List.filled_by(loads.size, at => @loads[at] - loads[at]).all(gap => gap.abs() < 1e-8)
}

pub fn Ground.squeezes(self) -> Squeezes {
  var total = List.filled(@layers.size, 0.0), permanent = List.filled(@layers.size, 0.0)
  for at, load in @loads {
    layer = @layers[at / slices]
    springs_back = if layer.soil is :sand { 1.0 } else { F64(layer.rebound) / 100 }
    kept = (@greatest[at] - F64(layer.preload)) * (1 - springs_back)
    permanent[at / slices] += kept * @millimeters_per_meter(at)
    total[at / slices] += (kept + load * springs_back) * @millimeters_per_meter(at)
  }

  Squeezes { total, permanent }
}

// A kilopascal on a meter of soil at one megapascal squeezes it by a millimeter.
fn Ground.millimeters_per_meter(self, at: Int) -> F64 {
  9.81 * @height(at) / F64(@layers[at / slices].stiffness)
}

fn Ground.height(self, at: Int) -> F64 {
  from_face = min(at % slices, slices - 1 - at % slices)
  F64(@layers[at / slices].thickness) * widths[from_face] / all_widths
}

fn Ground.are_joined(self, at: Int, other: Int) -> Bool {
  if not 0 <= other < @loads.size { return false }
  if at / slices == other / slices { return true }
  @layers[at / slices].soil is :clay and @layers[other / slices].soil is :clay
}

fn Ground.resistance_to_face(self, at: Int) -> F64 {
  layer = @layers[at / slices]
  height = @height(at)
  height * height / 2 / F64(layer.drainage) / @millimeters_per_meter(at)
}

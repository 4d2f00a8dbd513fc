// How quickly a change in the water level reaches the inside of each layer.
//
// This solves Terzaghi's one-dimensional consolidation equation by implicit steps, which are stable
// at any length. A layer drains through its top and bottom into water at a well's level, except
// where two clays touch: there the water of one has to pass through the other.
//
// The equation is linear, so each slice's load is the one that it would settle at if the wells
// stayed put, less a lag that drains away just as it would with one well.
import ./faces { Faces }
import ./layer { Layer }
import ./stratum { Load, Loading, part_count, slice_count, slice_parts }

// A lag this small rounds to nothing. Left to decay, it would become a subnormal float, which is
// very slow to compute with.
const negligible_lag = 1e-6

data Slice {
  // How much water it gives up for each unit of load.
  storage: F64,
  // How easily water passes straight out of it, and how easily into the slice below.
  outlet: F64 = 0,
  link: F64 = 0,
  // The share of its bed's resistance to flow that lies above its center.
  share_above: F64 = 0,
}

// All of a borehole's slices, from the top down.
pub type Column {
  slices: List<Slice>,
  // For each layer, the wells that it drains to.
  faces: List<Faces>,
  // For each slice, the load that it would settle at, and the part of that which its trapped water
  // still carries.
  settled: List<F64>,
  lags: List<F64>,
  // For each slice, the most that its grains have carried after any step. The inside of a clay
  // lags, so it often peaks in the middle of a year.
  peaks: List<F64>,
}

// Returns a column that's at rest.
pub fn Column.new(layers: [Layer]) -> Column {
  var slices = List<Slice>()
  for index, layer in layers {
    is_covered = index > 0 and are_one_bed(layers[index - 1], layer)
    for at in 0..slice_count {
      half = half_resistance(layer, at)
      var slice = Slice { storage: slice_thickness(layer, at) / F64(layer.stiffness) }
      if at == 0 and not is_covered { slice.outlet = 1 / half }
      if at + 1 < slice_count {
        slice.link = 1 / (half + half_resistance(layer, at + 1))
      } else if layers.get(index + 1) is some(below) and are_one_bed(layer, below) {
        slice.link = 1 / (half + half_resistance(below, 0))
      } else {
        slice.outlet = 1 / half
      }

      slices.push(slice)
    }
  }

  share_resistance(edit slices, layers)
  zeros = List.filled(slices.size, 0.0)
  faces = List.filled_by(layers.size, index => Faces.of(layers, index))
  Column { slices, faces, settled: zeros, lags: zeros, peaks: zeros }
}

fn share_resistance(edit slices: [Slice], layers: [Layer]) {
  var bed_start = 0, resistance = 0.0
  for index, layer in layers {
    for at in 0..slice_count {
      half = half_resistance(layer, at)
      slices[index * slice_count + at].share_above = resistance + half
      resistance += 2 * half
    }

    if layers.get(index + 1) is some(below) and are_one_bed(layer, below) { continue }

    bed_end = (index + 1) * slice_count
    for edit slice in slices[bed_start..bed_end] { slice.share_above /= resistance }
    (bed_start, resistance) = (bed_end, 0)
  }
}

fn are_one_bed(upper: Layer, lower: Layer) -> Bool { upper.soil is :clay and lower.soil is :clay }

fn slice_thickness(layer: Layer, at: Size) -> F64 {
  F64(layer.thickness) * F64(slice_parts[at]) / F64(part_count)
}

// Returns the resistance to flow from a slice's center to its face.
fn half_resistance(layer: Layer, at: Size) -> F64 {
  permeability = F64(layer.drainage) / F64(layer.stiffness)
  slice_thickness(layer, at) / 2 / permeability
}

// Returns the load that each slice would settle at. In steady seepage the same water passes through
// every slice of a bed, so each takes up the difference between the wells by its resistance.
fn Column.settled_under(self, loads: [Load]) -> List<F64> {
  List.filled_by(@slices.size, at => {
    Faces { top, bottom } = @faces[at / slice_count]
    F64(loads[top]) + F64(loads[bottom] - loads[top]) * @slices[at].share_above
  })
}

// Lets time pass in equal steps, while each well's load moves steadily to the one in `loads`.
pub fn Column.advance(edit self, years: F64, steps: Int, loads: [Load]) {
  require steps > 0

  step = years / F64(steps)
  settled = @settled_under(loads)
  added = List.filled_by(settled.size, at => (settled[at] - @settled[at]) / F64(steps))
  pivots = inverse_pivots(@slices, step)
  for done in 1..=steps {
    // Each step is a tridiagonal system, solved by a sweep down and a sweep up.
    var from_above = 0.0
    for at, slice in @slices {
      @lags[at] = (slice.storage * (@lags[at] + added[at]) + from_above) * pivots[at]
      from_above = step * slice.link * @lags[at]
    }

    var below = 0.0
    for at, slice in reverse @slices {
      @lags[at] += step * slice.link * pivots[at] * below
      below = @lags[at]
      carried = @settled[at] + added[at] * F64(done) - below
      if carried > @peaks[at] { @peaks[at] = carried }
    }
  }

  for edit lag in @lags {
    if lag.abs() < negligible_lag { lag = 0 }
  }

  @settled = settled
}

// This is the Thomas algorithm's elimination, arranged so that it never subtracts. The usual form
// loses its digits where a fast clay lies between two slow ones.
fn inverse_pivots(slices: [Slice], step: F64) -> List<F64> {
  var pivots = List<F64>(), from_above = 0.0
  for slice in slices {
    own = slice.storage + step * slice.outlet + from_above
    link = step * slice.link
    pivots.push(1 / (own + link))
    from_above = own * link / (own + link)
  }

  pivots
}

// Returns the load that the grains of each slice of a layer carry, and the most that they have.
pub fn Column.loading(self, layer_index: Size) -> Loading {
  var loading = Loading.even(0)
  for at in 0..slice_count {
    slice = layer_index * slice_count + at
    loading.now[at] = to_load(@settled[slice] - @lags[slice])
    loading.peak[at] = to_load(@peaks[slice])
  }

  loading
}

fn to_load(carried: F64) -> Load {
  Load(carried.round().to_int() else panic("an implicit step never overshoots"))
}

pub fn Column.is_at_rest(self) -> Bool { @lags.all(lag => lag == 0) }

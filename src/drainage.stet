// How quickly a change in the water level reaches the inside of each layer.
//
// This solves Terzaghi's one-dimensional consolidation equation by implicit steps, which are stable
// at any length. A layer drains through its top and bottom into water at the scenario's level,
// except where two clays touch: there the water of one has to pass through the other.
import ./layer { Layer }
import ./stratum { Load, Loading, part_count, slice_count, slice_parts }

// A lag this small rounds to nothing. Left to decay, it would become a subnormal float, which is
// very slow to compute with.
const negligible_lag = 1e-6

data Slice {
  // How much water it gives up for each unit of load.
  storage: F64,
  // How easily water passes straight out of it, and how easily into the slice below.
  outlet: F64 = 0,
  link: F64 = 0,
}

// All of a borehole's slices, from the top down.
pub type Column {
  slices: List<Slice>,
  // For each slice, the part of the load that its trapped water still carries.
  lags: List<F64>,
  // For each slice, the most that its grains have carried after any step. The inside of a clay
  // lags, so it often peaks in the middle of a year.
  peaks: List<F64>,
  pub readonly load: Load = 0,
}

// Returns a column that's at rest.
pub fn Column.new(layers: [Layer]) -> Column {
  var slices = List<Slice>()
  for index, layer in layers {
    is_covered = index > 0 and are_one_bed(layers[index - 1], layer)
    for at in 0..slice_count {
      half = half_resistance(layer, at)
      var slice = Slice { storage: slice_thickness(layer, at) / F64(layer.stiffness) }
      if at == 0 and not is_covered { slice.outlet = 1 / half }
      if at + 1 < slice_count {
        slice.link = 1 / (half + half_resistance(layer, at + 1))
      } else if layers.get(index + 1) is some(below) and are_one_bed(layer, below) {
        slice.link = 1 / (half + half_resistance(below, 0))
      } else {
        slice.outlet = 1 / half
      }

      slices.push(slice)
    }
  }

  Column { lags: List.filled(slices.size, 0.0), peaks: List.filled(slices.size, 0.0), slices }
}

fn are_one_bed(upper: Layer, lower: Layer) -> Bool { upper.soil is :clay and lower.soil is :clay }

fn slice_thickness(layer: Layer, at: Size) -> F64 {
  F64(layer.thickness) * F64(slice_parts[at]) / F64(part_count)
}

// Returns the resistance to flow from a slice's center to its face.
fn half_resistance(layer: Layer, at: Size) -> F64 {
  permeability = F64(layer.drainage) / F64(layer.stiffness)
  slice_thickness(layer, at) / 2 / permeability
}

// Lets time pass in equal steps, while the load moves steadily to `load`.
pub fn Column.advance(edit self, years: F64, steps: Int, load: Load) {
  require steps > 0

  step = years / F64(steps)
  added = F64(load - @load) / F64(steps)
  pivots = inverse_pivots(@slices, step)
  for done in 1..=steps {
    // Each step is a tridiagonal system, solved by a sweep down and a sweep up.
    var from_above = 0.0
    for at, slice in @slices {
      @lags[at] = (slice.storage * (@lags[at] + added) + from_above) * pivots[at]
      from_above = step * slice.link * @lags[at]
    }

    load_by_now = F64(@load) + added * F64(done)
    var below = 0.0
    for at, slice in reverse @slices {
      @lags[at] += step * slice.link * pivots[at] * below
      below = @lags[at]
      if load_by_now - below > @peaks[at] { @peaks[at] = load_by_now - below }
    }
  }

  for edit lag in @lags {
    if lag.abs() < negligible_lag { lag = 0 }
  }

  @load = load
}

// This is the Thomas algorithm's elimination, arranged so that it never subtracts. The usual form
// loses its digits where a fast clay lies between two slow ones.
fn inverse_pivots(slices: [Slice], step: F64) -> List<F64> {
  var pivots = List<F64>(), from_above = 0.0
  for slice in slices {
    own = slice.storage + step * slice.outlet + from_above
    link = step * slice.link
    pivots.push(1 / (own + link))
    from_above = own * link / (own + link)
  }

  pivots
}

// Returns the load that the grains of each slice of a layer carry, and the most that they have.
pub fn Column.loading(self, layer_index: Size) -> Loading {
  var loading = Loading.even(0)
  for at in 0..slice_count {
    slice = layer_index * slice_count + at
    loading.now[at] = to_load(F64(@load) - @lags[slice])
    loading.peak[at] = to_load(@peaks[slice])
  }

  loading
}

fn to_load(carried: F64) -> Load {
  Load(carried.round().to_int() else panic("an implicit step never overshoots"))
}

pub fn Column.is_at_rest(self) -> Bool { @lags.all(lag => lag == 0) }

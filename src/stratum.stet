// How far a layer is squeezed by the load on its grains, given all that they've borne before.
import ./layer { Layer }

// The faces of a layer drain before its middle, so each of its slices has its own load.
pub const slice_count = 40

// How many of a layer's equal parts each slice has. A thick, slow clay only drains through a thin
// skin for its first centuries, so the slices at the faces are thin enough to follow that.
pub const part_count = 80_000

pub const slice_parts: [Int; slice_count] = [
  1, 2, 4, 8, 15, 30, 60, 110, 190, 330, 550, 900, 1400, 2100, 3100, 4200, 5500, 6500, 7300, 7700,
  7700, 7300, 6500, 5500, 4200, 3100, 2100, 1400, 900, 550, 330, 190, 110, 60, 30, 15, 8, 4, 2, 1,
]

// The slices make up the whole layer, and no more.
claim slice_parts.sum() == part_count

// The weight that has passed from the water to the grains since the first year, in micrometers of
// water. It's negative if the water has risen.
pub type Load = Int where -2_000_000_000 <= it <= 2_000_000_000
pub type SliceLoads = [Load; slice_count]

// What each slice carries now, and the most that it has carried on the way there.
pub data Loading { now: SliceLoads, peak: SliceLoads }

// Returns a loading that's the same all through a layer, and has never been greater.
pub fn Loading.even(load: Load) -> Loading {
  Loading { now: [load; slice_count], peak: [load; slice_count] }
}

pub const load_per_centimeter = 10_000

// A layer that remembers its past.
pub type Stratum {
  pub readonly layer: Layer,
  // The greatest load that each slice has ever borne.
  pub readonly borne: SliceLoads,
  // The loads that were new when they came, added up over the parts.
  new_load: Size = 0,
  // The present loads, added up over the parts.
  load: Int = 0,
}
  claim @new_load == over_parts(@borne) - part_count * preload_of(@layer)

pub fn Stratum.new(take layer: Layer) -> Stratum {
  claim result.permanent() == 0 and result.total() == 0
  claim result.layer == layer and every load in result.borne { load == preload_of(layer) }

  preload: Load = layer.preload.units * load_per_centimeter
  Stratum { layer, borne: [preload; slice_count] }
}

// Replaces the load on each slice.
pub fn Stratum.bear(edit self, loading: Loading) {
  // Permanent compaction is never recovered.
  claim @permanent() >= (old self).permanent()

  // Unless the water is above where it started, the layer never rises past that compaction.
  claim if every load in loading.now { load >= 0 } { @total() >= @permanent() }

  // Permanent compaction only grows under a load that's new.
  claim if (old self).has_known(loading) { @permanent() == (old self).permanent() }
  claim @has_taken(loading, old self)

  @load = 0
  for at, load in loading.now {
    @load += load * slice_parts[at]
    greatest = max(load, loading.peak[at])
    if greatest > @borne[at] {
      @new_load += (greatest - @borne[at]) * slice_parts[at]
      @borne[at] = greatest
    }
  }
}

// Returns the compaction that will never be recovered, in micrometers.
pub fn Stratum.permanent(self) -> Int {
  claim result >= 0
  claim if @layer.soil is :sand { result == 0 }

  // Clay keeps all but its rebound of the squeeze under the greatest loads, less its preload.
  spec beyond_preload = over_parts(@borne) - part_count * preload_of(@layer)
  claim if @layer.soil is :clay {
    is_squeeze(result, @layer, beyond_preload, 100 - @layer.rebound)
  }

  squeeze(@layer, @new_load, 100 - @layer.elastic_percent())
}

// Returns how much thinner the layer is than in the first year, in micrometers.
pub fn Stratum.total(self) -> Int {
  // The rest of the squeeze follows the present load: all of a sand's, and a clay's rebound.
  spec springs_back = if @layer.soil is :clay { @layer.rebound } else { 100 }
  claim is_squeeze(result - @permanent(), @layer, @load, springs_back)

  @permanent() + squeeze(@layer, @load, @layer.elastic_percent())
}

// Returns the total with its fraction of a micrometer, for timing a movement that's very small.
pub fn Stratum.unrounded_total(self) -> F64 {
  elastic = F64(@layer.elastic_percent()) / 100
  load = (F64(@new_load) * (1 - elastic) + F64(@load) * elastic) / F64(part_count)
  load * 0.00981 * F64(@layer.thickness) / F64(@layer.stiffness)
}

// Returns a percentage of load × one part's thickness / stiffness, in micrometers.
fn squeeze(layer: Layer, load: Int, percent: Int) -> Int {
  // A meter of water presses with 9.81 kPa, so it squeezes a meter of soil that has a stiffness of
  // 1 MPa by 0.00981 m.
  numerator = i128(load) * percent * layer.thickness.units * 981
  denominator = i128(layer.stiffness.units) * part_count * 100 * 100_000
  Int(numerator / denominator)
}

// No slice's load is greater than one that it has borne already.
pub spec fn Stratum.has_known(self, loading: Loading) -> Bool {
  every at in 0..slice_count {
    loading.now[at] <= @borne[at] and loading.peak[at] <= @borne[at]
  }
}

// The layer carries the loading's present loads, and has forgotten none of the others.
pub spec fn Stratum.has_taken(self, loading: Loading, before: Stratum) -> Bool {
  @layer == before.layer and @load == over_parts(loading.now) and every at in 0..slice_count {
    @borne[at] == max(before.borne[at], max(loading.now[at], loading.peak[at]))
  }
}

// `micrometers` is less than one from a percentage of load × thickness ÷ stiffness, where the load
// is the parts' mean and a meter of water is 9.81 kPa.
spec fn is_squeeze(micrometers: Int, layer: Layer, summed_load: Int, percent: Int) -> Bool {
  // Both have two decimal places, so those cancel.
  (meters, megapascals) = (Int(layer.thickness.units), Int(layer.stiffness.units))
  pascals_per_meter = 9810
  divisor = part_count * 100 * megapascals * 1_000_000
  (micrometers * divisor - summed_load * percent * pascals_per_meter * meters).abs() < divisor
}

// Adds up the slices' loads, each as many times as its slice has parts.
spec fn over_parts(loads: SliceLoads) -> Int {
  range_list(0, slice_count).sum(at => loads[at] * slice_parts[at])
}

spec fn preload_of(layer: Layer) -> Int { layer.preload.units * 1_000_000 / 100 }

// Terzaghi's exact answer for a layer that drains both ways, for tests to compare with. It has no
// slices and no steps, so it shows whether the program's are fine enough.
import math { pi }
import ./layer { Layer }

// Returns how many millimeters a layer has sunk for each meter that the water fell in one year, at
// the end of the `years`th year since that began.
pub fn sinking_per_meter(layer: Layer, years: Int) -> F64 {
  share_done(layer, F64(years)) * 9.81 * F64(layer.thickness) / F64(layer.stiffness)
}

// Returns the share of that fall's squeeze that has happened, at least a year after it began.
pub fn share_done(layer: Layer, years: F64) -> F64 {
  per_year = F64(layer.drainage) / (F64(layer.thickness) / 2).powi(2)
  (integral(per_year * years) - integral(per_year * (years - 1))) / per_year
}

// Returns how much longer it then takes for nine tenths of the rest to happen.
pub fn years_to_nine_tenths(layer: Layer, years: F64) -> F64 {
  goal = 1 - (1 - share_done(layer, years)) / 10
  var short = 0.0, long = 1.0
  while share_done(layer, years + long) < goal { long *= 2 }
  for _ in 0..40 {
    middle = (short + long) / 2
    if share_done(layer, years + middle) < goal { short = middle } else { long = middle }
  }

  long
}

// Returns the integral of the degree of consolidation, up to this time factor.
fn integral(time: F64) -> F64 {
  // At first the two faces don't feel each other, and the series would need very many terms.
  if time < 0.05 { return 4 / 3.0 * time * (time / pi).sqrt() }

  var sum = time - 1 / 3.0
  for term in 0..20 {
    root = (pi * F64(2 * term + 1) / 2).powi(2)
    sum += 2 / root.powi(2) * (-root * time).exp()
  }

  sum
}

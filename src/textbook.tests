// Terzaghi's exact answer for a layer that drains both ways, for tests to compare with. It has no
// slices and no steps, so it shows whether the program's are fine enough.
import math { pi }
import ./layer { Layer }

// Returns how many millimeters a layer has sunk for each meter that the water fell in one year, at
// the end of the `years`th year since that began.
pub fn sinking_per_meter(layer: Layer, years: Int) -> F64 {
  per_year = F64(layer.drainage) / (F64(layer.thickness) / 2).powi(2)
  share = (integral(per_year * F64(years)) - integral(per_year * F64(years - 1))) / per_year
  share * 9.81 * F64(layer.thickness) / F64(layer.stiffness)
}

// Returns the integral of the degree of consolidation, up to this time factor.
fn integral(time: F64) -> F64 {
  // At first the two faces don't feel each other, and the series would need very many terms.
  if time < 0.05 { return 4 / 3.0 * time * (time / pi).sqrt() }

  var sum = time - 1 / 3.0
  for term in 0..20 {
    root = (pi * F64(2 * term + 1) / 2).powi(2)
    sum += 2 / root.powi(2) * (-root * time).exp()
  }

  sum
}

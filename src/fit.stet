// How well a scenario's sinking matches the measurements.
import ./study { Reading }

pub data Fit {
  // How many years have a measurement.
  years: Size,
  // Over those years, the sum of calculated less measured millimeters, and of its square.
  misses: i128,
  squares: i128,
}

// `sinking` has the surface's total for each year from `first_year` on, and the measurements count
// from `zero_year`. Returns none if nothing was measured.
pub fn judge(readings: [Reading], zero_year: Int, first_year: Int, sinking: [Int]) -> Fit? {
  require 0 <= zero_year - first_year < sinking.size
  require every reading in readings { 0 <= reading.year - first_year < sinking.size }
  claim is_judged(result, readings, zero_year, first_year, sinking)

  at_zero = sinking[zero_year - first_year]
  var fit = Fit { years: 0, misses: 0, squares: 0 }
  for reading in readings {
    measured = reading.measured else continue
    difference = i128(sinking[reading.year - first_year]) - at_zero - measured
    fit.years += 1
    fit.misses += difference
    fit.squares += difference * difference
  }

  if fit.years == 0 { none } else { fit }
}

// Every measurement counts, even one of 0, and a year without one doesn't.
pub spec fn is_judged(
  judged: Fit?,
  readings: [Reading],
  zero_year: Int?,
  first_year: Int,
  sinking: [Int],
) -> Bool {
  fit = judged else return readings.all(reading => reading.measured is none)
  zero = zero_year else return false
  at_zero = sinking.get(zero - first_year) else return false
  fit.years > 0
    and fit.years == readings.count(reading => reading.measured is not none)
    and fit.misses == readings.sum(reading => miss(reading, at_zero, first_year, sinking))
    and fit.squares == readings.sum(reading => square(miss(reading, at_zero, first_year, sinking)))
}

spec fn miss(reading: Reading, at_zero: Int, first_year: Int, sinking: [Int]) -> Int {
  measured = reading.measured else return 0
  calculated = sinking.get(reading.year - first_year) else return 0
  calculated - at_zero - measured
}

spec fn square(number: Int) -> Int { number * number }

// Returns the root mean square of the misses, in millimeters.
pub fn Fit.typical_miss(self) -> F64 { (F64(@squares) / F64(@years)).sqrt() }

// Returns the mean of the misses, which is positive if the scenario sinks too far.
pub fn Fit.bias(self) -> F64 { F64(@misses) / F64(@years) }

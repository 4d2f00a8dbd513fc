// Runs one scenario's water levels through the borehole.
import ./account { Account }
import ./drainage { Column }
import ./fit { Fit }
import ./layer { Layer }
import ./stratum { Load, Stratum, load_per_centimeter }
import ./study { Depth, Study, Year }

const steps_per_year = 12

// After the last year each step is this much longer than the one before, since a thick clay can
// take millennia to settle.
const step_growth = 1.05

// Implicit steps drain a little late. Where a share of exp(-x) should be left, a step leaves
// 1 / (1 + x). Summed over the growing steps, that makes it take this many times too long for a
// tenth to be left, whatever the layer's speed.
const step_lateness = 1 + F64(10).ln() / 2 * (step_growth - 1) / (step_growth + 1)

// What's still to come after the last year, if every well stays where it is.
pub data Remainder {
  millimeters: Int,
  // How long until nine tenths of it has happened.
  years: F64,
}

pub type Outlook { pub readonly surface: Remainder, pub readonly layers: List<Remainder> }
  // What's to come adds up too.
  claim @layers.sum(remainder => remainder.millimeters) == @surface.millimeters

// The account, and each well's `depths`, have an item for each year from the table's first to its
// last.
pub data Forecast {
  first_year: Year,
  depths: List<List<Depth>>,
  account: Account,
  outlook: Outlook,
  fit: Fit?,
}

// The forecast has the study's layers and years and this scenario's levels, and its fit is judged
// on its own account, year for year, from the study's zero year.
pub spec fn Forecast.is_for(self, study: Study, scenario: Int) -> Bool {
  sinking = @account.entries.map(entry => entry.surface.total)
  study.readings.first()?.year == @first_year
    and @depths.size == study.wells.size
    and every well, own in @depths {
      own.size == study.year_count() and study.are_depths_of(scenario, well, own)
    }
    and @account.entries.size == study.year_count()
    and @account.is_for(study.layers)
    and @outlook.layers.size == study.layers.size
    and fit.is_judged(@fit, study.readings, study.zero_year, @first_year, sinking)
}

// Returns none if the study has no years.
pub fn run(study: Study, scenario: Size) -> Forecast? {
  require scenario < study.scenarios.size
  claim (result is none) == study.readings.is_empty()
  claim if result is some(found) { found.is_for(study, scenario) }

  // The depths that are shown are those that the ground was put through.
  claim if result is some(found) {
    identical(found.account, follow_water(study.layers, found.depths).0)
  }

  first_year = try study.readings.first()?.year
  depths = List.filled_by(study.wells.size, well => study.yearly_depths(scenario, well))
  (account, column) = follow_water(study.layers, depths)
  outlook = look_ahead(column, account, loads_in(account.entries.size - 1, depths))
  sinking = account.entries.map(entry => entry.surface.total)
  Forecast {
    first_year,
    depths,
    account,
    outlook,
    fit: if study.zero_year is some(zero) {
      fit.judge(study.readings, zero, first_year, sinking)
    } else {
      none
    },
  }
}

// Choosing a zero year changes no calculated sinking.
pub proof fn only_the_fit_needs_the_zero_year(study: Study, other: Study, scenario: Size) {
  require scenario < study.scenarios.size
  require other.layers == study.layers and other.scenarios == study.scenarios
  require other.wells == study.wells and other.readings == study.readings
  claim if run(study, scenario) is some(one) and run(other, scenario) is some(two) {
    identical(one, Forecast { ..two, fit: one.fit })
  }
}

// Returns the account of the years in which the wells have these depths, and the column as they
// leave it.
fn follow_water(layers: [Layer], depths: [List<Depth>]) -> (Account, Column) {
  require depths.size > 0 and depths[0].size > 0
  claim result.0.entries.size == depths[0].size and result.0.is_for(layers)

  // Each entry follows one year of drainage, toward each well's drop from its own first level.
  claim before Column.advance(_, years, _, loads) {
    years == 1 and are_drops_by(Account.add_year.calls.size + 1, loads, depths)
  }

  claim before Account.add_year(_, _) {
    Column.advance.calls.size == Account.add_year.calls.size + 1
  }

  var column = Column.new(layers), account = Account.new(layers)
  for year in 1..depths[0].size {
    invariant Account.add_year.calls.size == year - 1

    column.advance(1, steps_per_year, loads_in(year, depths))
    account.add_year(List.filled_by(layers.size, index => column.loading(index)))
  }

  (account, column)
}

// Returns each well's load, some years after the first.
fn loads_in(year: Size, depths: [List<Depth>]) -> List<Load> {
  depths.map(own => Load((own[year] - own[0]).units * load_per_centimeter))
}

spec fn are_drops_by(year: Int, loads: [Load], depths: [List<Depth>]) -> Bool {
  loads.size == depths.size and every well, load in loads { load == drop_by(year, depths[well]) }
}

// Returns how far a well has fallen by a year, in micrometers.
spec fn drop_by(year: Int, depths: [Depth]) -> Int? {
  ((try depths.get(year)).units - depths[0].units) * 1_000_000 / 100
}

// Each layer's squeeze in micrometers, some years after the last.
data Sample { years: F64, totals: List<F64> }

fn Sample.of(years: F64, strata: [Stratum]) -> Sample {
  Sample { years, totals: strata.map(stratum => stratum.unrounded_total()) }
}

fn look_ahead(take column: Column, so_far: Account, loads: [Load]) -> Outlook {
  claim result.layers.size == so_far.strata.size

  var strata = copy so_far.strata, years = 0.0, step = 0.01
  var samples: List<Sample> = [Sample.of(years, strata)]
  while not column.is_at_rest() {
    column.advance(step, 1, loads)
    for index, edit stratum in strata { stratum.bear(column.loading(index)) }
    years += step
    step *= step_growth
    samples.push(Sample.of(years, strata))
  }

  settled = account.entry_after(so_far.latest(), strata)
  Outlook {
    surface: Remainder {
      millimeters: settled.surface.change,
      years: years_to_settle(samples, sample => sample.totals.sum()),
    },
    layers: List.filled_by(strata.size, index => Remainder {
      millimeters: settled.layers[index].change,
      years: years_to_settle(samples, sample => sample.totals[index]),
    }),
  }
}

fn years_to_settle(samples: [Sample], squeeze: fn(Sample) -> F64) -> F64 {
  end = squeeze(samples[samples.size - 1])
  tolerance = (end - squeeze(samples[0])).abs() / 10

  // A clay can swell at its faces before it goes on sinking, so look for the last time it's off.
  last_off =
    samples.find_last_where(sample => (squeeze(sample) - end).abs() > tolerance) else return 0

  // It comes within the tolerance partway through the next step.
  (before, after) = (samples[last_off], samples[last_off + 1])
  part = ((squeeze(before) - end).abs() - tolerance) / (squeeze(before) - squeeze(after)).abs()
  (before.years + part * (after.years - before.years)) / step_lateness
}

// Returns the first layer that ever loses or gains over a quarter of its thickness. Real soil
// stiffens long before that, so its figures can't be trusted.
pub fn Forecast.overstrained_layer(self) -> Size? {
  for index, stratum in @account.strata {
    thickness = stratum.layer.thickness.units * 10
    settled = @account.latest().layers[index].total + @outlook.layers[index].millimeters
    if settled.abs() * 4 > thickness
        or @account.entries.any(entry => entry.layers[index].total.abs() * 4 > thickness) {
      return index
    }
  }

  none
}

pub fn Forecast.year_count(self) -> Size { @account.entries.size }
pub fn Forecast.last_year(self) -> Int { @first_year + @year_count() - 1 }

// Returns how far the surface has come back up from its lowest, in millimeters.
pub fn Forecast.rebound(self) -> Int {
  lowest =
    @account.entries.map(entry => entry.surface.total).max() else panic("there's a first year")
  lowest - @account.latest().surface.total
}

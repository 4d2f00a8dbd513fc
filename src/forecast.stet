// Runs one scenario's water levels through the borehole.
import ./account { Account }
import ./drainage { Column }
import ./fit { Fit }
import ./stratum { Load, Stratum, load_per_centimeter }
import ./study { Depth, Study, Year }

const steps_per_year = 12

// After the last year each step is this much longer than the one before, since a thick clay can
// take millennia to settle.
const step_growth = 1.05

// What's still to come after the last year, if the water stays where it is.
pub data Remainder {
  millimeters: Int,
  // How long until nine tenths of it has happened, or less than half a millimeter is left.
  years: F64,
}

pub data Outlook { surface: Remainder, layers: List<Remainder> }

// `depths` and the account have an item for each year from the table's first to its last.
pub data Forecast {
  first_year: Year,
  depths: List<Depth>,
  account: Account,
  outlook: Outlook,
  fit: Fit?,
}

// Returns none if the study has no years.
pub fn run(study: Study, scenario: Size) -> Forecast? {
  first_year = try study.readings.first()?.year
  depths = study.yearly_depths(scenario)
  var column = Column.new(study.layers), account = Account.new(study.layers)
  for depth in depths[1..] {
    column.advance(1, steps_per_year, Load((depth - depths[0]).units * load_per_centimeter))
    account.add_year(List.filled_by(study.layers.size, index => column.loading(index)))
  }

  outlook = look_ahead(column, account)
  sinking = account.entries.map(entry => entry.surface.total)
  Forecast {
    first_year,
    depths,
    account,
    outlook,
    fit: fit.judge(study.readings, first_year, sinking),
  }
}

// Each layer's squeeze in micrometers, some years after the last.
data Sample { years: F64, totals: List<Int> }

fn Sample.of(years: F64, strata: [Stratum]) -> Sample {
  Sample { years, totals: strata.map(stratum => stratum.total()) }
}

fn look_ahead(take column: Column, so_far: Account) -> Outlook {
  var strata = copy so_far.strata, years = 0.0, step = 0.01
  var samples: List<Sample> = [Sample.of(years, strata)]
  while not column.is_at_rest() {
    column.advance(step, 1, column.load)
    for index, edit stratum in strata { stratum.bear(column.loading(index)) }
    years += step
    step *= step_growth
    samples.push(Sample.of(years, strata))
  }

  settled = account.entry_after(so_far.latest(), strata)
  Outlook {
    surface: Remainder {
      millimeters: settled.surface.change,
      years: years_to_settle(samples, sample => sample.totals.sum()),
    },
    layers: List.filled_by(strata.size, index => Remainder {
      millimeters: settled.layers[index].change,
      years: years_to_settle(samples, sample => sample.totals[index]),
    }),
  }
}

fn years_to_settle(samples: [Sample], squeeze: fn(Sample) -> Int) -> F64 {
  end = squeeze(samples[samples.size - 1])
  tolerance = max((end - squeeze(samples[0])).abs() / 10, 500)

  // A clay can swell at its faces before it goes on sinking, so look for the last time it's off.
  last_off =
    samples.find_last_where(sample => (squeeze(sample) - end).abs() > tolerance) else return 0
  samples[last_off + 1].years
}

// Returns the first layer that ever loses or gains over a quarter of its thickness. Real soil
// stiffens long before that, so its figures can't be trusted.
pub fn Forecast.overstrained_layer(self) -> Size? {
  for index, stratum in @account.strata {
    thickness = stratum.layer.thickness.units * 10
    settled = @account.latest().layers[index].total + @outlook.layers[index].millimeters
    if settled.abs() * 4 > thickness
        or @account.entries.any(entry => entry.layers[index].total.abs() * 4 > thickness) {
      return index
    }
  }

  none
}

pub fn Forecast.last_year(self) -> Int { @first_year + @depths.size - 1 }

// Returns how far the surface has come back up from its lowest, in millimeters.
pub fn Forecast.rebound(self) -> Int {
  lowest =
    @account.entries.map(entry => entry.surface.total).max() else panic("there's a first year")
  lowest - @account.latest().surface.total
}

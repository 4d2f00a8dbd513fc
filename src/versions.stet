// How a study is saved, and how those that earlier versions of the program saved are read.
part of study

pub Study is Json {
  is_saved = true
  version = 3
  fn upgrade(take old: StudyV2) -> Study {
    StudyV2 { layers, scenarios, readings, zero_year } = take old
    Study { layers, scenarios, readings: readings.map(row => in_one_well(row)), zero_year }
  }
}

// A row as it was saved when each scenario had one level for the whole borehole.
data ReadingV1 { year: Year, measured: Sinking? = none, depths: List<Depth?> }

fn in_one_well(row: ReadingV1) -> Reading {
  Reading { year: row.year, measured: row.measured, depths: row.depths.map(depth => [depth]) }
}

// A study as it was saved before there were wells.
type StudyV2 {
  layers: List<Layer> = [],
  scenarios: List<Name> = ["Scenario 1"],
  readings: List<ReadingV1> = [],
  zero_year: Year? = none,
}
  claim @scenarios.size > 0
  claim every layer in @layers { layer.well == 0 }
  claim every reading in @readings { reading.depths.size == @scenarios.size }
  claim every at in 1..@readings.size { @readings[at - 1].year < @readings[at].year }

  // allow(slow-guard): as for a Study.
  claim every at, name in @scenarios { not @scenarios[..at].has(name) }

  claim if @zero_year is some(zero) {
    any reading in @readings { reading.year == zero }
  } else {
    every reading in @readings { reading.measured is none }
  }

pub StudyV2 is Json {
  version = 2
  fn upgrade(take old: StudyV1) -> StudyV2 {
    StudyV1 { layers, scenarios, readings } = take old
    is_measured = readings.any(reading => reading.measured is not none)
    zero_year = if is_measured { readings.first()?.year } else { none }
    StudyV2 { layers, scenarios, readings, zero_year }
  }
}

// A study as it was saved when measurements always counted from the first row.
type StudyV1 {
  layers: List<Layer> = [],
  scenarios: List<Name> = ["Scenario 1"],
  readings: List<ReadingV1> = [],
}
  claim @scenarios.size > 0
  claim every layer in @layers { layer.well == 0 }
  claim every reading in @readings { reading.depths.size == @scenarios.size }
  claim every at in 1..@readings.size { @readings[at - 1].year < @readings[at].year }

  // allow(slow-guard): as for a Study.
  claim every at, name in @scenarios { not @scenarios[..at].has(name) }

pub StudyV1 is Json

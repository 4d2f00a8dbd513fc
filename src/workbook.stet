// The study as it stands, its results, and the earlier versions that undo goes back to.
import ./forecast { Forecast }
import ./study { Study }

// The terminal's event loop copies its state for each key, so the large parts are Frozen.
pub type Workbook {
  pub readonly study: Frozen<Study>,
  // One for each scenario, or none at all if the study has no years.
  pub readonly forecasts: Frozen<List<Forecast>>,
  past: List<Frozen<Study>> = [],
  future: List<Frozen<Study>> = [],
}
  // The results are never out of date.
  claim identical(@forecasts, Frozen.of(calculate(@study)))

fn calculate(study: Study) -> List<Forecast> {
  var forecasts = List<Forecast>()
  for scenario in 0..study.scenarios.size {
    if forecast.run(study, scenario) is some(found) { forecasts.push(found) }
  }

  forecasts
}

pub fn Workbook.new(take study: Study) -> Workbook {
  Workbook { forecasts: Frozen.of(calculate(study)), study: Frozen.of(study) }
}

// Replaces the study with an edited one.
pub fn Workbook.commit(edit self, take edited: Study) {
  if edited == @study.value { return }

  @past.push(@study)
  @future.clear()
  @show(Frozen.of(edited))
}

// Returns false if there's nothing to undo.
pub fn Workbook.undo(edit self) -> Bool {
  earlier = @past.pop() else return false
  @future.push(@study)
  @show(earlier)
  true
}

// Returns false if there's nothing to redo.
pub fn Workbook.redo(edit self) -> Bool {
  later = @future.pop() else return false
  @past.push(@study)
  @show(later)
  true
}

fn Workbook.show(edit self, take study: Frozen<Study>) {
  @forecasts = Frozen.of(calculate(study))
  @study = study
}

// The study as it stands, its results, and the earlier versions that undo goes back to.
import ./forecast { Forecast }
import ./study { Study }

// The terminal's event loop copies its state for each key, so the large parts are Frozen.
pub type Workbook {
  pub readonly study: Frozen<Study>,
  // One for each scenario, or none at all if the study has no years.
  pub readonly forecasts: Frozen<List<Forecast>>,
  past: List<Frozen<Study>> = [],
  future: List<Frozen<Study>> = [],
}
  // The results are never out of date.
  claim identical(@forecasts, Frozen.of(calculate(@study)))
  claim match_scenarios(@forecasts.value, @study.value)

  // An edit counts for the rest of the run, even if it's undone.
  claim every method except [show] {
    if (old self).has_edits() or @study.value != (old @study).value { @has_edits() }
  }

// Each scenario has its own forecast, in the same position.
spec fn match_scenarios(forecasts: [Forecast], study: Study) -> Bool {
  forecasts.size == (if study.readings.is_empty() { 0 } else { study.scenarios.size })
    and every scenario, found in forecasts { found.is_for(study, scenario) }
}

fn calculate(study: Study) -> List<Forecast> {
  claim match_scenarios(result, study)
  claim every scenario, found in result {
    forecast.run(study, scenario) is some(own) and identical(found, own)
  }

  var forecasts = List<Forecast>()
  for scenario in 0..study.scenarios.size {
    if forecast.run(study, scenario) is some(found) { forecasts.push(found) }
  }

  forecasts
}

pub fn Workbook.new(take study: Study) -> Workbook {
  claim result.study.value == study

  Workbook { forecasts: Frozen.of(calculate(study)), study: Frozen.of(study) }
}

pub fn Workbook.has_edits(self) -> Bool { not @past.is_empty() or not @future.is_empty() }

// Replaces the study with an edited one.
pub fn Workbook.commit(edit self, take edited: Study) {
  claim @study.value == edited
  claim @past == if edited == (old @study).value { old @past } else { old @past + [old @study] }

  if edited == @study.value { return }

  @past.push(@study)
  @future.clear()
  @show(Frozen.of(edited))
}

// Returns false if there's nothing to undo.
pub fn Workbook.undo(edit self) -> Bool {
  claim result == not (old @past).is_empty()
  claim @versions() == (old self).versions()
  claim @past.size == (old @past).size - if result { 1 } else { 0 }

  earlier = @past.pop() else return false
  @future.push(@study)
  @show(earlier)
  true
}

// Returns false if there's nothing to redo.
pub fn Workbook.redo(edit self) -> Bool {
  claim result == not (old @future).is_empty()
  claim @versions() == (old self).versions()
  claim @past.size == (old @past).size + if result { 1 } else { 0 }

  later = @future.pop() else return false
  @past.push(@study)
  @show(later)
  true
}

// Returns every version of the study in order. Undo and redo move along these, and lose none.
spec fn Workbook.versions(self) -> [Frozen<Study>] { @past + [@study] + @future.reversed() }

fn Workbook.show(edit self, take study: Frozen<Study>) {
  @forecasts = Frozen.of(calculate(study))
  @study = study
}

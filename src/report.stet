// The account as a spreadsheet: a row for each year of each scenario.
import csv
import ./account { Measure }
import ./forecast { Forecast }
import ./study { Sinking, Study }
import ./workbook { Workbook }

pub fn to_csv(book: Workbook) -> Text {
  study = book.study.value
  var out = csv.Writer.for_people(',')
  out.write_row(headings(study))

  measured = Map.of(study.readings, reading => (Int(reading.year), reading.measured))
  for scenario, found in book.forecasts.value {
    warning: Text = if found.overstrained_layer() is none { "" } else { "too much to trust" }
    for index in 0..found.year_count() {
      sinking = measured.get(found.first_year + index) else none
      out.write_row(row(study.scenarios[scenario], found, index, sinking) + [warning])
    }
  }

  // Without this mark, Excel misreads any name that isn't ASCII.
  "\u{feff}{out.take_text()}"
}

// Layers are numbered from the top, since several may have the same name.
fn headings(study: Study) -> List<Text> {
  measured = study.zero_year.map(zero => "Measured since {zero} (mm)") else "Measured total (mm)"
  depths: List<Text> = if study.wells.size == 1 {
    ["Water depth (m)"]
  } else {
    study.wells.map(name => "Water depth in {name} (m)")
  }

  var cells: List<Text> = ["Scenario", "Year"] + depths + [measured]
  for measure in Measure.all {
    cells.push("Surface {measure.name} (mm)")
    for index, layer in study.layers { cells.push("{index + 1}. {layer.name} {measure.name} (mm)") }
  }

  cells + ["Warning"]
}

fn row(scenario: Str, found: Forecast, index: Size, measured: Sinking?) -> List<Text> {
  var cells: List<Text> = [scenario, "{found.first_year + index}"]
  for depths in found.depths { cells.push(depths[index].text()) }
  cells.push(measured.map(sinking => "{sinking}") else "")

  entry = found.account.entries[index]
  for measure in Measure.all {
    cells.push("{measure.of(entry.surface)}")
    for share in entry.layers { cells.push("{measure.of(share)}") }
  }

  cells
}

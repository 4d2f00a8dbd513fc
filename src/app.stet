// The state of the interface, and what the student can do to it. It draws nothing.
import ./fields { LayerField }
import ./forecast { Forecast }
import ./sheet { Cursor }
import ./study { Study }
import ./workbook { Workbook }

pub data App {
  book: Workbook,
  // The scenario whose results are shown.
  scenario: Size = 0,
  layer_cursor: Cursor = Cursor {},
}

pub fn App.new(take study: Study) -> App { App { book: Workbook.new(study) } }

pub fn App.study(self) -> read Study { @book.study.value }

// Returns none if the study has no years.
pub fn App.forecast(self) -> read Forecast? { @book.forecasts.get(@scenario) }

pub fn App.layer_field(self) -> LayerField { LayerField.all[@layer_cursor.column] }

pub fn App.step_scenario(edit self, step: Int) {
  @scenario = (@scenario + step).floor_mod(@study().scenarios.size)
}

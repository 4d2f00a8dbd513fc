// The state of the interface, and what the student can do to it. It draws nothing.
import ./account { Measure }
import ./faces
import ./fields { LayerField, Place, Target }
import ./forecast { Forecast }
import ./labels { Label }
import ./layer { Soil }
import ./sheet { Cursor, Move }
import ./study { Study }
import ./workbook { Workbook }

// A value that's being typed.
pub data Prompt { target: Target, draft: Text }

// A message that lasts until the next key.
pub type Notice =
  | info(Text)
  | problem(Text)
  | new_sand(well: Size)  // A clay has become a sand on this well.

pub table Page | title: Str {
  layers       | "Layers"
  water        | "Water"
  compare      | "Compare"
  account      | "Account"
}

// The second table has the year and the measurement, and then a column for each scenario.
pub const first_scenario_column = 2

// The account has the year, the water and the surface, and then a column for each layer.
pub const account_lead_columns = 3

pub data App {
  book: Workbook,
  page: Page = :layers,
  // The scenario whose results are shown.
  scenario: Size = 0,
  // The well whose levels are shown.
  well: Size = 0,
  layer_cursor: Cursor = Cursor {},
  water_cursor: Cursor = Cursor {},
  account_cursor: Cursor = Cursor {},
  measure: Measure = :change,
  prompt: Prompt? = none,
  notice: Notice? = none,
  shows_help: Bool = false,
  // Set when the student asks for the account's file, until main has written it.
  wants_export: Bool = false,
}

pub fn App.new(take study: Study) -> App { App { book: Workbook.new(study) } }

pub fn App.study(self) -> read Study { @book.study.value }

// Returns none if the study has no years.
pub fn App.forecast(self) -> read Forecast? {
  claim if @scenario < @study().scenarios.size { (result is none) == @study().readings.is_empty() }
  claim if result is some(found) { found.is_for(@study(), @scenario) }

  @book.forecasts.get(@scenario)
}

pub fn App.scenario_labels(self) -> List<Label> { labels.tell_apart(@study().scenarios) }

pub fn App.layer_labels(self) -> List<Label> {
  labels.tell_apart(@study().layers.map(layer => layer.name))
}

pub fn App.well_title(self) -> Text { "Well {@well + 1}: {@study().wells[@well]}" }

pub fn App.layer_field(self) -> LayerField { LayerField.all[@layer_cursor.column] }

fn App.water_columns(self) -> Size { first_scenario_column + @study().scenarios.size }

// Returns the cell at the second table's cursor, or none if that table is empty.
pub fn App.water_target(self) -> Target? {
  row = @water_cursor.row
  if @study().readings.is_empty() { return none }
  match @water_cursor.column {
    0 => :year(row)
    1 => :measured(row)
    else => :depth(row, @water_cursor.column - first_scenario_column, @well)
  }
}

// Returns the account's rows and columns.
fn App.account_size(self) -> (Size, Size) {
  (@forecast()?.year_count() else 0, account_lead_columns + @study().layers.size)
}

pub fn App.next_measure(edit self) {
  @measure = Measure.all[(Int(@measure) + 1) % Measure.all.size]
}

pub fn App.step_page(edit self, step: Int) {
  @page = Page.all[(Int(@page) + step).floor_mod(Page.all.size)]
}

pub fn App.step_scenario(edit self, step: Int) {
  @select_scenario((@scenario + step).floor_mod(@study().scenarios.size))
}

pub fn App.next_well(edit self) { @well = (@well + 1) % @study().wells.size }

// The second table's cursor is never in the column of a scenario other than the one that's shown.
pub fn App.select_scenario(edit self, scenario: Size) {
  @scenario = scenario
  if @water_cursor.column >= first_scenario_column {
    @water_cursor.column = first_scenario_column + scenario
  }
}

// Moves the cursor of the page's table.
pub fn App.move_cursor(edit self, move: Move) {
  match @page {
    :layers => @layer_cursor = @layer_cursor.moved(move, @study().layers.size, LayerField.all.size)
    :water => @put_water_cursor(@water_cursor.moved(move, @study().readings.size, @water_columns()))
    :compare => {}  // Its cursor is the chosen scenario.
    :account => {
      (rows, columns) = @account_size()
      @account_cursor = @account_cursor.moved(move, rows, columns)
    }
  }
}

fn App.put_water_cursor(edit self, cursor: Cursor) {
  @water_cursor = cursor
  if cursor.column >= first_scenario_column { @scenario = cursor.column - first_scenario_column }
}

// Asks for a value. The prompt starts with `typed`, or else with the present value.
pub fn App.ask(edit self, target: Target, typed: Str? = none) {
  if target is :layer(row, field) and not field.applies_to(@study().layers[row]) {
    @notice = :problem(
      if field is :well {
        "A clay drains to the wells of the sands around it, so change those."
      } else {
        "Sand springs all the way back, so only clay has this."
      }
    )

    return
  }

  @prompt = Prompt { target, draft: typed else target.text(@study()) }
}

// Closes the prompt if what it holds is accepted.
pub fn App.answer(edit self) {
  prompt = @prompt else return
  if @set(prompt.target, prompt.draft) { @prompt = none }
}

// If the cell that's being typed is accepted, this moves on from it, as far as the table goes.
pub fn App.answer_and_move(edit self, move: Move) {
  @answer()
  if @prompt is none { @move_cursor(move) }
}

// Returns false, and says why, if the text is refused.
pub fn App.set(edit self, target: Target, text: Str) -> Bool {
  placed = @change(study => target.set(edit study, text)) catch refusal {
    @notice = :problem(refusal.message)
    return false
  }

  if placed is some(place) { @go_to(place) }
  true
}

pub fn App.request_export(edit self) {
  if @forecast() is none {
    @notice = :problem("There's no account until the Water page has a year.")
  } else {
    @wants_export = true
  }
}

pub fn App.undo(edit self) {
  @notice = :info(if @book.undo() { "Undone." } else { "There's nothing to undo." })
  @keep_cursors_in_range()
}

pub fn App.redo(edit self) {
  @notice = :info(if @book.redo() { "Redone." } else { "There's nothing to redo." })
  @keep_cursors_in_range()
}

// Adds a layer below the cursor.
pub fn App.add_layer(edit self, soil: Soil) {
  claim faces.is_well_above(
    @study().layers[@layer_cursor.row].well,
    (old self).study().layers,
    @layer_cursor.row,
  )

  row = min(@layer_cursor.row + 1, @study().layers.size)
  @change(study => study.add_typical_layer(row, soil))
  @go_to(:layer(row))
}

pub fn App.remove_layer(edit self) {
  row = @layer_cursor.row
  @notice = :info("Removed {@study().layers[row].name}. Press u to undo.")
  @change(study => study.remove_layer(row))
}

// Moves the cursor's layer up by -1 or down by 1.
pub fn App.move_layer(edit self, step: Int) {
  from = @layer_cursor.row
  to = from + step
  if not 0 <= to < @study().layers.size { return }

  @change(study => study.swap_layers(from, to))
  @go_to(:layer(to))
}

pub fn App.switch_soil(edit self) {
  spec at = (old self).layer_cursor.row
  claim if @study().layers[at].soil is :sand {
    faces.is_well_above(@study().layers[at].well, (old self).study().layers, at)
  }

  row = @layer_cursor.row
  @change(study => study.switch_soil(row))
  layer = @study().layers[row]
  @notice = if layer.soil is :sand and @study().wells.size > 1 {
    :new_sand(layer.well)
  } else {
    :info("It's {layer.soil.name} now. Check that its stiffness and drainage suit that.")
  }
}

pub fn App.remove_year(edit self) {
  row = @water_cursor.row
  year = @study().readings[row].year
  if not @study().can_remove_year(row) {
    @notice = :problem("The measurements count from {year}. Press z on another year first.")
    return
  }

  @notice = :info("Removed {year}. Press u to undo.")
  @change(study => study.remove_year(row))
}

pub fn App.choose_zero_year(edit self) {
  row = @water_cursor.row
  @notice = :info("The measurements count from {@study().readings[row].year}.")
  @change(study => study.choose_zero_year(row))
}

pub fn App.remove_scenario(edit self) {
  if @study().scenarios.size == 1 {
    @notice = :problem("A study needs at least one scenario.")
    return
  }

  scenario = @scenario
  @notice = :info("Removed {@study().scenarios[scenario]}. Press u to undo.")
  @change(study => study.remove_scenario(scenario))
}

// Moves the shown well earlier by -1 or later by 1, and goes on showing it.
pub fn App.move_well(edit self, step: Int) {
  from = @well
  to = from + step
  if not 0 <= to < @study().wells.size { return }

  @change(study => study.swap_wells(from, to))
  @go_to(:well(to))
}

pub fn App.remove_well(edit self) {
  if @study().wells.size == 1 {
    @notice = :problem("A study needs at least one well.")
    return
  }

  well = @well
  if faces.first_to_drain_to(well, @study().layers) is some(row) {
    @notice =
      :problem("{@layer_labels()[row].short()} drains to this well, so it can't be removed.")
    return
  }

  @notice = :info("Removed {@study().wells[well]}. Press u to undo.")
  @change(study => study.remove_well(well))
}

// Every edit goes through here, and is one step for undo. One that fails changes nothing.
fn App.change<T, E>(edit self, apply: fn(edit Study) -> T fails E) -> T {
  var edited: Study = @study()
  outcome = apply(edit edited)
  @book.commit(edited)
  @keep_cursors_in_range()
  outcome
}

fn App.go_to(edit self, place: Place) {
  match place {
    :layer(row) => @layer_cursor.row = row
    :year(row) => @water_cursor.row = row
    :scenario(scenario) =>
      @put_water_cursor(Cursor { ..@water_cursor, column: first_scenario_column + scenario })
    :well(well) => @well = well
  }
}

fn App.keep_cursors_in_range(edit self) {
  @layer_cursor = @layer_cursor.within(@study().layers.size, LayerField.all.size)
  @water_cursor = @water_cursor.within(@study().readings.size, @water_columns())
  @select_scenario(min(@scenario, @study().scenarios.size - 1))
  @well = min(@well, @study().wells.size - 1)
  (rows, columns) = @account_size()
  @account_cursor = @account_cursor.within(rows, columns)
}

// The cells that a student can edit, and how each is written.
import unicode
import ./faces { Faces }
import ./layer {
  Drainage, Layer, Meters, Name, Percent, Preload, Stiffness, Thickness, Megapascals,
  SquareMetersPerYear,
}
import ./study { Depth, NameTaken, Sinking, Study, Year, YearTaken }

pub table LayerField | title: Str  | unit: Str {
  label              | "Layer"     | ""
  soil               | "Soil"      | ""
  thickness          | "Thickness" | "m"
  stiffness          | "Stiffness" | "MPa"
  drainage           | "Drainage"  | "m²/yr"
  rebound            | "Rebound"   | "%"
  preload            | "Preload"   | "m"
  well               | "Well"      | ""
}

pub fn LayerField.applies_to(self, layer: Layer) -> Bool {
  match self {
    :rebound | :preload => layer.soil is :clay
    :well => layer.soil is :sand
    else => true
  }
}

pub fn LayerField.text(self, layers: [Layer], row: Size) -> Text {
  layer = layers[row]
  match self {
    :label => layer.name
    :soil => layer.soil.name
    :thickness => layer.thickness.text().without_trailing_zeros()
    :stiffness => layer.stiffness.text().without_trailing_zeros()
    :drainage => layer.drainage.text().without_trailing_zeros()
    :rebound => "{layer.rebound}"
    :preload => layer.preload.text().without_trailing_zeros()
    :well => {
      Faces { top, bottom } = Faces.of(layers, row)
      if layer.soil is :sand { "{top + 1}" } else { "{top + 1}–{bottom + 1}" }
    }
  }
}

// Why what was typed can't be used.
pub data Refusal { message: Text }

// Something that the student can type a value for.
pub type Target =
  | layer(row: Size, field: LayerField)
  | year(row: Size)
  | measured(row: Size)
  | depth(row: Size, scenario: Size, well: Size)
  | scenario_name(scenario: Size)
  | well_name(well: Size)
  | new_year
  | new_scenario(original: Size)
  | new_well(original: Size)

// Whether it's typed in one of the two tables.
pub fn Target.is_cell(self) -> Bool {
  match self {
    :layer(_, _) | :year(_) | :measured(_) | :depth(_, _, _) => true
    :scenario_name(_) | :well_name(_) | :new_year | :new_scenario(_) | :new_well(_) => false
  }
}

pub fn Target.question(self) -> Text {
  match self {
    :layer(_, field) if field.unit.is_empty() => field.title
    :layer(_, field) => "{field.title} ({field.unit})"
    :year(_) => "Year"
    :measured(_) => "Measured sinking (mm)"
    :depth(_, _, _) => "Water depth (m)"
    :scenario_name(_) => "Scenario"
    :well_name(_) => "Well's name"
    :new_year => "New year"
    :new_scenario(_) => "New scenario"
    :new_well(_) => "New well"
  }
}

// Returns the present value, as it would be typed.
pub fn Target.text(self, study: Study) -> Text {
  match self {
    :layer(row, field) => field.text(study.layers, row)
    :year(row) => "{study.readings[row].year}"
    :measured(row) => study.readings[row].measured.map(sinking => "{sinking}") else ""
    :depth(row, scenario, well) => {
      depth = study.readings[row].depths[scenario][well] else return ""
      depth.text().without_trailing_zeros()
    }
    :scenario_name(scenario) => study.scenarios[scenario]
    :well_name(well) => study.wells[well]
    :new_year | :new_scenario(_) | :new_well(_) => ""
  }
}

// Something that an edit has added or moved, by its position afterward.
pub type Place = layer(row: Size) | year(row: Size) | scenario(Size) | well(Size)

// Puts what was typed in the study, or fails with a Refusal. Returns what that added or moved.
pub fn Target.set(self, edit study: Study, typed: Str) -> Place? {
  // No layer's soil changes, and nor does its well unless that's what's typed.
  claim study.layers.size == (old study.layers).size and every row, before in old study.layers {
    study.layers[row].soil == before.soil
      and (self == :layer(row, :well) or study.layers[row].well == before.well)
  }

  @put(edit study, unicode.trim(typed)) catch e {
    fail match e {
      Refusal(refusal) => refusal
      YearTaken(taken) => Refusal { message: "The table already has {taken.year}." }
      NameTaken(kind) => Refusal { message: "A {kind.name} already has that name." }
    }
  }
}

fn Target.put(self, edit study: Study, text: Str) -> Place? {
  match self {
    :layer(row, field) => {
      var layer = copy study.layers[row]
      set_in_layer(edit layer, field, text, study.wells.size)
      study.set_layer(row, layer)
    }
    :year(row) => return :year(study.change_year(row, read_year(text)))
    :measured(row) => study.set_measured(row, read_sinking(text))
    :depth(row, scenario, well) => study.set_depth(row, scenario, well, read_depth(text))
    :scenario_name(scenario) => study.rename_scenario(scenario, read_name(text))
    :well_name(well) => study.rename_well(well, read_name(text))
    :new_year => return :year(study.add_year(read_year(text)))
    :new_scenario(original) => {
      study.copy_scenario(original, read_name(text))
      return :scenario(study.scenarios.size - 1)
    }
    :new_well(original) => {
      study.copy_well(original, read_name(text))
      return :well(study.wells.size - 1)
    }
  }

  none
}

fn read_year(text: Str) -> Year { Year(read_whole(text, 0, 9999)) }

fn read_sinking(text: Str) -> Sinking? {
  if text.is_empty() { none } else { Sinking(read_whole(text, -1_000_000, 1_000_000)) }
}

fn read_depth(text: Str) -> Depth? {
  if text.is_empty() { none } else { Depth(read_decimal<Meters>(text, -1000, 1000)) }
}

fn set_in_layer(edit layer: Layer, field: LayerField, text: Str, well_count: Size) {
  match field {
    :label => layer.name = read_name(text)
    :soil => panic("a soil is switched, and never typed")
    :thickness => layer.thickness = Thickness(read_decimal<Meters>(text, 0.01, 1000))
    :stiffness => layer.stiffness = Stiffness(read_decimal<Megapascals>(text, 0.1, 100_000))
    :drainage =>
      layer.drainage = Drainage(read_decimal<SquareMetersPerYear>(text, 0.001, 1_000_000))
    :rebound => layer.rebound = Percent(read_whole(text, 0, 100))
    :preload => layer.preload = Preload(read_decimal<Meters>(text, 0, 1000))
    :well => layer.well = read_well(text, well_count)
  }
}

fn read_well(text: Str, well_count: Size) -> Size {
  if text.to_int() is some(number) and 1 <= number <= well_count { return number - 1 }
  fail Refusal {
    message: "No well has that number. The study has {well_count.with_noun("well", "wells")}.",
  }
}

fn read_name(text: Str) -> Name {
  if text.is_blank() { fail Refusal { message: "Type a name." } }
  Name(text)
}

fn read_whole(text: Str, low: Int, high: Int) -> Int {
  if text.to_int() is some(number) and low <= number <= high { return number }
  fail Refusal { message: "Type a whole number from {low} to {high}." }
}

fn read_decimal<D: Decimal>(text: Str, low: D, high: D) -> D {
  if D.read(text) is some(number) and low.units <= number.units <= high.units { return number }
  range = "{low.text().without_trailing_zeros()} to {high.text().without_trailing_zeros()}"
  fail Refusal {
    message: "Type a number from {range}, with at most {D.places} digits after the point.",
  }
}

// The table of layers, above what each of them contributes.
import extra/term_ui as ui
import extra/tui
import ./account { Share }
import ./app { App }
import ./faces { Faces }
import ./fields { LayerField }
import ./forecast { Forecast, Remainder }
import ./labels { Label }
import ./layer { Layer }
import ./palette
import ./prompt
import ./sheet { Cell, Cursor, Heading, Sheet }

// In 80 columns, this is what's left beside the longest name and a total of six digits.
const bar_width = 12

// Two wells' names fit in a hint at this width.
const hinted_name_width = 23

const message_width = 80

pub fn show(state: App) {
  layers = state.study().layers
  ui.panel("Borehole", height: :fill, padding: (1, 0), () => {
    headings = LayerField.all.map(field => {
      Heading { top: field.title, bottom: field.unit, is_text: field is :label | :soil }
    })

    Sheet { headings, rows: layers.size, cursor: state.layer_cursor, can_tighten: true }.show(
      row => { LayerField.all.map(field => input_cell(layers, row, field)) }
    )
  })

  if state.forecast() is some(found) {
    contributions(found, layers, state.layer_labels(), state.layer_cursor.row)
  } else {
    ui.text(" Add some years on the Water page, to see what each layer does.")
  }
}

pub fn handle_keys(edit state: App) {
  sheet.steer(move => state.move_cursor(move))
  rows = state.study().layers.size
  if rows > 0 {
    field = state.layer_field()
    if field is not :soil {
      prompt.open_on_keys(edit state, :layer(state.layer_cursor.row, field))
    } else if ui.is_pressed(:enter, help: "switch") {
      state.switch_soil()
    }
  }

  if ui.is_pressed(:char('c'), help: "+clay") { state.add_layer(:clay) }
  if ui.is_pressed(:char('s'), help: "+sand") { state.add_layer(:sand) }
  if rows > 0 and ui.is_pressed(:char('d'), help: "delete") { state.remove_layer() }
  if rows > 0 and ui.is_pressed(:char('<')) { state.move_layer(-1) }
  if rows > 0 and ui.is_pressed(:char('>')) { state.move_layer(1) }
}

// Returns what the cell at the cursor means.
pub fn hint(state: App) -> Text {
  if state.study().layers.is_empty() {
    return "Press c for a layer of clay, or s for sand. Start at the surface."
  }

  match state.layer_field() {
    :label => "The layer's name. The top row is at the surface."
    :soil => "Sand springs all the way back. Clay keeps most of any new squeeze."
    :thickness => "A clay that's twice as thick squeezes twice as far, four times as slowly."
    :stiffness => "Stiffness under a new load. Soft clay is 2 to 5, and sand 50 to 250."
    :drainage => "How fast water gets out (cv). Clay is 0.5 to 10, and sand 100000."
    :rebound => "How much of a clay's squeeze can spring back. It's often 5 to 20."
    :preload => "The drop in water level that this clay had borne before the first year."
    :well => wells_hint(state)
  }
}

fn wells_hint(state: App) -> Text {
  (layers, row) = (state.study().layers, state.layer_cursor.row)
  faces = Faces.of(layers, row)
  (top, bottom) = (hinted_well(state, faces.top), hinted_well(state, faces.bottom))
  match layers[row].soil {
    :sand => "Drains to well {top}. Type a number to choose another."
    :clay => "Drains up to {top}, down to {bottom}."
  }
}

fn hinted_well(state: App, well: Size) -> Text {
  "{well + 1} ({tui.truncate(state.study().wells[well], hinted_name_width)})"
}

// A long name is cut, so that the rest fits.
pub fn new_sand_message(state: App, well: Size) -> Text {
  start = "Now sand, on well {well + 1} ({state.study().wells[well]}"
  ending = "). Check its well, stiffness and drainage."
  tui.truncate(start, message_width - ending.size) + ending
}

fn input_cell(layers: [Layer], row: Size, field: LayerField) -> Cell {
  text = field.text(layers, row)
  if not field.applies_to(layers[row]) {
    return Cell { text: if field is :well { text } else { "–" }, style: palette.muted }
  }

  if field is :label | :soil {
    return Cell { text: sheet.short(text), style: palette.soil(layers[row].soil) }
  }

  Cell { text }
}

fn contributions(found: Forecast, layers: [Layer], labels: [Label], row: Size) {
  last = found.account.latest()
  largest = last.layers.map(share => max(share.total, share.permanent)).max() else 0
  totals = [Cell { text: "Surface", style: palette.strong }]
    + figures(last.surface, found.outlook.surface).map(text => Cell { text, style: palette.strong })
    + [Cell { text: "" }]
  headings: List<Heading> = [
    Heading { top: "Layer", is_text: true },
    Heading { top: "Total", bottom: "mm" },
    Heading { top: "Permanent", bottom: "mm" },
    Heading { top: "Elastic", bottom: "mm" },
    Heading { top: "To come", bottom: "mm" },
    Heading { top: "90% in", bottom: "years" },
    Heading { top: "█ permanent", bottom: "░ elastic", is_text: true, style: palette.muted },
  ]

  title = "Sinking by {found.last_year()}, and what's to come if the water then stays put"
  ui.panel(title, height: :fill, padding: (1, 0), () => {
    Sheet { headings, rows: layers.size, cursor: Cursor { row }, totals }.show(at => {
      style = palette.soil(layers[at].soil)
      [Cell { text: labels[at].short(), style }]
        + figures(last.layers[at], found.outlook.layers[at]).map(text => Cell { text })
        + [Cell { text: bar(last.layers[at], largest), style }]
    })
  })
}

fn figures(share: Share, remainder: Remainder) -> List<Text> {
  [
    "{share.total}",
    "{share.permanent}",
    "{share.total - share.permanent}",
    "{remainder.millimeters}",
    duration(remainder),
  ]
}

fn duration(remainder: Remainder) -> Text {
  if remainder.millimeters == 0 { return "–" }
  if remainder.years < 1 { return "<1" }
  if remainder.years > 9999 { ">9999" } else { remainder.years.to_fixed(0) }
}

fn bar(share: Share, largest: Int) -> Text {
  if largest <= 0 { return "" }

  permanent = (share.permanent * bar_width).ceil_div(largest)
  total = (share.total * bar_width).ceil_div(largest)
  "█".repeat(permanent) + "░".repeat(max(total - permanent, 0))
}

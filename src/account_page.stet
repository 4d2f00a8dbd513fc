// One scenario's account, with a row for each year and a column for each layer.
import extra/term_ui as ui
import extra/tui { Style }
import ./app { App, account_lead_columns }
import ./forecast { Forecast }
import ./palette
import ./sheet { Cell, Heading, Sheet }

pub fn show(state: App) {
  ui.panel(state.measure.title, height: :fill, padding: (1, 0), () => {
    found = state.forecast() else return
    labels = state.layer_labels()
    headings = [
      Heading { top: "Year" },
      Heading {
        top: "Water, m",
        bottom: sheet.short("{state.well + 1}. {state.study().wells[state.well]}"),
      },
      Heading { top: "Surface", bottom: "= sum" },
    ]
      + List.filled_by(labels.size, at => {
        labels[at].heading(Style { ..palette.soil(state.study().layers[at].soil), bold: true })
      })

    years = Sheet {
      headings,
      rows: found.year_count(),
      cursor: state.account_cursor,
      pinned_columns: account_lead_columns,
    }

    years.show(row => cells(state, found, row))
  })
}

fn cells(state: App, found: Forecast, row: Size) -> List<Cell> {
  entry = found.account.entries[row]
  [
    Cell { text: "{found.first_year + row}" },
    Cell { text: found.depths[state.well][row].text(), style: palette.muted },
    Cell { text: "{state.measure.of(entry.surface)}", style: palette.strong },
  ] + entry.layers.map(share => Cell { text: "{state.measure.of(share)}" })
}

pub fn handle_keys(edit state: App) {
  sheet.steer(move => state.move_cursor(move))
  if ui.is_pressed(:char('v'), help: "yearly, total or permanent") { state.next_measure() }
  if ui.is_pressed(:char('w'), help: "well") { state.next_well() }
}

pub fn hint(state: App) -> Str {
  if state.forecast() is none {
    return "Add some years on the Water page, to get an account."
  }

  "The layers add up to the surface. A negative number is a rise."
}

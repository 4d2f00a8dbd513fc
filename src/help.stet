// The dialog that lists every key.
import extra/term_ui as ui
import ./palette

const key_width = 16

const keys: List<(Text, Text)> = [
  ("Tab, Shift-Tab", "next or previous page"),
  ("] [", "next or previous scenario"),
  ("w", "next well, on the Water and Account pages"),
  ("arrows", "move, as do PgUp, PgDn, Home and End"),
  ("Enter", "edit the cell, or just type a number"),
  ("while typing", "Up, Down, Tab, Shift-Tab accept and move"),
  ("u U", "undo, redo"),
  ("e", "export the account as account.csv"),
  ("q", "quit (each edit is already saved)"),
  ("", ""),
  ("Layers: c s", "add clay or sand below the cursor"),
  ("        < >", "move the layer up or down"),
  ("        d", "delete the layer"),
  ("Water:  a d", "add or delete a year"),
  ("        Del", "blank a level or a measurement"),
  ("        z", "make this row the measurements' zero year"),
  ("        n r x", "copy, rename or remove the scenario"),
  ("        N R X", "copy, rename or remove the well"),
  ("        < >", "swap the well with the one before or after"),
  ("Account: v", "show yearly, total or permanent sinking"),
]

pub fn show(edit is_open: Bool) {
  ui.dialog("help", "Keys", width: :fixed(62), () => {
    for (key, meaning) in keys {
      ui.row(() => {
        ui.label(key, style: palette.strong, width: :fixed(key_width))
        ui.label(meaning)
      })
    }

    if ui.is_pressed(:escape, help: "close")
        or ui.is_pressed(:char('?'))
        or ui.is_pressed(:char('q')) {
      is_open = false
    }

    ui.separator()
    ui.key_help()
  })
}

// A table with a cursor on one cell, which scrolls both ways. A column is shown whole or not at
// all, so a number is never cut short.
import extra/term_ui as ui
import extra/tui { Frame, Key, Style }

pub const gap = 2
const heading_rows = 2
const page_rows = 10
const max_name_width = 16

pub data Cursor { row: Size = 0, column: Size = 0 }
pub data Cell { text: Text, style: Style = Style {} }

// A column's title, on two lines.
pub data Heading {
  top: Text,
  bottom: Text = "",
  is_text: Bool = false,
  style: Style = Style { bold: true },
}

pub data Sheet {
  headings: List<Heading>,
  rows: Size,
  cursor: Cursor,
  shows_cursor: Bool = true,
  // How many columns at the left stay in view.
  pinned_columns: Size = 1,
  // A last row that stays in view.
  totals: List<Cell> = [],
  // Whether the columns move closer together before any has to scroll out of view.
  can_tighten: Bool = false,
}

// Returns a name that the student chose, cut to suit a cell.
pub fn short(name: Str) -> Text { tui.truncate(name, max_name_width) }

// Returns a heading that has the name's first word above the rest.
pub fn Heading.named(name: Str, style: Style) -> Heading {
  (first, rest) = name.trim().cut(' ')
  Heading { top: short(first), bottom: short(rest else ""), style }
}

pub fn Heading.width(self) -> Size { max(tui.display_width(@top), tui.display_width(@bottom)) }

// Returns the nearest cell that a table of this size has.
pub fn Cursor.within(self, rows: Size, columns: Size) -> Cursor {
  Cursor { row: min(@row, max(rows - 1, 0)), column: min(@column, max(columns - 1, 0)) }
}

pub table Move | key: Key {
  up           | :up
  down         | :down
  left         | :left
  right        | :right
  page_up      | :page_up
  page_down    | :page_down
  first_row    | :home
  last_row     | :end
}

// Returns where a move leads in a table of this size. It stops at the edges.
pub fn Cursor.moved(self, move: Move, rows: Size, columns: Size) -> Cursor {
  (down, right): (Int, Int) = match move {
    :up => (-1, 0)
    :down => (1, 0)
    :left => (0, -1)
    :right => (0, 1)
    :page_up => (-page_rows, 0)
    :page_down => (page_rows, 0)
    :first_row => (-rows, 0)
    :last_row => (rows, 0)
  }

  Cursor { row: max(@row + down, 0), column: max(@column + right, 0) }.within(rows, columns)
}

// Handles the keys that move a cursor.
pub fn steer(go: fn(Move)) {
  for move in Move.all {
    if ui.is_pressed(move.key) { go(move) }
  }
}

// `cells` is only asked for the rows that are in view.
pub fn Sheet.show(self, cells: fn(Size) -> List<Cell>) {
  ui.canvas((edit frame) => @draw(edit frame, cells))
}

fn Sheet.draw(self, edit frame: Frame, cells: fn(Size) -> List<Cell>) {
  room = frame.rows - heading_rows - if @totals.is_empty() { 0 } else { 1 }
  count = room.clamp(0, @rows)
  first = (@cursor.row - count / 2).clamp(0, @rows - count)

  var lines: List<List<Cell>> = [
    @headings.map(heading => Cell { text: heading.top, style: heading.style }),
    @headings.map(heading => Cell { text: heading.bottom, style: heading.style }),
  ]
  for row in first..first + count { lines.push(cells(Size(row))) }
  if not @totals.is_empty() { lines.push(@totals) }

  widths = List.filled_by(@headings.size, column => {
    lines.map(line => Int(tui.display_width(line[column].text))).max() else 0
  })

  // The last column of the frame is kept for the arrows that say that there's more.
  is_tight = @can_tighten and widths.sum(width => width + gap) - gap > frame.columns - 1
  spacing = if is_tight { 1 } else { gap }
  columns = @columns_in_view(widths, spacing, frame.columns - 1)
  var left = 0
  for column in columns {
    for top, line in lines {
      is_cursor = @shows_cursor
        and count > 0
        and column == @cursor.column
        and top - heading_rows + first == @cursor.row
      padding = " ".repeat(widths[column] - tui.display_width(line[column].text))
      text = if @headings[column].is_text {
        line[column].text + padding
      } else {
        padding + line[column].text
      }

      frame.put(left, top, text, Style { ..line[column].style, reverse: is_cursor })
    }

    left += widths[column] + spacing
  }

  edge = frame.columns - 1
  if not columns.has(@headings.size - 1) { frame.put(edge, 0, "→", Style {}) }
  if columns.get(@pinned_columns) is some(next) and next > @pinned_columns {
    frame.put(edge, 1, "←", Style {})
  }

  if count > 0 and first > 0 { frame.put(edge, heading_rows, "↑", Style {}) }
  if count > 0 and first + count < @rows {
    frame.put(edge, heading_rows + count - 1, "↓", Style {})
  }
}

// Returns the pinned columns, and then as many as fit, scrolled just far enough to reach the
// cursor.
fn Sheet.columns_in_view(self, widths: [Int], spacing: Int, room: Int) -> List<Int> {
  pinned_width = widths[..@pinned_columns].sum(width => width + spacing)
  var first = Int(@pinned_columns)
  while first < @cursor.column
      and pinned_width + widths[first..@cursor.column + 1].sum(width => width + spacing) - spacing
        > room {
    first += 1
  }

  var columns = List<Int>(), used = 0
  for column, width in widths {
    if @pinned_columns <= column < first { continue }
    if used + width > room { break }
    columns.push(column)
    used += width + spacing
  }

  columns
}

// A line chart over the years, drawn in braille dots. Larger values are lower, as depths are.
import extra/term_ui as ui
import extra/tui { Frame, Style }
import ./palette

// The bit for each of a braille character's dots, by row and column.
const dot_bits: [[u32; 2]; 4] = [[0x01, 0x08], [0x02, 0x10], [0x04, 0x20], [0x40, 0x80]]
const blank_braille: u32 = 0x2800

// `values` has one for each of the chart's years.
pub data Line { values: List<F64>, style: Style }
pub data Mark { year: Int, value: F64 }

// Later lines cover earlier ones, and marks cover them all.
pub data Chart { first_year: Int, last_year: Int, lines: List<Line>, marks: List<Mark> = [] }

// Spreads the numbers from `low` to `high` over `count` positions.
data Scale { low: F64, high: F64, count: Int }

fn Scale.position(self, value: F64) -> Int {
  ((value - @low) / (@high - @low) * F64(@count - 1)).round().to_int_clamped(0, @count - 1)
}

// Returns round numbers on the scale, with at least `spacing` positions between them.
fn Scale.ticks(self, spacing: Int) -> List<Int> {
  least = (@high - @low) * F64(spacing) / F64(@count - 1)
  var step = 1
  while F64(step * 5) < least { step *= 10 }
  step *= if F64(step) >= least { 1 } else if F64(step * 2) >= least { 2 } else { 5 }

  first = (@low / F64(step)).ceil().to_int() else panic("the values came from Ints")
  var ticks = List<Int>(), tick = first * step
  while F64(tick) <= @high {
    ticks.push(tick)
    tick += step
  }

  ticks
}

pub fn Chart.show(self) { ui.canvas((edit frame) => @draw(edit frame)) }

fn Chart.draw(self, edit frame: Frame) {
  rows = frame.rows - 1
  if rows < 2 { return }

  (low, high) = @value_range()
  values = Scale { low, high, count: rows * 4 }
  ticks = values.ticks(6)
  left = (ticks.map(tick => "{tick}".size).max() else 0) + 1
  columns = frame.columns - left
  if columns < 2 { return }

  last_year = max(@last_year, @first_year + 1)
  years = Scale { low: F64(@first_year), high: F64(last_year), count: columns * 2 }
  for row in 0..rows { frame.put(left - 1, row, "│", palette.muted) }
  for tick in ticks {
    frame.put(0, values.position(F64(tick)) / 4, "{tick}".pad_start(left - 1) + "┤", palette.muted)
  }

  for year in years.ticks(14) {
    label = "{year}"
    column = min(left + years.position(F64(year)) / 2 - label.size / 2, frame.columns - label.size)
    frame.put(column, rows, label, palette.muted)
  }

  for line in @lines {
    for (column, row), bits in dots(line.values, @first_year, years, values) {
      char = Char.of(blank_braille | bits) else panic("every pattern of dots is a character")
      frame.put(left + column, row, "{char}", line.style)
    }
  }

  for mark in @marks {
    column = left + years.position(F64(mark.year)) / 2
    frame.put(column, values.position(mark.value) / 4, "●", palette.strong)
  }
}

// Returns a range that has 0 and every value, and isn't empty.
fn Chart.value_range(self) -> (F64, F64) {
  var low = 0.0, high = 1.0
  for value in @lines.flat_map(line => line.values) + @marks.map(mark => mark.value) {
    (low, high) = (min(low, value), max(high, value))
  }

  (low, high)
}

// Returns the dots of each cell that a line passes through, by column and row.
fn dots(line: [F64], first_year: Int, years: Scale, values: Scale) -> Map<(Int, Int), u32> {
  var cells = Map<(Int, Int), u32>()
  for index, value in line {
    before = max(index - 1, 0)
    (from_x, from_y) = (years.position(F64(first_year + before)), values.position(line[before]))
    (to_x, to_y) = (years.position(F64(first_year + index)), values.position(value))
    steps = max(max(to_x - from_x, (to_y - from_y).abs()), 1)
    for step in 0..=steps {
      x = from_x + (to_x - from_x) * step / steps
      y = from_y + (to_y - from_y) * step / steps
      cells.get_or_insert((x / 2, y / 4), 0) |= dot_bits[y % 4][x % 2]
    }
  }

  cells
}

import ./example
import ./keys { clear, down, end, enter, escape, left, right, shift_tab, tab, up }
import ./older
import ./screen { Screen }
import ./sheet { Cursor }
import ./studies { deep, sandwich, shallow, under_wells }

test "typing a number replaces a cell, and the results follow" {
  var screen = Screen.new(older.example())
  screen.press(down + right.repeat(2) + "24")
  expect screen.shows("Thickness (m): 24") and screen.shows("Upper sand 99 0 99")

  screen.press(enter)
  expect screen.shows("Upper sand sand 24 80") and screen.shows("Upper sand 197 0 197")
  screen.press("u")
  expect screen.shows("Upper sand 99 0 99")
  screen.press("U")
  expect screen.shows("Upper sand 197 0 197")
}

test "a value that's refused stays to be corrected, and Esc leaves the cell as it was" {
  var screen = Screen.new(older.example())
  screen.press(right.repeat(2) + "-3{enter}")
  expect screen.shows("Type a number from 0.01 to 1000") and screen.shows("Thickness (m): -3")
  screen.press(escape)
  expect screen.state.prompt is none and screen.state.study() == older.example()
}

test "Down accepts a level, so a column can be typed from top to bottom" {
  var screen = Screen.new(example.jakarta())
  screen.press(tab + right + right + "3" + down + "4" + down)
  expect screen.shows("1975 – 3 2 2") and screen.shows("1982 40 4 2.5 2.5")
  expect screen.state.prompt is none and screen.state.water_cursor == Cursor { row: 2, column: 2 }

  screen.press("u")
  expect screen.shows("1975 – 3 2 2") and screen.shows("1982 40 2.5 2.5 2.5")

  screen.press("{end}7" + down)
  expect screen.shows("2070 – 7 ~4 6")
  expect screen.state.prompt is none and screen.state.water_cursor == Cursor { row: 10, column: 2 }
}

test "Tab accepts a cell without turning the page, and a refused value holds the cursor" {
  var screen = Screen.new(example.jakarta())
  screen.press(right + right + "9{tab}5{enter}")
  expect screen.shows("Marine clay clay 9 5 1.5") and screen.state.page is :layers

  screen.press(left + "0" + each(down, up, tab, shift_tab))
  expect screen.shows("Type a number from 0.01 to 1000") and screen.shows("Thickness (m): 0")
  screen.press(escape)
  expect screen.shows("Marine clay clay 9 5 1.5")
  expect screen.state.layer_cursor == Cursor { row: 0, column: 2 }
}

test "a retyped year moves on from its new row" {
  var screen = Screen.new(example.jakarta())
  (key, row, column) = each((up, 2, 0), (down, 4, 0), (tab, 3, 1), (shift_tab, 3, 0))
  screen.press(tab + down + "1999" + key)
  expect screen.state.study().readings[3].year == 1999
  expect screen.state.water_cursor == Cursor { row, column }
}

// Each key that ends a cell, and the arrow that moves the same way when nothing is being typed.
table Ending | key: Str  | arrow: Str {
  upward     | up        | up
  downward   | down      | down
  rightward  | tab       | right
  leftward   | shift_tab | left
}

// Every kind of cell accepts some of these, and refuses others.
const entries: List<Text> = ["1", "2", "0", "", "0.5", "2005", "2010", "2060", "Mud"]

test "in any cell of either table, Up, Down, Tab and Shift-Tab do what Enter and then an arrow would" (
  is_on_water_page: Bool,
  row: u8,
  column: u8,
  entry: u8,
) {
  set_time_limit(120s)
  var start = Screen.new(under_wells(sandwich, [shallow, deep]))
  if is_on_water_page { start.press("{tab}nSecond{enter}" + left.repeat(3)) }
  start.press(down.repeat(row % 3) + right.repeat(column % if is_on_water_page { 4 } else { 8 }))
  start.press(enter)
  if start.state.prompt is none { return }  // A soil, or a cell that the layer doesn't have.

  start.press(clear + entries[entry % entries.size])
  for ending in Ending.all {
    var quick = copy start, slow = copy start
    quick.press(ending.key)
    slow.press(enter)
    if slow.state.prompt is none { slow.press(ending.arrow) }
    expect quick.state == slow.state and quick.text == slow.text
  }
}

test "Up, Down, Tab and Shift-Tab do nothing in the prompts for a new year, a scenario or a well" {
  var screen = Screen.new(example.jakarta())
  screen.press(tab + down + right + each("a", "n", "r", "N", "R") + "2030")
  before = copy screen.state
  screen.press(each(down, up, tab, shift_tab))
  expect screen.state.prompt == before.prompt and screen.state.study() == example.jakarta()
  expect screen.state.page is :water and screen.state.water_cursor == before.water_cursor
}

test "Left and Right move within what's being typed" {
  var screen = Screen.new(example.jakarta())
  screen.press(right + right + "13" + left + "2" + right + "4{enter}")
  expect screen.shows("Thickness (m): 1234")
}

test "letters in a name aren't commands" {
  var screen = Screen.new(older.example())
  screen.press("{enter}{clear}quicksand{enter}")
  expect screen.shows("quicksand clay 14") and not screen.session.has_quit()
}

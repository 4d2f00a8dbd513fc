import ./drawn { DrawnStudy }
import ./example
import ./keys { end, home, page_down, page_up, tab }
import ./older
import ./screen { Screen, whole_numbers }

// Returns the surface's and the layers' figures on each of the account's rows that's in view.
fn Screen.account_rows(self) -> List<List<Int>> {
  below_headings = @text.lines()[4..]
  below_headings.filter(line => line.contains(".") and line.starts_with("│")).map(line => {
    line.replace("↑", " ").replace("↓", " ").words().filter_map(word => word.to_int())[1..]
  })
}

test "on every row of the account, the layers on the screen add up to the surface" {
  var screen = Screen.new(older.example())
  screen.press(tab.repeat(3) + "]".repeat(each(0..3)) + "v".repeat(each(0..3)))
  for _ in 0..10 {
    rows = screen.account_rows()
    expect rows.size == 17 and rows.all(row => row.size == 7 and row[1..].sum() == row[0])
    screen.press(page_down)
  }

  expect screen.shows("2070")
}

test "v turns the account from yearly to total to permanent" {
  var screen = Screen.after_fall_and_return()
  screen.press(tab + tab)
  expect screen.shows("Sinking in each year") and screen.shows("2002 0.00 -10 -10")
  screen.press("v")
  expect screen.shows("2001 10.00 10 10") and screen.shows("2002 0.00 0 0")
  screen.press("v")
  expect screen.shows("Permanent compaction") and screen.shows("2001 10.00 0 0")
}

test "any study's Account page has its scenario's figures, and every row adds up" (
  sample: DrawnStudy,
) {
  set_time_limit(120s)
  var screen = Screen.roomy(sample.study())
  screen.press(tab.repeat(3))
  for scenario in 0..drawn.names.size {
    own = forecast.run(sample.alone(scenario), 0) else panic("it has a year")

    // There are as many wells as kinds of figure, so each turn takes the next of both.
    for turn in 0..drawn.well_count {
      expect screen.shows("{turn + 1}. W{turn + 1}")
      for index, entry in own.account.entries {
        cells = screen.row("{own.first_year + index}")
        shown = whole_numbers(cells[1..])
        expect cells[0].to_float() == F64(own.depths[turn][index]) and shown[0] == shown[1..].sum()
        expect shown[1..]
          == entry.layers.map(share => [share.change, share.total, share.permanent][turn])
      }

      screen.press("vw")
    }

    screen.press("]")
  }
}

test "End, PgUp and Home move through the account's years" {
  var screen = Screen.new(example.jakarta())
  screen.press(tab.repeat(3) + "v" + end)
  expect screen.state.account_cursor.row == 2070 - 1975 and screen.row("2070")[1] == "3951"
  screen.press(page_up.repeat(3))
  expect screen.state.account_cursor.row == 2040 - 1975 and screen.row("2040")[1] == "2799"
  screen.press(home)
  expect screen.state.account_cursor.row == 0 and screen.row("1975")[1] == "0"
}

fn drawn(chart: Chart, size: (Int, Int)) -> List<Text> {
  var frame = Frame.new(size)
  chart.draw(edit frame)
  frame.text().lines().map(line => Text(line.trim_end()))
}

fn chart_of(values: [F64], marks: [Mark]) -> Chart {
  lines: List<Line> = [Line { values, style: Style {} }]
  Chart { first_year: 2000, last_year: 1999 + values.size, lines, marks }
}

test "a line runs down the chart as its values grow, and a mark stands at its year" {
  expect drawn(chart_of([0, 0, 10], [Mark { year: 2001, value: 10 }]), (19, 4))
    == [" 0┤⠉⠉⠉⠉⠉⠉⠉⠉⠉⠢⢄", "  │           ⠑⠢⡀", "10┤        ●    ⠈⠑⢄", " 2000    2001  2002"]
}

test "ticks are round numbers" {
  expect Scale { low: -120, high: 3983, count: 40 }.ticks(8) == [0, 1000, 2000, 3000]
  expect Scale { low: 1975, high: 2070, count: 80 }.ticks(14) == [1980, 2000, 2020, 2040, 2060]
}

test "a mark is always in view" (values: List<i32>, marked: i32) {
  chart =
    chart_of([0.0] + values.map(value => F64(value)), [Mark { year: 2000, value: F64(marked) }])
  expect drawn(chart, (30, 8)).any(line => line.contains("●"))
}

import ./example

fn Workbook.sinking(self) -> List<Int> {
  @forecasts.map(forecast => forecast.account.latest().surface.total)
}

fn Workbook.remove_top_layer(edit self) {
  var edited: Study = @study
  edited.remove_layer(0)
  @commit(edited)
}

test "an edit recalculates every scenario, and so do undo and redo" {
  var book = Workbook.new(example.jakarta())
  before = book.sinking()
  book.remove_top_layer()
  after = book.sinking()
  expect [0, 1, 2].all(scenario => after[scenario] < before[scenario])

  expect book.undo() and book.sinking() == before
  expect not book.undo()
  expect book.redo() and book.sinking() == after
  expect not book.redo()
}

test "a new edit ends what could be redone, but one that changes nothing doesn't count" {
  var book = Workbook.new(example.jakarta())
  book.remove_top_layer()
  _ = book.undo()
  book.commit(example.jakarta())
  expect not book.undo() and book.redo()

  _ = book.undo()
  book.commit(Study.new())
  expect book.forecasts.is_empty() and not book.redo()
}

import ./keys { end, page_down, right }

// Draws a table of 50 rows and 6 columns, in which each cell gives its own position.
fn frame_after(keys: Str, size: (Int, Int)) -> Frame {
  var cursor = Cursor {}, session = ui.Session.new(size)
  session.send_keys(keys)
  session.render((edit provider) => with ui.View = edit provider {
    steer(move => { cursor = cursor.moved(move, 50, 6) })
    headings = List.filled_by(6, column => Heading.named("Col {column}", Style {}))
    Sheet { headings, rows: 50, cursor }.show(row => {
      List.filled_by(6, column => Cell { text: "{row}:{column}" })
    })
  })
}

fn squeezed(frame: Frame) -> List<Text> {
  frame.text().lines().map(line => line.words().list().join(" "))
}

test "arrows show where there's more" {
  expect squeezed(frame_after("", (17, 4)))
    == ["Col Col Col →", "0 1 2", "0:0 0:1 0:2", "1:0 1:1 1:2 ↓"]
}

test "the table scrolls to the cursor, and the first column stays" {
  frame = frame_after(end + right.repeat(9), (17, 4))
  expect squeezed(frame) == ["Col Col Col", "0 4 5←", "48:0 48:4 48:5↑", "49:0 49:4 49:5"]
  expect ui.highlighted_text(frame).trim() == "49:5"
}

test "in any room, a cell is shown whole or not at all" {
  words = frame_after(page_down + right, (each(0..12), each(0..5))).text().words().list()
  expect words.all(word => not word.contains(":") or word.cut(':').1?.get(0) is some('0'..='5'))
}

// Lays out a chart or a number line, whose columns follow the cells of the line.

// A cell's text is centered, with `left` and `right` filling the room on each side.
pub data Cell { text: Text, left: Char = ' ', right: Char = ' ' }

pub data Row { label: Text, cells: List<Cell> }

// A wider grid goes on in another panel below, so that the terminal doesn't wrap it.
const page_width = 80
const margin = "  "

pub fn Row.of_texts(label: Text, texts: [Text]) -> Row {
  Row { label, cells: texts.map(text => Cell { text }) }
}

// Every row has to have the same number of cells. Every character in them is one column wide.
pub fn draw(rows: [Row]) -> List<Text> {
  label_width = widest(rows.map(row => row.label)) + 1
  widths = List.filled_by(rows[0].cells.size, at => widest(rows.map(row => row.cells[at].text)) + 2)

  var lines = List<Text>(), first = 0
  while first < widths.size {
    end = first + columns_that_fit(widths[first..], page_width - margin.size - label_width)
    if first > 0 { lines.push("") }
    for row in rows {
      var line = margin + row.label.pad_end(label_width)
      for at in first..end { line.add(row.cells[at].centered(widths[at])) }
      if not line.is_blank() { lines.push(line.trim_end()) }
    }

    first = end
  }

  lines
}

fn widest(texts: [Text]) -> Int { texts.map(text => text.char_count()).max() else 0 }

// A panel has at least two columns, since one alone would show nothing changing.
fn columns_that_fit(widths: [Int], room: Int) -> Int {
  var count = min(2, widths.size)
  while count < widths.size and widths[..count + 1].sum() <= room { count += 1 }
  count
}

fn Cell.centered(self, width: Int) -> Text {
  room = width - @text.char_count()
  "{@left}".repeat(room / 2) + @text + "{@right}".repeat(room - room / 2)
}

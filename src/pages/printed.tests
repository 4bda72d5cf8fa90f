// Reads the command's pages back, from the characters alone. Only a number's value comes from the
// command's own reader.
import ../reader
import ../real { Real }

// Some text in a row, from column `start` up to `end`.
pub data Entry { text: Text, start: Size, end: Size }

pub data Row { label: Text, chars: List<Char> }

// Entries are at least two spaces apart.
pub fn Row.entries(self) -> List<Entry> {
  var entries = List<Entry>()
  for at, char in @chars {
    if char == ' ' { continue }
    if edit entries.last_where(entry => at - entry.end < 2) is some(entry) {
      entry.text.add("{" ".repeat(at - entry.end)}{char}")
      entry.end = at + 1
    } else {
      entries.push(Entry { text: "{char}", start: at, end: at + 1 })
    }
  }

  entries
}

// Whether one is centered over the other.
pub fn Entry.lines_up_with(self, other: Entry) -> Bool {
  (@start + @end - other.start - other.end).abs() <= 1
}

fn is_stroke(char: Char) -> Bool { char is '─' | '━' | '┬' | '●' | '○' | '<' | '>' }

// Puts panels side by side again. In each, the row at `ruler` is drawn all the way across.
fn unwrapped(panels: [List<Text>], ruler: Size) -> List<Row> {
  var rows = List<Row>()
  for panel in panels {
    strokes = panel[ruler].char_list()
    start = strokes.find_where(char => is_stroke(char)) else panic("the ruler is drawn")
    for at, line in panel {
      chars = line.pad_end(strokes.size).char_list()
      if at == rows.size {
        label = chars[..start].map(char => "{char}").join("")
        rows.push(Row { label: label.trim(), chars: [] })
      }

      rows[at].chars.extend(chars[start..])
    }
  }

  rows
}

pub fn paragraphs(page: Str) -> List<List<Text>> {
  lines = page.lines().map(line => "{line}")
  lines.split_where(line => line.is_empty()).map(run => {
    if run.is_empty() { panic("there's an extra blank line") }
    copy run
  })
}

// The rows of the chart whose first panel is the first of these paragraphs.
pub fn chart(rest: [List<Text>]) -> List<Row> {
  count = rest.find_where(lines => not lines[0].starts_with("  x")) else rest.size
  unwrapped(rest[..count], 1)
}

// The rows of a number line that has an answer below the solution. A panel may lack a row of
// labels.
pub fn number_line(page: Str) -> List<Row> {
  var panels = List<List<Text>>()
  lines = page.lines().map(line => "{line}") + [""]
  for at, line in lines {
    if not line.starts_with("  solution ") { continue }
    panels.push(lines[at..at + 4].map(row => if row.starts_with("  ") { row } else { "" }))
    if panels[panels.size - 1][3].starts_with("  solution ") { panels[panels.size - 1][3] = "" }
  }

  unwrapped(panels, 0)
}

// The set that a row of strokes shows, written as intervals.
pub fn Row.pictured_set(self, labels: [Entry]) -> Text {
  strokes = @chars[1..@chars.size - 1]
  var intervals = List<Text>(), start: Text? = none
  if strokes[0] == '━' { start = "(-∞" }
  for at, stroke in strokes {
    pen = if start is none { '─' } else { '━' }
    if stroke is not '●' | '○' {
      if stroke != pen { panic("the line changes where there's no dot") }
      continue
    }

    label = labels.first_where(entry => entry.lines_up_with(Entry {
      text: "",
      start: at + 1,
      end: at + 2,
    }))?.text else panic("a dot has no label")

    (open, close) = if stroke == '●' { ("[", "]") } else { ("(", ")") }
    goes_on = strokes[at + 1] == '━'
    if start.take() is some(low) {
      intervals.push("{low}, {label}{close}")
    } else if not goes_on {
      intervals.push(if stroke == '●' { "\{{label}}" } else { "a stray dot" })
    }

    if goes_on { start = "{open}{label}" }
  }

  if start is some(low) { intervals.push("{low}, ∞)") }
  if intervals.is_empty() { "∅" } else { intervals.join(" ∪ ") }
}

// What's between two marks in the first line that has them.
pub fn between(text: Str, before: Str, after: Str) -> Text {
  (_, some(rest)) = text.cut_text(before) else panic("the text isn't there")
  rest.cut_text(after).0
}

// What a printed expression comes to, or none if it's undefined at x.
pub fn value_at(text: Str, x: Real) -> Real? {
  reader.read_inequality("{text} = 0").comparisons[0].left.expression.value_at(x) catch _ { none }
}

pub fn number(text: Str) -> Real { value_at(text, Real.of(0)) else panic("it's a number") }

// A number such as √2 (≈1.414), with or without the part after the ≈.
pub data Figure { exact: Text, approximation: Text? = none }

fn figure(text: Str) -> Figure {
  (exact, some(rest)) = text.cut_text(" (≈") else return Figure { exact: text }
  approximation = rest.strip_suffix(")") else panic("the decimal ends")
  Figure { exact, approximation }
}

pub fn Figure.value(self) -> Real { number(@exact) }

// A line such as "You left out (2, √7). Try x = 2.5:". Its opening is all that's before the place.
pub data TryLine { opening: Text, place: Text, x: Figure }

pub fn try_line(line: Str) -> TryLine {
  (heading, some(rest)) = line.cut_text(". Try x = ") else panic("there's a number to try")
  start = heading.find_in(ascii_set(`([{`)) else panic("a place is named")
  x = figure(rest.strip_suffix(":") else panic("the line ends with a colon"))
  TryLine { opening: heading[..start], place: heading[start..], x }
}

// What a comparison is said to become.
pub data BecomesLine { left: Figure, symbol: Text, right: Figure }

pub fn becomes_line(line: Str) -> BecomesLine {
  numbers = between(line, " becomes ", ", which")
  symbol = ["<", "≤", ">", "≥", "=", "≠"].first_where(symbol => numbers.contains(" {symbol} "))
    else panic("it's a comparison")
  [left, right] = numbers.split_text(" {symbol} ").list() else panic("there are two sides")
  BecomesLine { left: figure(left), symbol, right: figure(right) }
}

pub fn BecomesLine.sides(self) -> List<Figure> { [@left, @right] }

// Compares each thing on a page with the model of the problem.
import ../number_set { NumberSet }
import ../problem_model { Chain, Statement }
import ../reader
import ../real { Real }
import ../sign { Sign }
import ../tokens
import ./printed { BecomesLine, Figure }

// Checks the chart that these paragraphs start with, its heading and the notes below it. Returns
// its numbers, with whether each is said to be a solution.
pub fn expect_true_chart(chain: Chain, link: Size, rest: [List<Text>]) -> List<(Real, Bool)> {
  (heading, rows) = (rest[0], printed.chart(rest[1..]))
  (points, tries) = (rows[0].entries(), rows[2].entries())
  expect rows[1].chars.count(char => char == '┬') == points.size
  expect points.all(point => rows[1].chars[point.start..point.end].has('┬'))

  columns = (points + tries).sorted_by(entry => entry.start)
  expect every at in 1..columns.size { points.has(columns[at]) != points.has(columns[at - 1]) }
  expect rows[3..].all(row => row.entries().size == columns.size)

  relation = tokens.split(rows[rows.size - 1].label.trim_suffix("?"))[0].kind
  expect relation == tokens.split(chain.links[link].symbol)[0].kind
  factored = printed.between(
    heading[heading.size - 1],
    "in factors: ",
    " {rows[rows.size - 1].label.trim_suffix("?")}",
  )

  var verdicts = List<(Real, Bool)>(), canceled = List<Text>()
  for at, column in columns {
    x = printed.number(column.text)
    cells = rows[3..].map(row => row.entries()[at])
    expect cells.all(cell => cell.lines_up_with(column))

    var overall = Sign.positive, is_zero_below = false
    for place, row in rows[3..rows.size - 2] {
      sign =
        (printed.value_at(row.label.trim_suffix(" (below)"), x) else panic("it's defined")).sign()
      expect cells[place].text == sign.symbol
      overall = overall.times(sign)
      if sign is :zero and row.label.ends_with(" (below)") { is_zero_below = true }
    }

    expect is_zero_below == (printed.value_at(factored, x) is none)

    holds = chain.link_holds_at(link, x)
    expect cells[cells.size - 1].text == if holds { "yes" } else { "no" }
    verdicts.push((x, holds))

    difference = chain.difference_at(link, x) else {
      expect cells[cells.size - 2].text == "undef"
      if printed.value_at(factored, x) is not none { canceled.push(column.text) }
      continue
    }

    expect cells[cells.size - 2].text == difference.sign().symbol
    expect overall == difference.sign() or factored == "0"
    expect printed.value_at(factored, x) is some(value) and value.equals(difference)
    for line in heading[..heading.size - 1] { expect_true_heading(line, x) }
  }

  notes =
    rest[1..].first_where(lines => not lines[0].starts_with("  ")) else panic("the page goes on")
  expect notes.filter(line => line.starts_with("A factor canceled"))
    == canceled.map(x => "A factor canceled, but the original is still undefined at x = {x}.")

  verdicts
}

// The line names a case, or says how a pair of bars is removed.
fn expect_true_heading(line: Str, x: Real) {
  if line.starts_with("Case ") {
    expect reader.read_inequality(line.cut_text(": ").1 else "").holds_at(x)
  } else {
    (inside, some(opened)) = line[1..].cut_text("| = ") else panic("it's an equation")
    expect reader.read_inequality("abs({inside}) = {opened}").holds_at(x)
  }
}

pub fn expect_true_number_line(page: Str, solution: Str, answer: Str) {
  rows = printed.number_line(page)
  labels = rows[2].entries()
  expect (rows[0].pictured_set(labels), rows[1].pictured_set(labels)) == (solution, answer)

  points = labels.map(label => printed.number(label.text))
  expect every at in 1..points.size { points[at - 1].is_below(points[at]) }

  decimals = rows[3].entries()
  expect decimals.size == labels.count(label => label.text.contains("√"))
  for decimal in decimals {
    label =
      labels.first_where(label => label.lines_up_with(decimal)) else panic("a decimal has no label")
    error = printed.number(label.text).sub(printed.number(decimal.text.trim_prefix("≈")))
    expect not printed.number("0.0005").is_below(error.abs())
  }
}

// Checks each number that's offered to show a mistake, and returns all the places that are named.
pub fn expect_true_mistakes(page: Str, chain: Chain, answer: NumberSet) -> NumberSet {
  var named = NumberSet.of_points([])
  for lines in printed.paragraphs(page).filter(lines => lines[0].starts_with("You ")) {
    tried = printed.try_line(lines[0])
    is_left_out = tried.opening == "You left out "
    expect is_left_out or tried.opening == "You included "

    (place, x) = (reader.read_answer(tried.place, 'x'), tried.x.value())
    expect place.has(x) and answer.has(x) != is_left_out and chain.holds_at(x) == is_left_out
    named = named.union(place)

    expect lines.size == 1 + chain.links.size
    for link, line in lines[1..] { expect_true_trial(line, chain, link, x) }
  }

  named
}

// Checks what's under a solved step's heading, and returns whether the step is said to follow.
pub fn expect_true_step(
  paragraph: [Text],
  problem: Statement,
  before: Statement,
  now: Statement,
  numbers: [Real],
) -> Bool {
  var end = paragraph.size, let_in = NumberSet.of_points([])
  if paragraph[end - 1].starts_with("  Watch out: ") {
    end -= 1
    let_in = reader.read_answer(printed.between(paragraph[end], "lets in ", ", where"), 'x')
    expect not let_in.is_empty()
  }

  follows = paragraph[..end] == ["  This follows."]
  var at: Size = 0
  var lost = NumberSet.of_points([])
  var added = NumberSet.of_points([])
  var previous: Real? = none
  while not follows and at < end {
    tried = printed.try_line(paragraph[at])
    is_lost = tried.opening == "  This loses "
    expect is_lost or tried.opening == "  This adds "

    (place, x) = (reader.read_answer(tried.place, 'x'), tried.x.value())
    expect place.has(x) and problem.is_defined_at(x)
    expect before.holds_at(x) == is_lost and now.holds_at(x) != is_lost
    expect previous?.is_below(x) != false
    previous = x

    // A zero denominator is mentioned apart.
    defined = [before.is_defined_at(x), now.is_defined_at(x)]
    expect numbers.all(
      y => not place.has(y) or [before.is_defined_at(y), now.is_defined_at(y)] == defined
    )

    if is_lost { lost = lost.union(place) } else { added = added.union(place) }
    at += 1
    at += expect_true_trials(paragraph[at..end], "    Before: ", before, x)
    at += expect_true_trials(paragraph[at..end], "    Now: ", now, x)
  }

  expect follows or at > 0
  for x in numbers {
    (counts, was, is_now) = (problem.is_defined_at(x), before.holds_at(x), now.holds_at(x))
    expect lost.has(x) == (counts and was and not is_now)
    expect added.has(x) == (counts and is_now and not was)
    expect let_in.has(x) == (not counts and is_now and not was)
  }

  follows
}

// Checks the line for each of a statement's comparisons, and returns how many there are.
fn expect_true_trials(lines: [Text], prefix: Str, statement: Statement, x: Real) -> Size {
  var count: Size = 0
  for chain in statement.chains() {
    for link in 0..chain.links.size {
      expect lines[count].starts_with(prefix)
      expect_true_trial(lines[count], chain, link, x)
      count += 1
    }
  }

  count
}

// The line says what one link of a chain comes to at x.
fn expect_true_trial(line: Str, chain: Chain, link: Size, x: Real) {
  if chain.difference_at(link, x) is none {
    denominator = printed.between(line, "because the denominator ", " is zero.")
    expect printed.value_at(denominator, x) is some(value) and value.is_zero()
  } else {
    expect line.ends_with("which is {chain.link_holds_at(link, x)}.")
    becomes = printed.becomes_line(line)
    shown = reader.read_inequality("{becomes.left.exact} {becomes.symbol} {becomes.right.exact}")
    expect shown.holds_at(x) == chain.link_holds_at(link, x)
    expect_fewest_places(becomes)
    expect shown.comparisons[0].trial(x) is :values(left, right)
      and chain.sides[link].at(x)?.equals(left) == true
      and chain.sides[link + 1].at(x)?.equals(right) == true
  }
}

// The ≈ decimals have the fewest places, from three up, that put the sides in their exact order.
pub fn expect_fewest_places(line: BecomesLine) {
  (left, right) = (line.left, line.right)
  first = (left.approximation else right.approximation) else return
  places = first.cut('.').1?.size else 0
  expect places >= 3
  for side in line.sides() {
    decimal = side.approximation else continue
    expect decimal.cut('.').1?.size == places
    expect printed.number(decimal).equals(read_to(side, places))
  }

  order = left.value().compare(right.value())
  for tried in 3..=places {
    agrees = read_to(left, tried).compare(read_to(right, tried)) == order
    expect (line, tried, agrees) == (line, tried, tried == places)
  }
}

// What a side would be read as, if its decimal had this many places.
fn read_to(side: Figure, places: Size) -> Real {
  if side.approximation is none { return side.value() }

  unit = printed.number("10^-{places}")
  Real.whole(side.value().add(unit.half()).div(unit).floor()).mul(unit)
}

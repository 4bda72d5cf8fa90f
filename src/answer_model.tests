// A model of what an answer means, which draws one as text and as the cells of the line that it
// covers. It shares no code with the reader or the sets.
import random { Rng }
import ./helpers { pick }

// The first spelling of each endpoint is the one that's printed. They're in rising order.
const endpoints: List<List<Text>> = [
  ["-√2", "-sqrt(8)/2", "-2^(1/2)", "-2/√2", "1 - √(3 + √8)"],
  ["1/2", "0.5", ".50", "2^-1", "√(1/4)", "|-3|/6"],
  ["1.41421356", "141421356/10^8", "(2.82842712)/2"],
  ["√2", "sqrt(2)", "(√6)/√3", "2^0.5", "1/(√2 - 1) - 1"],
  ["(1 + √5)/2", "2/(√5 - 1)", "0.5 + √1.25", "√((3 + √5)/2)"],
  ["√2 + √3", "√(5 + 2√6)", "1/(√3 - √2)", "abs(-√3 - √2)"],
]

// Endpoint n is cell 2n + 1, and the even cells are the gaps around them.
const cell_count = 2 * endpoints.size + 1

pub data Answer {
  text: Text,
  cells: List<Bool>,
  starts_with_set: Bool = true,      // Otherwise it starts with a condition.
  ends_in_sets: Bool = false,        // A U and a set after it would be part of those sets.
  ends_in_membership: Bool = false,  // It ends in `x ∈ A`, so a U, ∩ or \ would be part of A.
  ends_in_removal: Bool = false,     // What comes after it might be meant as more to leave out.
  is_listing: Bool = true,           // It's a set or `x = …`, so it could be an item in a list.
  is_exclusion: Bool = false,        // It's nothing but `x != …`.
  left_out: List<Int> = [],          // The cells of each `x != …` that an `and` could join on.
  joined_on: List<Int> = [],         // The cells of each that an `and` has joined on.
  questions: List<Text> = [],        // If there are any, it has to be refused with one of them.
}

pub const scope_question: Str = "does this apply to the whole answer? Add parentheses"
pub const list_question: Str = `these have no number in common. Write "or" to list them all`

fn answer_of(text: Text, covers: fn(Int) -> Bool) -> Answer {
  Answer { text, cells: List.filled_by(cell_count, cell => covers(cell)) }
}

data End { text: Text, cell: Int }

fn end_at(edit rng: Rng, place: Int) -> End {
  End { text: pick(edit rng, endpoints[place]), cell: 2 * place + 1 }
}

fn draw_end(edit rng: Rng) -> End {
  place = rng.below(endpoints.size)
  end_at(edit rng, place)
}

// The ends may be one number in two spellings, or infinite.
pub fn draw_interval(edit rng: Rng) -> Answer {
  first = rng.below(endpoints.size + 1) - 1
  last = max(first, 0) + rng.below(endpoints.size + 1 - max(first, 0))
  low = if first < 0 {
    End { text: pick(edit rng, ["-inf", "-∞", "−oo"]), cell: -1 }
  } else {
    end_at(edit rng, first)
  }

  high = if last == endpoints.size {
    End { text: pick(edit rng, ["inf", "+∞", "Infinity"]), cell: cell_count }
  } else {
    end_at(edit rng, last)
  }

  open = pick(edit rng, ["[", "[", "(", "]"])
  close = pick(edit rng, ["]", "]", ")", "["])
  answer_of("{open}{low.text}{pick(edit rng, [", ", ";"])}{high.text}{close}", cell => {
    low.cell < cell < high.cell
      or (cell == low.cell and open == "[" and (cell < high.cell or close == "]"))
      or (cell == high.cell and close == "]" and (cell > low.cell or open == "["))
  })
}

const symbols: List<Text> = ["<", "<=", "≤", ">", ">=", "≥", "=", "!=", "≠"]

fn holds(left: Int, symbol: Str, right: Int) -> Bool {
  match symbol {
    "<" => left < right
    "<=" | "≤" => left <= right
    ">" => left > right
    ">=" | "≥" => left >= right
    "=" => left == right
    else => left != right
  }
}

pub fn draw_condition(edit rng: Rng) -> Answer { draw_comparison(edit rng, symbols) }

pub fn draw_range(edit rng: Rng) -> Answer { draw_comparison(edit rng, symbols[..6]) }

pub fn draw_exclusion(edit rng: Rng) -> Answer { draw_comparison(edit rng, symbols[7..]) }

fn draw_comparison(edit rng: Rng, choices: [Text]) -> Answer {
  (left, right) = (draw_end(edit rng), draw_end(edit rng))
  (first, second) = (pick(edit rng, choices), pick(edit rng, choices))
  var answer = match rng.below(3) {
    0 => answer_of("{left.text} {first} x", cell => holds(left.cell, first, cell))
    1 => answer_of("x {second} {right.text}", cell => holds(cell, second, right.cell))
    else => answer_of("{left.text} {first} x {second} {right.text}", cell => {
      holds(left.cell, first, cell) and holds(cell, second, right.cell)
    })
  }

  used = answer.text.words().filter(word => symbols.any(symbol => symbol == word))
  answer.is_listing = used.any(symbol => symbol == "=")
  answer.is_exclusion = used.all(symbol => symbol is "!=" | "≠")
  for cell, is_in in answer.cells {
    if answer.is_exclusion and not is_in { answer.left_out.push(cell) }
  }

  answer
}

// One number, which may be in parentheses or braces.
pub fn draw_point(edit rng: Rng) -> Answer {
  end = draw_end(edit rng)
  (open, close) = pick(edit rng, [("", ""), ("", ""), ("(", ")"), ("\{", "}")])
  answer_of("{open}{end.text}{close}", cell => cell == end.cell)
}

pub fn draw_list(edit rng: Rng, separators: [Str]) -> Answer {
  var ends = List<End>()
  for _ in 0..=rng.below(3) { ends.push(draw_end(edit rng)) }
  answer_of(
    ends.map(end => end.text).join(pick(edit rng, separators)),
    cell => ends.any(end => end.cell == cell),
  )
}

pub fn Answer.inside(self, before: Str, after: Str) -> Answer {
  starts_with_set = if before == "(" { @starts_with_set } else { before.starts_with("\{") }
  is_exclusion = before == "(" and @is_exclusion
  Answer {
    text: "{before}{@text}{after}",
    cells: @cells,
    starts_with_set,
    is_listing: before != "(" or @is_listing,
    is_exclusion,
    left_out: if is_exclusion { @left_out } else { [] },
    questions: @questions,
  }
}

fn Answer.joined(self, word: Str, other: Answer, rule: fn(Bool, Bool) -> Bool) -> Answer {
  both = answer_of("{@text} {word} {other.text}", cell => rule(@cells[cell], other.cells[cell]))
  Answer {
    ..other,
    text: both.text,
    cells: both.cells,
    starts_with_set: @starts_with_set,
    is_exclusion: @is_exclusion and other.is_exclusion,
    left_out: @left_out + other.left_out,
    joined_on: @joined_on + other.joined_on,
    questions: @questions + other.questions,
  }
}

pub fn Answer.both(self, word: Str, other: Answer) -> Answer {
  var answer = @joined(word, other, (a, b) => a and b)
  answer.is_listing = @is_listing or other.is_listing
  if word is not "and" | "AND" | "∧" { return answer }

  answer.joined_on = answer.left_out
  if answer.is_listing and not @overlaps(other) { answer.questions.push(list_question) }
  answer
}

pub fn Answer.either(self, word: Str, other: Answer) -> Answer {
  var answer = @joined(word, other, (a, b) => a or b)
  if @joined_on.any(cell => other.cells[cell]) or other.joined_on.any(cell => @cells[cell]) {
    answer.questions.push(scope_question)
  }

  is_listing = @is_listing and other.is_listing
  Answer { ..answer, is_listing, is_exclusion: false, left_out: answer.joined_on }
}

pub fn Answer.overlaps(self, other: Answer) -> Bool {
  any cell in 0..cell_count { @cells[cell] and other.cells[cell] }
}

pub fn Answer.without(self, word: Str, removed: Answer) -> Answer {
  Answer {
    ..@joined(word, removed, (a, b) => a and not b),
    ends_in_removal: true,
    is_listing: @is_listing,
    is_exclusion: @is_exclusion,
    left_out: @left_out,
  }
}

fn draw_union_of_intervals(edit rng: Rng) -> Answer {
  var set = draw_interval(edit rng)
  while rng.below(3) == 0 {
    set = if rng.below(3) == 0 {
      part = draw_interval(edit rng).both("∩", draw_interval(edit rng))
      set.either("∪", part)
    } else {
      set.either(pick(edit rng, ["U", "∪"]), draw_interval(edit rng))
    }
  }

  set
}

// Something that a learner might have in a list of the parts of her answer.
pub fn draw_item(edit rng: Rng) -> Answer {
  match rng.below(4) {
    0 => draw_list(edit rng, [", ", " and "]).inside("x = ", "")
    1 => draw_list(edit rng, [", "]).inside("\{", "}")
    2 => draw_union_of_intervals(edit rng)
    else => draw_union_of_intervals(edit rng).inside("x ∈ ", "")
  }
}

// Intervals that are joined by U, ∩ and signs for a removal, from left to right.
pub fn draw_set(edit rng: Rng) -> Answer {
  var set = draw_union_of_intervals(edit rng)
  while rng.below(3) == 0 {
    removed = if rng.below(3) == 0 {
      draw_list(edit rng, [", "]).inside("\{", "}")
    } else {
      draw_interval(edit rng)
    }

    set = set.without(pick(edit rng, ["\\", "-", "\u{2216}"]), removed)
    if rng.below(2) == 0 {
      more = draw_union_of_intervals(edit rng)
      if set.overlaps(more) { set = set.inside("(", ")") }
      set = set.either("U", more)
    }
  }

  set
}

fn draw_membership(edit rng: Rng) -> Answer {
  set = draw_set(edit rng)
  Answer {
    ..set.inside(pick(edit rng, ["x in ", "x ∈ "]), ""),
    ends_in_membership: true,
    ends_in_removal: set.ends_in_removal,
  }
}

fn draw_piece(edit rng: Rng, depth: Int) -> Answer {
  match rng.below(if depth > 0 { 13 } else { 10 }) {
    0..=2 => draw_interval(edit rng)
    3..=5 => Answer { ..draw_condition(edit rng), starts_with_set: false }
    6 => draw_list(edit rng, [", ", "; "]).inside("\{", "}")
    7 => draw_membership(edit rng)
    8 => answer_of(pick(edit rng, ["R", "ℝ", "all reals"]), _ => true)
    9 => answer_of(pick(edit rng, ["\{}", "∅", "no solution"]), _ => false)
    10 => draw_answer(edit rng, depth - 1).inside("(", ")")
    11 => draw_answer(edit rng, depth - 1)
      .inside(pick(edit rng, ["\{x | ", "\{x: ", "\{x ∈ ℝ | "]), "}")
    else => draw_interval(edit rng)
      .both(pick(edit rng, ["|", ":"]), draw_answer(edit rng, depth - 1))
      .inside("\{x ∈ ", "}")
  }
}

fn draw_overlap(edit rng: Rng, depth: Int) -> Answer {
  var answer = draw_piece(edit rng, depth)
  while not answer.ends_in_membership and rng.below(8) == 0 {
    answer = answer.both("∩", draw_piece(edit rng, depth))
  }

  answer
}

const union_signs: List<Text> = ["U", "u", "∪", "union"]

// Sets that are joined by U are one set, whatever words are around them.
fn draw_united_sets(edit rng: Rng, depth: Int) -> Answer {
  var answer = draw_overlap(edit rng, depth)
  while answer.starts_with_set and not answer.ends_in_membership and rng.below(3) == 0 {
    next = draw_overlap(edit rng, depth)
    if next.starts_with_set { answer = answer.either(pick(edit rng, union_signs), next) }
  }

  Answer { ..answer, ends_in_sets: answer.starts_with_set }
}

fn draw_conjunction(edit rng: Rng, depth: Int) -> Answer {
  var answer = draw_united_sets(edit rng, depth)
  while rng.below(4) == 0 {
    word = pick(edit rng, ["and", "∧", "AND"])
    next = draw_united_sets(edit rng, depth)
    if answer.ends_in_removal and next.starts_with_set { answer = answer.inside("(", ")") }
    answer = answer.both(word, next)
  }

  answer
}

// `and` binds tighter than `or`, and `except` applies to all that's before it.
pub fn draw_answer(edit rng: Rng, depth: Int) -> Answer {
  var answer = draw_conjunction(edit rng, depth)
  for _ in 0..rng.below(3) {
    if rng.below(3) > 0 {
      next = draw_conjunction(edit rng, depth)
      if answer.ends_in_removal and answer.overlaps(next) {
        answer = Answer { ..answer.inside("(", ")"), ends_in_sets: answer.starts_with_set }
      }

      needs_word = answer.ends_in_membership or (answer.ends_in_sets and next.starts_with_set)
      word = if needs_word or rng.below(3) == 0 {
        pick(edit rng, ["or", "∨"])
      } else {
        pick(edit rng, union_signs)
      }

      answer = answer.either(word, next)
    } else {
      removed = if rng.below(2) == 0 {
        draw_piece(edit rng, depth)
      } else {
        draw_list(edit rng, [", ", " and ", " or "])
      }

      word = if answer.ends_in_membership or rng.below(2) == 0 { "except" } else { "\\" }
      answer = answer.without(word, removed)
    }
  }

  answer
}

// What the reader may say of it.
pub fn Answer.readings(self) -> List<Text> {
  if @questions.is_empty() { [@printed()] } else { @questions }
}

// The set as its fewest intervals, with each endpoint in its first spelling.
pub fn Answer.printed(self) -> Text {
  var intervals = List<Text>(), first = 0
  for last, is_in in @cells {
    if not is_in { first = last + 1 }
    if not is_in or @cells.get(last + 1) == true { continue }

    low = if first == 0 { "-∞" } else { endpoints[(first - 1) / 2][0] }
    high = if last == cell_count - 1 { "∞" } else { endpoints[last / 2][0] }
    intervals.push(
      if low == high {
        "\{{low}}"
      } else {
        "{["(", "["][first % 2]}{low}, {high}{[")", "]"][last % 2]}"
      }
    )
  }

  if intervals.is_empty() { "∅" } else { intervals.join(" ∪ ") }
}

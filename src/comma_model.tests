// A model of commas and `x ∈ ℝ`. It takes an answer as parts with commas between them, and keeps
// its meaning at each half from -1/2 to 7/2. It shares no code with the reader.

pub type End = Int where 0 <= it <= 3

pub type Part =
  | is_real(spelling: u8)
  | below(End, spelling: u8)
  | at_least(End, spelling: u8)
  | unequal(End)
  | unit_from(End, spelling: u8)

pub type Parts = List<Part> where 1 <= it.size <= 6

const names_of_reals: List<Text> = ["ℝ", "reals", "all", "All Real Numbers", "all numbers", "R"]

pub fn Part.written_in(self, letter: Char) -> Text {
  match self {
    :is_real(spelling) => {
      // R can't name the reals when it's the variable.
      names = names_of_reals.filter(name => name != "{letter}")
      "{letter} {["∈", "in"][spelling % 2]} {names[Int(spelling / 2) % names.size]}"
    }
    :below(end, spelling) => match spelling % 3 {
      0 => "{letter} < {end}"
      1 => "{letter} ∈ (-∞, {end})"
      else => "({letter} in (-∞, {end}))"
    }
    :at_least(end, spelling) => match spelling % 3 {
      0 => "{end} <= {letter}"
      1 => "{letter} in [{end}, ∞)"
      else => "{letter} ∈ \{{end}} ∪ ({end}, ∞)"
    }
    :unequal(end) => "{letter} != {end}"
    :unit_from(end, spelling) => match spelling % 3 {
      0 => "({end}, {end + 1}]"
      1 => "(]{end}; {end + 1}])"
      else => "\{{end + 1}} ∪ ({end}, {end + 1})"
    }
  }
}

fn Part.halves(self) -> List<Bool> {
  List.filled_by(9, at => match self {
    :is_real(_) => true
    :below(end, _) => at - 1 < 2 * end
    :at_least(end, _) => at - 1 >= 2 * end
    :unequal(end) => at - 1 != 2 * end
    :unit_from(end, _) => 2 * end < at - 1 <= 2 * end + 2
  })
}

// Returns none if a comma is unclear. One that joins on a part which overlaps the rest is clear
// only before `x != …`, or in a list that has had nothing but bare sets.
pub fn meaning(parts: [Part]) -> List<Bool>? {
  rest = parts.filter(part => part is not :is_real(_))
  first = rest.first() else return List.filled(9, true)
  var halves = first.halves(), are_bare_sets = first is :unit_from(_, _)
  for part in rest[1..] {
    if part is not :unit_from(_, _) { are_bare_sets = false }
    for at, is_in_part in part.halves() {
      is_clear = are_bare_sets or part is :unequal(_)
      if halves[at] and is_in_part and not is_clear { return none }
      halves[at] = if part is :unequal(_) {
        halves[at] and is_in_part
      } else {
        halves[at] or is_in_part
      }
    }
  }

  halves
}

// A model of what an inequality means, which writes one out and evaluates it at any number. It uses
// Real's arithmetic, but none of the reader, substitution, the solver or the sets.
import random { Rng }
import ./helpers { pick, root_of }
import ./real { Real }

pub type Formula =
  | constant(whole: Int, radicand: Int)  // whole * √radicand
  | variable
  | sum(Formula, Formula)
  | difference(Formula, Formula)
  | product(Formula, Formula)
  | quotient(Formula, Formula)
  | power(Formula, Int)
  | bars(Formula)

// `signs` are those of the left side minus the right for which it holds.
pub data Link { symbol: Text, signs: Text }

pub const links: List<Link> = [
  Link { symbol: "<", signs: "-" },
  Link { symbol: "<=", signs: "-0" },
  Link { symbol: ">", signs: "+" },
  Link { symbol: ">=", signs: "0+" },
  Link { symbol: "=", signs: "0" },
  Link { symbol: "!=", signs: "-+" },
]

// Comparisons in a row, as in 1 < x <= 2, or just one. There's a link between each two sides.
pub data Chain { sides: List<Formula>, links: List<Link> }

pub fn draw_chain(edit rng: Rng) -> Chain {
  radicands: List<Int> = if rng.below(2) == 0 { [1] } else { [1, 1, 1, 2, 3, 8] }
  count = pick(edit rng, [1, 1, 2])
  var chain = Chain { sides: [], links: [] }
  for _ in 0..count { chain.links.push(pick(edit rng, links)) }
  for _ in 0..=count {
    operations = rng.below(3)
    chain.sides.push(draw_formula(edit rng, operations, radicands))
  }

  chain
}

fn draw_formula(edit rng: Rng, operations: Int, radicands: [Int]) -> Formula {
  if operations == 0 {
    offset = Formula.constant(rng.below(7) - 3, pick(edit rng, radicands))
    slope = Formula.constant(pick(edit rng, [-1, 1, 1, 2]), pick(edit rng, radicands))
    return match rng.below(4) {
      0 => offset
      1 => :sum(:power(:variable, 2), offset)
      else => :sum(:product(slope, :variable), offset)
    }
  }

  left = draw_formula(edit rng, operations - 1, radicands)
  right = if rng.below(6) == 0 { copy left } else { draw_formula(edit rng, 0, radicands) }
  match rng.below(9) {
    0 => :sum(left, right)
    1 => :difference(left, right)
    2 => :product(left, right)
    3 => :quotient(left, right)
    4 | 5 => :quotient(right, left)
    6 => :power(left, pick(edit rng, [-2, -1, 0, 2, 3]))
    else => :bars(left)
  }
}

pub fn Formula.typed(self) -> Text {
  match self {
    :constant(whole, 1) => "{whole}"
    :constant(whole, radicand) => "{whole}√{radicand}"
    :variable => "x"
    :sum(a, b) => "{a.typed()} + {b.typed()}"
    :difference(a, b) => "{a.typed()} - ({b.typed()})"
    :product(a, b) => "({a.typed()})({b.typed()})"
    :quotient(a, b) => "({a.typed()})/({b.typed()})"
    :power(a, exponent) => "({a.typed()})^{exponent}"
    :bars(a) => if a.typed().contains("|") { "abs({a.typed()})" } else { "|{a.typed()}|" }
  }
}

// Returns none if any denominator is zero.
pub fn Formula.at(self, x: Real) -> Real? {
  match self {
    :constant(whole, radicand) => root_of(radicand).times(whole)
    :variable => x
    :sum(a, b) => (try a.at(x)).add(try b.at(x))
    :difference(a, b) => (try a.at(x)).sub(try b.at(x))
    :product(a, b) => (try a.at(x)).mul(try b.at(x))
    :quotient(a, b) => (try a.at(x)).mul(try (try b.at(x)).reciprocal())
    :power(a, exponent) => {
      var base = try a.at(x), total = Real.of(1)
      if exponent < 0 { base = try base.reciprocal() }
      for _ in 0..exponent.abs() { total = total.mul(base) }
      total
    }
    :bars(a) => {
      inside = try a.at(x)
      inside.times(inside.sign().value)
    }
  }
}

pub fn Chain.typed(self) -> Text {
  var text = @sides[0].typed()
  for at, link in @links { text.add(" {link.symbol} {@sides[at + 1].typed()}") }
  text
}

// The left side minus the right, for one link.
pub fn Chain.difference_at(self, link: Size, x: Real) -> Real? {
  Formula.difference(@sides[link], @sides[link + 1]).at(x)
}

pub fn Chain.link_holds_at(self, link: Size, x: Real) -> Bool {
  @difference_at(link, x) is some(gap) and @links[link].signs.contains(gap.sign().symbol)
}

pub fn Chain.holds_at(self, x: Real) -> Bool {
  for link in 0..@links.size {
    if not @link_holds_at(link, x) { return false }
  }

  true
}

pub fn Chain.is_defined_at(self, x: Real) -> Bool { @sides.all(side => side.at(x) is not none) }

// The highest degree that any part of the chain can have, above or below its fraction bar.
pub fn Chain.degree(self) -> Int {
  var highest = 0
  for link in 0..@links.size {
    highest = max(highest, Formula.difference(@sides[link], @sides[link + 1]).degrees().highest)
  }

  highest
}

data Degrees { top: Int, bottom: Int, highest: Int }

fn Formula.degrees(self) -> Degrees {
  (top, bottom) = match self {
    :constant(_, _) => (0, 0)
    :variable => (1, 0)
    :sum(a, b) | :difference(a, b) => {
      (p, q) = (a.degrees(), b.degrees())
      (max(p.top + q.bottom, q.top + p.bottom), p.bottom + q.bottom)
    }
    :product(a, b) => (a.degrees().top + b.degrees().top, a.degrees().bottom + b.degrees().bottom)
    :quotient(a, b) => (a.degrees().top + b.degrees().bottom, a.degrees().bottom + b.degrees().top)
    :power(a, n) if n < 0 => (-n * a.degrees().bottom, -n * a.degrees().top)
    :power(a, n) => (n * a.degrees().top, n * a.degrees().bottom)
    :bars(a) => (a.degrees().top, a.degrees().bottom)
  }

  // A power of 0 has a lower degree than its base.
  inner = match self {
    :constant(_, _) | :variable => 0
    :sum(a, b) | :difference(a, b) | :product(a, b) | :quotient(a, b) =>
      max(a.degrees().highest, b.degrees().highest)
    :power(a, _) | :bars(a) => a.degrees().highest
  }

  Degrees { top, bottom, highest: max(inner, max(top, bottom)) }
}

// Chains that are joined by words.
pub type Clause = chain(Chain) | joined(word: Text, List<Clause>)

// A whole problem or step, which ends with `, x != n` for each n that's left out.
pub data Statement { clause: Clause, left_out: List<Int> = [] }

pub fn draw_statement(edit rng: Rng, depth: Int) -> Statement {
  var statement = Statement { clause: draw_clause(edit rng, depth) }
  for _ in 0..pick(edit rng, [0, 0, 1, 2]) { statement.left_out.push(rng.below(5) - 2) }
  statement
}

fn draw_clause(edit rng: Rng, depth: Int) -> Clause {
  if depth == 0 or rng.below(3) == 0 { return :chain(draw_chain(edit rng)) }

  var parts = List<Clause>()
  for _ in 0..pick(edit rng, [1, 2, 2, 3]) { parts.push(draw_clause(edit rng, depth - 1)) }
  :joined(pick(edit rng, ["and", "or"]), parts)
}

fn Clause.typed(self) -> Text {
  match self {
    :chain(chain) => chain.typed()
    :joined(word, parts) => parts
      .map(part => if part is :chain(_) { part.typed() } else { "({part.typed()})" })
      .join(" {word} ")
  }
}

fn Clause.chains(self) -> List<Chain> {
  match self {
    :chain(chain) => [chain]
    :joined(_, parts) => parts.flat_map(part => part.chains())
  }
}

fn Clause.holds_at(self, x: Real) -> Bool {
  match self {
    :chain(chain) => chain.holds_at(x)
    :joined(word, parts) => parts.count(part => part.holds_at(x))
      >= if word == "or" { 1 } else { parts.size }
  }
}

pub fn Statement.typed(self) -> Text {
  @clause.typed() + @left_out.map(number => ", x != {number}").join("")
}

// Every chain in the order that it's typed, with one for each number that's left out.
pub fn Statement.chains(self) -> List<Chain> {
  @clause.chains()
    + @left_out.map(number => Chain { sides: [:variable, :constant(number, 1)], links: [links[5]] })
}

pub fn Statement.is_defined_at(self, x: Real) -> Bool {
  @chains().all(chain => chain.is_defined_at(x))
}

pub fn Statement.holds_at(self, x: Real) -> Bool {
  @is_defined_at(x)
    and @clause.holds_at(x)
    and not @left_out.any(number => Real.of(number).equals(x))
}

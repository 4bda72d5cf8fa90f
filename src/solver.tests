import big
import random { Rng }
import ./helpers { over, pick, polynomial_of, root_of }
import ./polynomial { Polynomial }
import ./problem_model { Chain, Formula, Statement, links }
import ./reader
import ./span { CannotFactor }
import ./sturm

fn solved(text: Str) -> Text { "{solve(reader.read_inequality(text)).set}" }

test "polynomials" {
  expect solved("3 - 2x >= 4") == "(-∞, -1/2]"
  expect solved("x^2 < x + 1") == "((1 - √5)/2, (1 + √5)/2)"
  expect solved("(x - 1)^2 (x - 3) >= 0") == "\{1} ∪ [3, ∞)"
  expect solved("x^2 + 1 <= 0") == "∅"
  expect solved("x^4 <= 2") == "[-√(√2), √(√2)]"
  expect solved("x^6 + x + 1 > 0") == "(-∞, ∞)"
  expect solved("(x - √2)(x - √3)(x - 1.5) > 0") == "(√2, 3/2) ∪ (√3, ∞)"
  expect solved("x^2 - (1 + √2)x + √2 < 0") == "(1, √2)"
  expect solved("x^3 > 2") fails CannotFactor { .. }
}

test "a cubic with square roots in it is refused, even if the solver multiplied it out" {
  expect solved(each("(x - √2)^3 < 1", "x/(x - √2) >= 3/(x^2 - 2)")) fails CannotFactor { piece }
    and piece.degree() == 3
}

test "a zero denominator is left out, even if it cancels" {
  expect solved("(x^2 - 1)/(x - 1) >= 0") == "[-1, 1) ∪ (1, ∞)"
  expect solved("1/(1/x) >= 0") == "(0, ∞)"
  expect solved("1/x <= 1/x") == "(-∞, 0) ∪ (0, ∞)"
  expect solved("0/(x^2 - 2) = 0") == "(-∞, -√2) ∪ (-√2, √2) ∪ (√2, ∞)"
  expect solved("(x - 2)^3/(x - 2) <= 0") == "∅"
  expect solved("1/(x - x) != 0") == "∅"
  expect solved("1/(|x| - x) >= 0") == "(-∞, 0)"
  expect solved("1/(|x| + x) >= 0") == "(0, ∞)"
}

test "absolute values and chains" {
  expect solved("|2x - 1| < |x + 4|") == "(-1, 5)"
  expect solved("|x + 1| + |x - 1| <= 2") == "[-1, 1]"
  expect solved("|x|/x >= 1") == "(0, ∞)"
  expect solved("|x^2 - 2| <= x") == "[1, 2]"
  expect solved("1 < |x - 2| <= 3") == "[-1, 1) ∪ (3, 5]"
}

test "and and or" {
  expect solved("x^2 > 4 or |x| < 1") == "(-∞, -2) ∪ (-1, 1) ∪ (2, ∞)"
  expect solved("(x > 2 and x + 1 <= 3(x - 2)) or (x < 2 and x + 1 >= 3(x - 2))")
    == "(-∞, 2) ∪ [7/2, ∞)"
  expect solved("x > 0 or x^3 > 2") fails CannotFactor { .. }
}

test "a zero denominator is left out, even if the other side of an or holds" {
  expect solved(each("1/x > 1 or x <= 0", "x < 1 or (x > 5 and 1/x > 1)")) == "(-∞, 0) ∪ (0, 1)"
  expect solved("1 < 2 or 1/(|x| - x) > 0") == "(-∞, 0)"
}

test "roots that floating point can't tell apart are put in order" {
  expect solved("(x^2 - 2)(x - 1.4142135623730950488) < 0")
    == "(-∞, -√2) ∪ (1.4142135623730950488, √2)"
  expect solved("(x^2 - 2)(x - 1.4142135623730950489) < 0")
    == "(-∞, -√2) ∪ (√2, 1.4142135623730950489)"
}

// The model builds an expression on a stack, both as text and as its value at each sixth from -5 to
// 5. It shares no code with the solver.
type Small = Int where -3 <= it <= 3
type Step = line(slope: Small, offset: Small) | add | subtract | multiply | divide | square | bars
type Steps = List<Step> where it.size <= 9

// A bottom of 0 means that the value is undefined.
data Ratio { top: big.Integer, bottom: big.Integer }
data Model { text: Text, values: List<Ratio> }

fn ratio(top: Int, bottom: Int) -> Ratio {
  Ratio { top: big.Integer.from_int(top), bottom: big.Integer.from_int(bottom) }
}

fn line_model(slope: Int, offset: Int) -> Model {
  Model {
    text: "{slope}x + {offset}",
    values: List.filled_by(61, at => ratio(slope * (at - 30) + 6 * offset, 6)),
  }
}

fn Ratio.after(self, step: Step, other: Ratio) -> Ratio {
  (a, b, c, d) = (@top, @bottom, other.top, other.bottom)
  match step {
    :add => Ratio { top: a.mul(d).add(c.mul(b)), bottom: b.mul(d) }
    :subtract => Ratio { top: a.mul(d).sub(c.mul(b)), bottom: b.mul(d) }
    :multiply | :square => Ratio { top: a.mul(c), bottom: b.mul(d) }
    :divide => if d.is_zero() { other } else { Ratio { top: a.mul(d), bottom: b.mul(c) } }
    :bars => Ratio { top: a.abs(), bottom: b.abs() }
    :line(_, _) => panic("a line has no operands")
  }
}

fn model_of(steps: [Step]) -> Model {
  var stack = List<Model>()
  for step in steps {
    if step is :line(slope, offset) {
      stack.push(line_model(slope, offset))
      continue
    }

    right = stack.pop() else line_model(1, 0)
    left = if step is :square | :bars { right } else { stack.pop() else line_model(1, -1) }
    text = match step {
      :add => "{left.text} + {right.text}"
      :subtract => "{left.text} - ({right.text})"
      :multiply => "({left.text})({right.text})"
      :divide => "({left.text})/({right.text})"
      :square => "({left.text})^2"
      else => "|({left.text})|"
    }

    values = List.filled_by(61, at => left.values[at].after(step, right.values[at]))
    stack.push(Model { text, values })
  }

  stack.pop() else line_model(1, 0)
}

test "the solution has just the numbers that make the inequality true" (steps: Steps, symbol: u8) {
  (relation, signs) = [("<", "-"), ("<=", "-0"), (">", "+"), (">=", "0+")][symbol % 4]
  model = model_of(steps)
  solution = solve(
    reader.read_inequality("{model.text} {relation} 0")
  ) catch CannotFactor(refusal) {
    expect_fair_refusal(refusal.piece)
    return
  }

  for at, value in model.values {
    x = over(at - 30, 6)
    is_defined = not value.bottom.is_zero()
    sign = ["-", "0", "+"][value.top.mul(value.bottom).sign() + 1]
    expect solution.domain.has(x) == is_defined
    expect solution.set.has(x) == (is_defined and signs.contains(sign))
  }
}

// A refused factor is longer than a quadratic, and has a root. If its coefficients are rational,
// it has no rational root, which could have been split off.
fn expect_fair_refusal(piece: Polynomial) {
  expect piece.degree() > 2
  chain = sturm.Chain(piece)
  expect chain.count_roots(chain.root_bound().neg(), chain.root_bound()) > 0
  if not piece.is_rational() { return }

  for bottom in 1..=6 {
    for top in -12..=12 { expect not piece.value_at(over(top, bottom)).is_zero() }
  }
}

// Every number in the solver's charts, the numbers just beside each of its points, and some that
// don't depend on the solver, where the model's lines and squares can be zero.
fn numbers_to_try(solution: Solution) -> List<Real> {
  hair = over(1, 1_000_000_000)
  var numbers: List<Real> = [Real.of(-1_000_000), Real.of(1_000_000)]
  for column in solution.parts.flat_map(part => part.charts.flat_map(chart => chart.columns)) {
    numbers.push(column.x)
    if column.is_point { numbers.append([column.x.sub(hair), column.x.add(hair)]) }
  }

  for radicand in 1..=3 {
    for halves in -6..=6 { numbers.push(root_of(radicand).times(halves).half()) }
  }

  numbers
}

fn expect_solved_as_modeled(problem: Statement) {
  typed = reader.read_inequality(problem.typed())
  solution = solve(typed) catch CannotFactor(refusal) {
    expect problem.chains().any(chain => refusal.piece.degree() <= chain.degree())
    expect_fair_refusal(refusal.piece)
    return
  }

  for x in numbers_to_try(solution) {
    expected = (problem.is_defined_at(x), problem.holds_at(x))
    expect (solution.domain.has(x), solution.set.has(x)) == expected
    expect (typed.zero_denominator_at(x) is none, typed.holds_at(x)) == expected
  }
}

test "chains, equations and square roots are solved as the model says" (seed: u64) {
  var rng = random.new(seed)
  expect_solved_as_modeled(Statement { clause: :chain(problem_model.draw_chain(edit rng)) })
}

test "joined inequalities are solved as the model says" (seed: u64) {
  var rng = random.new(seed)
  expect_solved_as_modeled(problem_model.draw_statement(edit rng, 2))
}

// The tests above can't know a root that the solver missed. These start from the roots.

// A factor in whole numbers, with the constant first, and all its real roots.
data Planted { coefficients: List<Int>, roots: List<Real> }

fn draw_factor(edit rng: Rng) -> Planted {
  (a, b) = (rng.below(7) - 3, rng.below(3) + 1)
  if rng.below(2) == 0 {
    return Planted { coefficients: [-a, b], roots: [over(a, b)] }
  }

  // (bx - a)^2 - c is zero at (a ± √c)/b.
  c = pick(edit rng, [-2, -1, 2, 2, 3, 5, 8])
  spreads: List<Real> = if c < 0 { [] } else { [root_of(c), root_of(c).neg()] }
  Planted {
    coefficients: [a * a - c, -2 * a * b, b * b],
    roots: spreads.map(spread => Real.of(a).add(spread).div(Real.of(b))),
  }
}

fn multiplied(factors: [Planted]) -> List<Int> {
  var whole: List<Int> = [1]
  for factor in factors {
    var next = List.filled(whole.size + factor.coefficients.size - 1, 0)
    for i, a in whole {
      for j, b in factor.coefficients { next[i + j] += a * b }
    }

    whole = next
  }

  whole
}

fn written_out(coefficients: [Int]) -> Formula {
  var formula = Formula.constant(coefficients[0], 1)
  for power in 1..coefficients.size {
    formula = :sum(:product(:constant(coefficients[power], 1), :power(:variable, power)), formula)
  }

  formula
}

// The product, either multiplied out or a factor at a time.
fn draw_product(edit rng: Rng, factors: [Planted]) -> Formula {
  if rng.below(3) > 0 { return written_out(multiplied(factors)) }

  var formula = Formula.constant(1, 1)
  for factor in factors {
    formula = :product(formula, written_out(factor.coefficients))
  }

  formula
}

// The chain's truth can only change at the roots, so this compares the whole of each set.
fn expect_solved_exactly(chain: Chain, take roots: List<Real>) {
  solution = solve(reader.read_inequality(chain.typed()))
  for end in solution.set.line.points + solution.domain.line.points {
    expect roots.any(root => root.equals(end))
  }

  roots.append([Real.of(-100), Real.of(100)])
  roots.sort_with((a, b) => a.is_below(b))
  for at in 1..roots.size {
    for x in [roots[at], roots[at].add(roots[at - 1]).half()] {
      expect (solution.domain.has(x), solution.set.has(x))
        == (chain.is_defined_at(x), chain.holds_at(x))
    }
  }
}

test "no planted root is missed or refused, even if it's repeated or cancels" (seed: u64) {
  var rng = random.new(seed), pool = List<Planted>(), above = List<Planted>()
  var below = List<Planted>()
  for _ in 0..3 { pool.push(draw_factor(edit rng)) }
  for _ in 0..rng.below(4) { above.push(pick(edit rng, pool)) }
  for _ in 0..rng.below(3) { below.push(pick(edit rng, pool)) }

  var left = Formula.quotient(draw_product(edit rng, above), draw_product(edit rng, below))
  if rng.below(4) == 0 { left = :bars(left) }
  left = :product(:constant(pick(edit rng, [-1, 1, 2]), pick(edit rng, [1, 2])), left)

  // Whatever is added to both sides has to be taken away again.
  right = written_out([rng.below(2), rng.below(2)])
  chain = Chain { sides: [:sum(left, right), right], links: [pick(edit rng, links)] }
  expect_solved_exactly(chain, (above + below).flat_map(factor => factor.roots))
}

test "a quadratic with square roots in it gives up both its roots" (seed: u64) {
  var rng = random.new(seed), roots = List<Formula>()
  for _ in 0..2 {
    surd = Formula.constant(rng.below(5) - 2, pick(edit rng, [2, 3, 6, 8]))
    roots.push(:sum(:constant(rng.below(3) - 1, 1), surd))
  }

  // x^2 + pq against (p + q)x
  left = Formula.sum(:power(:variable, 2), :product(roots[0], roots[1]))
  right = Formula.product(:sum(roots[0], roots[1]), :variable)
  chain = Chain { sides: [left, right], links: [pick(edit rng, links)] }
  expect_solved_exactly(chain, roots.filter_map(root => root.at(Real.of(0))))
}

test "a cube root is refused wherever it hides, and the factor that has it is named" (seed: u64) {
  var rng = random.new(seed)
  cubic = Planted { coefficients: [pick(edit rng, [-2, 3, 5]), 0, 0, 1], roots: [] }
  factors: List<Planted> = [cubic, draw_factor(edit rng)]
  hidden = draw_product(edit rng, factors)
  left: Formula = match rng.below(3) {
    0 => hidden
    1 => :quotient(hidden, hidden)
    else => :power(hidden, 2)
  }

  chain = Chain { sides: [left, :constant(0, 1)], links: [pick(edit rng, links)] }
  expect solve(reader.read_inequality(chain.typed())) fails CannotFactor { piece }
    and piece.divide(polynomial_of(cubic.coefficients)).remainder.is_zero()
}

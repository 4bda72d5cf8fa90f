// Reads expressions and inequalities.
part answer_reader, answer_numbers

import ./inequality { Comparison, Expression, Inequality, Logic, Side }
import ./real { Real }
import ./sign { Sign }
import ./tokens { Kind, Misread, Token }

const max_exponent = 1000  // The owner set this limit, for either sign.

// The absolute value bars inside the nearest parentheses. `closed` has the closing ones' positions.
type Bars { open: Size = 0, closed: List<Size> = [] }

type Reader {
  text: Str,
  tokens: List<Token>,
  at: Size = 0,
  variable: Char?,                     // In an inequality, this is the first letter that was read.
  comparisons: List<Comparison> = [],  // Those of an inequality that have been read so far.
  bars: Bars = Bars {},
  plus_minus: Sign? = none,  // What a ± stands for, where one is allowed.
}

// A step is read with its problem's variable, and can't have another.
pub fn read_inequality(text: Str, variable: Char? = none) -> Inequality {
  var reader = Reader { text, tokens: tokens.split(text), variable }
  var parts: List<Logic> = [reader.joined_chains()]
  while reader.is_exclusion_next() { parts.push(reader.exclusion()) }
  reader.require_next(:end, "the end of the inequality")
  Inequality {
    variable: reader.variable else 'x',
    comparisons: reader.comparisons,
    logic: :all_of(parts),
  }
}

fn Reader.peek(self, ahead: Size = 0) -> Kind { @tokens.get(@at + ahead)?.kind else :end }

// The sign that a +, a - or a ± stands for, and none for any other token.
fn Reader.peek_sign(self, ahead: Size = 0) -> Sign? {
  match @peek(ahead) {
    :plus => :positive
    :minus => :negative
    :plus_minus => @plus_minus
    else => none
  }
}

fn Reader.eat(edit self, kind: Kind) -> Bool {
  if @peek() != kind { return false }
  @at += 1
  true
}

fn Reader.require_next(edit self, kind: Kind, wanted: Str) {
  if not @eat(kind) { fail @misread("I expected {wanted}") }
}

fn Reader.misread(self, message: Str) -> Misread { @misread_at(@at, message) }

fn Reader.misread_at(self, token: Size, message: Str) -> Misread {
  Misread { message, at: @tokens[token].start }
}

fn Reader.typed_since(self, first: Size) -> Text {
  @text[@tokens[first].start..@tokens[@at - 1].end]
}

// Chains and groups that are all joined by the same word.
fn Reader.joined_chains(edit self) -> Logic {
  var parts: List<Logic> = [@chain_or_group()]
  word = @peek()
  while @peek() is :logical_and | :logical_or {
    if not @eat(word) { fail @misread(`"and" and "or" together need parentheses`) }
    parts.push(@chain_or_group())
  }

  if parts is [only] { return only }
  if word is :logical_or { :any_of(parts) } else { :all_of(parts) }
}

fn Reader.chain_or_group(edit self) -> Logic {
  max_depth 400  // This keeps the stack from overflowing.

  if not @is_group_next() { return @chain() }
  @at += 1
  logic = @joined_chains()
  @require_next(:close_round, "a closing )")
  logic
}

// A parenthesis may start (x + 1)/2 < 3, or (x < 1 or x > 2). One that's never closed, as in
// (x + 1 < 2, is taken for part of an expression unless a joining word comes after it.
fn Reader.is_group_next(self) -> Bool {
  if @peek() is not :open_round { return false }

  var depth = 0, has_relation = false
  for token in @tokens[@at..] {
    match token.kind {
      :open_round => depth += 1
      :close_round => depth -= 1
      :relation(_) => has_relation = true
      :logical_and | :logical_or => return true
      else => {}
    }

    if depth == 0 { return has_relation }
  }

  false
}

fn Reader.chain(edit self) -> Logic {
  var left = @side(), links = List<Logic>()
  while @peek() is :relation(relation) {
    @at += 1
    right = @side()
    links.push(@record(Comparison { left, relation, right }))
    left = right
  }

  if links.is_empty() { fail @misread("I expected <, <=, > or >=") }
  :all_of(links)
}

fn Reader.is_exclusion_next(self) -> Bool {
  @peek() is :comma and @peek(1) is :letter(_) and @peek(2) is :relation(:unequal)
}

// Reads a `, x ≠ …`, which applies to all that came before it.
fn Reader.exclusion(edit self) -> Logic {
  @at += 1
  left = @side()
  @at += 1
  right = @side()
  @record(Comparison { left, relation: :unequal, right })
}

fn Reader.record(edit self, take comparison: Comparison) -> Logic {
  @comparisons.push(comparison)
  :comparison(@comparisons.size - 1)
}

// A whole expression, whose bars pair up among themselves.
fn Reader.side(edit self) -> Side {
  first = @at
  outer = replace(edit @bars, Bars {})
  expression = @sum()
  @bars = outer
  Side { expression, typed: @typed_since(first) }
}

fn Reader.sum(edit self) -> Expression {
  var terms: List<Expression> = [@product()]
  while @peek_sign() is not none { terms.push(@product()) }
  if terms is [only] { only } else { :sum(terms) }
}

fn Reader.product(edit self) -> Expression {
  var factors: List<Expression> = [@signed_factor()]
  loop {
    if @eat(:times) {
      factors.push(@signed_factor())
    } else if @eat(:divide) {
      first = @at
      denominator = @signed_factor()
      factors.push(:reciprocal(denominator, @typed_since(first)))
      if @has_adjacent_factor() {
        fail @misread("is this in the denominator? Write a/(bc) if it is, and (a/b)c if it isn't")
      }
    } else if @has_adjacent_factor() {
      factors.push(@power())
    } else {
      return if factors is [only] { only } else { :product(factors) }
    }
  }
}

// Whether the next token multiplies what came before it, as the x of 2x does.
fn Reader.has_adjacent_factor(self) -> Bool {
  match @peek() {
    :number(_) => fail @misread("I expected a sign such as + or * before this number")
    :letter(_) | :open_round | :root | :abs => true
    :bar if @bars.open > 0 => @opens_inner_variable()
    :bar if @could_pair_differently() =>
      fail @misread("these bars can be paired in two ways. Add a * or write abs(...)")
    :bar => true
    else => false
  }
}

// Inside bars, a bar after a value closes them, except in the textbook form |x^2 - 3|x| + 2|.
fn Reader.opens_inner_variable(self) -> Bool {
  @bars.open == 1
    and @tokens[@at - 1].kind is :number(_)
    and @peek(1) is :letter(_)
    and @peek(2) is :bar
    and (@peek_sign(3) is not none or @peek(3) is :bar)
}

// Whether an earlier closing bar might have been meant to open, and the next bar to close it, as in
// |2|x + 1| - 3|.
fn Reader.could_pair_differently(self) -> Bool {
  @bars.closed.last() != @at - 1 and @bars.closed.any(bar => {
    @peek_sign(1) is not none
      or @tokens[bar + 1].kind is :letter(_) | :open_round | :root | :abs | :bar
  })
}

fn Reader.signed_factor(edit self) -> Expression {
  var is_negative = false
  while @peek_sign() is some(sign) {
    if sign is :negative { is_negative = not is_negative }
    @at += 1
  }

  factor = @power()
  if is_negative { factor.negated() } else { factor }
}

fn Reader.power(edit self) -> Expression {
  first = @at
  var base = @atom()
  typed = @typed_since(first)
  if @peek() is :superscript(exponent) {
    @at += 1
    return :power(base, exponent)
  }

  if not @eat(:caret) { return base }

  exponent_at = @at
  is_negative = @eat(:minus)
  var exponent = @constant(@atom(), exponent_at, "an exponent")
  if is_negative { exponent = exponent.neg() }

  too_large = @misread_at(exponent_at, "this exponent is too large")
  if Real.of(max_exponent).is_below(exponent.abs()) { fail too_large }

  // 2^(1/2) is a way to write √2.
  while exponent is :rational(fraction) and not fraction.bottom.magnitude.is_odd() {
    base = @square_root(base, first)
    exponent = exponent.times(2)
  }

  whole = exponent.floor()
  if not exponent.equals(Real.whole(whole)) {
    fail @misread_at(exponent_at, "I can only take whole powers and square roots")
  }

  // Each square root has doubled the exponent, so it may no longer fit.
  size = Size.of(whole.abs().to_int() else fail too_large) else fail too_large
  :power(if whole.negative { :reciprocal(base, typed) } else { base }, size)
}

fn Reader.atom(edit self) -> Expression {
  max_depth 400  // This keeps the stack from overflowing.

  first = @at
  kind = @peek()
  @at += 1
  match kind {
    :number(number) => :number(:rational(number))
    :letter(letter) => {
      if @variable is some(known) and known != letter {
        fail @misread_at(first, "there can only be one variable, and it's {known}")
      }

      @variable = letter
      :variable
    }
    :open_round => @rest_of_parentheses().expression
    :root => @square_root(@atom(), first)
    :abs => {
      @require_next(:open_round, "( after abs")
      inside = @rest_of_parentheses()
      :absolute(inside.expression, inside.typed)
    }
    :bar => {
      @bars.open += 1
      inside = @sum()
      typed = @typed_since(first + 1)
      @bars.open -= 1
      @bars.closed.push(@at)
      @require_next(:bar, "a closing |")
      :absolute(inside, typed)
    }
    else => fail @misread_at(first, "I expected a number or an expression")
  }
}

fn Reader.rest_of_parentheses(edit self) -> Side {
  inside = @side()
  @require_next(:close_round, "a closing )")
  inside
}

fn Reader.square_root(self, radicand: Expression, token: Size) -> Expression {
  root = @constant(radicand, token, "what's under a square root").sqrt()
  :number(root else fail @misread_at(token, "a negative number has no real square root"))
}

// The value of an expression that has to be a plain number, and was read from `token` on.
fn Reader.constant(self, expression: Expression, token: Size, role: Str) -> Real {
  if expression.has_variable() { fail @misread_at(token, "{role} can't contain the variable") }
  expression.value_at(Real.of(0)) catch _ { fail @misread_at(token, "this divides by zero") }
}

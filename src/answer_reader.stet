// Reads the learner's answer, which may mix intervals, lists of numbers and conditions like x > 2.
// Each rule of its grammar is a method below. A * repeats, and a ? makes a part optional.
//
//   answer       = number | alternatives
//   alternatives = conjunction (("or" | "∪" | ",") conjunction | ("except" | "\" | "-") removal)*
//   conjunction  = union ("and" union)*
//   union        = intersection ("∪" intersection)*
//   intersection = piece ("∩" piece)*
//   piece        = membership | primary
//   membership   = x "∈" union ("∪" union | ("\" | "-") removal)*
//   removal      = values | piece
//   primary      = "ℝ" | "∅" | braces | interval | condition | "(" alternatives ")"
//   braces       = "{" "}" | "{" (x ":")? (values | alternatives) (":" alternatives)? "}"
//   interval     = ("(" | "[" | "]") bound "," bound (")" | "]" | "[")
//   condition    = bound relation x (relation right_side)? | x relation right_side
//   right_side   = values, after = or ≠, and otherwise bound
//
// Some answers fit the grammar and could still mean two things. questions.stet asks about those.
part of reader

import ./number_set { NumberSet }
import ./phrase { Phrase }
import ./questions
import ./relation { Relation }
import ./sign { Sign }

pub fn read_answer(text: Str, variable: Char) -> NumberSet {
  symbols =
    tokens.split(text).map(token => Token { ..token, kind: in_answer(token.kind, variable) })
  var reader = Reader { text, tokens: without_declarations(symbols, variable), variable }
  is_one_value = reader.is_value_next() and reader.peek(reader.scan_value().size) is :end
  set = if is_one_value { reader.values() } else { reader.alternatives().set }
  reader.require_next(:end, "U or the end of the answer")
  set
}

fn in_answer(kind: Kind, variable: Char) -> Kind {
  match kind {
    :letter(letter) if letter == variable => kind
    :letter('U' | 'u') => :union
    :letter('R') => :everything
    else => kind
  }
}

// Set off by a comma, `x ∈ ℝ` only declares what kind of number x is. It's dropped with its comma
// before anything is read, so that the rest means just what it would have meant alone.
fn without_declarations(symbols: [Token], variable: Char) -> List<Token> {
  declaration: List<Kind> = [:letter(variable), :member, :everything]
  kinds = symbols.map(token => token.kind)
  var kept = List<Token>(), at: Size = 0
  while at < symbols.size {
    if kinds[at..].first_items(3) == declaration {
      before = kept.last()?.kind
      after = kinds[at + 3]
      if before is some(:comma) and ends_a_part(after) {
        _ = kept.pop()
        at += 3
        continue
      }

      // A stray comma mustn't turn {x ∈ ℝ,} into the empty set.
      if starts_a_list(before) and after is :comma and kinds[at + 4] is not :close_curly {
        at += 4
        continue
      }
    }

    kept.push(symbols[at])
    at += 1
  }

  kept
}

// None stands for the start of the answer.
fn starts_a_list(kind: Kind?) -> Bool {
  kind is none | some(:open_round | :open_square | :open_curly | :bar | :colon)
}

// A removal or a ∩ doesn't, since it makes ℝ the start of a smaller set.
fn ends_a_part(kind: Kind) -> Bool {
  kind is :comma | :close_round | :close_square | :close_curly | :bar | :colon | :end
    or kind is :logical_or | :union | :logical_and
}

// These go from left to right, so a removal applies to all that came before it.
fn Reader.alternatives(edit self) -> Phrase {
  var phrase = @conjunction()
  loop {
    joiner = @tokens[@at]
    if @eat(:union) or @eat(:logical_or) {
      phrase = either(phrase, joiner, @conjunction())
    } else if @is_exclusion_next() {
      // A comma means "and" in `x > 0, x ≠ 2`, and "or" in `x < 1, x > 3`.
      @at += 1
      phrase = @rest_of_conjunction(phrase.intersection(@union(:answer)))
    } else if @eat(:comma) {
      after = @conjunction()
      questions.check_comma(phrase, joiner, after)
      phrase = either(phrase, joiner, after)
    } else if @eat(:except) or @eat(:without) or @eat(:minus) {
      phrase = phrase.without(@removal(joiner), could_go_on: true)
      questions.check_and_after_removal(phrase, @tokens[@at])
    } else {
      return phrase
    }
  }
}

fn either(take before: Phrase, joiner: Token, after: Phrase) -> Phrase {
  questions.check_or_after_removal(before, joiner, after)
  questions.check_exclusions(before, after)
  before.union(after)
}

fn Reader.conjunction(edit self) -> Phrase { @rest_of_conjunction(@union(:answer)) }

fn Reader.rest_of_conjunction(edit self, take first: Phrase) -> Phrase {
  var phrase = first
  while @eat(:logical_and) {
    word = @tokens[@at - 1]
    phrase = phrase.joined_by_and(@union(:answer))
    questions.check_and(word, phrase)
  }

  phrase
}

// What a union or an intersection is part of.
type Scope =
  | answer
  | membership  // It's after `x ∈`, so it ends at a sign that no set follows.

// Only sets are joined here, so the `and` in `A ∪ B and x ≠ 1` applies to all of A ∪ B. A ∪ beside
// a condition is just "or", and is left for `alternatives`.
fn Reader.union(edit self, scope: Scope) -> Phrase {
  is_set = scope is :membership or @is_set_next()
  var phrase = @intersection(scope)
  while is_set and @eat_before_set(:union) { phrase = phrase.union(@intersection(scope)) }
  phrase
}

fn Reader.intersection(edit self, scope: Scope) -> Phrase {
  var phrase = @piece(scope)
  while @peek() is :intersection and (scope is :answer or @is_set_next(1)) {
    @at += 1
    phrase = phrase.intersection(@piece(scope))
  }

  phrase
}

// One `x ∈` can't come straight after another.
fn Reader.piece(edit self, scope: Scope) -> Phrase {
  is_membership = scope is :answer and @peek() is :letter(_) and @peek(1) is :member
  if is_membership { @membership() } else { @primary() }
}

// `x ∈` takes in all the sets that are joined by signs, and not by words.
fn Reader.membership(edit self) -> Phrase {
  @require_variable()
  @at += 1
  first = @at
  var phrase = @union(:membership)
  loop {
    joiner = @tokens[@at]
    if @eat_before_set(:union) {
      phrase = either(phrase, joiner, @union(:membership))
    } else if joiner.kind is :without | :minus and (@is_set_next(1) or @is_value_next(1)) {
      @at += 1
      removed = @removal(joiner)

      // A condition, as in `x ∈ ℝ \ {1} and x > 0`, can't be more of the set.
      phrase = phrase.without(removed, could_go_on: @is_set_next(1))
      questions.check_and_after_removal(phrase, @tokens[@at])
    } else {
      break
    }
  }

  // `x ∈ ℝ` only says what kind of number x is.
  is_just_real = @at == first + 1 and @tokens[first].kind is :everything
  phrase.as_membership(if is_just_real { :other } else { :listing })
}

// What's left out by the word or the sign that was just read.
fn Reader.removal(edit self, sign: Token) -> Phrase {
  first = @at
  if @is_value_next() {
    numbers = @values()
    questions.check_removed_numbers(sign, @tokens[first..@at])
    return Phrase.of_set(numbers)
  }

  starts_with_bound = @scan_value().is_whole_value()
  removed = @piece(:answer)
  if starts_with_bound { questions.check_sign_before_bound(sign) }
  removed
}

fn Reader.primary(edit self) -> Phrase {
  max_depth 400  // This keeps the stack from overflowing.

  if @eat(:everything) { return Phrase.of_set(NumberSet.everything()) }
  if @eat(:nothing) { return Phrase.of_set(NumberSet.of_points([])) }
  if @peek() is :open_curly { return @braces() }
  if @peek() is :open_square | :close_square { return Phrase.of_set(@interval()) }

  // A parenthesis may start (1 + √5)/2 < x, or (1, 2), or (x < 1 or x > 2).
  value = @scan_value()
  if @peek() is not :open_round or value.depth == 0 { return @condition() }
  if value.depth == 1 and @peek(value.size) is :comma { return Phrase.of_set(@interval()) }

  @at += 1
  phrase = @alternatives()
  @require_next(:close_round, "a closing )")
  phrase.in_parentheses()
}

// A bar can stand for the colon.
fn Reader.braces(edit self) -> Phrase {
  @at += 1
  if @eat(:close_curly) { return Phrase.of_set(NumberSet.of_points([])) }

  if @peek() is :letter(_) and @peek(1) is :bar | :colon {
    @require_variable()
    @at += 1
  }

  // The first part of {x ∈ ℝ | x > 0} is a set too.
  var phrase = if @is_value_next() { Phrase.of_set(@values()) } else { @alternatives() }
  if @eat(:bar) or @eat(:colon) { phrase = phrase.intersection(@alternatives()) }
  @require_next(:close_curly, "a closing }")
  phrase.in_braces()
}

// An open end may also be written with a bracket that faces out, as in ]1, 2[.
fn Reader.interval(edit self) -> NumberSet {
  first = @at
  from: Relation = if @peek() is :open_square { :at_least } else { :greater }
  @at += 1
  low = @bound()
  @require_next(:comma, "a comma between the interval's ends")
  high = @bound()
  if @peek() is not :close_round | :close_square | :open_square {
    fail @misread("I expected ) or ]")
  }

  to: Relation = if @peek() is :close_square { :at_most } else { :less }
  @at += 1
  if low.ray(:at_least).intersection(high.ray(:at_most)).is_empty() {
    fail @misread_at(first, "an interval's smaller end has to come first")
  }

  low.ray(from).intersection(high.ray(to))
}

// The variable has to stand alone, so that the inequality isn't an answer to itself.
fn Reader.condition(edit self) -> Phrase {
  first = @at
  var set = NumberSet.everything(), relations = List<Relation>()
  if @peek() is not :letter(_) {
    if @scan_value().size == 0 { fail @misread("I expected an interval, such as (1, 2]") }

    left = @bound()
    relation = @relation()
    set = NumberSet(left.points(), x => relation.allows(left.compare(x)))
    relations.push(relation)
  }

  @require_variable()
  if relations.is_empty() or @peek() is :relation(_) {
    relation = @relation()
    set = set.intersection(@right_side(relation))
    relations.push(relation)
  }

  Phrase.of_condition(set, relations, @tokens[first].start)
}

// The numbers that stand in this relation to what comes next.
fn Reader.right_side(edit self, relation: Relation) -> NumberSet {
  match relation {
    :equal => @values()
    :unequal => NumberSet.everything().without(@values())
    else => @bound().ray(relation)
  }
}

fn Reader.relation(edit self) -> Relation {
  :relation(relation) = @peek() else fail @misread("I expected <, <=, >, >=, = or !=")
  @at += 1
  relation
}

fn Reader.require_variable(edit self) {
  variable = @variable else panic("an answer is read with its inequality's variable")
  @require_next(:letter(variable), "{variable} by itself")
}

// Takes this sign if a set comes after it.
fn Reader.eat_before_set(edit self, kind: Kind) -> Bool {
  @peek() == kind and @is_set_next(1) and @eat(kind)
}

// Whether a set comes next, and not a condition or a number.
fn Reader.is_set_next(self, ahead: Size = 0) -> Bool {
  value = @scan_value(ahead)
  match @peek(ahead + value.size) {
    :open_square | :close_square | :open_curly | :everything | :nothing => true
    :comma => value.depth > 0
    else => false
  }
}

// One or more numbers, as in `1, 2 and 3` or `(1 ± √5)/2`.
fn Reader.values(edit self) -> NumberSet {
  var points = List<Real>()
  loop {
    first = @at
    for sign in [Kind.plus, Kind.minus] {
      @at = first
      @plus_minus = sign
      points.push(@number())
    }

    @plus_minus = :plus_minus
    is_joined = @peek() is :comma | :union | :intersection | :logical_or | :logical_and
    if not (is_joined and @is_value_next(1)) { break }
    @at += 1
  }

  NumberSet.of_points(points)
}

fn Reader.number(edit self) -> Real {
  first = @at
  questions.check_plus_minus(@tokens[first..first + @scan_value().size])
  @constant(@side().expression, first, "an endpoint")
}

// How many of the next tokens could belong to one value, and how many parentheses they leave open.
data Lookahead { size: Size, depth: Size }

fn Lookahead.is_whole_value(self) -> Bool { @size > 0 and @depth == 0 }

fn Reader.scan_value(self, ahead: Size = 0) -> Lookahead {
  var size: Size = 0, depth: Size = 0
  loop {
    match @peek(ahead + size) {
      :open_round => depth += 1
      :close_round if depth > 0 => depth -= 1
      :number(_) | :infinity | :superscript(_) | :root | :abs | :bar => {}
      :plus | :minus | :plus_minus | :times | :divide | :caret => {}
      else => return Lookahead { size, depth }
    }

    size += 1
  }
}

// Whether a number comes next, and isn't the start of an interval or a condition.
fn Reader.is_value_next(self, ahead: Size = 0) -> Bool {
  value = @scan_value(ahead)
  value.is_whole_value() and @peek(ahead + value.size) is not :relation(_)
}

type Bound = finite(Real) | infinite(Sign)

fn Reader.bound(edit self) -> Bound {
  if @eat(:infinity) { return :infinite(:positive) }
  if @peek() is not :plus | :minus or @peek(1) is not :infinity { return :finite(@number()) }

  sign: Sign = if @peek() is :minus { :negative } else { :positive }
  @at += 2
  :infinite(sign)
}

fn Bound.points(self) -> List<Real> {
  if self is :finite(point) { [point] } else { [] }
}

// The sign of this bound minus x.
fn Bound.compare(self, x: Real) -> Sign {
  match self {
    :finite(point) => point.compare(x)
    :infinite(sign) => sign
  }
}

// The numbers that stand in this relation to the bound.
fn Bound.ray(self, relation: Relation) -> NumberSet {
  NumberSet(@points(), x => relation.allows(@compare(x).times(:negative)))
}

// Reads the learner's answer, which may mix intervals, lists of numbers and conditions like x > 2.
// Each rule of its grammar has a function below. A * repeats, and a ? makes a part optional.
//
//   answer       = number | alternatives
//   alternatives = conjunction (("or" | "∪" | ",") conjunction | ("except" | "\" | "-") removal)*
//   conjunction  = union ("and" union)*
//   union        = intersection ("∪" intersection)*
//   intersection = piece ("∩" piece)*
//   piece        = membership | primary
//   membership   = x "∈" union ("∪" union | ("\" | "-") removal)*
//   removal      = values | piece
//   primary      = "ℝ" | "∅" | braces | interval | condition | "(" alternatives ")"
//   braces       = "{" "}" | "{" (x ":")? (values | alternatives) (":" alternatives)? "}"
//   interval     = ("(" | "[" | "]") bound "," bound (")" | "]" | "[")
//   condition    = bound relation x (relation right_side)? | x relation right_side
//   right_side   = values, after = or ≠, and otherwise bound
//
// The rules for values, a bound and a number are in answer_numbers.stet. Some answers fit the
// grammar and could still mean two things, and questions.stet asks about those.
part of reader

import ./answer_tokens
import ./number_set { NumberSet }
import ./phrase { Phrase }
import ./questions
import ./relation { Relation }

pub fn read_answer(text: Str, variable: Char) -> NumberSet {
  var reader = Reader { text, tokens: answer_tokens.split(text, variable), variable }
  is_one_value = reader.is_value_next() and reader.peek(reader.scan_value().size) is :end
  set = if is_one_value { reader.values() } else { reader.alternatives().set }
  reader.require_next(:end, "U or the end of the answer")
  set
}

// These go from left to right, so a removal applies to all that came before it.
fn Reader.alternatives(edit self) -> Phrase {
  var phrase = @conjunction()
  loop {
    joiner = @tokens[@at]
    if @eat(:union) or @eat(:logical_or) {
      phrase = either(phrase, joiner, @conjunction())
    } else if @is_exclusion_next() {
      // A comma means "and" in `x > 0, x ≠ 2`, and "or" in `x < 1, x > 3`.
      @at += 1
      phrase = @rest_of_conjunction(phrase.intersection(@union(:answer)))
    } else if @eat(:comma) {
      after = @conjunction()
      questions.check_comma(phrase, joiner, after)
      phrase = either(phrase, joiner, after)
    } else if @eat(:except) or @eat(:without) or @eat(:minus) {
      phrase = phrase.without(@removal(joiner), could_go_on: true)
      questions.check_and_after_removal(phrase, @tokens[@at])
    } else {
      return phrase
    }
  }
}

// Joins two alternatives, unless the joining word or sign is unclear.
fn either(take before: Phrase, joiner: Token, after: Phrase) -> Phrase {
  questions.check_or_after_removal(before, joiner, after)
  questions.check_exclusions(before, after)
  before.union(after)
}

fn Reader.conjunction(edit self) -> Phrase { @rest_of_conjunction(@union(:answer)) }

fn Reader.rest_of_conjunction(edit self, take first: Phrase) -> Phrase {
  var phrase = first
  while @eat(:logical_and) {
    word = @tokens[@at - 1]
    phrase = phrase.joined_by_and(@union(:answer))
    questions.check_and(word, phrase)
  }

  phrase
}

// What a union or an intersection is part of.
type Scope =
  | answer
  | membership  // It's after `x ∈`, so it ends at a sign that no set follows.

// Only sets are joined here, so the `and` in `A ∪ B and x ≠ 1` applies to all of A ∪ B. A ∪ beside
// a condition is just "or", and is left for `alternatives`.
fn Reader.union(edit self, scope: Scope) -> Phrase {
  is_set = scope is :membership or @is_set_next()
  var phrase = @intersection(scope)
  while is_set and @eat_before_set(:union) { phrase = phrase.union(@intersection(scope)) }
  phrase
}

fn Reader.intersection(edit self, scope: Scope) -> Phrase {
  var phrase = @piece(scope)
  while @peek() is :intersection and (scope is :answer or @is_set_next(1)) {
    @at += 1
    phrase = phrase.intersection(@piece(scope))
  }

  phrase
}

// One `x ∈` can't come straight after another.
fn Reader.piece(edit self, scope: Scope) -> Phrase {
  is_membership = scope is :answer and @peek() is :letter(_) and @peek(1) is :member
  if is_membership { @membership() } else { @primary() }
}

// `x ∈` takes in all the sets that are joined by signs, and not by words.
fn Reader.membership(edit self) -> Phrase {
  @require_variable()
  @at += 1
  first = @at
  var phrase = @union(:membership)
  loop {
    joiner = @tokens[@at]
    if @eat_before_set(:union) {
      phrase = either(phrase, joiner, @union(:membership))
    } else if joiner.kind is :without | :minus and (@is_set_next(1) or @is_value_next(1)) {
      @at += 1
      removed = @removal(joiner)

      // A condition, as in `x ∈ ℝ \ {1} and x > 0`, can't be more of the set.
      phrase = phrase.without(removed, could_go_on: @is_set_next(1))
      questions.check_and_after_removal(phrase, @tokens[@at])
    } else {
      break
    }
  }

  // `x ∈ ℝ` only says what kind of number x is.
  is_just_real = @at == first + 1 and @tokens[first].kind is :everything
  phrase.as_membership(if is_just_real { :other } else { :listing })
}

// What's left out by the word or the sign that was just read.
fn Reader.removal(edit self, sign: Token) -> Phrase {
  first = @at
  if @is_value_next() {
    numbers = @values()
    questions.check_removed_numbers(sign, @tokens[first..@at])
    return Phrase.of_set(numbers)
  }

  starts_with_bound = @scan_value().is_whole_value()
  removed = @piece(:answer)
  if starts_with_bound { questions.check_sign_before_bound(sign) }
  removed
}

fn Reader.primary(edit self) -> Phrase {
  max_depth 400  // This keeps the stack from overflowing.

  if @eat(:everything) { return Phrase.of_set(NumberSet.everything()) }
  if @eat(:nothing) { return Phrase.of_set(NumberSet.of_points([])) }
  if @peek() is :open_curly { return @braces() }
  if @peek() is :open_square | :close_square { return Phrase.of_set(@interval()) }

  // A parenthesis may start (1 + √5)/2 < x, or (1, 2), or (x < 1 or x > 2).
  value = @scan_value()
  if @peek() is not :open_round or value.depth == 0 { return @condition() }
  if value.depth == 1 and @peek(value.size) is :comma { return Phrase.of_set(@interval()) }

  @at += 1
  phrase = @alternatives()
  @require_next(:close_round, "a closing )")
  phrase.in_parentheses()
}

// A bar can stand for the colon.
fn Reader.braces(edit self) -> Phrase {
  @at += 1
  if @eat(:close_curly) { return Phrase.of_set(NumberSet.of_points([])) }

  if @peek() is :letter(_) and @peek(1) is :bar | :colon {
    @require_variable()
    @at += 1
  }

  // The first part of {x ∈ ℝ | x > 0} is a set too.
  var phrase = if @is_value_next() { Phrase.of_set(@values()) } else { @alternatives() }
  if @eat(:bar) or @eat(:colon) { phrase = phrase.intersection(@alternatives()) }
  @require_next(:close_curly, "a closing }")
  phrase.in_braces()
}

// An open end may also be written with a bracket that faces out, as in ]1, 2[.
fn Reader.interval(edit self) -> NumberSet {
  first = @at
  from: Relation = if @peek() is :open_square { :at_least } else { :greater }
  @at += 1
  low = @bound()
  @require_next(:comma, "a comma between the interval's ends")
  high = @bound()
  if @peek() is not :close_round | :close_square | :open_square {
    fail @misread("I expected ) or ]")
  }

  to: Relation = if @peek() is :close_square { :at_most } else { :less }
  @at += 1
  if low.ray(:at_least).intersection(high.ray(:at_most)).is_empty() {
    fail @misread_at(first, "an interval's smaller end has to come first")
  }

  low.ray(from).intersection(high.ray(to))
}

// The variable has to stand alone, so that the inequality isn't an answer to itself.
fn Reader.condition(edit self) -> Phrase {
  first = @at
  var set = NumberSet.everything(), relations = List<Relation>()
  if @peek() is not :letter(_) {
    if @scan_value().size == 0 { fail @misread("I expected an interval, such as (1, 2]") }

    left = @bound()
    relation = @relation()
    set = NumberSet(left.points(), x => relation.allows(left.compare(x)))
    relations.push(relation)
  }

  @require_variable()
  if relations.is_empty() or @peek() is :relation(_) {
    relation = @relation()
    set = set.intersection(@right_side(relation))
    relations.push(relation)
  }

  Phrase.of_condition(set, relations, @tokens[first].start)
}

// The numbers that stand in this relation to what comes next.
fn Reader.right_side(edit self, relation: Relation) -> NumberSet {
  match relation {
    :equal => @values()
    :unequal => NumberSet.everything().without(@values())
    else => @bound().ray(relation)
  }
}

fn Reader.relation(edit self) -> Relation {
  :relation(relation) = @peek() else fail @misread("I expected <, <=, >, >=, = or !=")
  @at += 1
  relation
}

fn Reader.require_variable(edit self) {
  variable = @variable else panic("an answer is read with its inequality's variable")
  @require_next(:letter(variable), "{variable} by itself")
}

// Takes this sign if a set comes after it.
fn Reader.eat_before_set(edit self, kind: Kind) -> Bool {
  @peek() == kind and @is_set_next(1) and @eat(kind)
}

// Whether a set comes next, and not a condition or a number.
fn Reader.is_set_next(self, ahead: Size = 0) -> Bool {
  value = @scan_value(ahead)
  match @peek(ahead + value.size) {
    :open_square | :close_square | :open_curly | :everything | :nothing => true
    :comma => value.depth > 0
    else => false
  }
}

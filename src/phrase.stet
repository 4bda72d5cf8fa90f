// A stretch of an answer: the set that it stands for, and enough about how it was written to tell
// whether the words beside it are clear. questions.stet asks if they aren't.
import ./number_set { NumberSet }
import ./real { Real }
import ./relation { Relation }

pub type Form =
  | listing    // a set or `x = …`, which could be an item in a list
  | exclusion  // nothing but `x ≠ …`
  | other

table form_of_union(left: Form, right: Form) -> Form {
  :listing | :listing => :listing
  _        | _        => :other
}

table form_of_intersection(left: Form, right: Form) -> Form {
  :listing   | _          => :listing
  _          | :listing   => :listing
  :exclusion | :exclusion => :exclusion
  _          | _          => :other
}

// Where a phrase has conditions. `x ∈ …` counts as one.
pub type Conditions =
  | absent       // (0, 1) ∪ {2}
  | inside_sets  // {x | x > 0}, or (0, 5) \ x > 3
  | outright     // x > 0

table conditions_of_both(left: Conditions, right: Conditions) -> Conditions {
  :outright | _         => :outright
  _         | :outright => :outright
  :absent   | :absent   => :absent
  _         | _         => :inside_sets
}

// What they count as in braces or in a removal.
fn Conditions.enclosed(self) -> Conditions {
  if self is :absent { :absent } else { :inside_sets }
}

// A number that's left out by the `x ≠ …` at this byte offset, and whether an `and` joins that on.
pub data LeftOut { number: Real, at: Size, is_joined_on: Bool = false }

pub data Phrase {
  set: NumberSet,
  form: Form,
  conditions: Conditions,
  left_out: List<LeftOut> = [],
  ends_in_removal: Bool = false,  // What's joined on next might be meant as more to leave out.
}

// An interval, some numbers, ℝ or ∅.
pub fn Phrase.of_set(take set: NumberSet) -> Phrase {
  Phrase { set, form: :listing, conditions: :absent }
}

// The condition that begins at this byte offset, with its one or two relations.
pub fn Phrase.of_condition(take set: NumberSet, relations: [Relation], at: Size) -> Phrase {
  if relations.all(relation => relation is :unequal) {
    left_out = set.line.points.map(number => LeftOut { number, at })
    return Phrase { set, form: :exclusion, conditions: :outright, left_out }
  }

  form: Form = if relations.has(:equal) { :listing } else { :other }
  Phrase { set, form, conditions: :outright }
}

pub fn Phrase.union(take self, other: Phrase) -> Phrase {
  Phrase {
    set: @set.union(other.set),
    form: form_of_union(@form, other.form),
    conditions: conditions_of_both(@conditions, other.conditions),
    left_out: (@left_out + other.left_out).filter(left => left.is_joined_on),
    ends_in_removal: other.ends_in_removal,
  }
}

pub fn Phrase.intersection(take self, other: Phrase) -> Phrase {
  Phrase {
    set: @set.intersection(other.set),
    form: form_of_intersection(@form, other.form),
    conditions: conditions_of_both(@conditions, other.conditions),
    left_out: @left_out + other.left_out,
    ends_in_removal: other.ends_in_removal,
  }
}

// An intersection that's written with the word.
pub fn Phrase.joined_by_and(take self, other: Phrase) -> Phrase {
  var phrase = @intersection(other)
  for edit left in phrase.left_out { left.is_joined_on = true }
  phrase
}

pub fn Phrase.without(take self, removed: Phrase, could_go_on: Bool) -> Phrase {
  set = @set.without(removed.set)
  conditions = conditions_of_both(@conditions, removed.conditions.enclosed())
  Phrase { ..self, set, conditions, ends_in_removal: could_go_on }
}

// `x ∈` and then this phrase.
pub fn Phrase.as_membership(take self, form: Form) -> Phrase {
  Phrase { ..self, form, conditions: :outright, left_out: [] }
}

pub fn Phrase.in_braces(take self) -> Phrase {
  conditions = @conditions.enclosed()
  Phrase { set: take @set, form: :listing, conditions }
}

// Parentheses end a removal. They also settle what an `x ≠ …` applies to, unless they hold nothing
// else.
pub fn Phrase.in_parentheses(take self) -> Phrase {
  var phrase = Phrase { ..self, ends_in_removal: false }
  if phrase.form is not :exclusion { phrase.left_out.clear() }
  for edit left in phrase.left_out { left.is_joined_on = false }
  phrase
}

pub fn Phrase.overlaps(self, other: Phrase) -> Bool { not @set.intersection(other.set).is_empty() }

// The offset of an `x ≠ …` that's joined on by `and`, and leaves out a number of the other phrase.
pub fn Phrase.exclusion_from(self, other: Phrase) -> Size? {
  @left_out.first_where(left => left.is_joined_on and other.set.has(left.number))?.at
}
